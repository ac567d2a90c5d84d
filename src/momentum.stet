// Scales up a swap that keeps being adopted, so that a large deal isn't made in small lots.
//
// The swap is multiplied by a whole number, which keeps the very rates that were accepted. That
// number doubles at each adoption and halves at each refusal, until it's back to 1.
import ./quotas { Quotas, Tons, Transfer }
import ./terms { Term, all_kept_by }

// Lots shrink fourfold, so a few adoptions in a row are no sign that a larger one would do.
const adoptions_before_scaling = 8

pub type Momentum {
  // How many swaps have been adopted without being scaled up.
  adoptions: Size = 0,
  swap: List<Transfer> = [],
  times: i128 = 1,
}

pub fn Momentum.new() -> Momentum { Momentum {} }

// Begins by doubling all that has changed between two tables. That speeds up a deal whose swaps
// take turns, where each makes room for the next and none can be scaled up by itself.
pub fn Momentum.between(earlier: Quotas, later: Quotas) -> Momentum {
  swap = transfers_between(earlier, later)
  Momentum { swap, times: if swap.is_empty() { 1 } else { 2 } }
}

fn transfers_between(earlier: Quotas, later: Quotas) -> List<Transfer> {
  var swap = List<Transfer>()
  for stock, division in later.stocks {
    var gains = List.filled_by(division.shares.size, seat => {
      division.shares[seat] - earlier.share(stock, seat)
    })

    while gains.find_where(gain => gain < 0) is some(from) {
      to = gains.find_where(gain => gain > 0) else panic("both tables have the same limits")
      tons = min(-gains[from], gains[to])
      swap.push(Transfer { stock, from, to, tons })
      gains[from] += tons
      gains[to] -= tons
    }
  }

  swap
}

pub fn Momentum.is_scaling(self) -> Bool { @times > 1 }

// Returns the scaled swap to propose next, if there is one. It's scaled less if its givers hold too
// little, or the terms leave too little room.
pub fn Momentum.offer(edit self, table: Quotas, terms: [Term]) -> List<Transfer>? {
  while @is_scaling() {
    if @scaled_swap() is some(swap)
        and table.after(swap) is some(proposed)
        and all_kept_by(terms, proposed) {
      return swap
    }

    @times /= 2
  }

  none
}

// Returns none if it would have more tons than any stock can.
fn Momentum.scaled_swap(self) -> List<Transfer>? {
  var swap = copy @swap
  for edit transfer in swap { transfer.tons = try Tons.of(@times * transfer.tons) }
  swap
}

// Takes the fate of the swap that was proposed last, whether or not `offer` gave it.
pub fn Momentum.learn(edit self, swap: [Transfer], is_adopted: Bool) {
  if @is_scaling() {
    @times = if is_adopted { @times * 2 } else { @times / 2 }
  } else if is_adopted {
    @adoptions += 1
    @swap = swap
    if @adoptions >= adoptions_before_scaling { @times = 2 }
  }
}
