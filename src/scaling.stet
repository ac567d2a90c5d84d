// Scales a swap up, so that a large deal isn't made in small lots.
//
// The swap is multiplied by a whole number, which keeps the very rates that were accepted. That
// number starts at 2, and the scaling is over once it can't be halved and still enlarge the swap.
import ./quotas { Quotas, Tons, Transfer }
import ./terms { Term, all_kept_by }

type Multiple = i128 where it >= 2

pub type Scaling { swap: List<Transfer>, times: Multiple = 2 }

pub fn Scaling.new(swap: [Transfer]) -> Scaling { Scaling { swap: copy swap } }

// Scales up all that has changed between two tables, or returns none if nothing has.
pub fn Scaling.between(earlier: Quotas, later: Quotas) -> Scaling? {
  swap = transfers_between(earlier, later)
  if swap.is_empty() { none } else { Scaling { swap } }
}

fn transfers_between(earlier: Quotas, later: Quotas) -> List<Transfer> {
  var swap = List<Transfer>()
  for stock, division in later.stocks {
    var gains = List.filled_by(division.shares.size, seat => {
      division.shares[seat] - earlier.share(stock, seat)
    })

    while gains.find_where(gain => gain < 0) is some(from) {
      to = gains.find_where(gain => gain > 0) else panic("both tables have the same limits")
      tons = min(-gains[from], gains[to])
      swap.push(Transfer { stock, from, to, tons })
      gains[from] += tons
      gains[to] -= tons
    }
  }

  swap
}

// Returns the scaled swap, or none if its givers hold too little or it would break a term.
pub fn Scaling.offer(self, table: Quotas, terms: [Term]) -> List<Transfer>? {
  var swap = copy @swap
  for edit transfer in swap { transfer.tons = try Tons.of(@times * transfer.tons) }
  if all_kept_by(terms, try table.after(swap)) { swap } else { none }
}

pub fn Scaling.doubled(self) -> Scaling { Scaling { ..self, times: @times * 2 } }

// Returns none if that would leave the swap at its own size.
pub fn Scaling.halved(self) -> Scaling? { Scaling { ..self, times: try Multiple.of(@times / 2) } }
