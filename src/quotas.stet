// Quota tables, and the transfers that turn one table into the next.

pub type Tons = Int where 0 <= it

// A delegation's position in the treaty's list of delegations.
pub type Seat = Size

// How one fish stock is divided. There is a share for each seat.
pub type Division { pub readonly limit: Tons, pub readonly shares: List<Tons> }
  claim @shares.sum() == @limit

pub fn Division.new(limit: Tons, take shares: List<Tons>) -> Division {
  proved require shares.sum() == limit

  Division { limit, shares }
}

// Returns none unless the shares add up to the limit.
pub fn Division.of_shares(limit: Tons, shares: [Tons]) -> Division? {
  claim (result is not none) == (shares.sum() == limit)
  claim if result is some(division) { division.limit == limit and division.shares == shares }

  // Counting down from the limit can't overflow, as adding up the shares could.
  var unassigned = limit
  for share in shares {
    if share > unassigned { return none }
    unassigned -= share
  }

  if unassigned == 0 { Division { limit, shares: copy shares } } else { none }
}

// Divides a stock evenly. The earliest seats each get one of the tons that are left over.
pub fn Division.even(limit: Tons, seats: Size) -> Division {
  require seats > 0
  claim result.limit == limit and result.shares.size == seats
  claim every share in result.shares { limit / seats <= share <= limit / seats + 1 }

  each_gets = limit / seats
  left_over = limit % seats
  var shares = List<Tons>()
  for seat in 0..seats {
    invariant shares.size == seat and shares.sum() == seat * each_gets + min(seat, left_over)

    shares.push(if seat < left_over { each_gets + 1 } else { each_gets })
  }

  Division { limit, shares }
}

// Divides a stock as `even` does, but only among the seats that it's open to. Returns none if it
// has tons and is open to none.
pub fn Division.even_among(limit: Tons, is_open: [Bool]) -> Division? {
  claim (result is none) == (limit > 0 and not is_open.has(true))
  claim if result is some(division) {
    division.limit == limit and division.shares.size == is_open.size
  }

  // Each open seat gets an even share, or a ton more if it's among the first of them.
  claim if result is some(division) {
    seats = is_open.count(open => open)
    every seat, open in is_open {
      division.shares[seat]
        == if open {
          limit / seats + Int(is_open[..seat].count(earlier => earlier) < limit % seats)
        } else {
          0
        }
    }
  }

  seats = is_open.count(open => open)
  if seats == 0 {
    return Division.of_shares(limit, List.filled(is_open.size, 0))
  }

  even = Division.even(limit, seats)
  var shares = List<Tons>(), served = 0
  for seat, open in is_open {
    invariant shares.size == seat and served == is_open[..seat].count(earlier => earlier)
    invariant shares.sum() == even.shares[..served].sum()

    shares.push(if open { even.shares[served] } else { 0 })
    if open { served += 1 }
  }

  Division { limit, shares }
}

// `stock` is a position in the treaty's list of stocks.
pub data Transfer { stock: Size, from: Seat, to: Seat, tons: Tons }

// The tons of a stock that a seat gets in a swap, less those that it gives.
pub spec fn net_gain(swap: [Transfer], stock: Int, seat: Int) -> Int {
  swap.sum(transfer => if transfer.stock == stock and transfer.to == seat {
    transfer.tons
  } else {
    0
  })
    - swap.sum(transfer => if transfer.stock == stock and transfer.from == seat {
      transfer.tons
    } else {
      0
    })
}

// Returns false, and changes nothing, if a seat doesn't exist or the giver has too little.
pub fn Division.transfer(edit self, from: Seat, to: Seat, tons: Tons) -> Bool {
  claim @limit == old @limit and @shares.size == old @shares.size
  claim result == (from < @shares.size and to < @shares.size and tons <= old @shares[from])
  claim every seat in 0..@shares.size {
    @shares[seat]
      == old @shares[seat]
        + (if result and seat == to { tons } else { 0 })
        - (if result and seat == from { tons } else { 0 })
  }

  if from >= @shares.size or to >= @shares.size or @shares[from] < tons { return false }
  @shares[from] -= tons
  @shares[to] += tons
  true
}

// Tons, by the name of the stock and then of the delegation.
pub type NamedShares = Map<Text, Map<Text, Tons>>

// A quota table, with a division for each stock.
pub data Quotas { stocks: List<Division> }

pub fn Quotas.share(self, stock: Size, seat: Seat) -> Tons { @stocks[stock].shares[seat] }

// Whether two tables divide the same limits among the same seats.
pub spec fn has_same_limits(a: Quotas, b: Quotas) -> Bool {
  a.stocks.size == b.stocks.size and every stock in 0..a.stocks.size {
    a.stocks[stock].limit == b.stocks[stock].limit
      and a.stocks[stock].shares.size == b.stocks[stock].shares.size
  }
}

// Whether one table differs from an earlier one by just the tons that the swap names.
pub spec fn differs_by(later: Quotas, earlier: Quotas, swap: [Transfer]) -> Bool {
  has_same_limits(later, earlier) and every stock in 0..earlier.stocks.size {
    every seat in 0..earlier.stocks[stock].shares.size {
      later.stocks[stock].shares[seat]
        == earlier.stocks[stock].shares[seat] + net_gain(swap, stock, seat)
    }
  }
}

// Returns the table that results from the transfers, or none if one of them can't be made.
pub fn Quotas.after(self, swap: [Transfer]) -> Quotas? {
  claim if result is some(changed) { differs_by(changed, self, swap) }

  var changed = copy self
  for at, transfer in swap {
    invariant differs_by(changed, self, swap[..at])

    edit division = changed.stocks.get(transfer.stock) else return none
    if not division.transfer(transfer.from, transfer.to, transfer.tons) { return none }
  }

  changed
}
