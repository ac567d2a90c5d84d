// How far each term's sum may move from a table, and so how far the terms let a swap go.
import ./quotas { Quotas, Seat, Tons, Transfer }
import ./terms { Term }

// A term, and how many tons its sum may rise and fall. One of them is negative if it's broken.
pub type Slack { pub readonly term: Term, to_rise: i128?, to_fall: i128? }

pub type Leeway {
  pub readonly slacks: List<Slack>,
  // For each stock, the positions of the terms that cover it.
  pub readonly by_stock: List<List<Size>>,
}

pub fn Leeway.new(terms: [Term], table: Quotas) -> Leeway {
  var slacks = List<Slack>(), by_stock = List.filled(table.stocks.size, List<Size>())
  for position, term in terms {
    sum = term.sum_in(table)
    to_rise = term.at_most.map(ceiling => ceiling - sum)
    to_fall = term.at_least.map(floor => sum - floor)
    slacks.push(Slack { term, to_rise, to_fall })
    for stock in term.stocks { by_stock[stock].push(position) }
  }

  Leeway { slacks, by_stock }
}

// Brings the slacks up to date with a transfer that has been made.
pub fn Leeway.record(edit self, transfer: Transfer) {
  for position in @by_stock[transfer.stock] {
    edit slack = @slacks[position]
    change = slack.term.effect_of(transfer) * transfer.tons
    slack.to_rise = slack.to_rise.map(room => room - change)
    slack.to_fall = slack.to_fall.map(room => room + change)
  }
}

// How far the sum would be below its floor after this change. It's negative above the ceiling.
pub fn Slack.shortfall_after(self, change: Int) -> i128 {
  if @to_fall is some(room) and room + change < 0 { return -(room + change) }
  if @to_rise is some(room) and room - change < 0 { return room - change }
  0
}

// How many tons of the term's stocks may pass between these seats, or none if it sets no limit.
fn Slack.room(self, from: Seat, to: Seat) -> i128? {
  is_leaving = @term.seats.has(from)
  if is_leaving == @term.seats.has(to) { return none }
  if is_leaving { @to_fall } else { @to_rise }
}

// The transfer at `at` may move this many tons, on top of those that the one at `offset_by` moves.
pub data Cap { at: Size, tons: Tons, offset_by: Size? }

// Returns the caps that could matter to this swap, or to a smaller one along the same path. The
// table has to keep the terms.
//
// A market's swap goes once around at most three seats, so at most one of its transfers adds to a
// term's sum, and at most one takes from it. A term therefore either caps one transfer, or caps how
// much larger it is than another.
pub fn Leeway.caps_on(self, swap: [Transfer]) -> List<Cap> {
  var caps = List<Cap>()
  for at, transfer in swap {
    for position in @by_stock[transfer.stock] {
      slack = @slacks[position]
      if slack.room(transfer.from, transfer.to) is some(room) and room < transfer.tons {
        effect = slack.term.effect_of(transfer)
        offset_by = swap.find_where(other => slack.term.effect_of(other) == -effect)
        caps.push(Cap { at, tons: Tons(room), offset_by })
      }
    }
  }

  caps
}

// Whether not even a ton of `stock` may pass between these seats in any swap of these stocks,
// because a sum is on its bound and none of the others could make up for it.
pub fn Leeway.bars(self, stock: Size, from: Seat, to: Seat, stocks: [Size]) -> Bool {
  @by_stock[stock].any(position => {
    slack = @slacks[position]
    slack.room(from, to) == 0
      and stocks.all(other => other == stock or not slack.term.stocks.has(other))
  })
}

// Takes as few tons as it can off each transfer, to meet every cap. It may leave one with none.
pub fn trim(take swap: List<Transfer>, caps: [Cap]) -> List<Transfer> {
  // Trimming one transfer can lower the cap on the next.
  for _ in 0..swap.size {
    for cap in caps {
      offset = cap.offset_by.map(other => swap[other].tons) else 0
      if swap[cap.at].tons - offset > cap.tons { swap[cap.at].tons = offset + cap.tons }
    }
  }

  swap
}
