// How far the terms let a swap go, from the table in force.
//
// A swap goes once around at most three seats, so at most one of its transfers adds to a term's
// sum, and at most one takes from it. A term therefore either caps one transfer, or caps how much
// larger it is than another.
import ./quotas { Quotas, Tons, Transfer }
import ./terms { Term }

pub type Leeway { terms: List<Term>, sums: List<i128> }

pub fn Leeway.new(terms: [Term], table: Quotas) -> Leeway {
  Leeway { terms: copy terms, sums: terms.map(term => term.sum_in(table)) }
}

// The transfer at `at` may move this many tons, on top of those that the one at `offset_by` moves.
pub data Cap { at: Size, tons: Tons, offset_by: Size? }

// Returns the caps that could matter to this swap, or to a smaller one along the same path.
pub fn Leeway.caps_on(self, swap: [Transfer]) -> List<Cap> {
  var caps = List<Cap>()
  for number, term in @terms {
    adding = swap.find_where(transfer => effect_on(term, transfer) > 0)
    taking = swap.find_where(transfer => effect_on(term, transfer) < 0)
    sum = @sums[number]
    if adding is some(at) and term.at_most is some(ceiling) and ceiling - sum < swap[at].tons {
      caps.push(Cap { at, tons: Tons(ceiling - sum), offset_by: taking })
    }

    if taking is some(at) and term.at_least is some(floor) and sum - floor < swap[at].tons {
      caps.push(Cap { at, tons: Tons(sum - floor), offset_by: adding })
    }
  }

  caps
}

// What each ton of a transfer adds to a term's sum.
fn effect_on(term: Term, transfer: Transfer) -> Int {
  if not term.stocks.has(transfer.stock) { return 0 }
  Int(term.seats.has(transfer.to)) - Int(term.seats.has(transfer.from))
}

// Takes as few tons as it can off each transfer, to meet every cap. It may leave one with none.
pub fn trim(take swap: List<Transfer>, caps: [Cap]) -> List<Transfer> {
  // Trimming one transfer can lower the cap on the next.
  for _ in 0..swap.size {
    for cap in caps {
      offset = cap.offset_by.map(other => swap[other].tons) else 0
      if swap[cap.at].tons - offset > cap.tons { swap[cap.at].tons = offset + cap.tons }
    }
  }

  swap
}
