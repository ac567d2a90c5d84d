// Tables, terms and treaty files for the other tests.
import ./quotas { Division, Quotas, Tons }
import ./terms { Term }

pub fn even_table(limits: [Tons], seats: Size) -> Quotas {
  Quotas { stocks: limits.map(limit => Division.even(limit, seats)) }
}

// Takes each stock's shares, which add up to its limit.
pub fn table_of(stocks: [List<Tons>]) -> Quotas {
  Quotas {
    stocks: stocks.map(
      shares => Division.of_shares(shares.sum(), shares) else panic("they add up")
    ),
  }
}

// There is a seat for each stock, which holds all of it.
pub fn one_stock_each(limits: [Tons]) -> Quotas {
  table_of(List.filled_by(limits.size, stock => {
    List.filled_by(limits.size, seat => if seat == stock { limits[stock] } else { Tons(0) })
  }))
}

// How far a bound is from the table's sum.
pub table Gap | tons: Int? {
  on_bound    | 0
  one_ton     | 1
  three_tons  | 3
  wide        | 40
  unbounded   | none
}

// `seats` and `stocks` have a bit for each that's in the term.
pub data Sketch { seats: u8, stocks: u8, below: Gap, above: Gap }

// Returns terms that the table keeps, often with little or nothing to spare.
pub fn terms_around(table: Quotas, sketches: [Sketch]) -> List<Term> {
  sketches.map(sketch => {
    term = Term {
      seats: members(sketch.seats, table.stocks[0].shares.size),
      stocks: members(sketch.stocks, table.stocks.size),
    }

    sum = term.sum_in(table)
    Term {
      ..term,
      at_least: sketch.below.tons.map(gap => max(sum - gap, 0)),
      at_most: sketch.above.tons.map(gap => sum + gap),
    }
  })
}

// Reads the bits as a choice among the sets that aren't empty.
fn members(bits: u8, size: Size) -> List<Size> {
  chosen = Int(bits) % ((1 << size) - 1) + 1
  List.filled_by(size, at => Size(at)).filter(at => ((chosen >> at) & 1) == 1)
}

// Each argument is the entries of that list, in JSON. Without `terms`, the file has no such list.
pub fn treaty_json(stocks: Str, delegations: Str, terms: Str? = none) -> Text {
  last_field = terms.map(entries => `,"terms":[` + entries + "]") else ""
  `{"stocks":[` + stocks + `],"delegations":[` + delegations + "]" + last_field + "}"
}
