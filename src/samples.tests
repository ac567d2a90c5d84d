// Generated terms that a given table keeps, often with little or nothing to spare.
import ./quotas { Quotas }
import ./terms { Term }

// How far a bound is from the table's sum.
pub table Gap | tons: Int? {
  on_bound    | 0
  one_ton     | 1
  three_tons  | 3
  wide        | 40
  unbounded   | none
}

// `seats` and `stocks` have a bit for each that's in the term.
pub data Sketch { seats: u8, stocks: u8, below: Gap, above: Gap }

pub fn terms_around(table: Quotas, sketches: [Sketch]) -> List<Term> {
  sketches.map(sketch => {
    term = Term {
      seats: members(sketch.seats, table.stocks[0].shares.size),
      stocks: members(sketch.stocks, table.stocks.size),
    }

    sum = term.sum_in(table)
    Term {
      ..term,
      at_least: sketch.below.tons.map(gap => max(sum - gap, 0)),
      at_most: sketch.above.tons.map(gap => sum + gap),
    }
  })
}

// Reads the bits as a choice among the sets that aren't empty.
fn members(bits: u8, size: Size) -> List<Size> {
  chosen = Int(bits) % ((1 << size) - 1) + 1
  List.filled_by(size, at => Size(at)).filter(at => ((chosen >> at) & 1) == 1)
}
