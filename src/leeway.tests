import ./samples { Sketch, even_table, terms_around }
import ./terms { all_kept_by }

type FewTons = Int where 0 <= it <= 5
type RingSize = Int where 1 <= it <= 3

// A gift, or else a ring in which each seat gives the next a different stock.
fn swap_of(tons: [Int]) -> List<Transfer> {
  List.filled_by(tons.size, at => {
    Transfer { stock: at, from: at, to: (at + 1) % max(tons.size, 2), tons: tons[at] }
  })
}

// Every list of this size with no item above the one that's given.
fn all_up_to(most: [Int]) -> List<List<Int>> {
  var lists: List<List<Int>> = [[]]
  for limit in most {
    lists = lists.flat_map(list => List.filled_by(limit + 1, tons => list + [tons]))
  }

  lists
}

test "a trimmed swap keeps the terms, and no smaller cut would" (
  sketches: [Sketch; 3],
  wanted: [FewTons; 3],
  size: RingSize,
) {
  table = even_table([15, 15, 15], 3)
  terms = terms_around(table, sketches)
  tons = wanted[..size].map(each => Int(each))
  trimmed = trim(swap_of(tons), Leeway.new(terms, table).caps_on(swap_of(tons)))

  var allowed = all_up_to(tons)
  allowed.retain(smaller => {
    changed = table.after(swap_of(smaller)) else panic("each seat holds 5 tons")
    all_kept_by(terms, changed)
  })

  expect allowed.any(smaller => swap_of(smaller) == trimmed)
  expect allowed.all(smaller => every at in 0..size { smaller[at] <= trimmed[at].tons })
}

test "a cut is passed on around a ring, whatever the order of the terms" {
  table = even_table([300, 300, 300], 3)
  var terms: List<Term> = [
    Term { seats: [2], stocks: [0, 1, 2], at_least: 300 },
    Term { seats: [1], stocks: [0, 1, 2], at_least: 299 },
    Term { seats: [0], stocks: [0], at_least: 93 },
  ]

  if each(false, true) { terms.reverse() }
  swap = swap_of([100, 100, 100])
  expect trim(swap, Leeway.new(terms, table).caps_on(swap)) == swap_of([7, 8, 8])
}

test "a transfer is barred only if no swap could have it" (sketches: [Sketch; 3], size: RingSize) {
  table = even_table([15, 15, 15], 3)
  terms = terms_around(table, sketches)
  stocks = List.filled_by(size, stock => Size(stock))
  for tons in all_up_to(List.filled(size, 2)) {
    swap = swap_of(tons)
    changed = table.after(swap) else panic("each seat holds 5 tons")
    if not all_kept_by(terms, changed) { continue }
    for Transfer { stock, from, to, tons: moved } in swap {
      expect moved == 0 or not Leeway.new(terms, table).bars(stock, from, to, stocks)
    }
  }
}

test "the slacks follow the transfers that are recorded, even past a bound" (
  sketches: [Sketch; 3],
  tons: [FewTons; 3],
) {
  table = even_table([15, 15, 15], 3)
  terms = terms_around(table, sketches)
  swap = swap_of(tons.map(each => Int(each)))
  var leeway = Leeway.new(terms, table)
  for transfer in swap { leeway.record(transfer) }

  changed = table.after(swap) else panic("each seat holds 5 tons")
  expect leeway == Leeway.new(terms, changed)
  for slack in leeway.slacks {
    expect (slack.shortfall_after(0) == 0) == slack.term.is_kept_by(changed)
  }
}
