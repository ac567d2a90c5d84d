import ./samples { table_of }

// Seat 0 holds a whole stock. It gives seat 1 a ton at a time, and the two accept any gift until
// seat 1 has `wanted`. Returns what seat 1 ends with, and the number of drafts.
fn give_away(limit: Tons, wanted: Tons, terms: [Term]) -> (Tons, Int) {
  var table = table_of([[limit, 0]])
  var momentum = Momentum.new(), drafts = 0
  loop {
    swap = momentum.offer(table, terms) else [Transfer { stock: 0, from: 0, to: 1, tons: 1 }]
    proposed = table.after(swap) else break
    if not all_kept_by(terms, proposed) { break }
    is_adopted = proposed.share(0, 1) <= wanted
    if not is_adopted and not momentum.is_scaling() { break }

    drafts += 1
    momentum.learn(swap, is_adopted)
    if is_adopted { table = proposed }
  }

  (table.share(0, 1), drafts)
}

test "a gift of a ton grows to any size, and stops at the last ton that can be given" (
  limit: Tons,
  wanted: Tons,
  ceiling: Tons,
) {
  (given, drafts) = give_away(limit, wanted, [Term { seats: [1], stocks: [0], at_most: ceiling }])
  expect given == min(limit, min(wanted, ceiling)) and drafts < 300
}

expect give_away(Int.max_value(), Int.max_value(), []).0 == Int.max_value()

test "all that changed between two tables is doubled" (earlier: [FewTons; 4], later: [FewTons; 4]) {
  (first, second) = (table_near_even(earlier), table_near_even(later))
  var momentum = Momentum.between(first, second)
  swap = momentum.offer(second, []) else {
    expect first == second
    return
  }

  third = second.after(swap) else panic("an offer can be made")
  for seat in 0..5 {
    expect third.share(0, seat) - second.share(0, seat)
      == 2 * (second.share(0, seat) - first.share(0, seat))
  }
}

type FewTons = Int where 0 <= it <= 9

// Each of four seats has these tons on top of 100, and the fifth has the rest.
fn table_near_even(extra: [FewTons]) -> Quotas {
  shares = extra.map(tons => Tons(100 + tons))
  table_of([shares + [Tons(1000 - shares.sum())]])
}
