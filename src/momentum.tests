import ./quotas { Division }

// Seat 0 holds a whole stock. It gives seat 1 a ton at a time, and the two accept any gift until
// seat 1 has `wanted`. Returns what seat 1 ends with, and the number of drafts.
fn give_away(limit: Tons, wanted: Tons, terms: [Term]) -> (Tons, Int) {
  var table = Quotas { stocks: [Division.in_proportion(limit, [1, 0])] }
  var momentum = Momentum.new(), drafts = 0
  loop {
    swap = momentum.offer(table, terms) else [Transfer { stock: 0, from: 0, to: 1, tons: 1 }]
    proposed = table.after(swap) else break
    if not terms.all(term => term.is_kept_by(proposed)) { break }
    is_adopted = proposed.share(0, 1) <= wanted
    if not is_adopted and not momentum.is_scaling() { break }

    drafts += 1
    momentum.learn(swap, is_adopted)
    if is_adopted { table = proposed }
  }

  (table.share(0, 1), drafts)
}

test "a gift of a ton grows to any size, and stops at the last ton that can be given" (
  limit: Tons,
  wanted: Tons,
  ceiling: Tons,
) {
  (given, drafts) = give_away(limit, wanted, [Term { seats: [1], stocks: [0], at_most: ceiling }])
  expect given == min(limit, min(wanted, ceiling)) and drafts < 300
}

expect give_away(Int.max_value(), Int.max_value(), []).0 == Int.max_value()
