import ./samples { table_of }

test "all that changed between two tables is doubled" (earlier: [FewTons; 4], later: [FewTons; 4]) {
  (first, second) = (table_near_even(earlier), table_near_even(later))
  scaling = Scaling.between(first, second) else {
    expect first == second
    return
  }

  swap = scaling.offer(second, []) else panic("each seat has tons to spare")
  third = second.after(swap) else panic("an offer can be made")
  for seat in 0..5 {
    expect third.share(0, seat) - second.share(0, seat)
      == 2 * (second.share(0, seat) - first.share(0, seat))
  }
}

type FewTons = Int where 0 <= it <= 9

// Each of four seats has these tons on top of 100, and the fifth has the rest.
fn table_near_even(extra: [FewTons]) -> Quotas {
  shares = extra.map(tons => Tons(100 + tons))
  table_of([shares + [Tons(1000 - shares.sum())]])
}
