test "a stock is carried over if it has tons under exactly that name" {
  draft = each("530", "null")
  shares = `{"cod":{"North":0,"South":9},"ling":{"North":0},"eel":{}}`
  earlier = agreement.parse("last.json", `{"draft":` + draft + `,"shares":` + shares + "}")
  expect saved_tons(earlier, "cod")?.get("South") == 9
  expect saved_tons(earlier, each("Cod", "ling", "eel", "hake")) is none
}

expect in_proportion(1200, [600, 300]).shares == [800, 400]
expect in_proportion(0, [10, 70, 20]).shares == [0, 0, 0]
expect in_proportion(10, [1, 2, 4]).shares == [1, 3, 6]
expect in_proportion(11, [0, 5, 5, 5]).shares == [0, 4, 4, 3]
expect in_proportion(1, [0, 1, 2]).shares == [0, 0, 1]

test "proportions are exact, however large the limit and the tons that were held" {
  most = Int.max_value()
  expect in_proportion(most, [1, most - 1]).shares == [1, most - 1]
  expect in_proportion(most, [1, 1]).shares == [most / 2 + 1, most / 2]
  expect in_proportion(7, [most, most, most]).shares == [3, 2, 2]
}

// Gives each seat the whole tons of its exact share, and then each ton that's left to the seat
// that's furthest short.
fn plain_proportions(limit: Tons, held: [Tons]) -> List<Tons> {
  total = held.sum(tons => i128(tons))
  var shares = held.map(tons => Tons(i128(limit) * tons / total))
  while shares.sum() < limit {
    shortfalls =
      List.filled_by(shares.size, seat => { i128(limit) * held[seat] - total * shares[seat] })

    seat = shortfalls.find(shortfalls.max() else panic("there's a seat")) else panic("it's there")
    shares[seat] += 1
  }

  shares
}

type FewShares = List<Tons> where it.size <= 8

test "proportions are rounded as a plain model rounds them" (limit: Tons, held: FewShares) {
  if held.any(tons => tons > 0) {
    expect in_proportion(limit, held).shares == plain_proportions(limit, held)
  }
}
