import ./samples { table_of }

fn cod_and_herring() -> Quotas { table_of([[50, 50], [4, 3]]) }

expect Division.even(11, 3).shares == [4, 4, 3]
expect Division.even(0, 2).shares == [0, 0]
expect Division.even(Int.max_value(), 1).shares == [Int.max_value()]
expect Division.even_among(11, [false, true, true, false, true])?.shares == [0, 4, 4, 0, 3]
expect Division.even_among(0, [false, false])?.shares == [0, 0]
expect Division.even_among(1, [false, false]) is none

expect Division.in_proportion(1200, [600, 300]).shares == [800, 400]
expect Division.in_proportion(0, [10, 70, 20]).shares == [0, 0, 0]
expect Division.in_proportion(10, [1, 2, 4]).shares == [1, 3, 6]
expect Division.in_proportion(11, [0, 5, 5, 5]).shares == [0, 4, 4, 3]
expect Division.in_proportion(1, [0, 1, 2]).shares == [0, 0, 1]

test "proportions are exact, however large the limit and the earlier shares" {
  most = Int.max_value()
  expect Division.in_proportion(most, [1, most - 1]).shares == [1, most - 1]
  expect Division.in_proportion(most, [1, 1]).shares == [most / 2 + 1, most / 2]
  expect Division.in_proportion(7, [most, most, most]).shares == [3, 2, 2]
}

// Gives each seat the whole tons of its exact share, and then each ton that's left to the seat
// that's furthest short.
fn plain_proportions(limit: Tons, earlier: [Tons]) -> List<Tons> {
  total = earlier.sum(tons => i128(tons))
  var shares = earlier.map(tons => Tons(i128(limit) * tons / total))
  while shares.sum() < limit {
    shortfalls =
      List.filled_by(shares.size, seat => { i128(limit) * earlier[seat] - total * shares[seat] })

    seat = shortfalls.find(shortfalls.max() else panic("there's a seat")) else panic("it's there")
    shares[seat] += 1
  }

  shares
}

type FewShares = List<Tons> where it.size <= 8

test "proportions are rounded as a plain model rounds them" (limit: Tons, earlier: FewShares) {
  if earlier.any(tons => tons > 0) {
    expect Division.in_proportion(limit, earlier).shares == plain_proportions(limit, earlier)
  }
}

test "given shares have to add up to the limit" {
  expect Division.of_shares(10, [7, 0, 3])?.shares == [7, 0, 3]
  expect Division.of_shares(10, [7, 2]) is none
  expect Division.of_shares(10, [7, 4]) is none
  expect Division.of_shares(0, [Int.max_value(), Int.max_value(), 2]) is none
}

test "a swap moves just the tons that it names" {
  changed = cod_and_herring().after([
    Transfer { stock: 0, from: 0, to: 1, tons: 20 },
    Transfer { stock: 1, from: 1, to: 0, tons: 3 },
  ]) else panic("both can pay")
  expect changed.stocks.map(division => division.shares) == [[30, 70], [7, 0]]
}

test "a swap that can't be made gives no table" {
  transfer = each(
    Transfer { stock: 0, from: 0, to: 1, tons: 51 },
    Transfer { stock: 2, from: 0, to: 1, tons: 1 },
    Transfer { stock: 0, from: 2, to: 1, tons: 1 },
    Transfer { stock: 0, from: 0, to: 2, tons: 1 },
  )
  expect cod_and_herring().after([transfer]) is none
}
