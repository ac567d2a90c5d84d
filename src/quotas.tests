import ./samples { table_of }

fn cod_and_herring() -> Quotas { table_of([[50, 50], [4, 3]]) }

expect Division.even(11, 3).shares == [4, 4, 3]
expect Division.even(0, 2).shares == [0, 0]
expect Division.even(Int.max_value(), 1).shares == [Int.max_value()]
expect Division.even_among(11, [false, true, true, false, true])?.shares == [0, 4, 4, 0, 3]
expect Division.even_among(0, [false, false])?.shares == [0, 0]
expect Division.even_among(1, [false, false]) is none

test "given shares have to add up to the limit" {
  expect Division.of_shares(10, [7, 0, 3])?.shares == [7, 0, 3]
  expect Division.of_shares(10, [7, 2]) is none
  expect Division.of_shares(10, [7, 4]) is none
  expect Division.of_shares(0, [Int.max_value(), Int.max_value(), 2]) is none
}

test "a swap moves just the tons that it names" {
  changed = cod_and_herring().after([
    Transfer { stock: 0, from: 0, to: 1, tons: 20 },
    Transfer { stock: 1, from: 1, to: 0, tons: 3 },
  ]) else panic("both can pay")
  expect changed.stocks.map(division => division.shares) == [[30, 70], [7, 0]]
}

test "a swap that can't be made gives no table" {
  transfer = each(
    Transfer { stock: 0, from: 0, to: 1, tons: 51 },
    Transfer { stock: 2, from: 0, to: 1, tons: 1 },
    Transfer { stock: 0, from: 2, to: 1, tons: 1 },
    Transfer { stock: 0, from: 0, to: 2, tons: 1 },
  )
  expect cod_and_herring().after([transfer]) is none
}
