import ./samples { even_table, table_of }

fn cod_and_ling() -> Quotas { table_of([[4, 3, 3], [34, 33, 33]]) }

test "a term adds up what its delegations hold of its stocks" {
  expect Term { seats: [0], stocks: [1] }.sum_in(cod_and_ling()) == 34
  expect Term { seats: [2, 0], stocks: [0, 1] }.sum_in(cod_and_ling()) == 74
}

test "both bounds are inclusive" {
  bound: i128 = each(6, 7, 8)
  cod = Term { seats: [0, 1], stocks: [0] }
  expect Term { ..cod, at_least: bound }.is_kept_by(cod_and_ling()) == (bound != 8)
  expect Term { ..cod, at_most: bound }.is_kept_by(cod_and_ling()) == (bound != 6)
  expect Term { ..cod, at_least: bound, at_most: bound }.is_kept_by(cod_and_ling()) == (bound == 7)
}

test "a sum may be more than any one stock can be" {
  table = even_table(List.filled(3, Int.max_value()), 1)
  expect Term { seats: [0], stocks: [0, 1, 2] }.sum_in(table) == i128(Int.max_value()) * 3
}
