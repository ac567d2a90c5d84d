fn parse(source: Str) -> Bound? { Bound.parse(json.parse(source).tree()) }

expect parse("0") == :tons(0)
expect parse("8000") == :tons(8000)
expect parse("18446744073709551616") == :tons(i128(1 << 62) * 4)
expect parse(`"0%"`) == :percentage(0)
expect parse(`"72.5%"`) == :percentage(7250)
expect parse(`"100%"`) == :percentage(10_000)

test "every percentage with two decimals reads back" (part: Hundredths) {
  expect parse("\"{part / 100}.{(part % 100).zero_pad(2)}%\"") == :percentage(part)
}

test "nothing else is a bound in tons" {
  expect parse(each("-1", "1.5", "8000.0", "8e3", "9".repeat(40), `"8000"`, "true", "[1]")) is none
}

test "nothing else is a percentage" {
  text = each(
    "",
    "%",
    "100.01%",
    "101%",
    "-1%",
    "+1%",
    "1.234%",
    "1.230%",
    ".5%",
    "5.%",
    "5.-1%",
    "1e1%",
    "5 %",
    " 5%",
    "5%%",
    "1.2.3%",
    "1,5%",
    "٥%",
    "18446744073709551616%",
  )
  expect parse(json.quote(text)) is none
}

test "a percentage is worked out exactly, and rounded inward" {
  expect Bound.percentage(3333).as_floor(9999) == 3333
  expect Bound.percentage(3335).as_ceiling(9999) == 3334

  // In floating point these come to a little over 7 and a little under 29.
  expect Bound.percentage(700).as_floor(100) == 7 and Bound.percentage(2900).as_ceiling(100) == 29

  total = i128(Int.max_value()) * 3
  expect Bound.percentage(10_000).as_floor(total) == total
  expect Bound.percentage(5000).as_floor(total) == Bound.percentage(5000).as_ceiling(total) + 1
}
