fn refusal(source: Str) -> Text {
  _ = parse("last.json", source) catch e { return e.reason }
  "accepted"
}

table BadFile | source: Str                                | reason: Str {
  empty       | ""                                         | "must be JSON, but is empty"
  a_list      | "[]"                                       | "must be an object"
  a_treaty    | `{"stocks":[],"delegations":[]}`           | "stocks"
  no_draft    | `{"shares":{}}`                            | `"draft": is needed`
  bad_draft   | `{"draft":"7","shares":{}}`                | `"draft": must be`
  no_shares   | `{"draft":7}`                              | `"shares": is needed`
  null_shares | `{"draft":7,"shares":null}`                | `"shares": is null`
  misspelled  | `{"draft":7,"shares":{},"share":{}}`       | `"share":`
  negative    | `{"draft":7,"shares":{"cod":{"North":-1}}}` | `"shares.cod.North": must be at least 0`
  fraction    | `{"draft":7,"shares":{"cod":{"North":1.5}}}` | `"shares.cod.North": must be a whole`
  seat_twice  | `{"draft":7,"shares":{"cod":{"North":1,"North":2}}}` | "appears twice"
  stock_twice | `{"draft":7,"shares":{"cod":{},"cod":{}}}` | "appears twice"
}

test "a file that isn't an agreement is refused" {
  bad = each(BadFile.all)
  expect refusal(bad.source).contains(bad.reason)
}

test "an agreement that's cut short is refused" {
  whole = `{"draft":7,"shares":{"cod":{"North":600,"South":300}}}`
  expect refusal(whole) == "accepted"
  expect refusal(whole.first_bytes(each(0..whole.size))) != "accepted"
}
