const cod = `{"name":"cod","limit":11}`
const north = `{"name":"North","command":["./north","--quiet"]}`
const south = `{"name":"South","command":["./south"]}`

fn source(stocks: Str, delegations: Str) -> Text {
  `{"stocks":[` + stocks + `],"delegations":[` + delegations + "]}"
}

fn refusal(stocks: Str, delegations: Str) -> Text {
  _ = parse(source(stocks, delegations)) catch e { return e.reason }
  "accepted"
}

test "a stock opens with the shares that are given, or else with even ones" {
  ling = `{"name":"ling","limit":9,"opening":{"South":9}}`
  treaty = parse(source("{cod},{ling}", "{north},{south}"))
  expect treaty.stock_names == ["cod", "ling"]
  expect treaty.delegations[0].command == ["./north", "--quiet"]
  expect treaty.opening.stocks.map(division => division.shares) == [[6, 5], [0, 9]]
}

table BadStocks | stocks: Str                              | reason: Str {
  no_stock      | ""                                       | "there has to be a stock"
  twice         | `{"name":"cod","limit":1},{"name":"Cod","limit":2}` | "two stocks are named Cod"
  blank         | `{"name":" ","limit":1}`                 | "can't be blank"
  negative      | `{"name":"cod","limit":-1}`              | "stocks[0].limit"
  fraction      | `{"name":"cod","limit":1.5}`             | "stocks[0].limit"
  misspelled    | `{"name":"cod","limit":1,"openning":{}}` | "openning"
  too_little    | `{"name":"cod","limit":5,"opening":{"North":4}}` | "don't add up to its limit of 5"
  in_debt       | `{"name":"cod","limit":5,"opening":{"North":6,"South":-1}}` | "stocks[0].opening"
  stranger      | `{"name":"cod","limit":5,"opening":{"North":5,"West":0}}` | "West has a share"
}

test "a mistake in a stock is refused" {
  bad = each(BadStocks.all)
  expect refusal(bad.stocks, "{north},{south}").contains(bad.reason)
}

table BadDelegation | entry: Str                         | reason: Str {
  twice             | `{"name":"north","command":["x"]}` | "two delegations are named north"
  path              | `{"name":"a/b","command":["x"]}`   | "can't have a slash"
  dots              | `{"name":"..","command":["x"]}`    | "begin with a dot"
  two_lines         | `{"name":"a\nb","command":["x"]}`  | "control character"
  no_program        | `{"name":"South","command":[]}`    | "has to name a program"
}

test "a mistake in a delegation is refused" {
  bad = each(BadDelegation.all)
  expect refusal(cod, "{north},{bad.entry}").contains(bad.reason)
}

expect refusal(cod, north) == "there have to be at least two delegations"
expect refusal(cod, "{north},{south.replace("South", "x".repeat(201))}").contains("200 bytes")
