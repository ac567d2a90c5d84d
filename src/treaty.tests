import ./samples { treaty_json }

pub const cod = `{"name":"cod","limit":11}`
pub const north = `{"name":"North","command":["./north","--quiet"]}`
pub const south = `{"name":"South","command":["./south"]}`

fn refusal(stocks: Str, delegations: Str) -> Text {
  _ = parse(treaty_json(stocks, delegations)) catch e { return e.reason }
  "accepted"
}

test "a stock opens with the shares that are given, or else with even ones" {
  ling = `{"name":"ling","limit":9,"opening":{"South":9}}`
  treaty = parse(treaty_json("{cod},{ling}", "{north},{south}"))
  expect treaty.stock_names == ["cod", "ling"]
  expect treaty.delegations[0].command == ["./north", "--quiet"]
  expect treaty.opening.stocks.map(division => division.shares) == [[6, 5], [0, 9]]
}

table BadStocks | stocks: Str                              | reason: Str {
  no_stock      | ""                                       | "there has to be a stock"
  twice         | `{"name":"cod","limit":1},{"name":"Cod","limit":2}` | "two stocks are named Cod"
  blank         | `{"name":" ","limit":1}`                 | "can't be blank"
  negative      | `{"name":"cod","limit":-1}`              | "stocks[0].limit"
  fraction      | `{"name":"cod","limit":1.5}`             | "stocks[0].limit"
  misspelled    | `{"name":"cod","limit":1,"openning":{}}` | "openning"
  too_little    | `{"name":"cod","limit":5,"opening":{"North":4}}` | "don't add up to its limit of 5"
  in_debt       | `{"name":"cod","limit":5,"opening":{"North":6,"South":-1}}` | "stocks[0].opening"
  stranger      | `{"name":"cod","limit":5,"opening":{"North":5,"West":0}}` | "West has a share"
}

test "a mistake in a stock is refused" {
  bad = each(BadStocks.all)
  expect refusal(bad.stocks, "{north},{south}").contains(bad.reason)
}

table BadDelegation | entry: Str                         | reason: Str {
  twice             | `{"name":"north","command":["x"]}` | "two delegations are named north"
  path              | `{"name":"a/b","command":["x"]}`   | "can't have a slash"
  dots              | `{"name":"..","command":["x"]}`    | "begin with a dot"
  two_lines         | `{"name":"a\nb","command":["x"]}`  | "control character"
  no_program        | `{"name":"South","command":[]}`    | "has to name a program"
}

test "a mistake in a delegation is refused" {
  bad = each(BadDelegation.all)
  expect refusal(cod, "{north},{bad.entry}").contains(bad.reason)
}

expect refusal(cod, north) == "there have to be at least two delegations"
expect refusal(cod, "{north},{south.replace("South", "x".repeat(201))}").contains("200 bytes")

// Cod opens as [6, 5], and ling as [4000, 6000].
fn with_terms(terms: Str) -> Treaty {
  ling = `{"name":"ling","limit":10000,"opening":{"North":4000,"South":6000}}`
  parse(treaty_json("{cod},{ling}", "{north},{south}", terms))
}

fn refusal_of_terms(terms: Str) -> Text {
  _ = with_terms(terms) catch e { return e.reason }
  "accepted"
}

test "a term keeps the order of its names, and its bounds come to tons" {
  treaty = with_terms(`
    {"delegations":["South","North"],"stocks":["ling","cod"],"at_least":10011},
    {"delegations":["South"],"at_least":"50%","at_most":"72.5%"},
    {"delegations":["North"],"stocks":["cod"],"at_least":null,"at_most":"60%"}
    `)
  expect treaty.terms == [
    Term { seats: [1, 0], stocks: [1, 0], at_least: 10_011 },
    Term { seats: [1], stocks: [0, 1], at_least: 5006, at_most: 7257 },
    Term { seats: [0], stocks: [0], at_most: 6 },
  ]

  expect treaty.opening == with_terms("").opening
}

table BadTerm   | entry: Str                                 | reason: Str {
  stranger      | `{"delegations":["North","West"],"at_least":0}` | "West isn't a delegation"
  wrong_case    | `{"delegations":["north"],"at_least":0}`   | "north isn't a delegation"
  unknown_stock | `{"delegations":["North"],"stocks":["eel"],"at_least":0}` | "eel isn't a stock"
  seat_twice    | `{"delegations":["North","North"],"at_least":0}` | "names North twice"
  stock_twice   | `{"delegations":["North"],"stocks":["cod","cod"],"at_least":0}` | "names cod twice"
  nobody        | `{"delegations":[],"at_least":0}`          | "list of delegations is empty"
  nothing       | `{"delegations":["North"],"stocks":[],"at_least":0}` | "list of stocks is empty"
  no_list       | `{"at_least":0}`                           | "delegations"
  no_bound      | `{"delegations":["North"]}`                | "has no bound"
  null_bound    | `{"delegations":["North"],"at_most":null}` | "has no bound"
  negative      | `{"delegations":["North"],"at_least":-1}`  | "at_least is -1, but"
  too_much      | `{"delegations":["North"],"at_most":"101%"}` | `at_most is "101%", but`
  crossed       | `{"delegations":["North"],"at_least":5,"at_most":4}` | "5 t is above its ceiling of 4 t"
  rounded_apart | `{"delegations":["North"],"at_least":"40%","at_most":"40%"}` | "4,005 t is above"
  misspelled    | `{"delegations":["North"],"at_least":0,"atmost":9}` | "atmost"
  not_an_object | "7"                                        | "object"
}

test "a mistake in a term is refused under its number" {
  bad = each(BadTerm.all)
  reason = refusal_of_terms(`{"delegations":["North"],"at_least":0},` + bad.entry)
  expect reason.starts_with("term 2: ") and reason.contains(bad.reason)
}

test "every term that the opening table breaks is named, with its tons and its bound" {
  reason = refusal_of_terms(`
    {"delegations":["North"],"stocks":["cod"],"at_most":5},
    {"delegations":["North"],"stocks":["cod"],"at_most":6},
    {"delegations":["South"],"at_least":"60%"}
    `)
  expect reason
    == "the opening table breaks term 1: North, cod: 6 t (at most 5); "
      + "and term 3: South, cod + ling: 6,005 t (at least 6,007)"
}

// Like a syntax error, this is a fault in the file's JSON, so it's found before any term is read.
expect refusal_of_terms(`{"delegations":["North"],"at_least":0,"at_least":1}`)
  == "has a duplicate key in an object"

test "a ceiling that comes to 0 t closes a stock, and no other term changes the opening table" {
  (ceiling, cod_shares) =
    each(("0", [0, 11]), (`"0%"`, [0, 11]), (`"9.09%"`, [0, 11]), ("6", [6, 5]))
  treaty = with_terms(`{"delegations":["North"],"stocks":["cod"],"at_most":` + ceiling + "}")
  expect treaty.opening.stocks[0].shares == cod_shares
  expect treaty.opening.stocks[1].shares == [4000, 6000]
}

test "a closing term never moves tons that an opening gives" {
  expect refusal_of_terms(`{"delegations":["North"],"at_most":0}`)
    == "the opening table breaks term 1: North, cod + ling: 4,000 t (at most 0)"
}

test "a ceiling of one ton closes nothing" {
  expect refusal_of_terms(`{"delegations":["North"],"stocks":["cod"],"at_most":"9.1%"}`)
    == "the opening table breaks term 1: North, cod: 6 t (at most 1)"
}

test "a stock with tons can't be closed to everybody" {
  reason = refusal_of_terms(`
    {"delegations":["North"],"stocks":["cod"],"at_most":0},
    {"delegations":["North"],"stocks":["ling"],"at_most":0},
    {"delegations":["South"],"stocks":["cod"],"at_most":"1%"}
    `)
  expect reason == "cod is closed to everybody, by term 1 and term 3"
}

test "a stock with no tons may be closed to everybody" {
  closing = `{"delegations":["North","South"],"at_most":"100%"}`
  file = treaty_json(`{"name":"cod","limit":0}`, "{north},{south}", closing)
  expect parse(file).opening.stocks[0].shares == [0, 0]
}
