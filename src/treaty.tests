import random
import ./quotas { NamedShares }
import ./samples { Gap, Sketch, terms_around, treaty_json }
import ./terms { all_kept_by }

const cod = `{"name":"cod","limit":11}`
const north = `{"name":"North","command":["./north","--quiet"]}`
const south = `{"name":"South","command":["./south"]}`

fn refusal(stocks: Str, delegations: Str) -> Text {
  _ = parse(treaty_json(stocks, delegations)) catch e { return e.reason }
  "accepted"
}

test "a stock opens with the shares that are given, or else with even ones" {
  ling = `{"name":"ling","limit":9,"opening":{"South":9}}`
  treaty = parse(treaty_json("{cod},{ling}", "{north},{south}"))
  expect treaty.stock_names == ["cod", "ling"]
  expect treaty.delegations[0].command == ["./north", "--quiet"]
  expect treaty.opening.stocks.map(division => division.shares) == [[6, 5], [0, 9]]
}

table BadStocks | stocks: Str                              | reason: Str {
  no_stock      | ""                                       | "there has to be a stock"
  twice         | `{"name":"cod","limit":1},{"name":"Cod","limit":2}` | "two stocks are named Cod"
  blank         | `{"name":" ","limit":1}`                 | "can't be blank"
  negative      | `{"name":"cod","limit":-1}`              | "stocks[0].limit"
  fraction      | `{"name":"cod","limit":1.5}`             | "stocks[0].limit"
  misspelled    | `{"name":"cod","limit":1,"openning":{}}` | "openning"
  too_little    | `{"name":"cod","limit":5,"opening":{"North":4}}` | "don't add up to its limit of 5"
  in_debt       | `{"name":"cod","limit":5,"opening":{"North":6,"South":-1}}` | "stocks[0].opening"
  stranger      | `{"name":"cod","limit":5,"opening":{"North":5,"West":0}}` | "West has a share"
}

test "a mistake in a stock is refused" {
  bad = each(BadStocks.all)
  expect refusal(bad.stocks, "{north},{south}").contains(bad.reason)
}

table BadDelegation | entry: Str                         | reason: Str {
  twice             | `{"name":"north","command":["x"]}` | "two delegations are named north"
  path              | `{"name":"a/b","command":["x"]}`   | "can't have a slash"
  dots              | `{"name":"..","command":["x"]}`    | "begin with a dot"
  two_lines         | `{"name":"a\nb","command":["x"]}`  | "control character"
  no_program        | `{"name":"South","command":[]}`    | "has to name a program"
}

test "a mistake in a delegation is refused" {
  bad = each(BadDelegation.all)
  expect refusal(cod, "{north},{bad.entry}").contains(bad.reason)
}

expect refusal(cod, north) == "there have to be at least two delegations"
expect refusal(cod, "{north},{south.replace("South", "x".repeat(201))}").contains("200 bytes")

// Cod opens as [6, 5], and ling as [4000, 6000].
fn with_terms(terms: Str) -> Treaty {
  ling = `{"name":"ling","limit":10000,"opening":{"North":4000,"South":6000}}`
  parse(treaty_json("{cod},{ling}", "{north},{south}", terms))
}

fn refusal_of_terms(terms: Str) -> Text {
  _ = with_terms(terms) catch e { return e.reason }
  "accepted"
}

test "a term keeps the order of its names, and its bounds come to tons" {
  treaty = with_terms(`
    {"delegations":["South","North"],"stocks":["ling","cod"],"at_least":10011},
    {"delegations":["South"],"at_least":"50%","at_most":"72.5%"},
    {"delegations":["North"],"stocks":["cod"],"at_least":null,"at_most":"60%"}
    `)
  expect treaty.terms == [
    Term { seats: [1, 0], stocks: [1, 0], at_least: 10_011 },
    Term { seats: [1], stocks: [0, 1], at_least: 5006, at_most: 7257 },
    Term { seats: [0], stocks: [0], at_most: 6 },
  ]

  expect treaty.opening == with_terms("").opening
}

table BadTerm   | entry: Str                                 | reason: Str {
  stranger      | `{"delegations":["North","West"],"at_least":0}` | "West isn't a delegation"
  wrong_case    | `{"delegations":["north"],"at_least":0}`   | "north isn't a delegation"
  unknown_stock | `{"delegations":["North"],"stocks":["eel"],"at_least":0}` | "eel isn't a stock"
  seat_twice    | `{"delegations":["North","North"],"at_least":0}` | "names North twice"
  stock_twice   | `{"delegations":["North"],"stocks":["cod","cod"],"at_least":0}` | "names cod twice"
  nobody        | `{"delegations":[],"at_least":0}`          | "list of delegations is empty"
  nothing       | `{"delegations":["North"],"stocks":[],"at_least":0}` | "list of stocks is empty"
  no_list       | `{"at_least":0}`                           | "delegations"
  no_bound      | `{"delegations":["North"]}`                | "has no bound"
  null_bound    | `{"delegations":["North"],"at_most":null}` | "has no bound"
  negative      | `{"delegations":["North"],"at_least":-1}`  | "at_least is -1, but"
  too_much      | `{"delegations":["North"],"at_most":"101%"}` | `at_most is "101%", but`
  crossed       | `{"delegations":["North"],"at_least":5,"at_most":4}` | "5 t is above its ceiling of 4 t"
  rounded_apart | `{"delegations":["North"],"at_least":"40%","at_most":"40%"}` | "4,005 t is above"
  misspelled    | `{"delegations":["North"],"at_least":0,"atmost":9}` | "atmost"
  not_an_object | "7"                                        | "object"
}

test "a mistake in a term is refused under its number" {
  bad = each(BadTerm.all)
  reason = refusal_of_terms(`{"delegations":["North"],"at_least":0},` + bad.entry)
  expect reason.starts_with("term 2: ") and reason.contains(bad.reason)
}

test "every term that the opening table breaks is named, with its tons and its bound" {
  reason = refusal_of_terms(`
    {"delegations":["North"],"stocks":["cod"],"at_most":5},
    {"delegations":["North"],"stocks":["cod"],"at_most":6},
    {"delegations":["South"],"at_least":"60%"}
    `)
  expect reason
    == "the opening table breaks term 1: North, cod: 6 t (at most 5); "
      + "and term 3: South, cod + ling: 6,005 t (at least 6,007)"
}

// Like a syntax error, this is a fault in the file's JSON, so it's found before any term is read.
expect refusal_of_terms(`{"delegations":["North"],"at_least":0,"at_least":1}`)
  == "has a duplicate key in an object"

test "a ceiling that comes to 0 t closes a stock, and no other term changes the opening table" {
  (ceiling, cod_shares) =
    each(("0", [0, 11]), (`"0%"`, [0, 11]), (`"9.09%"`, [0, 11]), ("6", [6, 5]))
  treaty = with_terms(`{"delegations":["North"],"stocks":["cod"],"at_most":` + ceiling + "}")
  expect treaty.opening.stocks[0].shares == cod_shares
  expect treaty.opening.stocks[1].shares == [4000, 6000]
}

test "a closing term never moves tons that an opening gives" {
  expect refusal_of_terms(`{"delegations":["North"],"at_most":0}`)
    == "the opening table breaks term 1: North, cod + ling: 4,000 t (at most 0)"
}

test "a ceiling of one ton closes nothing" {
  expect refusal_of_terms(`{"delegations":["North"],"stocks":["cod"],"at_most":"9.1%"}`)
    == "the opening table breaks term 1: North, cod: 6 t (at most 1)"
}

test "a stock with tons can't be closed to everybody" {
  reason = refusal_of_terms(`
    {"delegations":["North"],"stocks":["cod"],"at_most":0},
    {"delegations":["North"],"stocks":["ling"],"at_most":0},
    {"delegations":["South"],"stocks":["cod"],"at_most":"1%"}
    `)
  expect reason == "cod is closed to everybody, by term 1 and term 3"
}

test "a stock with no tons may be closed to everybody" {
  closing = `{"delegations":["North","South"],"at_most":"100%"}`
  file = treaty_json(`{"name":"cod","limit":0}`, "{north},{south}", closing)
  expect parse(file).opening.stocks[0].shares == [0, 0]
}

// Opens North and South's talks from an agreement that has these shares.
fn opening_from(shares: Str, stocks: Str, terms: Str = "") -> List<List<Tons>> {
  named = json.try_decode<NamedShares>(shares) else panic("those aren't shares")
  earlier = EarlierAgreement { file: "last.json", shares: named }
  file = treaty_json(stocks, "{north},{south}", terms)
  parse(file, earlier).opening.stocks.map(division => division.shares)
}

fn refusal_from(shares: Str, stocks: Str, terms: Str = "") -> Text {
  _ = opening_from(shares, stocks, terms) catch e { return e.reason }
  "accepted"
}

test "stocks and delegations are carried over by name, and ties go by the treaty's order" {
  shares = `{"ling":{"South":600,"North":300},"cod":{"South":1,"North":1}}`
  expect opening_from(shares, cod + `,{"name":"ling","limit":1200}`) == [[6, 5], [400, 800]]
}

test "a stock whose limit hasn't changed opens with the saved tons" (limit: Tons, part: Tons) {
  north_tons = min(part, limit)
  south_tons = limit - north_tons
  shares = "\{\"cod\":\{\"South\":{south_tons},\"North\":{north_tons}}}"
  expect opening_from(shares, cod.replace("11", "{limit}")) == [[north_tons, south_tons]]
}

test "a carried-over stock's own opening is ignored, and one who's left out gets none" {
  opening = each(`{"North":11}`, `{"North":900}`, `{"West":11}`, `{}`)
  stock = `{"name":"cod","limit":11,"opening":` + opening + "}"
  expect opening_from(`{"cod":{"South":3}}`, stock) == [[0, 11]]
}

test "a stock that isn't carried over opens as it would with no earlier agreement" {
  shares = each(`{}`, `{"cod":{"North":0,"West":0}}`, `{"Cod":{"South":5},"eel":{"West":9}}`)
  expect opening_from(shares, cod) == [[6, 5]]
  expect opening_from(shares, `{"name":"cod","limit":11,"opening":{"North":11}}`) == [[11, 0]]
  expect opening_from(shares, cod, `{"delegations":["North"],"at_most":0}`) == [[0, 11]]
  expect refusal_from(shares, `{"name":"cod","limit":11,"opening":{"North":900}}`)
    == "the opening shares of cod don't add up to its limit of 11"
  expect refusal_from(shares, cod, `{"delegations":["North"],"at_most":5}`)
    == "the opening table breaks term 1: North, cod: 6 t (at most 5)"
}

test "a stranger is refused if it has tons of a carried-over stock, whatever the new limit" {
  stock = each(cod, `{"name":"cod","limit":0}`)
  expect refusal_from(`{"cod":{"North":5,"West":1000}}`, stock)
    == "West has 1,000 t of cod in last.json, but isn't a delegation"
  expect refusal_from(`{"cod":{"north":5}}`, stock)
    == "north has 5 t of cod in last.json, but isn't a delegation"
  expect refusal_from(`{"cod":{"North":5,"West":0}}`, stock) == "accepted"
}

test "a closing term never moves tons that are carried over" {
  closing = `{"delegations":["North"],"at_most":0}`
  expect opening_from(`{"cod":{"North":0,"South":10}}`, cod, closing) == [[0, 11]]
  expect refusal_from(`{"cod":{"North":1,"South":10}}`, cod, closing)
    == "the opening table breaks term 1: North, cod: 1 t (at most 0); "
      + "it has shares carried over from last.json"
}

test "a ton that's left over goes where a term needs it" {
  floor = `{"delegations":["North"],"at_least":"10%"}`
  expect opening_from(`{"cod":{"North":100,"South":900}}`, `{"name":"cod","limit":1004}`, floor)
    == [[101, 903]]
}

test "if no placing keeps every term, the refusal is of the usual rounding" {
  floors = `{"delegations":["North"],"at_least":"10%"},{"delegations":["South"],"at_least":"90%"}`
  expect refusal_from(`{"cod":{"North":100,"South":900}}`, `{"name":"cod","limit":1004}`, floors)
    == "the opening table breaks term 1: North, cod: 100 t (at least 101); "
      + "it has shares carried over from last.json"
}

// Opens a season whose stocks and delegations are named by their positions, or returns none if it's
// refused. The first delegation has all of a stock that isn't carried over.
fn open_season(limits: [Tons], earlier: [List<Tons>], terms: [Term]) -> Quotas? {
  var stocks = List<StockEntry>(), shares = NamedShares()
  for at, limit in limits {
    stocks.push(StockEntry { name: "{at}", limit, opening: Map.of_pairs([("0", limit)]) })
    shares["{at}"] =
      Map.of_pairs(List.filled_by(earlier[at].size, seat => ("{seat}", earlier[at][seat])))
  }

  file = TreatyFile {
    stocks,
    delegations: List.filled_by(earlier[0].size, seat => Delegation {
      name: "{seat}",
      command: ["x"],
    }),
    terms: terms.map(term => as_written(term)),
  }

  treaty = parse(json.encode(file), EarlierAgreement { file: "last.json", shares }) catch _ {
    return none
  }

  treaty.opening
}

fn as_written(term: Term) -> json.RawJson {
  seats = json.encode(term.seats.map(seat => "{seat}"))
  stocks = json.encode(term.stocks.map(stock => "{stock}"))
  ceiling = term.at_most.map(tons => "{tons}") else "null"
  json.try_decode<json.RawJson>(
    `{"delegations":`
      + seats
      + `,"stocks":`
      + stocks
      + `,"at_least":`
      + "{term.at_least else 0}"
      + `,"at_most":`
      + ceiling
      + "}"
  ) else panic("that's JSON")
}

// Every division whose shares are each less than a ton from their exact proportions.
fn all_roundings(limit: Tons, earlier: [Tons]) -> List<Division> {
  total = earlier.sum()
  var lists: List<List<Tons>> = [[]]
  for seat, tons in earlier {
    choices: List<Tons> = if total == 0 {
      [if seat == 0 { limit } else { 0 }]
    } else {
      List
        .filled_by(limit + 1, share => Tons(share))
        .filter(share => (share * total - limit * tons).abs() < total)
    }

    lists = lists.flat_map(list => choices.map(share => list + [share]))
  }

  lists.filter_map(shares => Division.of_shares(limit, shares))
}

// Generated values lean toward 0, and would seldom make terms interlock or clash.
test "a season is refused only if no rounding keeps its terms, and is bent only if it has to be" (
  seed: u64,
) {
  var rng = random.new(seed)
  limits = List.filled_by(3, _ => Tons(rng.below(13)))
  earlier: List<List<Tons>> = List.filled_by(3, _ => {
    is_carried = rng.below(8) > 0
    List.filled_by(4, _ => if is_carried { Tons(rng.below(13)) } else { 0 })
  })

  var tables: List<Quotas> = [Quotas { stocks: [] }]
  for stock, limit in limits {
    divisions = all_roundings(limit, earlier[stock])
    tables =
      tables.flat_map(table => divisions.map(next => Quotas { stocks: table.stocks + [next] }))
  }

  // Each term is right on its bounds in one of the tables.
  var terms = List<Term>()
  for _ in 0..=rng.below(8) {
    gaps: List<Gap> = [:on_bound, :unbounded]
    sketch = Sketch {
      seats: u8(rng.below(256)),
      stocks: u8(rng.below(256)),
      below: gaps[rng.below(2)],
      above: gaps[rng.below(2)],
    }

    terms += terms_around(tables[rng.below(tables.size)], [sketch])
  }

  tables.retain(table => all_kept_by(terms, table))
  usual = open_season(limits, earlier, []) else panic("there's no term to break")
  opening = open_season(limits, earlier, terms) else {
    expect tables.is_empty()
    return
  }

  expect tables.has(opening)
  for stock in 0..3 {
    if tables.has(usual) or not terms.any(term => term.stocks.has(stock)) {
      expect opening.stocks[stock] == usual.stocks[stock]
    }
  }
}

test "many terms that interlock are kept, in a large table" (seed: u64) {
  var rng = random.new(seed)
  (seats, stocks) = (8, 30)
  limits = List.filled_by(stocks, _ => Tons(rng.below(100_000)))
  earlier = List.filled_by(stocks, _ => List.filled_by(seats, _ => Tons(1 + rng.below(100_000))))

  // In this table, the earliest seats get all the tons that are left over.
  witness = Quotas {
    stocks: List.filled_by(stocks, stock => {
      (limit, total) = (limits[stock], earlier[stock].sum())
      var shares = earlier[stock].map(tons => Tons(limit * tons / total))
      for seat, tons in earlier[stock] {
        if shares.sum() < limit and limit * tons % total != 0 { shares[seat] += 1 }
      }

      Division.of_shares(limit, shares) else panic("every ton is placed")
    }),
  }

  // Every seat's total is pinned, and so is one share of each stock.
  var terms = List.filled_by(seats, seat => Term {
    seats: [seat],
    stocks: List.filled_by(stocks, stock => Size(stock)),
  })

  for stock in 0..stocks {
    terms.push(Term { seats: [Size(rng.below(seats))], stocks: [stock] })
  }

  for edit term in terms {
    sum = term.sum_in(witness)
    (term.at_least, term.at_most) = (sum, sum)
  }

  expect open_season(limits, earlier, terms) is not none
}

test "the search for a placing gives up, where there are too many to try" {
  // Each seat's share of each stock is half a ton, and the floors come to a ton too many.
  stocks = List.filled_by(40, stock => Size(stock))
  floors = List.filled_by(4, seat => Term { seats: [seat], stocks, at_least: 20 + Int(seat == 3) })
  expect open_season(List.filled(40, 2), List.filled(40, [1, 1, 1, 1]), floors) is none
  expect open_season(List.filled(40, 2), List.filled(40, [1, 1, 1, 1]), floors[1..]) is not none
}
