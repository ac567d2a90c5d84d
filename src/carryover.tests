import json
import random
import ./quotas { NamedShares }
import ./samples { Gap, Sketch, terms_around, treaty_json }
import ./terms { all_kept_by }
import ./treaty { cod, north, south }

test "a stock is carried over if it has tons under exactly that name" {
  draft = each("530", "null")
  shares = `{"cod":{"North":0,"South":9},"ling":{"North":0},"eel":{}}`
  earlier = agreement.parse("last.json", `{"draft":` + draft + `,"shares":` + shares + "}")
  expect saved_tons(earlier, "cod")?.get("South") == 9
  expect saved_tons(earlier, each("Cod", "ling", "eel", "hake")) is none
}

expect in_proportion(1200, [600, 300]).shares == [800, 400]
expect in_proportion(0, [10, 70, 20]).shares == [0, 0, 0]
expect in_proportion(10, [1, 2, 4]).shares == [1, 3, 6]
expect in_proportion(11, [0, 5, 5, 5]).shares == [0, 4, 4, 3]
expect in_proportion(1, [0, 1, 2]).shares == [0, 0, 1]

test "proportions are exact, however large the limit and the tons that were held" {
  most = Int.max_value()
  expect in_proportion(most, [1, most - 1]).shares == [1, most - 1]
  expect in_proportion(most, [1, 1]).shares == [most / 2 + 1, most / 2]
  expect in_proportion(7, [most, most, most]).shares == [3, 2, 2]
}

// Gives each seat the whole tons of its exact share, and then each ton that's left to the seat
// that's furthest short.
fn plain_proportions(limit: Tons, held: [Tons]) -> List<Tons> {
  total = held.sum(tons => i128(tons))
  var shares = held.map(tons => Tons(i128(limit) * tons / total))
  while shares.sum() < limit {
    shortfalls =
      List.filled_by(shares.size, seat => { i128(limit) * held[seat] - total * shares[seat] })

    seat = shortfalls.find(shortfalls.max() else panic("there's a seat")) else panic("it's there")
    shares[seat] += 1
  }

  shares
}

type FewShares = List<Tons> where it.size <= 8

test "proportions are rounded as a plain model rounds them" (limit: Tons, held: FewShares) {
  if held.any(tons => tons > 0) {
    expect in_proportion(limit, held).shares == plain_proportions(limit, held)
  }
}

// Opens North and South's talks from an agreement that has these shares.
fn opening_from(shares: Str, stocks: Str, terms: Str = "") -> List<List<Tons>> {
  named = json.try_decode<NamedShares>(shares) else panic("those aren't shares")
  earlier = EarlierAgreement { file: "last.json", shares: named }
  file = treaty_json(stocks, "{north},{south}", terms)
  treaty.parse(file, earlier).opening.stocks.map(division => division.shares)
}

fn refusal_from(shares: Str, stocks: Str, terms: Str = "") -> Text {
  _ = opening_from(shares, stocks, terms) catch e { return e.reason }
  "accepted"
}

test "stocks and delegations are carried over by name, and ties go by the treaty's order" {
  shares = `{"ling":{"South":600,"North":300},"cod":{"South":1,"North":1}}`
  expect opening_from(shares, cod + `,{"name":"ling","limit":1200}`) == [[6, 5], [400, 800]]
}

test "a stock whose limit hasn't changed opens with the saved tons" (limit: Tons, part: Tons) {
  north_tons = min(part, limit)
  south_tons = limit - north_tons
  shares = "\{\"cod\":\{\"South\":{south_tons},\"North\":{north_tons}}}"
  expect opening_from(shares, cod.replace("11", "{limit}")) == [[north_tons, south_tons]]
}

test "a carried-over stock's own opening is ignored, and one who's left out gets none" {
  opening = each(`{"North":11}`, `{"North":900}`, `{"West":11}`, `{}`)
  stock = `{"name":"cod","limit":11,"opening":` + opening + "}"
  expect opening_from(`{"cod":{"South":3}}`, stock) == [[0, 11]]
}

test "a stock that isn't carried over opens as it would with no earlier agreement" {
  shares = each(`{}`, `{"cod":{"North":0,"West":0}}`, `{"Cod":{"South":5},"eel":{"West":9}}`)
  expect opening_from(shares, cod) == [[6, 5]]
  expect opening_from(shares, `{"name":"cod","limit":11,"opening":{"North":11}}`) == [[11, 0]]
  expect opening_from(shares, cod, `{"delegations":["North"],"at_most":0}`) == [[0, 11]]
  expect refusal_from(shares, `{"name":"cod","limit":11,"opening":{"North":900}}`)
    == "the opening shares of cod don't add up to its limit of 11"
  expect refusal_from(shares, cod, `{"delegations":["North"],"at_most":5}`)
    == "the opening table breaks term 1: North, cod: 6 t (at most 5)"
}

test "a stranger is refused if it has tons of a carried-over stock, whatever the new limit" {
  stock = each(cod, `{"name":"cod","limit":0}`)
  expect refusal_from(`{"cod":{"North":5,"West":1000}}`, stock)
    == "West has 1,000 t of cod in last.json, but isn't a delegation"
  expect refusal_from(`{"cod":{"north":5}}`, stock)
    == "north has 5 t of cod in last.json, but isn't a delegation"
  expect refusal_from(`{"cod":{"North":5,"West":0}}`, stock) == "accepted"
}

test "a closing term never moves tons that are carried over" {
  closing = `{"delegations":["North"],"at_most":0}`
  expect opening_from(`{"cod":{"North":0,"South":10}}`, cod, closing) == [[0, 11]]
  expect refusal_from(`{"cod":{"North":1,"South":10}}`, cod, closing)
    == "the opening table breaks term 1: North, cod: 1 t (at most 0); "
      + "it has shares carried over from last.json"
}

test "a ton that's left over goes where a term needs it" {
  floor = `{"delegations":["North"],"at_least":"10%"}`
  expect opening_from(`{"cod":{"North":100,"South":900}}`, `{"name":"cod","limit":1004}`, floor)
    == [[101, 903]]
}

test "if no placing keeps every term, the refusal is of the usual rounding" {
  floors = `{"delegations":["North"],"at_least":"10%"},{"delegations":["South"],"at_least":"90%"}`
  expect refusal_from(`{"cod":{"North":100,"South":900}}`, `{"name":"cod","limit":1004}`, floors)
    == "the opening table breaks term 1: North, cod: 100 t (at least 101); "
      + "it has shares carried over from last.json"
}

// Opens a season whose stocks and delegations are named by their positions, or returns none if it's
// refused. The first delegation has all of a stock that isn't carried over.
fn open_season(limits: [Tons], held: [List<Tons>], terms: [Term]) -> Quotas? {
  var stocks = List<Text>(), shares = NamedShares()
  for at, limit in limits {
    stocks.push("\{\"name\":\"{at}\",\"limit\":{limit},\"opening\":\{\"0\":{limit}}}")
    shares["{at}"] = Map.of_pairs(List.filled_by(held[at].size, seat => ("{seat}", held[at][seat])))
  }

  delegations = List.filled_by(held[0].size, seat => `{"name":"` + "{seat}" + `","command":["x"]}`)
  file = treaty_json(stocks.join(","), delegations.join(","), terms.map(as_written).join(","))
  season = treaty.parse(file, EarlierAgreement { file: "last.json", shares }) catch _ {
    return none
  }

  season.opening
}

data WrittenTerm is json.Json {
  delegations: List<Text>,
  stocks: List<Text>,
  at_least: Int,
  at_most: Int?,
}

fn as_written(term: Term) -> Text {
  json.encode(WrittenTerm {
    delegations: term.seats.map(seat => "{seat}"),
    stocks: term.stocks.map(stock => "{stock}"),
    at_least: Int(term.at_least else 0),
    at_most: term.at_most.map(tons => Int(tons)),
  })
}

// Every division whose shares are each less than a ton from their exact proportions.
fn all_roundings(limit: Tons, held: [Tons]) -> List<Division> {
  total = held.sum()
  var lists: List<List<Tons>> = [[]]
  for seat, tons in held {
    choices: List<Tons> = if total == 0 {
      [if seat == 0 { limit } else { 0 }]
    } else {
      List
        .filled_by(limit + 1, share => Tons(share))
        .filter(share => (share * total - limit * tons).abs() < total)
    }

    lists = lists.flat_map(list => choices.map(share => list + [share]))
  }

  lists.filter_map(shares => Division.of_shares(limit, shares))
}

// Generated values lean toward 0, and would seldom make terms interlock or clash.
test "a season is refused only if no rounding keeps its terms, and is bent only if it has to be" (
  seed: u64,
) {
  var rng = random.new(seed)
  limits = List.filled_by(3, _ => Tons(rng.below(13)))
  held: List<List<Tons>> = List.filled_by(3, _ => {
    is_carried = rng.below(8) > 0
    List.filled_by(4, _ => if is_carried { Tons(rng.below(13)) } else { 0 })
  })

  var tables: List<Quotas> = [Quotas { stocks: [] }]
  for stock, limit in limits {
    divisions = all_roundings(limit, held[stock])
    tables =
      tables.flat_map(table => divisions.map(next => Quotas { stocks: table.stocks + [next] }))
  }

  // Each term is right on its bounds in one of the tables.
  var terms = List<Term>()
  for _ in 0..=rng.below(8) {
    gaps: List<Gap> = [:on_bound, :unbounded]
    sketch = Sketch {
      seats: u8(rng.below(256)),
      stocks: u8(rng.below(256)),
      below: gaps[rng.below(2)],
      above: gaps[rng.below(2)],
    }

    terms += terms_around(tables[rng.below(tables.size)], [sketch])
  }

  tables.retain(table => all_kept_by(terms, table))
  usual = open_season(limits, held, []) else panic("there's no term to break")
  opening = open_season(limits, held, terms) else {
    expect tables.is_empty()
    return
  }

  expect tables.has(opening)
  for stock in 0..3 {
    if tables.has(usual) or not terms.any(term => term.stocks.has(stock)) {
      expect opening.stocks[stock] == usual.stocks[stock]
    }
  }
}

test "many terms that interlock are kept, in a large table" (seed: u64) {
  var rng = random.new(seed)
  (seats, stocks) = (8, 30)
  limits = List.filled_by(stocks, _ => Tons(rng.below(100_000)))
  held = List.filled_by(stocks, _ => List.filled_by(seats, _ => Tons(1 + rng.below(100_000))))

  // In this table, the earliest seats get all the tons that are left over.
  witness = Quotas {
    stocks: List.filled_by(stocks, stock => {
      (limit, total) = (limits[stock], held[stock].sum())
      var shares = held[stock].map(tons => Tons(limit * tons / total))
      for seat, tons in held[stock] {
        if shares.sum() < limit and limit * tons % total != 0 { shares[seat] += 1 }
      }

      Division.of_shares(limit, shares) else panic("every ton is placed")
    }),
  }

  // Every seat's total is pinned, and so is one share of each stock.
  var terms = List.filled_by(seats, seat => Term {
    seats: [seat],
    stocks: List.filled_by(stocks, stock => Size(stock)),
  })

  for stock in 0..stocks {
    terms.push(Term { seats: [Size(rng.below(seats))], stocks: [stock] })
  }

  for edit term in terms {
    sum = term.sum_in(witness)
    (term.at_least, term.at_most) = (sum, sum)
  }

  expect open_season(limits, held, terms) is not none
}

test "the search for a placing gives up, where there are too many to try" {
  // Each seat's share of each stock is half a ton, and the floors come to a ton too many.
  stocks = List.filled_by(40, stock => Size(stock))
  floors = List.filled_by(4, seat => Term { seats: [seat], stocks, at_least: 20 + Int(seat == 3) })
  expect open_season(List.filled(40, 2), List.filled(40, [1, 1, 1, 1]), floors) is none
  expect open_season(List.filled(40, 2), List.filled(40, [1, 1, 1, 1]), floors[1..]) is not none
}
