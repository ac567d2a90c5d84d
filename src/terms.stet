// The treaty's public terms, which every quota table has to keep.
import ./quotas { Quotas, Seat, Transfer }

// Bounds on all the tons that these seats hold of these stocks. Both are inclusive. A sum over
// several stocks may not fit in an Int.
pub data Term {
  seats: List<Seat>,
  stocks: List<Size>,
  at_least: i128? = none,
  at_most: i128? = none,
}

// The sum that a term bounds.
pub spec fn tons_held(table: Quotas, term: Term) -> Int {
  term.stocks.sum(stock => term.seats.sum(seat => {
    table.stocks.get(stock)?.shares.get(seat) else 0
  }))
}

pub spec fn keeps_term(table: Quotas, term: Term) -> Bool {
  (if term.at_least is some(floor) { tons_held(table, term) >= floor })
    and if term.at_most is some(ceiling) { tons_held(table, term) <= ceiling }
}

pub spec fn keeps_terms(table: Quotas, terms: [Term]) -> Bool {
  every term in terms { keeps_term(table, term) }
}

pub fn Term.sum_in(self, table: Quotas) -> i128 {
  claim result == tons_held(table, self)

  var total: i128 = 0
  for stock in @stocks {
    for seat in @seats { total += table.share(stock, seat) }
  }

  total
}

pub fn Term.is_kept_by(self, table: Quotas) -> Bool {
  claim result == keeps_term(table, self)

  sum = @sum_in(table)
  (@at_least else sum) <= sum <= (@at_most else sum)
}

pub fn all_kept_by(terms: [Term], table: Quotas) -> Bool {
  claim result == keeps_terms(table, terms)

  terms.all(term => term.is_kept_by(table))
}

// What each ton of a transfer adds to the sum.
pub fn Term.effect_of(self, transfer: Transfer) -> Int {
  if not @stocks.has(transfer.stock) { return 0 }
  Int(@seats.has(transfer.to)) - Int(@seats.has(transfer.from))
}

// Words the sum and its bounds, as in "Faroes, cod: 8,000 t (at least 8,000)".
pub fn Term.standing(self, table: Quotas, delegations: [Text], stocks: [Text]) -> Text {
  var bounds = List<Text>()
  if @at_least is some(floor) { bounds.push("at least {with_commas(floor)}") }
  if @at_most is some(ceiling) { bounds.push("at most {with_commas(ceiling)}") }

  holders = @seats.map(seat => delegations[seat]).join(" + ")
  held = @stocks.map(stock => stocks[stock]).join(" + ")
  "{holders}, {held}: {with_commas(@sum_in(table))} t ({bounds.join(", ")})"
}

pub fn with_commas(tons: i128) -> Text { tons.text().with_commas() }

// Whether some term closes this stock to this seat.
pub fn is_closed(terms: [Term], stock: Size, seat: Seat) -> Bool {
  terms.any(term => term.closes(stock) and term.seats.has(seat))
}

// Whether this term closes this stock to its seats.
pub fn Term.closes(self, stock: Size) -> Bool { @at_most == 0 and @stocks.has(stock) }
