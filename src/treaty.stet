// Reads the treaty file, which names the stocks, the delegations, their programs and the terms.
import json { Json }
import printf
import unicode
import ./agreement { EarlierAgreement }
import ./bounds { Bound }
import ./carryover { OpeningStock, carries_over, lists_by_seat }
import ./quotas { Division, Quotas, Tons }
import ./terms { Term, is_closed, keeps_terms, with_commas }

// A delegation's name is also its transcript's, and has to leave room in a file name's 255 bytes.
const max_name_bytes = 200

type Name = Text where is_printable(it), "can't be blank or have a control character"

type DelegationName = Name
  where not it.contains("/") and not it.starts_with("."), "can't have a slash or begin with a dot",
    it.size <= max_name_bytes, "can't be longer than 200 bytes"

fn is_printable(name: Str) -> Bool {
  not name.is_blank() and printf.replace_control_chars(name) == name
}

type CommandWords = List<Text> where it.size > 0, "has to name a program"

// `files` are the files and folders that its program may read from inside a sandbox.
pub data Delegation { name: DelegationName, command: CommandWords, files: List<Text> = [] }

// Without `opening`, the stock is divided evenly among those that it's open to. A delegation that
// `opening` leaves out gets nothing.
data StockEntry { name: Name, limit: Tons, opening: Map<Text, Tons>? }

// Without `stocks`, the term covers every stock.
data TermEntry is Json {
  delegations: List<Text>,
  stocks: List<Text>?,
  at_least: json.Tree = :null,
  at_most: json.Tree = :null,
}

// Each term is decoded by itself, so that any mistake in it is reported under its number.
data TreatyFile is Json {
  stocks: List<StockEntry>,
  delegations: List<Delegation>,
  terms: List<json.RawJson> = [],
}

pub type Treaty {
  pub readonly stock_names: List<Text>,
  pub readonly delegations: List<Delegation>,
  pub readonly opening: Quotas,
  pub readonly terms: List<Term>,
}
  // Shares and transcripts are kept by name, so a name that was used twice would lose one.
  claim are_distinct(@stock_names)
  claim every later in 0..@delegations.size {
    every earlier in 0..later { @delegations[earlier].name != @delegations[later].name }
  }
  claim @opening.stocks.size == @stock_names.size
  claim every division in @opening.stocks { division.shares.size == @delegations.size }
  claim keeps_terms(@opening, @terms)

pub spec fn are_distinct(names: [Text]) -> Bool {
  every later in 0..names.size {
    every earlier in 0..later { names[earlier] != names[later] }
  }
}

pub data InvalidTreaty { reason: Text }

// The stocks that have tons in `earlier` open in its proportions.
pub fn parse(source: [u8], earlier: EarlierAgreement? = none) -> Treaty {
  // The opening table has the limits that the file gives, and a share for each delegation.
  claim if succeeds {
    any json.decode_strict<TreatyFile>(_, _, _) returned file {
      result.opening.stocks.size == file.stocks.size and every stock in 0..file.stocks.size {
        result.opening.stocks[stock].limit == file.stocks[stock].limit
          and result.opening.stocks[stock].shares.size == result.delegations.size
      }
    }
  }

  // A stock that has tons in the earlier agreement is carried over, whatever its `opening` and the
  // terms say.
  claim if succeeds and earlier is some(agreement) {
    every stock, name in result.stock_names {
      if agreement.shares.get(name) is some(saved) and saved.values().sum() > 0 {
        carries_over(
          result.opening.stocks[stock],
          saved,
          result.delegations.map(delegation => Text(delegation.name)),
        )
      }
    }
  }

  // No term is dropped.
  claim if succeeds {
    any json.decode_strict<TreatyFile>(_, _, _) returned file {
      result.terms.size == file.terms.size
    }
  }

  file = json.decode_strict<TreatyFile>(source) catch e { fail InvalidTreaty { reason: "{e}" } }
  stock_names = file.stocks.map(stock => Text(stock.name))
  names = file.delegations.map(delegation => Text(delegation.name))
  check_names(stock_names, names)

  terms = parse_terms(file.terms, names, file.stocks)
  opening = opening_table(file.stocks, names, terms, earlier)
  Treaty { stock_names, delegations: file.delegations, opening, terms }
}

fn check_names(stocks: [Text], delegations: [Text]) {
  if stocks.is_empty() { fail InvalidTreaty { reason: "there has to be a stock" } }
  if delegations.size < 2 {
    fail InvalidTreaty { reason: "there have to be at least two delegations" }
  }

  check_distinct(stocks, "stocks")
  check_distinct(delegations, "delegations")
}

// Names that differ only in case would be confused by readers, and by some disks.
fn check_distinct(names: [Text], kind: Str) {
  claim if succeeds { are_distinct(names) }

  var seen = Set<Text>()
  for name in names {
    if not seen.add(unicode.name_key(name)) {
      fail InvalidTreaty { reason: "two {kind} are named {name}" }
    }
  }
}

fn opening_table(
  entries: [StockEntry],
  delegations: [Text],
  terms: [Term],
  earlier: EarlierAgreement?,
) -> Quotas {
  proved require are_distinct(delegations)
  claim if succeeds { keeps_terms(result, terms) }
  claim if succeeds {
    result.stocks.size == entries.size and every at, division in result.stocks {
      division.limit == entries[at].limit and division.shares.size == delegations.size
    }
  }

  claim if succeeds and earlier is some(agreement) {
    every at, entry in entries {
      if agreement.shares.get(entry.name) is some(saved) and saved.values().sum() > 0 {
        carries_over(result.stocks[at], saved, delegations)
      }
    }
  }

  var stocks = List<OpeningStock>()
  for position, entry in entries {
    invariant stocks.size == position
      and every done, stock in stocks { opens(stock, entries[done], delegations, earlier) }

    stocks.push(opening_stock(entry, position, delegations, terms, earlier))
  }

  // If no placing keeps every term, the refusal names those that the usual rounding breaks.
  table = carryover.place_leftovers(stocks, terms) else carryover.usual_table(stocks)
  check_opening(table, terms, delegations, entries.map(entry => Text(entry.name))) catch e {
    if earlier is some(agreement) and stocks.any(stock => stock.is_carried_over()) {
      fail InvalidTreaty { reason: "{e.reason}; it has shares carried over from {agreement.file}" }
    }

    fail e
  }

  table
}

// Whether this stock has the entry's limit, and is carried over if it has earlier tons.
spec fn opens(
  stock: OpeningStock,
  entry: StockEntry,
  delegations: [Text],
  earlier: EarlierAgreement?,
) -> Bool {
  if stock.division.limit != entry.limit or stock.division.shares.size != delegations.size {
    return false
  }

  if earlier is some(agreement)
      and agreement.shares.get(entry.name) is some(saved)
      and saved.values().sum() > 0 {
    return stock.held is some(held) and lists_by_seat(held, saved, delegations)
  }

  true
}

// `position` is the stock's own, in the treaty's list.
fn opening_stock(
  entry: StockEntry,
  position: Size,
  delegations: [Text],
  terms: [Term],
  earlier: EarlierAgreement?,
) -> OpeningStock {
  proved require are_distinct(delegations)
  claim if succeeds { opens(result, entry, delegations, earlier) }

  if earlier is some(agreement) {
    carried = carryover.carry(agreement, entry.name, entry.limit, delegations) catch e {
      fail InvalidTreaty { reason: e.reason }
    }

    if carried is some(stock) { return stock }
  }

  OpeningStock.fresh(fresh_division(entry, position, delegations, terms))
}

fn fresh_division(
  stock: StockEntry,
  position: Size,
  delegations: [Text],
  terms: [Term],
) -> Division {
  claim if succeeds {
    result.limit == stock.limit and result.shares.size == delegations.size
  }

  // No term moves a ton that the file has given to somebody.
  claim if succeeds and stock.opening is some(given) {
    every seat, name in delegations { result.shares[seat] == (given.get(name) else 0) }
  }

  given = stock.opening else return even_division(stock, position, delegations.size, terms)
  for name, _ in given {
    if not delegations.has(name) {
      fail InvalidTreaty { reason: "{name} has a share of {stock.name}, but isn't a delegation" }
    }
  }

  Division.of_shares(stock.limit, delegations.map(name => given.get(name) else 0))
    else fail InvalidTreaty {
      reason: "the opening shares of {stock.name} don't add up to its limit of {stock.limit}",
    }
}

fn even_division(stock: StockEntry, position: Size, seats: Size, terms: [Term]) -> Division {
  is_open = List.filled_by(seats, seat => not is_closed(terms, position, seat))
  if Division.even_among(stock.limit, is_open) is some(division) { return division }

  var closing = List<Text>()
  for at, term in terms {
    if term.closes(position) { closing.push("term {at + 1}") }
  }

  fail InvalidTreaty { reason: "{stock.name} is closed to everybody, by {closing.join(" and ")}" }
}

fn parse_terms(sources: [json.RawJson], delegations: [Text], stocks: [StockEntry]) -> List<Term> {
  var terms = List<Term>()
  for at, source in sources {
    term = parse_term(source, delegations, stocks) catch e {
      fail InvalidTreaty { reason: "term {at + 1}: {e.reason}" }
    }

    terms.push(term)
  }

  terms
}

fn parse_term(source: json.RawJson, delegations: [Text], stocks: [StockEntry]) -> Term {
  entry = json.decode_strict<TermEntry>(source.text()) catch e {
    fail InvalidTreaty { reason: "{e}" }
  }

  stock_names = stocks.map(stock => Text(stock.name))
  seats = positions_of(entry.delegations, delegations, "delegation")
  covered = positions_of(entry.stocks else stock_names, stock_names, "stock")

  total = covered.sum(stock => i128(stocks[stock].limit))
  at_least = parse_bound(entry.at_least, "at_least").map(bound => bound.as_floor(total))
  at_most = parse_bound(entry.at_most, "at_most").map(bound => bound.as_ceiling(total))
  if at_least is none and at_most is none {
    fail InvalidTreaty { reason: "it has no bound, and needs at_least, at_most or both" }
  }

  if at_least is some(floor) and at_most is some(ceiling) and floor > ceiling {
    fail InvalidTreaty {
      reason: "its floor of {with_commas(floor)} t is above its ceiling of {with_commas(ceiling)} t",
    }
  }

  Term { seats, stocks: covered, at_least, at_most }
}

// Finds each of the names that a term lists among the treaty's own.
fn positions_of(listed: [Text], known: [Text], kind: Str) -> List<Size> {
  claim if succeeds {
    result.size == listed.size
      and every at, position in result { known.get(position) == listed[at] }
  }

  if listed.is_empty() {
    fail InvalidTreaty { reason: "its list of {kind}s is empty" }
  }

  var positions = List<Size>()
  for name in listed {
    position = known.find(name) else fail InvalidTreaty { reason: "{name} isn't a {kind}" }
    if positions.has(position) { fail InvalidTreaty { reason: "it names {name} twice" } }
    positions.push(position)
  }

  positions
}

fn parse_bound(value: json.Tree, field: Str) -> Bound? {
  if value is :null { return none }
  bound = Bound.parse(value) else fail InvalidTreaty {
    reason: "{field} is {value.json()}, but has to be whole tons, "
      + `or a percentage from "0%" to "100%" with at most two decimals`,
  }

  bound
}

fn check_opening(opening: Quotas, terms: [Term], delegations: [Text], stocks: [Text]) {
  claim succeeds == keeps_terms(opening, terms)

  var broken = List<Text>()
  for at, term in terms {
    if not term.is_kept_by(opening) {
      broken.push("term {at + 1}: {term.standing(opening, delegations, stocks)}")
    }
  }

  if not broken.is_empty() {
    fail InvalidTreaty { reason: "the opening table breaks {broken.join("; and ")}" }
  }
}
