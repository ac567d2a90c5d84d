// Carries an earlier agreement over, so that each of its stocks opens in the same proportions.
//
// Here `saved` is one stock's tons in that agreement by name, and `held` is the same tons by seat.
import decimal
import ./agreement { EarlierAgreement }
import ./leftovers { Rounded }
import ./quotas { Division, Quotas, Seat, Tons }
import ./terms { Term }
import ./treaty { are_distinct }

// One stock of the opening table, before the terms have placed its leftover tons. `held` is none
// unless it's carried over.
pub type OpeningStock { pub readonly division: Division, pub readonly held: List<Tons>? }
  claim if @held is some(tons) { is_rounding_of(@division, tons) }

// A stock that isn't carried over.
pub fn OpeningStock.fresh(take division: Division) -> OpeningStock {
  OpeningStock { division, held: none }
}

pub fn OpeningStock.is_carried_over(self) -> Bool { @held is not none }

// Whether all the saved tons are the delegations', and each one's share is in proportion to its
// own. It's exactly those tons if it had none, or if the limit is the same as it was.
pub spec fn carries_over(division: Division, saved: Map<Text, Tons>, delegations: [Text]) -> Bool {
  total = saved.values().sum()
  (every holder, tons in saved { tons == 0 or delegations.has(holder) })
    and division.shares.size == delegations.size
    and every seat, name in delegations {
      tons = saved.get(name) else 0
      is_in_proportion(division.shares[seat], division.limit, tons, total)
        and if tons == 0 or division.limit == total { division.shares[seat] == tons }
    }
}

// Whether a share of a limit is less than a ton away from the fraction `part / whole` of it.
spec fn is_in_proportion(share: Int, limit: Int, part: Int, whole: Int) -> Bool {
  (share - 1) * whole < limit * part < (share + 1) * whole
}

// Whether every share is in proportion to the tons that its seat held. Rounding never gives a ton
// to a seat that had none, or moves one under the same limit.
spec fn is_rounding_of(division: Division, held: [Tons]) -> Bool {
  division.shares.size == held.size and every seat, tons in held {
    is_in_proportion(division.shares[seat], division.limit, tons, held.sum())
      and if tons == 0 or division.limit == held.sum() { division.shares[seat] == tons }
  }
}

// Whether all the saved tons are the delegations', and `held` has each one's.
pub spec fn lists_by_seat(held: [Tons], saved: Map<Text, Tons>, delegations: [Text]) -> Bool {
  (every holder, tons in saved { tons == 0 or delegations.has(holder) })
    and held.size == delegations.size
    and held.sum() == saved.values().sum()
    and every seat, name in delegations { held[seat] == (saved.get(name) else 0) }
}

// Somebody who had tons of a carried-over stock isn't a delegation.
pub data Stranger { reason: Text }

// Divides a stock's new limit in the agreement's proportions, or returns none if it has no tons
// there.
pub fn carry(
  agreement: EarlierAgreement,
  stock: Str,
  limit: Tons,
  delegations: [Text],
) -> OpeningStock? {
  proved require are_distinct(delegations)
  claim if succeeds {
    (result is not none)
      == (agreement.shares.get(stock) is some(saved) and saved.values().sum() > 0)
  }

  claim if succeeds and result is some(carried) {
    carried.division.limit == limit
      and agreement.shares.get(stock) is some(saved)
      and carried.held is some(held)
      and lists_by_seat(held, saved, delegations)
  }

  saved = try saved_tons(agreement, stock)
  held = by_seat(saved, delegations, stock, agreement.file)
  OpeningStock { division: in_proportion(limit, held), held }
}

// Each delegation's saved tons of a stock, or none if the stock isn't carried over.
fn saved_tons(agreement: EarlierAgreement, stock: Str) -> read Map<Text, Tons>? {
  claim (result is not none)
    == (agreement.shares.get(stock) is some(saved) and saved.values().sum() > 0)
  claim if result is some(saved) {
    agreement.shares.get(stock) is some(listed) and identical(saved, listed)
  }

  saved = try agreement.shares.get(stock)
  if saved.any((_, tons) => tons > 0) { saved } else { none }
}

// `stock` and `file` are named in the error.
fn by_seat(saved: Map<Text, Tons>, delegations: [Text], stock: Str, file: Str) -> List<Tons> {
  proved require are_distinct(delegations)
  claim fails == any name, tons in saved { tons > 0 and not delegations.has(name) }
  claim if succeeds { lists_by_seat(result, saved, delegations) }

  var held = List<Tons>.filled(delegations.size, 0)
  for name, tons in saved {
    invariant every other, holder in delegations {
      held[other] == if _rest.has(holder) { 0 } else { saved.get(holder) else 0 }
    }

    invariant held.sum() + _rest.entry_list().sum(entry => entry.value) == saved.values().sum()

    if tons == 0 { continue }
    seat = delegations.find(name) else fail Stranger {
      reason: "{name} has {tons.with_commas()} t of {stock} in {file}, but isn't a delegation",
    }

    held[seat] = tons
  }

  held
}

// This is the usual rounding. Each share is rounded down, and the tons that are left over go to the
// largest fractions, or to the earliest seats among equal ones.
fn in_proportion(limit: Tons, held: [Tons]) -> Division {
  require held.any(tons => tons > 0)
  claim result.limit == limit and is_rounding_of(result, held)

  shares =
    decimal.split_by_weights(limit, held.map(tons => Int(tons))) else panic("somebody had tons")
  Division.new(limit, shares.map(tons => Tons(tons)))
}

pub fn usual_table(stocks: [OpeningStock]) -> Quotas {
  Quotas { stocks: stocks.map(stock => stock.division) }
}

// Returns the usual table with its leftover tons placed so that it keeps every term, or none if no
// way is found.
pub fn place_leftovers(stocks: [OpeningStock], terms: [Term]) -> Quotas? {
  // Each share stays in proportion, and no other stock changes.
  claim if result is some(table) { is_rerounding(table, stocks) }

  var table = usual_table(stocks)
  rounded = stocks.map(stock => stock.held.map(held => rounded_from(stock.division, held)) else [])
  for move in try leftovers.plan(table, rounded, terms) {
    held = stocks[move.stock].held else panic("only a carried-over stock has leftovers")

    // allow(slow-guard): it only goes over the seats, once for each ton that's moved.
    move_leftover(edit table.stocks[move.stock], move.from, move.to, held)
  }

  table
}

spec fn is_rerounding(table: Quotas, stocks: [OpeningStock]) -> Bool {
  table.stocks.size == stocks.size and every at, stock in stocks {
    if stock.held is some(held) {
      table.stocks[at].limit == stock.division.limit and is_rounding_of(table.stocks[at], held)
    } else {
      table.stocks[at] == stock.division
    }
  }
}

// Says how each share was rounded, in a division that's in proportion to these tons.
fn rounded_from(division: Division, held: [Tons]) -> List<Rounded> {
  total = held.sum(tons => i128(tons))
  List.filled_by(held.size, seat => {
    excess = total * division.shares[seat] - i128(division.limit) * held[seat]
    if excess < 0 { :down } else if excess > 0 { :up } else { :exact }
  })
}

// Moves a ton from a share that was rounded up to one that was rounded down.
fn move_leftover(edit division: Division, from: Seat, to: Seat, held: [Tons]) {
  require rounded_from(division, held)[from] is :up and rounded_from(division, held)[to] is :down
  claim division.limit == old division.limit and division.shares.size == old division.shares.size
  claim if is_rounding_of(old division, held) { is_rounding_of(division, held) }

  if not division.transfer(from, to, 1) { panic("a share that was rounded up has a ton") }
}
