// Works out the tons in a swap, from the rates that its traders have refused so far.
//
// A trader's *rate* is the tons that it gets for each ton that it gives. Around a ring of traders
// the rates multiply to 1. So a deal can exist only while the rates that they have refused multiply
// to less than 1, and each new offer shares that room evenly. With two traders, this is bisection.
//
// An offer that would cross a term's bound is made smaller. If it adds to a sum that's already on
// its bound, no size will do, so some traders go ton for ton and the others share the room.
import ./ballot { Answer }
import ./leeway { Cap, Leeway, trim }
import ./quotas { Quotas, Seat, Tons, Transfer }

// Haggling stops once there is less than 1% of room between what the traders have refused.
const least_room = 1.01

// Rounding to whole tons can spoil a small swap, so this many sizes are tried, largest first.
const sizes_to_try = 32

// One trader's part in a ring. It gives a stock to the next trader, and gets one from the previous.
pub data Trade { seat: Seat, gives: Size, gets: Size }

pub type Ring = List<Trade>

pub type Market {
  // The most tons of each stock that one swap may move.
  lots: List<Tons>,
  // The best rate at which each trade is known not to be wanted.
  refused: Map<Trade, F64> = Map(),
  // Each seat and stock for which the seat has refused to part with that stock.
  valued: Set<(Seat, Size)> = Set(),
}

pub fn Market.new(lots: [Tons]) -> Market { Market { lots: copy lots } }

// The most that a seat can give of a stock in one swap.
pub fn Market.supply(self, table: Quotas, stock: Size, seat: Seat) -> Tons {
  min(@lots[stock], table.share(stock, seat))
}

// The rate that an offer to this trader has to beat. It's infinite if it has nothing to give.
pub fn Market.rate_to_beat(self, table: Quotas, trade: Trade) -> F64 {
  supply = @supply(table, trade.gives, trade.seat)
  if supply == 0 { return F64.infinity() }

  // No swap in whole tons pays as little as half a ton for the whole supply.
  max(0.5 / F64(supply), @refused.get(trade) else 0.0)
}

// Whether a deal may exist among traders whose rates to beat multiply to this.
pub fn has_room(product: F64) -> Bool { product * least_room < 1.0 }

// Returns the largest swap within the terms that beats every trader's rate by about the same
// factor, or failing that has traders go ton for ton, if there is one.
pub fn Market.offer(self, table: Quotas, leeway: Leeway, ring: Ring) -> List<Transfer>? {
  to_beat = ring.map(trade => @rate_to_beat(table, trade))
  var product = 1.0
  for rate in to_beat { product *= rate }
  if not has_room(product) { return none }

  whole_supply = List.filled_by(ring.size, at => Transfer {
    stock: ring[at].gives,
    from: ring[at].seat,
    to: ring[(at + 1) % ring.size].seat,
    tons: @supply(table, ring[at].gives, ring[at].seat),
  })

  caps = leeway.caps_on(whole_supply)
  most = trim(whole_supply, caps)
  if most.any(transfer => transfer.tons == 0) { return none }

  markup = product.pow(-1.0 / F64(ring.size))
  weights = weights_at(to_beat.map(rate => rate * markup))
  if largest_swap(weights, most, caps, to_beat) is some(swap) { return swap }
  if caps.all(cap => cap.offset_by is none) { return none }

  for even in ton_for_ton_weights(to_beat) {
    if largest_swap(even, most, caps, to_beat) is some(swap) { return swap }
  }

  none
}

// How much each trader gives at these rates, relative to the others.
fn weights_at(rates: [F64]) -> List<F64> {
  var weights: List<F64> = [1.0]
  for at in 1..rates.size { weights.push(weights[at - 1] / rates[at]) }
  weights
}

// The weights with each one of three traders going ton for ton, and then with all of them doing so.
// Those that have refused that rate are passed over.
fn ton_for_ton_weights(to_beat: [F64]) -> List<List<F64>> {
  var choices = List<List<F64>>()
  if to_beat.size == 3 {
    for at, rate in to_beat {
      (next, last) = ((at + 1) % 3, (at + 2) % 3)
      product = to_beat[next] * to_beat[last]
      if rate >= 1.0 or not has_room(product) { continue }

      // This trader gives just what the last one gives it, and the other two share the room.
      var weights = List.filled(3, 1.0)
      weights[next] = product.sqrt() / to_beat[next]
      choices.push(weights)
    }
  }

  if to_beat.all(rate => rate < 1.0) { choices.push(List.filled(to_beat.size, 1.0)) }
  choices
}

// Returns the largest part of `most` that has about these proportions, meets the caps and beats the
// rates.
fn largest_swap(weights: [F64], most: [Transfer], caps: [Cap], to_beat: [F64]) -> List<Transfer>? {
  var scale = F64.infinity(), least_weight = F64.infinity()
  for at, weight in weights {
    scale = min(scale, F64(most[at].tons) / weight)
    least_weight = min(least_weight, weight)
  }

  // Rounding hurts the smallest transfer most, so that one is exact and the rest follow from it.
  var largest = (least_weight * scale).round().to_int_clamped(1, Int.max_value())
  for cap in caps {
    other = cap.offset_by else continue
    excess = (weights[cap.at] - weights[other]) / least_weight

    // This rounds up, so that the first swap to be tried is trimmed to end right on the bound.
    if excess > 0.0 {
      largest = (F64(cap.tons) / excess).ceil().to_int_clamped(0, largest)
    }
  }

  for size in reverse max(1, largest - sizes_to_try + 1)..=largest {
    rounded = List.filled_by(most.size, at => Transfer {
      ..most[at],
      tons: (F64(size) * weights[at] / least_weight).round().to_int_clamped(1, most[at].tons),
    })

    swap = trim(rounded, caps)
    if beats_every_rate(swap, to_beat) { return swap }
  }

  none
}

fn beats_every_rate(swap: [Transfer], to_beat: [F64]) -> Bool {
  for at, rate in to_beat {
    if rate_in(swap, at) <= rate { return false }
  }

  true
}

fn rate_in(swap: [Transfer], at: Size) -> F64 {
  F64(swap[(at + swap.size - 1) % swap.size].tons) / F64(swap[at].tons)
}

// Learns from each seat's answer to the swap that `offer` gave for this ring.
pub fn Market.learn(edit self, ring: Ring, swap: [Transfer], answers: [Answer?]) {
  for at, trade in ring {
    match answers[trade.seat] {
      some(:worse) => {
        @rule_out(trade, rate_in(swap, at))
        @valued.add((trade.seat, trade.gives))
      }
      // Whoever gains by a trade would lose by undoing it.
      some(:better) => {
        undoing = Trade { ..trade, gives: trade.gets, gets: trade.gives }
        @rule_out(undoing, 1.0 / rate_in(swap, at))
      }
      some(:same) | none => {}
    }
  }
}

fn Market.rule_out(edit self, trade: Trade, rate: F64) {
  edit best = @refused.get_or_insert(trade, rate)
  best = max(best, rate)
}

// A transfer with nothing in return, for tons that their holder can't use.
pub data Gift { stock: Size, from: Seat, to: Seat }

pub fn Market.seems_to_value(self, seat: Seat, stock: Size) -> Bool { @valued.has((seat, stock)) }

// Returns none if the giver has none of this stock that the terms let it give.
pub fn Market.offer_gift(self, table: Quotas, leeway: Leeway, gift: Gift) -> List<Transfer>? {
  tons = @supply(table, gift.stock, gift.from)
  whole_supply = [Transfer { stock: gift.stock, from: gift.from, to: gift.to, tons }]
  swap = trim(whole_supply, leeway.caps_on(whole_supply))
  if swap[0].tons == 0 { none } else { swap }
}

pub fn Market.learn_from_gift(edit self, gift: Gift, answers: [Answer?]) {
  if answers[gift.from] == :worse { @valued.add((gift.from, gift.stock)) }
}
