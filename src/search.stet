// Chooses the next swap to propose, from the answers to the earlier ones.
//
// The search works in passes. A pass haggles over each possible swap in a shuffled order, up to one
// size of lot. The lots shrink from pass to pass, down to a single ton, and then start again from
// the whole stock. The search is over when it has been through every size with nothing adopted.
import random
import ./ballot { Ballot }
import ./haggling { Market, Ring, Trade, has_room }
import ./quotas { Quotas, Seat, Tons, Transfer }

// The stocks that change hands in a swap, in order around its ring.
type Route = List<Size>

pub type Search {
  seats: Size,
  rng: random.Rng,
  // The lots for each pass, from the largest to the smallest.
  lot_sizes: List<List<Tons>>,
  passes: Size = 0,
  // The last pass in which a draft was adopted, or 0.
  last_fruitful_pass: Size = 0,
  market: Market = Market.new([]),
  // What is left of this pass: the routes, and the rings for the route in hand. Last comes first.
  routes: List<Route> = [],
  rings: List<Ring> = [],
}

pub fn Search.new(opening: Quotas, seats: Size, seed: u64) -> Search {
  var lots = opening.stocks.map(division => division.limit)
  var lot_sizes: List<List<Tons>> = [lots]
  while lots.any(lot => lot > 1) {
    lots = lots.map(lot => smaller_lot(lot))
    lot_sizes.push(lots)
  }

  Search { seats, rng: random.new(seed), lot_sizes }
}

fn smaller_lot(lot: Tons) -> Tons {
  lot.ceil_div(if lot > 16 { 4 } else { 2 })
}

// Returns the swap to propose next, or none if there's nothing left to try.
pub fn Search.next(edit self, table: Quotas) -> List<Transfer>? {
  loop {
    if @rings.last() is some(ring) {
      if @market.offer(table, ring) is some(swap) { return swap }
      _ = @rings.pop()
    } else if @routes.pop() is some(route) {
      @rings = @open_rings(table, route)
      @rng.shuffle(edit @rings)
    } else if @passes - @last_fruitful_pass < @lot_sizes.size {
      @begin_pass(table.stocks.size)
    } else {
      return none
    }
  }
}

// Takes the vote on the swap that `next` returned last.
pub fn Search.learn(edit self, swap: [Transfer], vote: Ballot) {
  ring = @rings.last() else panic("a swap has been proposed")
  @market.learn(ring, swap, vote.answers)
  if vote.is_carried() {
    @last_fruitful_pass = @passes
  } else if not ring.any(trade => vote.answers[trade.seat] == :worse) {
    // No trader objected to the price, so there's nothing to haggle over.
    _ = @rings.pop()
  }
}

// A delegation's rates change with its shares and with the size of a swap, so each pass forgets
// them.
fn Search.begin_pass(edit self, stocks: Size) {
  @market = Market.new(@lot_sizes[@passes % @lot_sizes.size])
  @passes += 1
  for first in 0..stocks {
    for second in first + 1..stocks { @routes.push([first, second]) }
  }

  @rng.shuffle(edit @routes)
}

// Returns the rings of traders that might still agree on a swap along this route.
fn Search.open_rings(self, table: Quotas, route: Route) -> List<Ring> {
  // Each partial ring is kept with the product of its rates to beat.
  var partial: List<(Ring, F64)> = [([], 1.0)]
  for at, gives in route {
    gets = route[(at + route.size - 1) % route.size]
    var longer = List<(Ring, F64)>()
    for seat in 0..@seats {
      trade = Trade { seat, gives, gets }
      rate = @market.rate_to_beat(table, trade)
      for (ring, product) in partial {
        if not ring.any(other => other.seat == seat) {
          longer.push((ring + [trade], product * rate))
        }
      }
    }

    partial = longer
  }

  partial.filter_map(((ring, product)) => if has_room(product) { ring } else { none })
}
