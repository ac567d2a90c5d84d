// Chooses the next swap to propose, from the answers to the earlier ones.
//
// The search works in passes. A pass tries swaps between two delegations, then among three, and
// then gifts, each in a shuffled order and up to one size of lot. The lots shrink from pass to
// pass, down to a single ton, and then a new round starts from the whole stock. The search is over
// when it has been through every size with nothing adopted.
//
// A large deal may first be found in small lots, so two things are scaled up. One is a lead's swap,
// once that lead keeps being adopted. The other is all that a round has changed, for a deal whose
// swaps take turns, where each makes room for the next and none can grow by itself. A scaled swap
// goes before any lead. It doubles when it's adopted, and halves when it's refused or can't be
// made.
import random
import tasks
import ./ballot { Ballot }
import ./haggling { Gift, Market, Ring, Trade, has_room }
import ./leeway { Leeway }
import ./quotas { Quotas, Seat, Tons, Transfer }
import ./scaling { Scaling }
import ./terms { Term }

// Lots shrink fourfold, so a few adoptions in a row are no sign that a larger one would do.
const adoptions_before_scaling = 8

// The stocks that change hands in a swap, in order around its ring.
type Route = List<Size>

// The stages of a pass, in order. What a stage learns rules out most of the next one's swaps. There
// are too many triangles to list at once, so they have a stage for each stock that they start with.
type Stage = pairs | triangles(first: Size) | gifts

// Who might trade what. The market works out the tons.
type Lead = ring(Ring) | gift(Gift)

pub type Search {
  seats: Size,
  terms: List<Term>,
  rng: random.Rng,
  // The lots for each pass, from the largest to the smallest.
  lot_sizes: List<List<Tons>>,
  // The table that this round began with.
  round_opening: Quotas,
  // How many passes have begun.
  passes: Size = 0,
  // The last pass in which a draft was adopted, or 0.
  last_fruitful_pass: Size = 0,
  market: Market = Market.new([]),
  // What is left of this pass: its stages, the routes of this stage, and the leads along this
  // route. Each list is worked from its end.
  stages: List<Stage> = [],
  routes: List<Route> = [],
  leads: List<Lead> = [],
  // How many swaps of the lead in hand have been adopted, not counting scaled ones.
  lead_adoptions: Size = 0,
  scaling: Scaling? = none,
  // Whether the swap in hand is being proposed for the second time.
  is_retrying: Bool = false,
}

pub fn Search.new(opening: Quotas, seats: Size, terms: [Term], seed: u64) -> Search {
  var lots = opening.stocks.map(division => division.limit)
  var lot_sizes: List<List<Tons>> = [lots]
  while lots.any(lot => lot > 1) {
    lots = lots.map(lot => smaller_lot(lot))
    lot_sizes.push(lots)
  }

  Search { seats, terms: copy terms, rng: random.new(seed), lot_sizes, round_opening: opening }
}

// Each size of lot costs a pass of drafts, so large lots shrink fourfold. Small ones only halve,
// since a few whole tons allow few rates, and from 16 t that takes just two more passes. Rounding
// up keeps a ton in a small stock's lot while the larger stocks' are still shrinking.
fn smaller_lot(lot: Tons) -> Tons {
  lot.ceil_div(if lot > 16 { 4 } else { 2 })
}

// The task was canceled before the next swap was found. The search can't go on after that.
pub data Interrupted {}

// Finding a swap can take minutes, and a signal gets through only when the task yields.
fn heed_signals() {
  if not tasks.yield_now() { fail Interrupted {} }
}

// Returns the swap to propose next, or none if there's nothing left to try. The table has to keep
// the terms, and still does once the swap is made.
pub fn Search.next(edit self, table: Quotas) -> List<Transfer>? {
  leeway = Leeway.new(@terms, table)
  loop {
    heed_signals()
    if @scaling is some(scaling) {
      if scaling.offer(table, @terms) is some(swap) { return swap }
      @scaling = scaling.halved()
    } else if @leads.last() is some(lead) {
      offer = match lead {
        :ring(ring) => @market.offer(table, leeway, ring)
        :gift(gift) => if @is_worth_offering(gift) {
          @market.offer_gift(table, leeway, gift)
        } else {
          none
        }
      }

      if offer is some(swap) { return swap }
      @drop_lead()
    } else if @routes.pop() is some(route) {
      @leads = @leads_along(table, leeway, route)
      @rng.shuffle(edit @leads)
    } else if @stages.pop() is some(stage) {
      @routes = routes_of(stage, table.stocks.size)
      @rng.shuffle(edit @routes)
    } else if @passes - @last_fruitful_pass < @lot_sizes.size {
      @begin_pass(table)
    } else {
      return none
    }
  }
}

// A refusal only hints that the giver values the stock, since it may have minded what it was to get
// or who was to gain. So a round's last pass, whose lots are a ton, offers every gift.
fn Search.is_worth_offering(self, gift: Gift) -> Bool {
  @is_last_pass_of_round() or not @market.seems_to_value(gift.from, gift.stock)
}

fn Search.is_last_pass_of_round(self) -> Bool { @passes % @lot_sizes.size == 0 }

// Takes the vote on the swap that `next` returned last.
pub fn Search.learn(edit self, swap: [Transfer], vote: Ballot) {
  // A swap that met with silence gets one more chance, so that a hiccup doesn't cost a deal.
  @is_retrying = not vote.is_complete() and not @is_retrying
  if @is_retrying { return }

  if vote.is_carried() { @last_fruitful_pass = @passes }

  if @scaling is some(scaling) {
    // A scaled swap may be refused just for its size, so it teaches the market nothing.
    @scaling = if vote.is_carried() { scaling.doubled() } else { scaling.halved() }
  } else {
    @learn_about_lead(swap, vote)
  }
}

fn Search.learn_about_lead(edit self, swap: [Transfer], vote: Ballot) {
  lead = @leads.last() else panic("a swap has been proposed")
  is_price_disputed = match lead {
    :ring(ring) => {
      @market.learn(ring, swap, vote.answers)
      ring.any(trade => vote.answers[trade.seat] == :worse)
    }
    :gift(gift) => {
      @market.learn_from_gift(gift, vote.answers)
      false
    }
  }

  // A lead is followed for as long as it succeeds, or there's a price to haggle over.
  if vote.is_carried() {
    @lead_adoptions += 1
    if @lead_adoptions >= adoptions_before_scaling { @scaling = Scaling.new(swap) }
  } else if not is_price_disputed {
    @drop_lead()
  }
}

fn Search.drop_lead(edit self) {
  _ = @leads.pop()
  @lead_adoptions = 0
}

// A delegation's rates change with its shares and with the size of a swap, so each pass forgets
// them.
fn Search.begin_pass(edit self, table: Quotas) {
  size = @passes % @lot_sizes.size
  if size == 0 {
    @scaling = Scaling.between(@round_opening, table)
    @round_opening = table
  }

  @market = Market.new(@lot_sizes[size])
  @passes += 1

  var triangles = List<Stage>()
  if @seats >= 3 {
    triangles = List.filled_by(table.stocks.size, first => :triangles(first))
  }

  @rng.shuffle(edit triangles)
  @stages = [Stage.gifts] + triangles + [Stage.pairs]
}

// A ring is the same wherever it starts, so each route starts with its lowest stock.
fn routes_of(stage: Stage, stocks: Size) -> List<Route> {
  var routes = List<Route>()
  match stage {
    :pairs => for first in 0..stocks {
      heed_signals()
      for second in first + 1..stocks { routes.push([first, second]) }
    }
    :triangles(first) => for second in first + 1..stocks {
      heed_signals()
      for third in first + 1..stocks {
        if third != second { routes.push([first, second, third]) }
      }
    }
    :gifts => for stock in 0..stocks { routes.push([stock]) }
  }

  routes
}

fn Search.leads_along(self, table: Quotas, leeway: Leeway, route: Route) -> List<Lead> {
  [stock] = route else return @open_rings(table, leeway, route).map(ring => Lead.ring(ring))
  var gifts = List<Lead>()
  for from in 0..@seats {
    for to in 0..@seats {
      if from != to { gifts.push(:gift(Gift { stock, from, to })) }
    }
  }

  gifts
}

// Returns the rings of traders that might still agree on a swap along this route.
fn Search.open_rings(self, table: Quotas, leeway: Leeway, route: Route) -> List<Ring> {
  // For each place in the ring, every seat that could take it, and that seat's rate to beat.
  candidates = List.filled_by(route.size, at => List.filled_by(@seats, seat => {
    trade = Trade { seat, gives: route[at], gets: route[(at + route.size - 1) % route.size] }
    (trade, @market.rate_to_beat(table, trade))
  }))

  var partial: List<(Ring, F64)> = [([], 1.0)]
  for at, place in candidates {
    // A partial ring is dropped as soon as even the keenest traders couldn't complete it. So is one
    // that the terms bar, since no answer would ever rule it out.
    var best_rest = 1.0
    for later in candidates[at + 1..] {
      best_rest *= later.map(((_, rate)) => rate).min() else panic("there are seats")
    }

    var longer = List<(Ring, F64)>()
    for done, (ring, product) in partial {
      // Most routes have only a few partial rings, and yielding at each would slow them by half.
      if done % 64 == 63 { heed_signals() }
      for (trade, rate) in place {
        if has_room(product * rate * best_rest)
            and not ring.any(other => other.seat == trade.seat)
            and not (ring.last() is some(giver)
              and leeway.bars(giver.gives, giver.seat, trade.seat, route)) {
          longer.push((ring + [trade], product * rate))
        }
      }
    }

    partial = longer
  }

  partial.map(((ring, _)) => ring)
}
