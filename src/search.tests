import random
import ./ballot { Answer, Reply }
import ./samples { Sketch, even_table, one_stock_each, table_of, terms_around }
import ./talks { Talks }
import ./terms { all_kept_by }

data Outcome { table: Quotas, drafts: Int }

// Runs the search to its end, among delegations that each want a higher score.
fn negotiate(opening: Quotas, seed: u64, score: fn(Quotas, Seat) -> F64) -> Outcome {
  negotiate_within([], opening, seed, score)
}

fn negotiate_within(
  terms: [Term],
  opening: Quotas,
  seed: u64,
  score: fn(Quotas, Seat) -> F64,
) -> Outcome {
  seats = opening.stocks[0].shares.size
  var state = Talks.new(opening, seats, terms), search = Search.new(opening, seats, terms, seed)
  while search.next(state.in_force()) is some(swap) {
    draft = state.propose(swap)
    for seat in 0..seats {
      gain = score(draft.quotas, seat) - score(state.in_force(), seat)
      answer: Answer = if gain > 0.0 { :better } else if gain < 0.0 { :worse } else { :same }
      _ = state.hear(seat, Reply { draft: draft.ballot.draft, answer })
    }

    search.learn(swap, state.close_vote())
  }

  Outcome { table: state.in_force(), drafts: state.drafts }
}

fn Quotas.rows(self) -> List<List<Tons>> { @stocks.map(division => division.shares) }

// What a seat's shares are worth, if each ton of a stock has the same price.
fn worth(table: Quotas, seat: Seat, prices: [Int]) -> F64 {
  var total = 0
  for stock, price in prices { total += price * table.share(stock, seat) }
  F64(total)
}

// Swaps and rings

test "two delegations each end up with the stock that they prefer" (seed: u64) {
  prices: List<List<Int>> = [[3, 1], [1, 3]]
  outcome = negotiate(even_table([1000, 1000], 2), seed, (table, seat) => {
    worth(table, seat, prices[seat])
  })

  expect outcome.table.rows() == [[1000, 0], [0, 1000]]
}

test "delegations with the same prices have nothing to gain" {
  opening = even_table([900, 50_000, 12], 3)
  outcome = negotiate(opening, 1, (table, seat) => worth(table, seat, [7, 2, 90]))
  expect outcome.table == opening and outcome.drafts < 1000
}

test "a small swap is found when every large one is refused" {
  // Each wants 10 more tons of its own stock, and values any more at nothing.
  outcome = negotiate(even_table([100_000, 100_000], 2), 1, (table, seat) => {
    F64(3 * min(table.share(seat, seat), 50_010) + table.share(1 - seat, seat))
  })

  expect outcome.table.share(0, 0) >= 50_010 and outcome.table.share(1, 1) >= 50_010
}

test "a delegation that is only watching can block a swap, and the search moves on" {
  prices: List<List<Int>> = [[3, 1, 1], [1, 3, 3]]
  outcome = negotiate(even_table([300, 300, 300], 3), 1, (table, seat) => {
    // The third objects to any change in its own shares, or in seat 1's share of stock 1.
    if seat < 2 { return worth(table, seat, prices[seat]) }
    is_content = table.share(1, 1) == 100 and table.rows().all(shares => shares[2] == 100)
    if is_content { 1.0 } else { 0.0 }
  })

  expect outcome.table.rows()[..2] == [[200, 0, 100], [100, 100, 100]]

  // Any price of over a third of a ton suits both traders.
  expect outcome.table.share(2, 1) > 133 and outcome.table.share(2, 2) == 100
}

test "three delegations trade in a ring when no two of them can" (seed: u64) {
  // Each holds one stock, wants the next seat's, and has no use for the third.
  opening = one_stock_each([60, 60, 60])
  prices: List<List<Int>> = [[2, 3, 0], [0, 2, 3], [3, 0, 2]]
  outcome = negotiate(opening, seed, (table, seat) => worth(table, seat, prices[seat]))
  expect outcome.table.rows() == [[0, 0, 60], [60, 0, 0], [0, 60, 0]]
}

test "the smallest and largest stocks are handled" {
  limit = each(0, 1, 2, Int.max_value())
  outcome = negotiate(even_table([limit, limit], 2), 1, (table, seat) => {
    2.0 * F64(table.share(seat, seat)) + F64(table.share(1 - seat, seat))
  })

  expect outcome.table.share(0, 0) >= limit - limit / 100
}

test "a swap that meets with silence is proposed once more, and then dropped" {
  opening = even_table([100], 2)
  var search = Search.new(opening, 2, [], 1), swaps = List<List<Transfer>>()
  for draft in 1..=4 {
    swap = search.next(opening) else panic("each seat has a gift to offer")
    search.learn(swap, Ballot.new(draft, 2))
    swaps.push(swap)
  }

  expect swaps[0] == swaps[1] and swaps[1] != swaps[2] and swaps[2] == swaps[3]
}

type SmallLimit = Int where 0 <= it <= 200

test "whatever the answers, every swap can be made, and refusals end the search" (
  limits: [SmallLimit; 3],
  answers: List<[Answer?; 3]>,
  seed: u64,
) {
  var table = even_table(limits.map(limit => Tons(limit)), 3)
  var search = Search.new(table, 3, [], seed), draft = 0
  while search.next(table) is some(swap) {
    proposed = table.after(swap) else panic("a giver doesn't hold its tons")
    expect proposed != table and draft < 10_000

    var vote = Ballot.new(draft, 3)
    for seat in 0..3 {
      entry: Answer? = if draft < answers.size { answers[draft][seat] } else { :worse }
      if entry is some(answer) { _ = vote.hear(seat, Reply { draft, answer }) }
    }

    if vote.is_carried() { table = proposed }
    search.learn(swap, vote)
    draft += 1
  }
}

type SeatCount = Int where 2 <= it <= 5
type Limits = List<Tons> where 1 <= it.size <= 4
type Sketches = List<Sketch> where it.size <= 4

// A swap that couldn't be made, or that broke a term, would be a panic, and the talks would end
// with no records.
test "every swap can be made in talks of any shape, with stocks of any size" (
  limits: Limits,
  seats: SeatCount,
  sketches: Sketches,
  objectors: [u8; 16],
  seed: u64,
) {
  opening = even_table(limits, seats)
  var state = Talks.new(opening, seats, terms_around(opening, sketches))
  var search = Search.new(opening, seats, state.terms, seed)
  while state.drafts < 200 and search.next(state.in_force()) is some(swap) {
    // One seat objects, or nobody does if this is past the last seat.
    objector = Int(objectors[state.drafts % 16]) % (seats + 1)
    draft = state.propose(swap)
    expect draft.quotas != state.in_force()
    for seat in 0..seats {
      answer: Answer = if seat == objector { :worse } else { :better }
      _ = state.hear(seat, Reply { draft: draft.ballot.draft, answer })
    }

    search.learn(swap, state.close_vote())
  }
}

type Price = Int where 1 <= it <= 100

test "nobody loses, and no good swap between two delegations is left" (
  prices: [[Price; 3]; 3],
  seed: u64,
) {
  opening = even_table([30_000, 60_000, 9_000], 3)
  score = prices.map(row => row.map(price => Int(price)))
  table = negotiate(opening, seed, (draft, seat) => worth(draft, seat, score[seat])).table
  for seat in 0..3 {
    expect worth(table, seat, score[seat]) >= worth(opening, seat, score[seat])
  }

  for a in 0..3 {
    for b in 0..3 {
      for sold in 0..3 {
        for paid in 0..3 {
          // With a thousand tons each, whole tons are fine enough to meet any price.
          can_trade = table.share(sold, a) >= 1000 and table.share(paid, b) >= 1000
          gap = F64(score[b][sold] * score[a][paid]) / F64(score[b][paid] * score[a][sold])
          expect not (can_trade and gap > 1.03)
        }
      }
    }
  }
}

// Under terms

test "tons that their holder doesn't care about are given up to the bound" (seed: u64) {
  term = each(
    Term { seats: [0], stocks: [0], at_most: 777 },
    Term { seats: [0], stocks: [0, 1], at_most: 777 },
    Term { seats: [1, 2], stocks: [0], at_least: 123 },
  )

  outcome = negotiate_within([term], even_table([900, 0], 3), seed, (table, seat) => {
    if seat == 0 { worth(table, seat, [1]) } else { 0.0 }
  })

  expect outcome.table.share(0, 0) == 777
}

test "a swap that would cross a bound is cut down at the same rate" (seed: u64) {
  prices: List<List<Int>> = [[3, 1], [1, 3]]
  floor = Term { seats: [1], stocks: [0], at_least: 400 }
  outcome = negotiate_within([floor], even_table([1000, 1000], 2), seed, (table, seat) => {
    worth(table, seat, prices[seat])
  })

  expect outcome.table.share(0, 1) == 400 and 534 <= outcome.table.share(1, 1) <= 800
}

test "an uneven swap is cut down to what a bound on both its stocks allows" (seed: u64) {
  // Seat 0 sells cod for over 4 t of ling, and seat 1 pays up to 6 t, so each ton adds about 4 t.
  prices: List<List<Int>> = [[4, 1], [6, 1]]
  spare = each(4, 5, 100)
  ceiling = Term { seats: [0], stocks: [0, 1], at_most: 10_000 + spare }
  outcome = negotiate_within([ceiling], even_table([10_000, 10_000], 2), seed, (table, seat) => {
    worth(table, seat, prices[seat])
  })

  expect ceiling.sum_in(outcome.table) > 10_000 + spare - 3
}

test "a bloc on its bound still trades within itself" (seed: u64) {
  prices: List<List<Int>> = [[3, 1], [1, 3], [1, 1]]
  pins = [0, 1].map(stock => Term { seats: [0, 1], stocks: [stock], at_least: 200, at_most: 200 })
  outcome = negotiate_within(pins, even_table([300, 300], 3), seed, (table, seat) => {
    worth(table, seat, prices[seat])
  })

  expect outcome.table.rows() == [[200, 0, 100], [0, 200, 100]]
}

test "terms that no swap could break change no draft" (prices: [[Price; 3]; 3], seed: u64) {
  opening = even_table([30, 6000, 900], 3)
  score = prices.map(row => row.map(price => Int(price)))
  loose = Term { seats: [0], stocks: [0, 1, 2], at_least: 0, at_most: 6930 }
  expect negotiate_within([loose], opening, seed, (draft, seat) => worth(draft, seat, score[seat]))
    == negotiate(opening, seed, (draft, seat) => worth(draft, seat, score[seat]))
}

test "a pinned sum is traded ton for ton with outsiders" (seed: u64) {
  prices: List<List<Int>> = [[3, 1], [1, 2]]
  opening = even_table([each(100, 10_000, 1 << 53, Int.max_value()), 2000], 2)
  total = Term { seats: [0], stocks: [0, 1] }.sum_in(opening)
  pin = Term { seats: [0], stocks: [0, 1], at_least: total, at_most: total }
  var search = Search.new(opening, 2, [pin], seed)
  swap = search.next(opening) else panic("the term allows a swap")
  expect swap.size == 2 and swap[0].tons == swap[1].tons and swap[0].tons >= 50

  if opening.stocks[0].limit <= 10_000 {
    outcome =
      negotiate_within([pin], opening, seed, (table, seat) => worth(table, seat, prices[seat]))
    expect outcome.table.share(0, 1) == 0 or outcome.table.share(1, 0) == 0
  }
}

test "a sum on or near its bound goes ton for ton, if no other rate will do" (seed: u64) {
  // Seat 0 wants at least a ton for a ton, and may hold hardly any more than it does.
  prices: List<List<Int>> = [[1, 1], [5, 1]]
  spare = each(0, 1, 2)
  term = each(
    Term { seats: [0], stocks: [0, 1], at_most: 55_000 + spare },
    Term { seats: [1], stocks: [0, 1], at_least: 55_000 - spare },
  )

  outcome = negotiate_within([term], even_table([10_000, 100_000], 2), seed, (table, seat) => {
    worth(table, seat, prices[seat])
  })

  expect outcome.table.share(0, 0) == 0 and outcome.drafts < 300
}

test "a ring goes ton for ton if every total is pinned" (seed: u64) {
  limits: List<Tons> = [60, 900, 4000]
  prices: List<List<Int>> = [[2, 3, 0], [0, 2, 3], [3, 0, 2]]
  pins = List.filled_by(3, seat => {
    Term { seats: [seat], stocks: [0, 1, 2], at_least: limits[seat], at_most: limits[seat] }
  })

  outcome = negotiate_within(pins, one_stock_each(limits), seed, (table, seat) => {
    worth(table, seat, prices[seat])
  })

  expect outcome.table.rows() == [[0, 0, 60], [60, 840, 0], [0, 60, 3940]]
}

test "two traders in a ring still haggle when the third is pinned" (seed: u64) {
  // The pinned seat goes ton for ton. The next wants over 7 t for a ton, and the last pays under 8
  // t.
  pinned = each(0..3)
  (next, last) = ((pinned + 1) % 3, (pinned + 2) % 3)
  var prices = List.filled(3, List.filled(3, 0))
  (prices[pinned][pinned], prices[pinned][next]) = (2, 3)
  (prices[next][next], prices[next][last]) = (7, 1)
  (prices[last][last], prices[last][pinned]) = (1, 8)

  pin = Term { seats: [pinned], stocks: [0, 1, 2], at_least: 9000, at_most: 9000 }
  outcome = negotiate_within([pin], one_stock_each([9000, 9000, 9000]), seed, (table, seat) => {
    worth(table, seat, prices[seat])
  })

  expect outcome.table.share(last, last) < 8 and outcome.table.share(next, pinned) > 1100
}

// Whether a swap keeps the terms, and suits each trader with 3% to spare. One that goes ton for ton
// needs nothing to spare, since that rate has to be found exactly.
fn is_good_deal(swap: [Transfer], table: Quotas, terms: [Term], prices: [List<Int>]) -> Bool {
  is_even = swap.all(transfer => transfer.tons == swap[0].tons)
  var is_welcome = false
  for at, given in swap {
    got = swap[(at + swap.size - 1) % swap.size]
    gain = got.tons * prices[given.from][got.stock]
    loss = given.tons * prices[given.from][given.stock]
    if gain * 100 < loss * (if is_even { 100 } else { 103 }) { return false }
    if gain * 100 >= loss * 103 { is_welcome = true }
  }

  is_welcome and table.after(swap) is some(changed) and all_kept_by(terms, changed)
}

type SmallPrice = Int where 1 <= it <= 9

test "whatever the terms, no good swap between two delegations is left" (
  prices: [[SmallPrice; 3]; 3],
  sketches: Sketches,
  seed: u64,
) {
  opening = even_table([30_000, 600, 90], 3)
  terms = terms_around(opening, sketches)
  score = prices.map(row => row.map(price => Int(price)))
  outcome = negotiate_within(terms, opening, seed, (draft, seat) => worth(draft, seat, score[seat]))
  for (a, b) in [(0, 1), (0, 2), (1, 2)] {
    for sold in 0..3 {
      for paid in 0..3 {
        if paid == sold { continue }
        for sold_tons in 1..=12 {
          for paid_tons in 1..=12 {
            swap = [
              Transfer { stock: sold, from: a, to: b, tons: sold_tons },
              Transfer { stock: paid, from: b, to: a, tons: paid_tons },
            ]

            expect not is_good_deal(swap, outcome.table, terms, score)
          }
        }
      }
    }
  }
}

// Scaling up

// What a ton of a stock is worth up to the most that a fleet can catch, and the fee on each beyond.
data Want { value: Int, most: Int, fee: Int = 2 }

fn worth_after_fees(table: Quotas, seat: Seat, wants: [Want]) -> F64 {
  var total = 0
  for stock, want in wants {
    tons = table.share(stock, seat)
    total += want.value * min(tons, want.most) - want.fee * max(tons - want.most, 0)
  }

  F64(total)
}

test "a large deal that's first found in small lots doesn't crawl" {
  wants: List<List<Want>> = [
    [Want { value: 16, most: 70_000 }, Want { value: 2, most: 100 }],
    [Want { value: 5, most: 150_000 }, Want { value: 16, most: 200_000 }],
  ]

  outcome = negotiate(even_table([160_000, 230_000], 2), u64(each(1..=10)), (table, seat) => {
    worth_after_fees(table, seat, wants[seat])
  })

  expect outcome.drafts <= 2000 and outcome.table.share(0, 0) <= 70_000
}

test "among fleets that pay fees, the talks end well within the limit on drafts" {
  set_time_limit(120s)
  seed = u64(each(0..300))
  var rng = random.new(seed)
  seats = Size(2 + rng.below(2))
  limits = List.filled_by(2 + rng.below(2), _ => Tons(10_000 * (1 + rng.below(30))))
  wants = List.filled_by(seats, _ => limits.map(limit => Want {
    value: 1 + rng.below(20),
    most: if rng.below(5) == 0 { 100 } else { rng.below(limit) },
    fee: 1 + rng.below(4),
  }))

  // Half of the treaties have a floor that leaves room for large lots.
  opening = even_table(limits, seats)
  floor = Term { seats: [0], stocks: [0, 1], at_least: (limits[0] + limits[1]) / 4 }
  outcome = negotiate_within(
    if seed % 2 == 0 { [] } else { [floor] },
    opening,
    seed,
    (table, seat) => { worth_after_fees(table, seat, wants[seat]) },
  )

  expect outcome.drafts < 4000
}

test "a deal that passes through a small stock doesn't crawl" {
  // Seat 0 would take stock 1 to be rid of stock 2. No swap of those two is found, since each seat
  // minds what it gets, but both can be traded for a few tons of stock 0 and back.
  wants: List<List<Want>> = [
    [
      Want { value: 5, most: 28, fee: 6 },
      Want { value: 3, most: 100, fee: 1 },
      Want { value: 16, most: 291_648, fee: 8 },
    ],
    [
      Want { value: 6, most: 4, fee: 10 },
      Want { value: 3, most: 21_435, fee: 3 },
      Want { value: 5, most: 242_327, fee: 8 },
    ],
  ]

  outcome = negotiate(even_table([60, 80_000, 800_000], 2), u64(each(1..=10)), (table, seat) => {
    worth_after_fees(table, seat, wants[seat])
  })

  expect outcome.drafts <= 2000 and outcome.table.share(1, 1) <= 21_435
}

// Seat 0 holds a whole stock, and the search has only lots of a ton. The two accept any gift to
// seat 1 until it has `wanted`. Returns what seat 1 ends with, and the number of drafts.
fn give_away(limit: Tons, wanted: Tons, terms: [Term]) -> (Tons, Int) {
  var table = table_of([[limit, 0]]), drafts = 0
  var search = Search { ..Search.new(table, 2, terms, 1), lot_sizes: [[1]] }
  while search.next(table) is some(swap) {
    proposed = table.after(swap) else panic("a giver doesn't hold its tons")
    is_welcome = table.share(0, 1) < proposed.share(0, 1) <= wanted
    drafts += 1

    var vote = Ballot.new(drafts, 2)
    for seat in 0..2 {
      _ = vote.hear(seat, Reply {
        draft: drafts,
        answer: if is_welcome { :better } else { :worse },
      })
    }

    search.learn(swap, vote)
    if is_welcome { table = proposed }
  }

  (table.share(0, 1), drafts)
}

test "a gift of a ton grows to any size, and stops at the last ton that can be given" (
  limit: Tons,
  wanted: Tons,
  ceiling: Tons,
) {
  (given, drafts) = give_away(limit, wanted, [Term { seats: [1], stocks: [0], at_most: ceiling }])
  expect given == min(limit, min(wanted, ceiling)) and drafts < 300
}

expect give_away(Int.max_value(), Int.max_value(), []).0 == Int.max_value()

// Gifts

test "tons that a fleet can't catch go to one that can" (seed: u64) {
  capacities = [123, 2000, 300]
  outcome = negotiate(even_table([900], 3), seed, (table, seat) => {
    F64(min(table.share(0, seat), capacities[seat]))
  })

  expect outcome.table.rows() == [[123, 477, 300]]
}

test "a gift is proposed even if its giver has refused to swap that stock" {
  opening = one_stock_each([1000, 1000])
  prices: List<List<Int>> = [[-1, -5], [10, 10]]
  outcome = negotiate(opening, u64(each(1..=10)), (table, seat) => worth(table, seat, prices[seat]))
  expect outcome.table.rows() == [[0, 1000], [0, 1000]] and outcome.drafts < 200
}

type SignedPrice = Int where -5 <= it <= 5

// A delegation may dislike its own tons, and may grudge the next seat its tons of each stock.
test "the search never ends while a gift of a ton would be adopted" (
  limits: [SmallLimit; 2],
  prices: [[SignedPrice; 2]; 3],
  grudges: [[Bool; 2]; 3],
  sketches: Sketches,
  seed: u64,
) {
  opening = even_table(limits.map(limit => Tons(limit)), 3)
  terms = terms_around(opening, sketches)
  table = negotiate_within(terms, opening, seed, (draft, seat) => {
    worth_with_grudges(draft, seat, prices[seat], grudges[seat])
  }).table

  for stock in 0..2 {
    for from in 0..3 {
      for to in 0..3 {
        proposed = table.after([Transfer { stock, from, to, tons: 1 }]) else continue
        if not all_kept_by(terms, proposed) { continue }
        gains = List.filled_by(3, seat => {
          worth_with_grudges(proposed, seat, prices[seat], grudges[seat])
            - worth_with_grudges(table, seat, prices[seat], grudges[seat])
        })

        expect gains.any(gain => gain < 0.0) or gains.all(gain => gain == 0.0)
      }
    }
  }
}

fn worth_with_grudges(table: Quotas, seat: Seat, prices: [SignedPrice], grudges: [Bool]) -> F64 {
  worth(table, seat, prices.map(price => Int(price)))
    - worth(table, (seat + 1) % 3, grudges.map(has_grudge => 3 * Int(has_grudge)))
}
