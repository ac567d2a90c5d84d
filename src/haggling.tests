import ./samples { even_table }

// Seat 0 sells stock 0 to seat 1, which pays in stock 1.
const pair: Ring = [Trade { seat: 0, gives: 0, gets: 1 }, Trade { seat: 1, gives: 1, gets: 0 }]

fn no_terms() -> Leeway { Leeway.new([], even_table([0, 0], 2)) }

// Haggles between a seller that wants over `asking` tons for each hundred, and a buyer that pays
// under `bidding`. Returns the tons sold and paid, if they agree, and the number of offers.
fn haggle(limit: Tons, asking: Int, bidding: Int) -> ((Int, Int)?, Int) {
  table = even_table([limit, limit], 2)
  var market = Market.new([limit, limit]), offers = 0
  while market.offer(table, no_terms(), pair) is some(swap) {
    offers += 1
    (sold, paid) = (Int(swap[0].tons), Int(swap[1].tons))
    seller: Answer = if paid * 100 > sold * asking { :better } else { :worse }
    buyer: Answer = if paid * 100 < sold * bidding { :better } else { :worse }
    if seller is :better and buyer is :better { return ((sold, paid), offers) }
    market.learn(pair, swap, [seller, buyer])
  }

  (none, offers)
}

test "a price is found within a dozen offers, if there is 2% of room" {
  asking = each(1, 37, 100, 101, 250, 9000)
  (deal, offers) = haggle(2_000_000, asking, asking + asking.ceil_div(50))
  expect deal is not none and offers <= 12
}

test "haggling ends if the seller asks as much as the buyer bids, or more" {
  (deal, offers) = haggle(2_000_000, each(140, 141, 5000), 140)
  expect deal is none and offers <= 12
}

test "a swap shrinks to fit whole tons" { expect haggle(10, 70, 78).0 == (4, 3) }

test "a trader with nothing to give gets no offer" {
  expect Market.new([1, 1]).offer(even_table([1, 1], 2), no_terms(), pair) is none
}

test "a swap that was welcome isn't offered backward" {
  table = even_table([100, 100], 2)
  var market = Market.new([10, 10])
  swap = market.offer(table, no_terms(), pair) else panic("nothing has been refused")
  market.learn(pair, swap, [:better, :better])
  backward = pair.map(trade => Trade { ..trade, gives: trade.gets, gets: trade.gives })
  expect market.offer(table, no_terms(), backward) is none
}
