// Searches for where to put the tons that are left over from rounding a table, so that it keeps the
// terms. It only proposes moves, and src/carryover.stet checks each one as it makes it.
//
// A *move* takes a ton from a share that was rounded up, and adds it to one of the same stock that
// was rounded down. A broken term is mended a ton at a time, by a *chain* of moves. The first one
// helps that term, and each of the others makes up for harm that the chain has done so far.
import ./leeway { Leeway }
import ./quotas { Quotas, Transfer }
import ./terms { Term }

// There can be too many chains to try them all, so this many are tried for each ton.
const max_chains = 100_000

type Chain = List<Transfer>

// What a chain adds to each sum that it changes, in the order of the terms' positions.
type Changes = List<(Size, Int)>

// How a share compares with its exact proportion.
pub type Rounded = down | exact | up

// Returns moves after which the table keeps every term, or none if no way is found. `rounded` says
// how each share is rounded, by stock and seat, and is empty for a stock that isn't carried over.
pub fn plan(table: Quotas, take rounded: List<List<Rounded>>, terms: [Term]) -> List<Transfer>? {
  var planner = Planner { leeway: Leeway.new(terms, table), rounded }, moves = List<Transfer>()
  for position in 0..terms.size {
    while planner.leeway.slacks[position].shortfall_after(0) != 0 {
      for move in try planner.chain_for(position) {
        planner.record(move)
        moves.push(move)
      }
    }
  }

  moves
}

// The table as the moves so far have left it.
type Planner { leeway: Leeway, rounded: List<List<Rounded>> }

fn Planner.record(edit self, move: Transfer) {
  @rounded[move.stock][move.from] = :down
  @rounded[move.stock][move.to] = :up
  @leeway.record(move)
}

fn Planner.changes_by(self, chain: [Transfer]) -> Changes {
  var changes = Map<Size, Int>()
  for move in chain {
    for position in @leeway.by_stock[move.stock] {
      effect = @leeway.slacks[position].term.effect_of(move)
      if effect != 0 { changes.get_or_insert(position, 0) += effect }
    }
  }

  changes
    .filter_map((position, change) => if change == 0 { none } else { (position, change) })
    .sorted()
}

// Returns a chain that brings the broken term nearer to its bound, and leaves no term worse off. If
// some table keeps every term, then there is such a chain.
fn Planner.chain_for(self, broken: Size) -> Chain? {
  // Short chains come first. One that has the same changes as an earlier one is a last resort.
  var novel = Deque<Chain>(), repeats = Deque<Chain>(), seen = Set<Changes>(), tried = 0
  novel.push_back([])
  while (novel.pop_front() else repeats.pop_front()) is some(chain) {
    (position, effect) = @need(broken, @changes_by(chain)) else panic("the chain is unfinished")
    term = @leeway.slacks[position].term
    for stock in term.stocks {
      for move in @moves_after(chain, stock) {
        if term.effect_of(move) != effect { continue }
        longer = chain + [move]
        changes = @changes_by(longer)
        if @need(broken, changes) is none { return longer }

        tried += 1
        if tried == max_chains { return none }
        if seen.add(changes) { novel.push_back(longer) } else { repeats.push_back(longer) }
      }
    }
  }

  none
}

// Returns the term that a chain's next move has to help, and the effect that it has to have on its
// sum, or none if the chain is finished.
fn Planner.need(self, broken: Size, changes: Changes) -> (Size, Int)? {
  for (position, change) in changes {
    slack = @leeway.slacks[position]
    (before, after) = (slack.shortfall_after(0), slack.shortfall_after(change))
    if after > max(before, 0) { return (position, 1) }
    if after < min(before, 0) { return (position, -1) }
  }

  if changes.any(((position, _)) => position == broken) { return none }
  (broken, if @leeway.slacks[broken].shortfall_after(0) > 0 { 1 } else { -1 })
}

// The moves of this stock between shares that the chain hasn't changed.
fn Planner.moves_after(self, chain: Chain, stock: Size) -> List<Transfer> {
  var givers = List<Size>(), takers = List<Size>()
  for seat, rounded in @rounded[stock] {
    if chain.any(move => move.stock == stock and (move.from == seat or move.to == seat)) {
      continue
    }

    match rounded {
      :up => givers.push(seat)
      :down => takers.push(seat)
      :exact => {}
    }
  }

  givers.flat_map(from => takers.map(to => Transfer { stock, from, to, tons: 1 }))
}
