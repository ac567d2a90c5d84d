import sim
import tasks
import ./ballot { Answer }
import ./samples { even_table }

fn two_seats(terms: [Term] = []) -> Talks { Talks.new(even_table([100], 2), 2, terms) }

const one_ton = [Transfer { stock: 0, from: 0, to: 1, tons: 1 }]

test "each draft builds on the last one that was adopted" {
  var talks = two_seats()
  for answer in [Answer.same, Answer.worse, Answer.better, Answer.worse] {
    draft = talks.propose(one_ton).ballot.draft
    _ = talks.hear(0, Reply { draft, answer })
    expect talks.yet_to_answer() == [1]
    _ = talks.hear(1, Reply { draft, answer: :better })
    expect talks.yet_to_answer() == []
    _ = talks.close_vote()
  }

  expect talks.in_force().stocks[0].shares == [48, 52]
  expect talks.last_adopted?.ballot.draft == 3
}

test "consent that comes after the vote counts for neither that draft nor the next" {
  var talks = two_seats()
  _ = talks.propose(one_ton)
  _ = talks.hear(1, Reply { draft: 1, answer: :better })
  _ = talks.close_vote()
  expect talks.hear(0, Reply { draft: 1, answer: :better }) == :late
  expect talks.hear(0, Reply { draft: 2, answer: :better }) == :premature

  _ = talks.propose(one_ton)
  expect talks.hear(0, Reply { draft: 1, answer: :better }) == :late
  _ = talks.hear(1, Reply { draft: 2, answer: :better })
  _ = talks.close_vote()
  expect talks.last_adopted is none and talks.in_force() == talks.opening
}

test "a draft may reach a bound, but can't cross it" {
  var talks = two_seats([Term { seats: [0], stocks: [0], at_least: 49 }])
  expect talks.propose(one_ton).quotas.stocks[0].shares == [49, 51]
  for seat in 0..2 { _ = talks.hear(seat, Reply { draft: 1, answer: :better }) }
  _ = talks.close_vote()

  sim.allow_panics(1)
  expect tasks.isolated(() => {
    var later = copy talks
    later.propose(one_ton).quotas
  }) fails tasks.StopReport { .. }
}
