// Returns the ballot on draft 5, after each seat has given its answer or stayed silent.
fn ballot_with(answers: [Answer?]) -> Ballot {
  var ballot = Ballot.new(5, answers.size)
  for seat, entry in answers {
    if entry is some(answer) {
      expect ballot.hear(seat, Reply { draft: 5, answer }) == :counted
    }
  }

  ballot
}

test "a draft is carried if nobody calls it worse and somebody calls it better" {
  expect ballot_with([:better, :same, :same]).is_carried()
  expect ballot_with([:better, :better]).is_carried()
  expect not ballot_with([:same, :same]).is_carried()
  expect not ballot_with([:better, :better, :worse]).is_carried()
  expect not ballot_with([]).is_carried()
}

test "silence isn't consent" {
  ballot = ballot_with([:better, none, :better])
  expect not ballot.is_complete() and not ballot.is_carried()
}

test "an answer about another draft doesn't count" {
  var ballot = ballot_with([:better, none])
  answer = each(Answer.all)
  expect ballot.hear(1, Reply { draft: 4, answer }) == :late
  expect ballot.hear(1, Reply { draft: 6, answer }) == :premature
  expect ballot.answers == [:better, none]
}

test "a seat can withdraw its consent, but not its objection" {
  var ballot = ballot_with([:better, :same])
  expect ballot.hear(1, Reply { draft: 5, answer: :worse }) == :counted
  expect ballot.hear(1, Reply { draft: 5, answer: :better }) == :repeated
  expect ballot.is_complete() and not ballot.is_carried()
}
