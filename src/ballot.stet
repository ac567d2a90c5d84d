// The vote on one draft.
import ./quotas { Seat }

// How a draft compares with the table in force.
pub type Answer = better | same | worse

// An answer always names the draft that it's about, so that a late one can't be mistaken.
pub data Reply { draft: Int, answer: Answer }

// What became of a reply.
pub type Hearing = counted | repeated | late | premature

pub data Heard { seat: Seat, reply: Reply }

pub type Ballot {
  pub readonly draft: Size,
  // Each seat's answer, or none while it has been silent.
  pub readonly answers: List<Answer?>,
  // Every reply that arrived during this vote, whether or not it counted.
  pub readonly heard: ProofOnly<List<Heard>> = proof_only([]),
}
  // Every answer on the ballot was given by that seat, about this very draft.
  claim every seat, entry in @answers {
    if entry is some(answer) {
      @heard.has(Heard { seat, reply: Reply { draft: @draft, answer } })
    }
  }
  // No objection to this draft is lost.
  claim every item in @heard {
    item.seat < @answers.size
      and if item.reply == Reply { draft: @draft, answer: :worse } { @answers[item.seat] == :worse }
  }

pub fn Ballot.new(draft: Size, seats: Size) -> Ballot {
  claim result.draft == draft and result.answers.size == seats and result.heard.is_empty()

  Ballot { draft, answers: List.filled(seats, none) }
}

// What becomes of a reply. The seat is told, so this mustn't depend on any other seat's answer.
pub spec fn hearing_of(reply: Reply, draft: Int, own_answer: Answer?) -> Hearing {
  if reply.draft != draft {
    return if reply.draft < draft { :late } else { :premature }
  }

  if own_answer is none or reply.answer is :worse { :counted } else { :repeated }
}

// A seat's first answer stands, except that it can still object while the vote is open.
pub fn Ballot.hear(edit self, seat: Seat, reply: Reply) -> Hearing {
  require seat < @answers.size
  claim @draft == old @draft and @answers.size == old @answers.size
  claim result == hearing_of(reply, @draft, old @answers[seat])
  claim @answers[seat] == if result is :counted { some(reply.answer) } else { old @answers[seat] }
  claim @heard == old @heard + [Heard { seat, reply }]
  claim if reply.draft != @draft { @answers == old @answers }
  claim if reply.draft == @draft and old @answers[seat] is none { @answers[seat] == reply.answer }
  claim every other in 0..@answers.size {
    if other != seat { @answers[other] == old @answers[other] }
  }

  @heard = proof_only(@heard + [Heard { seat, reply }])
  if reply.draft < @draft { return :late }
  if reply.draft > @draft { return :premature }
  if @answers[seat] is not none and reply.answer is not :worse { return :repeated }
  @answers[seat] = reply.answer
  :counted
}

pub fn Ballot.is_complete(self) -> Bool { @answers.all(answer => answer is not none) }

// Whether this seat gave this answer about this draft, during the vote.
pub spec fn Ballot.was_told(self, seat: Seat, answer: Answer) -> Bool {
  @heard.has(Heard { seat, reply: Reply { draft: @draft, answer } })
}

// The spec's rule for adopting a draft, in terms of the replies that arrived.
pub spec fn Ballot.has_consent(self) -> Bool {
  (every seat in 0..@answers.size {
    (@was_told(seat, :better) or @was_told(seat, :same)) and not @was_told(seat, :worse)
  }) and any seat in 0..@answers.size { @was_told(seat, :better) }
}

pub fn Ballot.is_carried(self) -> Bool {
  claim if result { @has_consent() }
  claim result == (not @answers.has(none) and not @answers.has(:worse) and @answers.has(:better))

  @answers.all(answer => answer is some(:better | :same)) and @answers.has(:better)
}
