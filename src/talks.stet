// The state of the talks: the table in force, and the draft that is being voted on. This is the
// only place where a draft can be adopted, so the search that proposes swaps needs no proof.
import ./ballot { Ballot, Heard, Hearing, Reply, hearing_of }
import ./quotas { Quotas, Seat, Transfer, differs_by, has_same_limits }
import ./terms { Term, all_kept_by, keeps_terms }

// `quotas` is the table in force, with the swap made.
pub data Draft { swap: List<Transfer>, quotas: Quotas, ballot: Ballot }

// What the talks came to. `draft` is none if the opening table stands. It holds nobody's answer, so
// anybody may be shown it.
pub data Conclusion { draft: Int?, quotas: Quotas }

pub type Talks {
  pub readonly seats: Size,
  pub readonly opening: Quotas,
  pub readonly terms: List<Term>,
  // How many drafts have been proposed. They are numbered from 1.
  pub readonly drafts: Size = 0,
  pub readonly open: Draft? = none,
  pub readonly last_adopted: Draft? = none,
  // Every draft whose vote has closed, in order.
  pub readonly closed: ProofOnly<List<Draft>> = proof_only([]),
}
  claim @drafts == @closed.size + if @open is none { 0 } else { 1 }
  claim every at, draft in @closed {
    draft.ballot.draft == at + 1 and draft.ballot.answers.size == @seats
  }
  claim identical(@last_adopted, last_carried(@closed))
  claim if @open is some(draft) {
    has_same_limits(draft.quotas, @opening)
      and draft.ballot.answers.size == @seats
      and draft.ballot.draft == @drafts
  }
  // Whenever the talks end, every seat has consented to the draft that they end with.
  claim if @last_adopted is some(draft) {
    has_same_limits(draft.quotas, @opening)
      and draft.ballot.answers.size == @seats
      and draft.ballot.has_consent()
  }
  // No table breaks a term, whether or not anybody would like it to.
  claim keeps_terms(@opening, @terms)
  claim if @open is some(draft) { keeps_terms(draft.quotas, @terms) }
  claim if @last_adopted is some(draft) { keeps_terms(draft.quotas, @terms) }
  // The limits, the seats and the terms are fixed for the whole of the talks.
  claim every method {
    @opening == old @opening and @seats == old @seats and @terms == old @terms
  }
  // Only the close of a vote adds to the history, and nothing else changes it.
  claim every method except [close_vote] { identical(@closed, old @closed) }
  // A draft's number is never used again.
  claim every method { @drafts >= old @drafts }

spec fn last_carried(drafts: [Draft]) -> Draft? {
  latest = drafts.last() else return none
  if latest.ballot.is_carried() { latest } else { last_carried(drafts[..drafts.size - 1]) }
}

// How many of these drafts, counting back from the latest, a seat has left unanswered.
pub spec fn missed_in_a_row(drafts: [Draft], seat: Seat) -> Int {
  // It answered none of those, and it did answer the one before them.
  claim 0 <= result <= drafts.size
  claim every at in drafts.size - result..drafts.size { not drafts[at].was_answered_by(seat) }
  claim result == drafts.size or drafts[drafts.size - result - 1].was_answered_by(seat)

  latest = drafts.last() else return 0
  if latest.was_answered_by(seat) {
    0
  } else {
    missed_in_a_row(drafts[..drafts.size - 1], seat) + 1
  }
}

spec fn Draft.was_answered_by(self, seat: Seat) -> Bool {
  @ballot.answers.get(seat) is some(some(_))
}

pub fn Talks.new(opening: Quotas, seats: Size, terms: [Term]) -> Talks {
  proved require keeps_terms(opening, terms)
  claim result.opening == opening and result.seats == seats and result.last_adopted is none
  claim result.drafts == 0 and result.terms == terms

  Talks { seats, opening, terms: copy terms }
}

// The last table that was adopted, or else the opening one.
pub fn Talks.in_force(self) -> read Quotas {
  claim has_same_limits(result, @opening)
  claim result == if @last_adopted is some(draft) { draft.quotas } else { @opening }

  if @last_adopted is some(draft) { draft.quotas } else { @opening }
}

pub fn Talks.conclusion(self) -> Conclusion {
  // It's a draft that everybody consented to, under its own number, or else the opening table.
  claim match result.draft {
    some(number) => 1 <= number <= @closed.size
      and @closed[number - 1].ballot.has_consent()
      and result.quotas == @closed[number - 1].quotas
    none => result.quotas == @opening
  }

  // No later draft was carried.
  claim every draft in @closed {
    if draft.ballot.is_carried() { draft.ballot.draft <= (result.draft else 0) }
  }

  claim has_same_limits(result.quotas, @opening) and keeps_terms(result.quotas, @terms)

  Conclusion { draft: @last_adopted?.ballot.draft, quotas: @in_force() }
}

// Opens the vote on the table that this swap gives, and returns that draft.
pub fn Talks.propose(edit self, swap: [Transfer]) -> Draft {
  require @open is none
  claim @drafts == old @drafts + 1 and identical(@last_adopted, old @last_adopted)
  claim @open is some(draft) and identical(draft, result) and draft.ballot.heard.is_empty()
  claim result.swap == swap and differs_by(result.quotas, @in_force(), swap)

  proposed = @in_force().after(swap) else panic("a swap only moves tons that its givers hold")
  if not all_kept_by(@terms, proposed) { panic("a swap keeps every term") }
  @drafts += 1
  draft = Draft { swap: copy swap, quotas: proposed, ballot: Ballot.new(@drafts, @seats) }
  @open = draft
  draft
}

pub spec fn Talks.hearing_for(self, seat: Seat, reply: Reply) -> Hearing {
  draft = @open else return if reply.draft <= @drafts { :late } else { :premature }
  hearing_of(reply, @drafts, draft.ballot.answers.get(seat) else none)
}

pub fn Talks.hear(edit self, seat: Seat, reply: Reply) -> Hearing {
  require seat < @seats
  claim identical(@last_adopted, old @last_adopted) and @drafts == old @drafts
  claim result == (old self).hearing_for(seat, reply)
  claim (@open is none) == (old @open is none)
  claim if old @open is some(earlier) {
    @open is some(draft)
      and draft.swap == earlier.swap
      and draft.quotas == earlier.quotas
      and draft.ballot.heard == earlier.ballot.heard + [Heard { seat, reply }]
  }

  if edit @open is some(draft) { return draft.ballot.hear(seat, reply) }
  if reply.draft <= @drafts { :late } else { :premature }
}

pub fn Talks.yet_to_answer(self) -> List<Seat> {
  var seats = List<Seat>()
  if @open is some(draft) {
    for seat, answer in draft.ballot.answers {
      if answer is none { seats.push(seat) }
    }
  }

  seats
}

// Closes the vote, adopts the draft if it was carried, and returns its ballot.
pub fn Talks.close_vote(edit self) -> Ballot {
  require @open is not none
  claim @open is none and @drafts == old @drafts
  claim old @open is some(draft)
    and identical(result, draft.ballot)
    and identical(@closed, old @closed + [draft])
  claim identical(@last_adopted, if result.is_carried() { old @open } else { old @last_adopted })

  draft = @open.take() else panic("a vote is open")
  @closed = proof_only(@closed + [draft])
  if draft.ballot.is_carried() { @last_adopted = draft }
  draft.ballot
}
