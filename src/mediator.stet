// The loop that proposes drafts and collects the answers, until the talks end.
import exec
import tasks
import ./ballot { Ballot, Hearing, Reply }
import ./privacy { Happening, activities, are_private, milestones, minutes }
import ./programs { Event, Programs }
import ./protocol
import ./quotas { Seat, Transfer, differs_by }
import ./report
import ./search { Search }
import ./talks { Talks, missed_in_a_row }
import ./terms { keeps_terms }
import ./transcripts { Transcripts }
import ./treaty { Treaty }

pub type Count = Int where 1 <= it

pub data Procedure {
  timeout: Duration,
  patience: Count,
  max_drafts: Count,
  seed: u64,
  is_sandboxed: Bool,
}

// Why a delegation can no longer consent to anything.
pub type Absence = exited(exec.ExitStatus) | stopped_reading | silent(drafts: Int)

pub type Ending = settled | out_of_drafts | interrupted | broken_off(Seat, Absence)

pub data Outcome {
  talks: Talks,
  transcripts: Transcripts,
  ending: Ending,
  history: ProofOnly<List<Happening>>,
}

type Mediator {
  treaty: read Treaty,
  procedure: Procedure,
  talks: Talks,
  transcripts: Transcripts,
  programs: Programs,
  // For each seat, how many drafts in a row it has left unanswered.
  silences: List<Int>,
  absences: Map<Seat, Absence> = Map(),
  history: ProofOnly<List<Happening>> = proof_only([]),
}
  claim @talks.seats == @treaty.delegations.size and @talks.opening == @treaty.opening
  claim @talks.terms == @treaty.terms
  claim @silences.size == @talks.seats
  claim are_private(@transcripts, @treaty, @history)
  claim every method except [handle] {
    activities(@history) == activities(old @history) + Mediator.handle.calls.size
  }
  claim every method { @procedure == old @procedure }
  claim every method except [negotiate, count_silences, note_absence] {
    @silences == old @silences and every seat, absence in @absences {
      if absence is :silent(_) { (old @absences).get(seat) == absence }
    }
  }
  claim every method {
    @talks.closed.size == old @talks.closed.size + Talks.close_vote.calls.size
      and @talks.drafts == old @talks.drafts + Programs.broadcast.calls.size
  }

// Runs the programs in `folder`, and holds the talks. Every program has ended when this returns.
pub fn mediate(treaty: Treaty, folder: Path, procedure: Procedure) -> Outcome {
  // The outcome has every vote that was held, so none that adopted a draft is forgotten.
  claim if succeeds {
    result.talks.opening == treaty.opening
      and result.talks.seats == treaty.delegations.size
      and result.talks.closed.size == Talks.close_vote.calls.size
  }

  // However the talks end, their result keeps the treaty's terms.
  claim if succeeds { keeps_terms(result.talks.conclusion().quotas, treaty.terms) }

  // Each transcript is an account of what its own seat may know of the history, which has every
  // draft and its vote, once and in order.
  claim if succeeds { are_private(result.transcripts, treaty, result.history) }
  claim if succeeds {
    milestones(result.history)
      == minutes(result.talks.closed)
        + [Happening.adjournment, :conclusion(result.talks.conclusion())]
  }

  // No note is still waiting to be written out.
  claim if succeeds {
    every transcript in result.transcripts.by_seat { transcript.page().waiting.is_empty() }
  }

  // The rest of the history, and every reply, is what the programs were heard to do.
  claim if succeeds { activities(result.history) == Mediator.handle.calls.size }

  claim before Mediator.handle(_, event) {
    last Programs.listen returned events and events.has(event)
  }

  claim never uses Talks.hear except [Mediator.handle]

  // The programs are sent one question for each draft, and nothing else.
  claim if succeeds { Programs.broadcast.calls.size == result.talks.drafts }
  claim never uses Programs.broadcast except [Mediator.put_to_vote]

  // A program is given up on as silent only if it missed the last `patience` drafts, and no draft
  // follows once one has.
  claim if succeeds and result.ending is :broken_off(seat, :silent(drafts)) {
    drafts == procedure.patience and drafts == missed_in_a_row(result.talks.closed, seat)
  }

  claim before Talks.propose(state, _) {
    state.drafts < procedure.max_drafts
      and every seat in 0..state.seats { missed_in_a_row(state.closed, seat) < procedure.patience }
  }

  seats = treaty.delegations.size
  var first_pages = Transcripts.new(treaty.delegations.map(delegation => Text(delegation.name)))
  first_pages.announce(report.opening(treaty))

  // A signal that cut this short would leave no records.
  started = tasks.uncanceled(forever, () => {
    Programs.start(treaty.delegations, folder, procedure.is_sandboxed)
  })

  var mediator = Mediator {
    treaty,
    procedure,
    talks: Talks.new(treaty.opening, seats, treaty.terms),
    transcripts: first_pages,
    programs: started,
    silences: List.filled(seats, 0),
  }

  ending = mediator.negotiate()
  mediator.adjourn()
  Outcome {
    talks: mediator.talks,
    transcripts: mediator.transcripts,
    ending,
    history: mediator.history,
  }
}

// The transcripts don't say why the talks ended, since that may be another delegation's silence.
fn Mediator.adjourn(edit self) {
  claim identical(@talks.closed, old @talks.closed)
  claim every transcript in @transcripts.by_seat { transcript.page().waiting.is_empty() }
  claim milestones(@history)
    == milestones(old @history) + [Happening.adjournment, :conclusion(@talks.conclusion())]

  @transcripts.announce(report.adjournment)
  @history = proof_only(@history + [Happening.adjournment])
  @programs.dismiss()
  tasks.uncanceled(forever, () => {
    while not @programs.have_ended() { @listen(forever) }
  })

  conclusion = @talks.conclusion()
  @transcripts.announce(report.conclusion(@treaty, conclusion))
  @history = proof_only(@history + [Happening.conclusion(conclusion)])
}

// Whether the counts of silences are true, and the absences agree with them.
spec fn Mediator.is_counting_truly(self) -> Bool {
  (every seat in 0..@talks.seats {
    @silences[seat] == missed_in_a_row(@talks.closed, seat)
      and if @silences[seat] >= @procedure.patience { @absences.has(seat) }
  })
    and every seat, absence in @absences {
      if absence is :silent(drafts) {
        drafts == @procedure.patience and drafts == missed_in_a_row(@talks.closed, seat)
      }
    }
}

fn Mediator.negotiate(edit self) -> Ending {
  proved require @is_counting_truly()
  claim if result is :broken_off(seat, :silent(drafts)) {
    drafts == @procedure.patience and drafts == missed_in_a_row(@talks.closed, seat)
  }

  claim if milestones(old @history) == minutes(old @talks.closed) {
    milestones(@history) == minutes(@talks.closed)
  }

  var swaps = Search.new(@treaty.opening, @talks.seats, @talks.terms, @procedure.seed)
  loop {
    invariant @is_counting_truly()

    if tasks.is_canceled() { return :interrupted }

    // Every draft needs every seat's consent, so one absence ends the talks.
    if @absences.entry_list().first() is some(first) { return :broken_off(first.key, first.value) }

    found = swaps.next(@talks.in_force()) catch search.Interrupted(_) { return :interrupted }
    swap = found else return :settled
    if @talks.drafts >= @procedure.max_drafts { return :out_of_drafts }
    vote = @put_to_vote(swap)
    @count_silences(vote)
    swaps.learn(swap, vote)
  }
}

fn Mediator.put_to_vote(edit self, swap: [Transfer]) -> Ballot {
  // The programs are asked about the very draft that is being voted on, and are sent nothing else.
  claim before protocol.question_line(_, number, _, proposed) {
    last Talks.propose returned draft and number == draft.ballot.draft and proposed == draft.quotas
  }

  // They compare it with the table in force, from which it differs by just this swap.
  claim before protocol.question_line(treaty, _, current, proposed) {
    identical(treaty, old @treaty)
      and current == (old @talks).in_force()
      and differs_by(proposed, current, swap)
  }

  // No program is shown a table that breaks a term.
  claim before protocol.question_line(treaty, _, current, proposed) {
    keeps_terms(current, treaty.terms) and keeps_terms(proposed, treaty.terms)
  }

  // The transcripts word the same swap, under the same number.
  claim before report.proposal(treaty, number, worded) {
    identical(treaty, old @treaty) and worded == swap and number == old @talks.drafts + 1
  }

  claim before Programs.broadcast(_, line) {
    last protocol.question_line returned question and line == question
  }

  claim @talks.closed.last() is some(held)
    and identical(@talks.closed, old @talks.closed + [held])
    and identical(result, held.ballot)
    and held.swap == swap
    and differs_by(held.quotas, (old @talks).in_force(), swap)

  claim milestones(@history)
    == milestones(old @history) + [Happening.proposal(result.draft, copy swap), :vote(result)]

  draft = @talks.propose(swap)
  @transcripts.announce(report.proposal(@treaty, draft.ballot.draft, swap))
  @history = proof_only(@history + [Happening.proposal(draft.ballot.draft, draft.swap)])
  question = protocol.question_line(@treaty, draft.ballot.draft, @talks.in_force(), draft.quotas)
  for seat in @programs.broadcast(question) { @note_absence(seat, :stopped_reading) }

  // An objection doesn't end the vote early, since the others could tell that from the timing.
  deadline = Clock.monotonic() + @procedure.timeout
  while @expects_an_answer() and not tasks.is_canceled() {
    invariant @talks.open is some(open) and open.swap == swap and open.quotas == draft.quotas
    invariant milestones(@history)
      == milestones(old @history) + [Happening.proposal(draft.ballot.draft, draft.swap)]

    time_left = deadline - Clock.monotonic()
    if time_left <= 0s { break }
    @listen(time_left)
  }

  vote = @talks.close_vote()
  @transcripts.record_vote(vote)
  @history = proof_only(@history + [Happening.vote(vote)])
  vote
}

fn Mediator.listen(edit self, time_limit: Duration) {
  claim milestones(@history) == milestones(old @history)
  claim @talks.open?.swap == (old @talks).open?.swap
    and @talks.open?.quotas == (old @talks).open?.quotas

  for event in @programs.listen(time_limit) { @handle(event) }
}

fn Mediator.expects_an_answer(self) -> Bool {
  @talks.yet_to_answer().any(seat => not @absences.has(seat))
}

spec fn reply_in(event: Event) -> Reply? {
  if event.activity is :output(line) { protocol.parse_reply(line) } else { none }
}

fn Mediator.handle(edit self, event: Event) {
  // What a program writes counts only for its own seat, and goes only in its own transcript.
  claim before Talks.hear(_, seat, _) { seat == event.seat }
  claim before Transcripts.note(_, seat, _) { seat == event.seat }
  claim Transcripts.announce never called

  // Only a whole line of standard output is a reply, and every such reply is heard.
  claim before Talks.hear(_, _, reply) { reply_in(event) == reply }
  claim Talks.hear.calls.size == if reply_in(event) is none { 0 } else { 1 }
  claim @history
    == old @history + [
      Happening.activity(
        event,
        reply_in(event).map(reply => (old @talks).hearing_for(event.seat, reply)),
      ),
    ]

  var hearing: Hearing? = none
  if event.activity is :output(line) and protocol.parse_reply(line) is some(reply) {
    hearing = @talks.hear(event.seat, reply)
  }

  // This says more than any absence that was noted before.
  if event.activity is :exit(status) { @absences[event.seat] = :exited(status) }

  if report.note(event.activity, hearing) is some(note) { @transcripts.note(event.seat, note) }
  @history = proof_only(@history + [Happening.activity(event, hearing)])
}

fn Mediator.count_silences(edit self, vote: Ballot) {
  require vote.answers.size == @silences.size
  claim every seat, answer in vote.answers {
    @silences[seat] == (if answer is none { old @silences[seat] + 1 } else { 0 })
      and if @silences[seat] >= @procedure.patience { @absences.has(seat) }
  }

  claim every seat, absence in @absences {
    (old @absences).get(seat) == absence
      or (seat < @silences.size
        and absence == :silent(@silences[seat])
        and @silences[seat] >= @procedure.patience)
  }

  for seat, answer in vote.answers {
    drafts = if answer is none { @silences[seat] + 1 } else { 0 }
    @silences[seat] = drafts
    if drafts >= @procedure.patience { @note_absence(seat, :silent(drafts)) }
  }
}

fn Mediator.note_absence(edit self, seat: Seat, absence: Absence) {
  if not @absences.has(seat) { @absences[seat] = absence }
}
