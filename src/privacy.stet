// What a delegation may learn from its transcript, over the whole of the talks. Only claims use
// this module, and none of it runs.
import ./ballot { Answer, Ballot, Hearing }
import ./programs { Activity, Event }
import ./quotas { Seat, Transfer }
import ./report
import ./talks { Conclusion, Draft, Talks }
import ./transcripts { Page, Transcripts }
import ./treaty { Treaty }

// Something that happens in the talks. Together, these have every seat's secrets.
pub type Happening =
  | proposal(draft: Int, swap: List<Transfer>)
  | activity(Event, Hearing?)
  | vote(Ballot)
  | adjournment
  | conclusion(Conclusion)

// All that one seat may know of a happening.
type Sighting =
  | proposal(draft: Int, swap: List<Transfer>)
  | own_activity(Activity, Hearing?)
  | vote(own_answer: Answer?, is_adopted: Bool)
  | adjournment
  | conclusion(Conclusion)

// This is the rule. Of the other seats, one learns only whether each draft was adopted.
spec fn seen_by(seat: Seat, happening: Happening) -> Sighting? {
  match happening {
    :proposal(draft, swap) => :proposal(draft, swap)
    :activity(event, hearing) => if event.seat == seat {
      :own_activity(event.activity, hearing)
    } else {
      none
    }
    :vote(vote) => :vote(vote.answers.get(seat) else none, vote.is_carried())
    :adjournment => :adjournment
    :conclusion(conclusion) => :conclusion(conclusion)
  }
}

// Whether each transcript is, byte for byte, an account of just what its seat may know.
pub spec fn are_private(transcripts: Transcripts, treaty: Treaty, history: [Happening]) -> Bool {
  transcripts.by_seat.size == treaty.delegations.size and every seat in 0..treaty.delegations.size {
    transcripts.by_seat[seat].page() == account(treaty, seat, history)
  }
}

// It reads the history only through `seen_by`.
spec fn account(treaty: Treaty, seat: Seat, history: [Happening]) -> Page {
  latest = history.last() else return first_page(treaty, seat)
  page = account(treaty, seat, history[..history.size - 1])
  sighting = seen_by(seat, latest) else return page
  words = wording(treaty, sighting) else return page
  match sighting {
    :proposal(_, _) | :adjournment | :conclusion(_) => page.with_section(words.bytes)
    :own_activity(_, _) => page.with_note(words)
    :vote(_, _) => page.with_text(words.bytes)
  }
}

spec fn first_page(treaty: Treaty, seat: Seat) -> Page {
  name = treaty.delegations.get(seat).map(delegation => delegation.name.bytes) else []
  Page.titled(name).with_section(opening_words(treaty).map(words => words.bytes) else [])
}

// These two are optional because a proof can't assume that code which builds a text returns.
fn opening_words(treaty: Treaty) -> Text? { report.opening(treaty) }

fn wording(treaty: Treaty, sighting: Sighting) -> Text? {
  match sighting {
    :proposal(draft, swap) => report.proposal(treaty, draft, swap)
    :own_activity(activity, hearing) => report.note(activity, hearing)
    :vote(own_answer, is_adopted) => transcripts.verdict(own_answer, is_adopted)
    :adjournment => report.adjournment
    :conclusion(conclusion) => report.conclusion(treaty, conclusion)
  }
}

// The happenings that every seat sees something of.
pub spec fn milestones(history: [Happening]) -> [Happening] {
  history.filter(happening => happening is not :activity(_, _))
}

// The milestones that these drafts call for. Leaving one out, or repeating it, could tell a secret.
pub spec fn minutes(drafts: [Draft]) -> [Happening] {
  drafts.flat_map(draft => [
    Happening.proposal(draft.ballot.draft, draft.swap),
    :vote(draft.ballot),
  ])
}

pub spec fn activities(history: [Happening]) -> Int {
  history.count(happening => happening is :activity(_, _))
}
