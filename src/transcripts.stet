// Each delegation's own account of the talks. It has what everybody knows, which is the drafts and
// whether they were adopted, and beyond that only what this delegation's program did.
import ./ballot { Answer, Ballot }
import ./quotas { Seat }

// How much of a program's stray output is kept for each draft, so that a flood can't fill the
// memory.
const max_note_bytes = 8192

pub type Transcript { pub readonly text: Text = "", note_bytes: Size = 0 }

pub type Transcripts { pub readonly by_seat: List<Transcript> }

pub fn Transcripts.new(names: [Text]) -> Transcripts {
  Transcripts { by_seat: names.map(name => Transcript { text: "Transcript for {name}\n" }) }
}

// Begins a new section in every transcript. The text has to be fit for everybody to read.
pub fn Transcripts.announce(edit self, text: Str) {
  for edit transcript in @by_seat {
    transcript.text.add("\n{text}")
    transcript.note_bytes = 0
  }
}

// Adds a line to one seat's transcript.
pub fn Transcripts.note(edit self, seat: Seat, line: Str) {
  claim @by_seat.size == old @by_seat.size
  claim every other in 0..@by_seat.size {
    if other != seat { @by_seat[other] == old @by_seat[other] }
  }

  edit transcript = @by_seat[seat]
  if transcript.note_bytes > max_note_bytes { return }
  transcript.note_bytes += line.size
  if transcript.note_bytes > max_note_bytes {
    transcript.text.add("  Your program wrote more, which is left out.\n")
  } else {
    transcript.text.add("  {line}\n")
  }
}

pub fn Transcripts.record_vote(edit self, vote: Ballot) {
  require vote.answers.size == @by_seat.size

  // What a transcript gains depends only on its own seat's answer, and on the draft's fate.
  claim @by_seat.size == old @by_seat.size
  claim every seat in 0..@by_seat.size {
    @by_seat[seat].text == old @by_seat[seat].text + verdict(vote.answers[seat], vote.is_carried())
  }

  is_adopted = vote.is_carried()
  for seat, answer in vote.answers { @by_seat[seat].text.add(verdict(answer, is_adopted)) }
}

fn verdict(own_answer: Answer?, is_adopted: Bool) -> Text {
  said = if own_answer is some(answer) { "You said {answer.name}." } else { "You gave no answer." }
  "  {said} {if is_adopted { "Adopted." } else { "Not adopted." }}\n"
}
