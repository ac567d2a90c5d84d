// Each delegation's own account of the talks. It has what everybody knows, which is the drafts and
// whether they were adopted, and beyond that only what this delegation's program did.
import ./ballot { Answer, Ballot }
import ./quotas { Seat }

// How much of a program's stray output is kept for each draft, so that a flood can't fill the
// memory.
const max_note_bytes = 8192
const left_out = "Your program wrote more, which is left out."

pub type Transcript { pub readonly text: Text = "", note_bytes: Size = 0 }

// A transcript as claims see it, and the three ways in which it grows.
pub spec data Page { text: List<u8>, note_bytes: Int }

pub spec fn Transcript.page(self) -> Page { Page { text: @text.bytes, note_bytes: @note_bytes } }

pub spec fn Page.titled(name: [u8]) -> Page {
  Page { text: "Transcript for ".bytes + name + "\n".bytes, note_bytes: 0 }
}

pub spec fn Page.with_text(self, text: [u8]) -> Page { Page { ..self, text: @text + text } }

pub spec fn Page.with_section(self, text: [u8]) -> Page {
  Page { text: @text + "\n".bytes + text, note_bytes: 0 }
}

pub spec fn Page.with_note(self, line: [u8]) -> Page {
  if @note_bytes > max_note_bytes { return self }
  note_bytes = @note_bytes + line.size
  kept = if note_bytes > max_note_bytes { left_out.bytes } else { line }
  Page { text: @text + "  ".bytes + kept + "\n".bytes, note_bytes }
}

pub type Transcripts { pub readonly by_seat: List<Transcript> }

pub fn Transcripts.new(names: [Text]) -> Transcripts {
  claim result.by_seat.size == names.size
  claim every seat, name in names { result.by_seat[seat].page() == Page.titled(name.bytes) }

  Transcripts { by_seat: names.map(name => Transcript { text: "Transcript for {name}\n" }) }
}

// Begins a new section in every transcript. The text has to be fit for everybody to read.
pub fn Transcripts.announce(edit self, text: Str) {
  claim @by_seat.size == old @by_seat.size
  claim every seat in 0..@by_seat.size {
    @by_seat[seat].page() == (old @by_seat)[seat].page().with_section(text.bytes)
  }

  for edit transcript in @by_seat {
    transcript.text.add("\n{text}")
    transcript.note_bytes = 0
  }
}

// Adds a line to one seat's transcript.
pub fn Transcripts.note(edit self, seat: Seat, line: Str) {
  claim @by_seat.size == old @by_seat.size
  claim every other in 0..@by_seat.size {
    if other != seat { @by_seat[other] == old @by_seat[other] }
  }

  claim @by_seat[seat].page() == (old @by_seat)[seat].page().with_note(line.bytes)

  edit transcript = @by_seat[seat]
  if transcript.note_bytes > max_note_bytes { return }
  transcript.note_bytes += line.size
  if transcript.note_bytes > max_note_bytes {
    transcript.text.add("  {left_out}\n")
  } else {
    transcript.text.add("  {line}\n")
  }
}

pub fn Transcripts.record_vote(edit self, vote: Ballot) {
  require vote.answers.size == @by_seat.size

  // What a transcript gains depends only on its own seat's answer, and on the draft's fate.
  claim @by_seat.size == old @by_seat.size
  claim every seat in 0..@by_seat.size {
    @by_seat[seat].text == old @by_seat[seat].text + verdict(vote.answers[seat], vote.is_carried())
      and @by_seat[seat].note_bytes == old @by_seat[seat].note_bytes
  }

  is_adopted = vote.is_carried()
  for seat, answer in vote.answers { @by_seat[seat].text.add(verdict(answer, is_adopted)) }
}

pub fn verdict(own_answer: Answer?, is_adopted: Bool) -> Text {
  said = if own_answer is some(answer) { "You said {answer.name}." } else { "You gave no answer." }
  "  {said} {if is_adopted { "Adopted." } else { "Not adopted." }}\n"
}
