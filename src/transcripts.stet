// Each delegation's own account of the talks. It has what everybody knows, which is the drafts and
// whether they were adopted, and beyond that only what this delegation's program did.
import ./ballot { Answer, Ballot }
import ./notes { Notes, abridged }
import ./quotas { Seat }

// Notes wait until some text follows them, since only then is it known which are the last.
pub type Transcript { pub readonly text: Text = "", waiting: Notes = Notes.new() }

// A transcript as claims see it, and the three ways in which it grows.
pub spec data Page { text: List<u8>, waiting: List<Text> }

pub spec fn Transcript.page(self) -> Page { Page { text: @text.bytes, waiting: @waiting.all } }

pub spec fn Page.titled(name: [u8]) -> Page {
  Page { text: "Transcript for ".bytes + name + "\n".bytes, waiting: [] }
}

pub spec fn Page.with_text(self, text: [u8]) -> Page {
  Page { text: @text + abridged(@waiting) + text, waiting: [] }
}

pub spec fn Page.with_section(self, text: [u8]) -> Page { @with_text("\n".bytes + text) }

pub spec fn Page.with_note(self, line: Text) -> Page { Page { ..self, waiting: @waiting + [line] } }

fn Transcript.add(edit self, text: Str) {
  claim @page() == (old self).page().with_text(text.bytes)

  @text.add(@waiting.text())
  @text.add(text)
  @waiting = Notes.new()
}

pub type Transcripts { pub readonly by_seat: List<Transcript> }

pub fn Transcripts.new(names: [Text]) -> Transcripts {
  claim result.by_seat.size == names.size
  claim every seat, name in names { result.by_seat[seat].page() == Page.titled(name.bytes) }

  Transcripts { by_seat: names.map(name => Transcript { text: "Transcript for {name}\n" }) }
}

// Begins a new section in every transcript. The text has to be fit for everybody to read.
pub fn Transcripts.announce(edit self, text: Str) {
  claim @by_seat.size == old @by_seat.size
  claim every seat in 0..@by_seat.size {
    @by_seat[seat].page() == (old @by_seat)[seat].page().with_section(text.bytes)
  }

  for edit transcript in @by_seat { transcript.add("\n{text}") }
}

// Adds a line to one seat's transcript.
pub fn Transcripts.note(edit self, seat: Seat, line: Str) {
  claim @by_seat.size == old @by_seat.size
  claim every other in 0..@by_seat.size {
    if other != seat { @by_seat[other] == old @by_seat[other] }
  }

  claim @by_seat[seat].page() == (old @by_seat)[seat].page().with_note(line)

  @by_seat[seat].waiting.add(line)
}

pub fn Transcripts.record_vote(edit self, vote: Ballot) {
  require vote.answers.size == @by_seat.size

  // What a transcript gains depends only on its own seat's answer, and on the draft's fate.
  claim @by_seat.size == old @by_seat.size
  claim every seat in 0..@by_seat.size {
    @by_seat[seat].page()
      == (old @by_seat)[seat].page().with_text(verdict(vote.answers[seat], vote.is_carried()).bytes)
  }

  is_adopted = vote.is_carried()
  for seat, answer in vote.answers { @by_seat[seat].add(verdict(answer, is_adopted)) }
}

pub fn verdict(own_answer: Answer?, is_adopted: Bool) -> Text {
  said = if own_answer is some(answer) { "You said {answer.name}." } else { "You gave no answer." }
  "  {said} {if is_adopted { "Adopted." } else { "Not adopted." }}\n"
}
