import ./ballot { Reply }

fn after_vote(answers: [Answer?]) -> Transcripts {
  var transcripts = Transcripts.new(["A", "B", "C"]), vote = Ballot.new(1, 3)
  for seat, entry in answers {
    if entry is some(answer) { _ = vote.hear(seat, Reply { draft: 1, answer }) }
  }

  transcripts.record_vote(vote)
  transcripts
}

test "a transcript doesn't show who blocked a draft, or how" {
  others: List<Answer?> = each([:worse, :better], [:same, :worse], [none, :better], [:worse, none])
  expect after_vote([some(Answer.better)] + others).by_seat[0].text
    == "Transcript for A\n  You said better. Not adopted.\n"
}

test "a flood is cut short, until the next section" {
  var transcripts = Transcripts.new(["A", "B"])
  for _ in 0..1000 { transcripts.note(0, "x".repeat(1000)) }
  transcripts.announce("Draft 2\n")
  transcripts.note(0, "hello")
  transcripts.announce("Draft 3\n")

  text = transcripts.by_seat[0].text
  expect text.size < 9000 and text.count("left out") == 1
  last_notes = "  {"x".repeat(1000)}\n".repeat(4)
  expect text.ends_with("left out.\n{last_notes}\nDraft 2\n  hello\n\nDraft 3\n")
  expect transcripts.by_seat[1].text == "Transcript for B\n\nDraft 2\n\nDraft 3\n"
}

test "8 KiB of notes are kept, and one program's flood takes no room from another" {
  var transcripts = Transcripts.new(["A", "B"])
  transcripts.note(0, "x".repeat(8193))
  transcripts.note(1, "x".repeat(8192))
  transcripts.announce("Draft 2\n")
  expect transcripts.by_seat[0].text.ends_with("left out.\n\nDraft 2\n")
  expect transcripts.by_seat[1].text == "Transcript for B\n  {"x".repeat(8192)}\n\nDraft 2\n"
}

// What a section should keep of these notes, worked out with all of them in hand.
fn to_keep(notes: [Text]) -> Text {
  var kept = copy notes
  if notes.sum(note => note.size) > 8192 {
    var first = copy notes, last = copy notes
    while first.sum(note => note.size) > 4096 { _ = first.pop() }
    while last.sum(note => note.size) > 4096 { last.remove(0) }
    kept = first + ["Your program wrote more, which is left out."] + last
  }

  kept.map(note => "  {note}\n").join("")
}

// Notes of about a whole number of KiB often add up to a limit, or miss it by a byte.
data Note { seat: Side, kib: Kib, extra_bytes: ExtraBytes }
type Side = Int where 0 <= it <= 1
type Kib = Int where 0 <= it <= 5
type ExtraBytes = Int where -1 <= it <= 1
type Section = List<Note> where it.size <= 16

test "each section keeps the beginning and the end of its own program's notes" (
  on_draft: Section,
  after_talks: Section,
) {
  var transcripts = Transcripts.new(["A", "B"])
  var expected: List<Text> = ["Transcript for A\n", "Transcript for B\n"]
  for (heading, section) in [("Draft 1\n", on_draft), ("The talks ended.\n", after_talks)] {
    transcripts.announce(heading)
    var written: List<List<Text>> = [[], []]
    for number, note in section {
      line = "{number}".pad_end(note.kib * 1024 + note.extra_bytes, '.')
      transcripts.note(note.seat, line)
      written[note.seat].push(line)
    }

    for seat in 0..2 { expected[seat].add("\n{heading}{to_keep(written[seat])}") }
    if heading == "Draft 1\n" {
      transcripts.record_vote(Ballot.new(1, 2))
      for edit text in expected { text.add("  You gave no answer. Not adopted.\n") }
    }
  }

  transcripts.announce("The result\n")
  for seat in 0..2 {
    expect transcripts.by_seat[seat].text == "{expected[seat]}\nThe result\n"
  }
}
