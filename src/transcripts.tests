import ./ballot { Reply }

fn after_vote(answers: [Answer?]) -> Transcripts {
  var transcripts = Transcripts.new(["A", "B", "C"]), vote = Ballot.new(1, 3)
  for seat, entry in answers {
    if entry is some(answer) { _ = vote.hear(seat, Reply { draft: 1, answer }) }
  }

  transcripts.record_vote(vote)
  transcripts
}

test "a transcript doesn't show who blocked a draft, or how" {
  others: List<Answer?> = each([:worse, :better], [:same, :worse], [none, :better], [:worse, none])
  expect after_vote([some(Answer.better)] + others).by_seat[0].text
    == "Transcript for A\n  You said better. Not adopted.\n"
}

test "a flood is cut short, until the next section" {
  var transcripts = Transcripts.new(["A", "B"])
  for _ in 0..1000 { transcripts.note(0, "x".repeat(1000)) }
  transcripts.announce("Draft 2\n")
  transcripts.note(0, "hello")

  text = transcripts.by_seat[0].text
  expect text.size < 9000 and text.count("left out") == 1
  expect text.ends_with("left out.\n\nDraft 2\n  hello\n")
  expect transcripts.by_seat[1].text == "Transcript for B\n\nDraft 2\n"
}

test "8 KiB of notes are kept, and one program's flood takes no room from another" {
  var transcripts = Transcripts.new(["A", "B"])
  transcripts.note(0, "x".repeat(8193))
  transcripts.note(1, "x".repeat(8192))
  expect transcripts.by_seat[0].text.ends_with("left out.\n")
  expect transcripts.by_seat[1].text == "Transcript for B\n  {"x".repeat(8192)}\n"
}
