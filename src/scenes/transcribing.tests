// What each delegation's transcript shows, and what it doesn't.
import server/scenarios { write_file }
import ./stage {
  mediate, north_transcript, saved_agreement, transcript, treaty_with, with_programs,
}

test "the agreement is saved, with a transcript for each delegation" with scenarios {
  with_programs("honest", "chatty", () => {
    expect mediate("--max-drafts 1").exit_code == 0
    expect saved_agreement()
      == `{"draft":1,"shares":{"cod":{"North":2000,"South":0},"ling":{"North":0,"South":2000}}}`
    expect transcript("North") == north_transcript

    south = transcript("South")
    expect south.contains(`  Your program logged "secret plan".`)
    expect south.contains(`  Your program wrote "hmm", which isn't a whole reply.`)
    expect south.contains(`"2 same", which is about a draft that hadn't been proposed.`)
  })
}

test "a transcript is the same whether another delegation objected or was silent" with scenarios {
  with_programs("honest", "contrary", () => {
    _ = mediate("--max-drafts 1")
    write_file("treaty.json", treaty_with("honest", "silent"))
    _ = mediate("--max-drafts 1", "again")
    expect transcript("North") == transcript("North", "again")
    expect transcript("South").contains("You said worse. Not adopted.")
    expect transcript("South", "again").contains("You gave no answer. Not adopted.")
    expect saved_agreement().starts_with(`{"draft":null,"shares":{"cod":{"North":1000,`)
  })
}

test "only the operator is told that a program stopped reading" with scenarios {
  with_programs("skims", "deaf", () => {
    // With this name, the fourth question no longer fits in the 16 MiB that may go unread.
    stock = "c".repeat(2_500_000)
    write_file("treaty.json", treaty_with("skims", "deaf").replace("cod", stock))
    result = mediate()
    expect result.exit_code == 1
    expect result.stderr.ends_with("4 drafts: the program of South stopped reading its input\n")

    write_file("treaty.json", treaty_with("skims", "skims").replace("cod", stock))
    expect mediate("--max-drafts 4", "again").exit_code == 0
    expect transcript("North") == transcript("North", "again")
  })
}

test "a late answer is in its own transcript" with scenarios {
  with_programs("honest", "slow_start", () => {
    _ = mediate()
    expect transcript("South").contains(`"1 better", which came too late to count.`)
  })
}

test "after a long log, a transcript still says why its program crashed" with scenarios {
  with_programs("crasher", "honest", () => {
    expect mediate().exit_code == 1
    north = transcript("North")
    expect north.contains(`row 1"`) and not north.contains(`row 200"`)
    expect north.contains(
      "row 400\".\n"
        + "  Your program logged \"no price for cod\".\n"
        + "  Your program exited with code 7.\n"
        + "  You gave no answer."
    )

    expect north.count("left out") == 1 and north.size < 10_000
  })
}
