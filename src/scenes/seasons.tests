// Talks that open from an earlier agreement.
import io
import server/scenarios { CommandResult, read_file, write_file }
import ./stage {
  best_table, mediate, saved_agreement, transcript, treaty_with, with_programs, write_terms,
}

test "after a crash, the next talks open with exactly what was saved" with scenarios {
  with_programs("honest", "quitter", () => {
    expect mediate().exit_code == 1
    saved = read_file("out/agreement.json")

    write_file("treaty.json", treaty_with("honest", "honest"))
    result = mediate("--from out/agreement.json", "again")
    expect result.exit_code == 0
    expect result.stdout
      == "No draft was adopted. The opening table stands, and nobody voted on it.\n\n{best_table}"
    expect saved_agreement("again") == saved_agreement().replace(`"draft":1`, `"draft":null`)
    for name in ["North", "South"] {
      expect transcript(name, "again").contains("The opening table\n\n{best_table}\nDraft 1\n")
    }

    // The agreement that the talks open from is never replaced.
    expect mediate("--from out/agreement.json").exit_code == 2
    expect read_file("out/agreement.json") == saved
  })
}

test "an agreement with no draft carries over too, under a new limit" with scenarios {
  with_programs("contrary", "contrary", () => {
    treaty = treaty_with("contrary", "contrary")
    write_file("treaty.json", treaty.replace("2000", `900,"opening":{"North":600,"South":300}`))
    expect mediate("--max-drafts 1").exit_code == 0

    write_file("treaty.json", treaty.replace("2000", "1200"))
    expect mediate("--max-drafts 1 --from out/agreement.json", "again").exit_code == 0
    expect saved_agreement("again")
      == `{"draft":null,"shares":{"cod":{"North":800,"South":400},"ling":{"North":800,"South":400}}}`
  })
}

test "nothing is started, printed or saved if the earlier agreement won't do" with scenarios {
  (file, reason) = each(
    ("nowhere.json", `"nowhere.json": no such file or folder`),
    ("seasons", `"seasons": it's a folder`),
    (
      "treaty.json",
      `treaty.json isn't a saved agreement: "stocks": line 1: the name at column 2 isn't allowed here`,
    ),
    (
      "seasons/stranger.json",
      "treaty.json: West has 3 t of ling in seasons/stranger.json, but isn't a delegation",
    ),
    (
      "seasons/uneven.json",
      "treaty.json: the opening table breaks term 1: North, cod + ling: 1,500 t (at least 2,000); "
        + "it has shares carried over from seasons/uneven.json",
    ),
  )

  with_programs("honest", "honest", () => {
    write_terms(`{"delegations":["North"],"at_least":"50%"}`)
    write_file("seasons/stranger.json", `{"draft":1,"shares":{"ling":{"North":1,"West":3}}}`)
    write_file("seasons/uneven.json", `{"draft":1,"shares":{"ling":{"North":1,"South":3}}}`)
    expect mediate("--from {file} {each("", "--sandbox")}")
      == CommandResult { exit_code: 2, stderr: "mediator: {reason}\n" }
    expect Exec.calls.is_empty() and not io.exists("out")
  })
}
