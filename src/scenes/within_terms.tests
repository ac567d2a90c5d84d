// Talks whose treaty has terms.
import io
import server/scenarios { CommandResult }
import ./stage { mediate, no_agreement, saved_agreement, transcript, with_programs, write_terms }

test "nothing is started, printed or saved if a term is wrong or broken" with scenarios {
  (term, reason) = each(
    (`{"delegations":["North","Greenland"],"at_most":900}`, "term 1: Greenland isn't a delegation"),
    (
      `{"delegations":["North"],"at_least":"50.01%"}`,
      "the opening table breaks term 1: North, cod + ling: 2,000 t (at least 2,001)",
    ),
  )

  with_programs("honest", "honest", () => {
    write_terms(term)
    expect mediate(each("", "--sandbox"))
      == CommandResult { exit_code: 2, stderr: "mediator: treaty.json: {reason}\n" }
    expect Exec.calls.is_empty() and not io.exists("out")
  })
}

test "a swap that the terms rule out is no draft, and uses up no patience" with scenarios {
  with_programs("honest", "honest", () => {
    // Only gifts of ling to South are left.
    write_terms(
      `
        {"delegations":["North"],"stocks":["cod"],"at_least":1000,"at_most":1000},
        {"delegations":["North"],"stocks":["ling"],"at_least":993,"at_most":1000}
        `,
      north: "agreeable",
    )
    expect mediate("--max-drafts 1 --patience 1").exit_code == 0
    expect saved_agreement()
      == `{"draft":1,"shares":{"cod":{"North":1000,"South":1000},"ling":{"North":993,"South":1007}}}`
  })
}

test "if the terms allow no swap, the talks end after 0 drafts" with scenarios {
  with_programs("honest", "honest", () => {
    terms = ["North", "South"].flat_map(name => ["cod", "ling"].map(stock => {
      `{"delegations":["` + name + `"],"stocks":["` + stock + `"],"at_most":"50%"}`
    }))

    write_terms(terms.join(","), "agreeable", "silent")
    result = mediate("--patience 1")
    expect result.exit_code == 0 and result.stdout.starts_with(no_agreement)
    expect result.stderr.ends_with("after 0 drafts: there are no more swaps to try\n")
  })
}

test "an empty list of terms changes nothing" with scenarios {
  with_programs("honest", "honest", () => {
    without = mediate()
    write_terms("")
    expect mediate("", "again") == without and saved_agreement("again") == saved_agreement()
    expect transcript("North", "again") == transcript("North")
  })
}
