// These tests, and those in scenes/, run the real main on a simulated machine, with fake programs
// as its children. This file has how talks begin and end.
import server/scenarios { CommandResult, run_command, write_file }
import ./scenes/delegates { delegate }
import ./scenes/stage { best_table, mediate, no_agreement, treaty_with, with_programs }

pub fn on_machine(scene: fn()) {
  scenarios.run(main, autostart: false, other_programs: delegate, scene)
}

test "the talks end with the last draft that everybody accepted" with scenarios {
  with_programs("honest", "honest", () => {
    result = mediate()
    expect result.stdout
      == "The agreement is draft 1, the last that everybody accepted.\n\n{best_table}"
    expect result.exit_code == 0 and result.stderr.contains("no more swaps to try")
  })
}

test "neither silence nor a late answer is consent" with scenarios {
  with_programs("agreeable", each("silent", "tardy"), () => {
    expect mediate() == CommandResult {
      exit_code: 1,
      stdout: no_agreement,
      stderr: "mediator: the talks ended after 5 drafts: "
        + "the program of South left 5 drafts in a row unanswered\n",
    }
  })
}

test "a swap whose answer came too late is adopted only when it's proposed again" with scenarios {
  with_programs("honest", "slow_start", () => {
    expect mediate().stdout.starts_with("The agreement is draft 2,")
    expect mediate("--timeout 8s", "again").stdout.starts_with("The agreement is draft 1,")
  })
}

test "consent that is withdrawn in the same breath doesn't count" with scenarios {
  with_programs("agreeable", "two_faced", () => expect mediate().stdout == no_agreement)
}

test "a program that exits ends the talks, and what was adopted stands" with scenarios {
  with_programs("honest", "quitter", () => {
    result = mediate()
    expect result.exit_code == 1 and result.stdout.ends_with(best_table)
    expect result.stderr.ends_with("after 2 drafts: the program of South exited with code 7\n")
  })
}

test "programs that accept everything are stopped by the limit on drafts" with scenarios {
  with_programs("agreeable", "agreeable", () => {
    result = mediate("--max-drafts 30")
    expect result.exit_code == 0 and result.stdout.starts_with("The agreement is draft 30,")
  })
}

test "the talks don't begin if the treaty, an option or a program is wrong" with scenarios {
  with_programs("honest", "broken", () => {
    Exec.register("broken", exec.Script { runnable: false })
    expect mediate() == CommandResult {
      exit_code: 2,
      stderr: "mediator: can't start broken for South: it isn't a program\n",
    }

    expect mediate("--timeout 0s").stderr.contains("has to be more than 0s")

    write_file("treaty.json", `{"stocks":[],"delegations":[]}`)
    expect mediate()
      == CommandResult { exit_code: 2, stderr: "mediator: treaty.json: there has to be a stock\n" }
  })
}

// A script can't try this, since it would have to write under /usr.
test "a treaty isn't sandboxed in a folder that every program could read" with scenarios {
  with_programs("honest", "honest", () => {
    write_file("/usr/src/app/treaty.json", treaty_with("honest", "honest"))
    expect run_command("/usr/src/app/treaty.json out --sandbox") == CommandResult {
      exit_code: 2,
      stderr: "mediator: even in a sandbox, every program could read the treaty's folder. "
        + "Move it elsewhere\n",
    }

    expect not io.exists("out")
  })
}
