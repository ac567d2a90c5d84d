// These tests run the real main on a simulated machine, with fake programs as its children.
import exec
import file_details
import unix
import server/scenarios { CommandResult, read_file, run_command, start_command, write_file }
import ./model { Move, Round }
import ./scenes/delegates { delegate }
import ./scenes/stage {
  best_table, mediate, no_agreement, north_transcript, saved_agreement, transcript, treaty_with,
  with_programs, write_terms,
}

pub fn on_machine(scene: fn()) {
  scenarios.run(main, autostart: false, other_programs: delegate, scene)
}

test "the talks end with the last draft that everybody accepted" with scenarios {
  with_programs("honest", "honest", () => {
    result = mediate()
    expect result.stdout
      == "The agreement is draft 1, the last that everybody accepted.\n\n{best_table}"
    expect result.exit_code == 0 and result.stderr.contains("no more swaps to try")
  })
}

test "neither silence nor a late answer is consent" with scenarios {
  with_programs("agreeable", each("silent", "tardy"), () => {
    expect mediate() == CommandResult {
      exit_code: 1,
      stdout: no_agreement,
      stderr: "mediator: the talks ended after 5 drafts: "
        + "the program of South left 5 drafts in a row unanswered\n",
    }
  })
}

test "a swap whose answer came too late is adopted only when it's proposed again" with scenarios {
  with_programs("honest", "slow_start", () => {
    expect mediate().stdout.starts_with("The agreement is draft 2,")
    expect mediate("--timeout 8s", "again").stdout.starts_with("The agreement is draft 1,")
  })
}

test "consent that is withdrawn in the same breath doesn't count" with scenarios {
  with_programs("agreeable", "two_faced", () => expect mediate().stdout == no_agreement)
}

test "a program that exits ends the talks, and what was adopted stands" with scenarios {
  with_programs("honest", "quitter", () => {
    result = mediate()
    expect result.exit_code == 1 and result.stdout.ends_with(best_table)
    expect result.stderr.ends_with("after 2 drafts: the program of South exited with code 7\n")
  })
}

test "programs that accept everything are stopped by the limit on drafts" with scenarios {
  with_programs("agreeable", "agreeable", () => {
    result = mediate("--max-drafts 30")
    expect result.exit_code == 0 and result.stdout.starts_with("The agreement is draft 30,")
  })
}

test "the talks don't begin if the treaty, an option or a program is wrong" with scenarios {
  with_programs("honest", "broken", () => {
    Exec.register("broken", exec.Script { runnable: false })
    expect mediate() == CommandResult {
      exit_code: 2,
      stderr: "mediator: can't start broken for South: it isn't a program\n",
    }

    expect mediate("--timeout 0s").stderr.contains("has to be more than 0s")

    write_file("treaty.json", `{"stocks":[],"delegations":[]}`)
    expect mediate()
      == CommandResult { exit_code: 2, stderr: "mediator: treaty.json: there has to be a stock\n" }
  })
}

// A script can't try this, since it would have to write under /usr.
test "a treaty isn't sandboxed in a folder that every program could read" with scenarios {
  with_programs("honest", "honest", () => {
    write_file("/usr/src/app/treaty.json", treaty_with("honest", "honest"))
    expect run_command("/usr/src/app/treaty.json out --sandbox") == CommandResult {
      exit_code: 2,
      stderr: "mediator: even in a sandbox, every program could read the treaty's folder. "
        + "Move it elsewhere\n",
    }

    expect not io.exists("out")
  })
}

test "the agreement is saved, with a transcript for each delegation" with scenarios {
  with_programs("honest", "chatty", () => {
    expect mediate("--max-drafts 1").exit_code == 0
    expect saved_agreement()
      == `{"draft":1,"shares":{"cod":{"North":2000,"South":0},"ling":{"North":0,"South":2000}}}`
    expect transcript("North") == north_transcript

    south = transcript("South")
    expect south.contains(`  Your program logged "secret plan".`)
    expect south.contains(`  Your program wrote "hmm", which isn't a whole reply.`)
    expect south.contains(`"2 same", which is about a draft that hadn't been proposed.`)
  })
}

test "a transcript is the same whether another delegation objected or was silent" with scenarios {
  with_programs("honest", "contrary", () => {
    _ = mediate("--max-drafts 1")
    write_file("treaty.json", treaty_with("honest", "silent"))
    _ = mediate("--max-drafts 1", "again")
    expect transcript("North") == transcript("North", "again")
    expect transcript("South").contains("You said worse. Not adopted.")
    expect transcript("South", "again").contains("You gave no answer. Not adopted.")
    expect saved_agreement().starts_with(`{"draft":null,"shares":{"cod":{"North":1000,`)
  })
}

test "only the operator is told that a program stopped reading" with scenarios {
  with_programs("skims", "deaf", () => {
    // With this name, the fourth question no longer fits in the 16 MiB that may go unread.
    stock = "c".repeat(2_500_000)
    write_file("treaty.json", treaty_with("skims", "deaf").replace("cod", stock))
    result = mediate()
    expect result.exit_code == 1
    expect result.stderr.ends_with("4 drafts: the program of South stopped reading its input\n")

    write_file("treaty.json", treaty_with("skims", "skims").replace("cod", stock))
    expect mediate("--max-drafts 4", "again").exit_code == 0
    expect transcript("North") == transcript("North", "again")
  })
}

test "a late answer is in its own transcript" with scenarios {
  with_programs("honest", "slow_start", () => {
    _ = mediate()
    expect transcript("South").contains(`"1 better", which came too late to count.`)
  })
}

test "after a long log, a transcript still says why its program crashed" with scenarios {
  with_programs("crasher", "honest", () => {
    expect mediate().exit_code == 1
    north = transcript("North")
    expect north.contains(`row 1"`) and not north.contains(`row 200"`)
    expect north.contains(
      "row 400\".\n"
        + "  Your program logged \"no price for cod\".\n"
        + "  Your program exited with code 7.\n"
        + "  You gave no answer."
    )

    expect north.count("left out") == 1 and north.size < 10_000
  })
}

test "the records of earlier talks are never replaced" with scenarios {
  with_programs("honest", "slow_start", () => {
    results = tasks.map_index(2, _ => mediate())
    expect results.map(result => result.exit_code).sorted() == [0, 2]
    expect results.any(result => result.stderr == "mediator: another mediator is using out\n")
    expect mediate() == CommandResult {
      exit_code: 2,
      stderr: "mediator: out already has the records of earlier talks\n",
    }
  })
}

test "slow talks whose folder was removed leave the next talks' records alone" with scenarios {
  with_programs("honest", "silent", () => {
    slow = start_command("treaty.json out")
    expect slow.wait_for_exit(1s) is none
    io.remove_tree("out")
    write_file("treaty.json", treaty_with("honest", "honest"))
    expect mediate("--max-drafts 1").exit_code == 0

    exit_code = slow.wait_for_exit(1m)
    expect saved_agreement().starts_with(`{"draft":1,`) and transcript("North") == north_transcript
    expect exit_code == 3 and slow.stdout() == no_agreement
    expect slow.stderr().starts_with("mediator: can't save the records: ")
  })
}

// What an operator may do to the folder for the records, while the talks go on.
type Meddling =
  | remove(Place)
  | rename(Place, Place)
  | link(Place, Place)
  | copy_in_agreement(Place)
  | copy_in_transcript(Place, is_same_name: Bool)
  | hold_talks(Place)

table Place       | text: Str {
  out             | "out"
  out_transcripts | "out/transcripts"
  old             | "old"
  old_transcripts | "old/transcripts"
}

fn Place.path(self) -> Path { system.any_path(@text) }

type Meddlings = List<Meddling> where it.size <= 4

fn meddle(meddling: Meddling) {
  match meddling {
    :remove(place) => io.remove_tree(place.path())
    :rename(from, to) => io.rename_new(from.path(), to.path())
    :link(at, target) => file_details.make_symlink(target.path(), at.path())
    :copy_in_agreement(place) => {
      io.make_folders(place.path())
      io.save("{place.path()}/agreement.json", "of other talks")
    }
    :copy_in_transcript(place, is_same_name) => {
      name = if is_same_name { "South" } else { "West" }
      io.make_private_folders("{place.path()}/transcripts")
      io.save("{place.path()}/transcripts/{name}.txt", "of other talks")
    }
    :hold_talks(place) => _ = run_command("other.json {place.text} --max-drafts 1")
  }
}

// Every file below the current folder, by its path.
fn all_files() -> Map<Text, Text> {
  var files = Map<Text, Text>()
  for entry in io.walk(".", _ => true) {
    if entry.stat.kind is :file {
      files[entry.name] = read_file(entry.name) else panic("it was listed")
    }
  }

  files
}

test "whatever is done to its folder, a mediator leaves other talks' records alone" (
  meddlings: Meddlings,
) with scenarios {
  with_programs("honest", "silent", () => {
    write_file("other.json", treaty_with("honest", "honest"))
    slow = start_command("treaty.json out --timeout 1m --patience 1")
    expect slow.wait_for_exit(1s) is none
    for meddling in meddlings {
      meddle(meddling) catch _ {}
    }

    before = all_files()
    exit_code = slow.wait_for_exit(2m)
    after = all_files()
    expect before.all((path, text) => after.get(path) == text)
    expect slow.stdout() == no_agreement
    expect exit_code == if slow.stderr().contains("can't save") { 3 } else { 1 }

    // It saves all of its records in a folder that has no others, or else it saves none.
    added = after.keys().filter(path => not before.has(path)).sorted()
    if exit_code == 3 {
      expect added.is_empty()
    } else {
      folder = added[0].trim_suffix("agreement.json")
      expect added == ["agreement.json", "transcripts/North.txt", "transcripts/South.txt"].map(
        name => folder + name
      )
      expect not before.has(folder + "transcripts/West.txt")
    }
  })
}

test "a folder with only a part of earlier records is refused too" with scenarios {
  with_programs("honest", "honest", () => {
    earlier = each("out/agreement.json", "out/transcripts/North.txt")
    write_file(earlier, "earlier")
    expect mediate().exit_code == 2 and read_file(earlier) == "earlier"
  })
}

test "the talks don't begin if a link would keep the transcripts from being saved" with scenarios {
  with_programs("honest", "honest", () => {
    io.make_folders("out")
    io.make_private_folders("vault")
    file_details.make_symlink("../vault", "out/transcripts")
    result = mediate()
    expect result.exit_code == 2 and result.stdout == "" and Exec.calls.is_empty()
  })
}

// What may be found in the folder for the records, before the talks begin.
table Setup             | can_be_saved_in: Bool {
  empty_folders         | true
  link_within           | true
  link_elsewhere        | false
  read_only_out         | false
  read_only_transcripts | false
  full_disk             | false
}

fn set_up(setup: Setup) {
  io.make_folders("out")
  if setup is not (:link_within | :link_elsewhere) { io.make_private_folders("out/transcripts") }
  match setup {
    :empty_folders => {}
    :link_within => {
      io.make_private_folders("out/vault")
      file_details.make_symlink("vault", "out/transcripts")
    }
    :link_elsewhere => {
      io.make_private_folders("vault")
      file_details.make_symlink("../vault", "out/transcripts")
    }
    :read_only_out => file_details.chmod("out", 0o500)
    :read_only_transcripts => file_details.chmod("out/transcripts", 0o500)
    :full_disk => scenarios.set_disk_fault(:full)
  }
}

test "a folder either gets the records and nothing else, or is refused at once" with scenarios {
  setup = each(Setup.all)
  with_programs("honest", "honest", () => {
    set_up(setup)
    result = mediate()
    if setup.can_be_saved_in {
      expect result.exit_code == 0 and saved_agreement().starts_with(`{"draft":1,`)
      expect io.list_names("out/transcripts") == ["North.txt", "South.txt"]
    } else {
      expect result.exit_code == 2 and Exec.calls.is_empty()
      expect io.list_names("out/transcripts").is_empty()
    }

    expect io.list_names("out").all(name => name is "agreement.json" | "transcripts" | "vault")
  })
}

test "whatever fails, the records are whole or the exit code says so" with scenarios {
  with_programs("honest", "honest", () => {
    result = simulate(() => mediate("--max-drafts 2"))
    if result.exit_code is 0 | 1 or read_file("out/agreement.json") is not none {
      is_adopted = not saved_agreement().starts_with(`{"draft":null`)
      for name in ["North", "South"] {
        expect transcript(name).ends_with(if is_adopted { best_table } else { no_agreement })
        expect transcript(name).contains("You said better. Adopted.") == is_adopted
      }
    }
  })
}

test "if the records can't be saved, the agreement is still printed" with scenarios {
  with_programs("honest", "slow_start", () => {
    process = start_command("treaty.json out")
    expect process.wait_for_exit(1s) is none
    scenarios.set_disk_fault(:full)
    expect process.wait_for_exit(1m) == 3
    expect process.stdout().ends_with(best_table)
    expect process.stderr().starts_with("mediator: can't save the records: ")
  })
}

test "a signal ends the talks with what was adopted, and saves the records" with scenarios {
  (signal, exit_code) = each((unix.SignalKind.int, 130), (:term, 143), (:hup, 129))
  with_programs("agreeable", "hangs", () => {
    process = start_command("treaty.json out --timeout 1h")
    expect process.wait_for_exit(1m) is none
    process.signal(signal)
    expect process.wait_for_exit(5s) == exit_code
    expect process.stdout().ends_with(best_table) and process.stderr().contains("interrupted")
    expect saved_agreement().starts_with(`{"draft":1,`)
    expect transcript("North").contains("You said better. Not adopted.")
    expect transcript("South").contains("Your program had to be stopped.")
  })
}

test "a second Ctrl-C doesn't lose the records" with scenarios {
  with_programs("agreeable", "hangs", () => {
    process = start_command("treaty.json out --timeout 1h")
    expect process.wait_for_exit(1m) is none
    process.signal(:int)

    // The mediator is still waiting for South's program to leave.
    expect process.wait_for_exit(500ms) is none
    process.signal(:int)
    expect process.wait_for_exit(5s) == 130
    expect saved_agreement().starts_with(`{"draft":1,`)
  })
}

table Stop | signal: unix.SignalKind | exit_code: Int {
  int      | :int                    | 130
  term     | :term                   | 143
  hup      | :hup                    | 129
}

type Milliseconds = Int where 0 <= it <= 1000
type Stops = List<(Stop, Milliseconds)> where 1 <= it.size <= 5

test "however many signals come, and whenever, the outcome is saved and printed" (stops: Stops)
    with scenarios {
  with_programs("agreeable", "hangs", () => {
    process = start_command("treaty.json out --timeout 1h")
    expect process.wait_for_exit(1m) is none
    for (stop, pause) in stops {
      process.signal(stop.signal)
      if process.wait_for_exit(Duration.from_ms(pause)) is not none { break }
    }

    exit_code = process.wait_for_exit(5s)
    expect stops.any(((stop, _)) => exit_code == stop.exit_code)
    expect process.stdout().ends_with(best_table) and saved_agreement().starts_with(`{"draft":1,`)
    for name in ["North", "South"] { expect transcript(name).ends_with(best_table) }
  })
}

// Holds whole talks, with and without terms and an earlier agreement, and compares all that anybody
// gets with what the model says.
fn check_against_model(rounds: [Round], patience: Int, seed: u64 = 1) {
  (has_terms, has_earlier) = (each(false, true), each(false, true))
  expected = model.predict(rounds, patience, seed, has_terms, has_earlier)
  on_machine(() => {
    write_file("treaty.json", model.treaty_for(rounds, has_terms))
    write_file("last.json", model.earlier_agreement)
    from = if has_earlier { "--from last.json" } else { "" }
    expect mediate("--max-drafts {rounds.size} --patience {patience} --seed {seed} {from}")
      == CommandResult {
        exit_code: expected.exit_code,
        stdout: expected.printed,
        stderr: expected.told_to_operator,
      }

    expect saved_agreement() == expected.saved
    for seat, name in model.names {
      expect read_file("{name}.sent") == expected.questions
      expect transcript(name) == expected.transcripts[seat]
    }
  })
}

// Everybody consents, except that one seat makes this move.
fn round_with(seat: Int, move: Move) -> Round {
  var round: Round = [:better, :same, :better]
  round[seat] = move
  round
}

test "whatever one program keeps doing, the others learn only each draft's fate" with scenarios {
  (seat, move) = (each(0..3), each(Move.all))
  moves = [Move.better, move, move, Move.better, move, move, move, Move.better]
  check_against_model(moves.map(next => round_with(seat, next)), patience: 3)
}

test "any answer restores the patience that silence has used up" with scenarios {
  answer = each(Move.better, Move.same, Move.worse)
  moves = [Move.silent, answer, Move.silent, answer, Move.silent, answer]
  check_against_model(moves.map(move => round_with(1, move)), patience: 2)
}

test "each program has its own count of missed drafts" with scenarios {
  check_against_model([0, 1, 2, 0, 1, 1, 2].map(seat => round_with(seat, :silent)), patience: 2)
}

test "an objection doesn't close a vote early" with scenarios {
  check_against_model([[:worse, :dawdles, :same], [:quits, :dawdles, :same]], patience: 1)
}

// Three random moves would seldom adopt a draft.
type Plan = all_consent | one_moves(OneOfThree, Move) | all_move(Round)
type OneOfThree = Int where 0 <= it < 3
type Plans = List<Plan> where 1 <= it.size <= 12
type Patience = Int where 1 <= it <= 4

test "whole talks go as the model says" (plans: Plans, patience: Patience, seed: u64)
    with scenarios {
  rounds = plans.map(plan => match plan {
    :all_consent => round_with(0, :better)
    :one_moves(seat, move) => round_with(seat, move)
    :all_move(round) => round
  })

  check_against_model(rounds, patience, seed)
}

test "nothing is started, printed or saved if a term is wrong or broken" with scenarios {
  (term, reason) = each(
    (`{"delegations":["North","Greenland"],"at_most":900}`, "term 1: Greenland isn't a delegation"),
    (
      `{"delegations":["North"],"at_least":"50.01%"}`,
      "the opening table breaks term 1: North, cod + ling: 2,000 t (at least 2,001)",
    ),
  )

  with_programs("honest", "honest", () => {
    write_terms(term)
    expect mediate(each("", "--sandbox"))
      == CommandResult { exit_code: 2, stderr: "mediator: treaty.json: {reason}\n" }
    expect Exec.calls.is_empty() and not io.exists("out")
  })
}

test "a swap that the terms rule out is no draft, and uses up no patience" with scenarios {
  with_programs("honest", "honest", () => {
    // Only gifts of ling to South are left.
    write_terms(
      `
        {"delegations":["North"],"stocks":["cod"],"at_least":1000,"at_most":1000},
        {"delegations":["North"],"stocks":["ling"],"at_least":993,"at_most":1000}
        `,
      north: "agreeable",
    )
    expect mediate("--max-drafts 1 --patience 1").exit_code == 0
    expect saved_agreement()
      == `{"draft":1,"shares":{"cod":{"North":1000,"South":1000},"ling":{"North":993,"South":1007}}}`
  })
}

test "if the terms allow no swap, the talks end after 0 drafts" with scenarios {
  with_programs("honest", "honest", () => {
    terms = ["North", "South"].flat_map(name => ["cod", "ling"].map(stock => {
      `{"delegations":["` + name + `"],"stocks":["` + stock + `"],"at_most":"50%"}`
    }))

    write_terms(terms.join(","), "agreeable", "silent")
    result = mediate("--patience 1")
    expect result.exit_code == 0 and result.stdout.starts_with(no_agreement)
    expect result.stderr.ends_with("after 0 drafts: there are no more swaps to try\n")
  })
}

test "a signal ends the talks within the terms, and they're given after each table" with scenarios {
  with_programs("agreeable", "hangs", () => {
    write_terms(
      `{"delegations":["North"],"stocks":["cod"],"at_most":"62.5%"}`,
      "agreeable",
      "hangs",
    )
    process = start_command("treaty.json out --timeout 1h")
    expect process.wait_for_exit(1m) is none
    process.signal(:term)
    expect process.wait_for_exit(5s) == 143

    opening = "2,000\n\nTerm 1: North, cod: 1,000 t (at most 1,250).\n\nDraft 1\n"
    final = "2,000\n\nTerm 1: North, cod: 1,250 t (at most 1,250).\n"
    expect process.stdout().ends_with(final) and saved_agreement().contains(`"cod":{"North":1250,`)
    for name in ["North", "South"] {
      expect transcript(name).contains(opening) and transcript(name).ends_with(final)
    }
  })
}

test "an empty list of terms changes nothing" with scenarios {
  with_programs("honest", "honest", () => {
    without = mediate()
    write_terms("")
    expect mediate("", "again") == without and saved_agreement("again") == saved_agreement()
    expect transcript("North", "again") == transcript("North")
  })
}

test "after a crash, the next talks open with exactly what was saved" with scenarios {
  with_programs("honest", "quitter", () => {
    expect mediate().exit_code == 1
    saved = read_file("out/agreement.json")

    write_file("treaty.json", treaty_with("honest", "honest"))
    result = mediate("--from out/agreement.json", "again")
    expect result.exit_code == 0
    expect result.stdout
      == "No draft was adopted. The opening table stands, and nobody voted on it.\n\n{best_table}"
    expect saved_agreement("again") == saved_agreement().replace(`"draft":1`, `"draft":null`)
    for name in ["North", "South"] {
      expect transcript(name, "again").contains("The opening table\n\n{best_table}\nDraft 1\n")
    }

    // The agreement that the talks open from is never replaced.
    expect mediate("--from out/agreement.json").exit_code == 2
    expect read_file("out/agreement.json") == saved
  })
}

test "an agreement with no draft carries over too, under a new limit" with scenarios {
  with_programs("contrary", "contrary", () => {
    treaty = treaty_with("contrary", "contrary")
    write_file("treaty.json", treaty.replace("2000", `900,"opening":{"North":600,"South":300}`))
    expect mediate("--max-drafts 1").exit_code == 0

    write_file("treaty.json", treaty.replace("2000", "1200"))
    expect mediate("--max-drafts 1 --from out/agreement.json", "again").exit_code == 0
    expect saved_agreement("again")
      == `{"draft":null,"shares":{"cod":{"North":800,"South":400},"ling":{"North":800,"South":400}}}`
  })
}

test "nothing is started, printed or saved if the earlier agreement won't do" with scenarios {
  (file, reason) = each(
    ("nowhere.json", `"nowhere.json": no such file or folder`),
    ("seasons", `"seasons": it's a folder`),
    (
      "treaty.json",
      `treaty.json isn't a saved agreement: "stocks": line 1: the name at column 2 isn't allowed here`,
    ),
    (
      "seasons/stranger.json",
      "treaty.json: West has 3 t of ling in seasons/stranger.json, but isn't a delegation",
    ),
    (
      "seasons/uneven.json",
      "treaty.json: the opening table breaks term 1: North, cod + ling: 1,500 t (at least 2,000); "
        + "it has shares carried over from seasons/uneven.json",
    ),
  )

  with_programs("honest", "honest", () => {
    write_terms(`{"delegations":["North"],"at_least":"50%"}`)
    write_file("seasons/stranger.json", `{"draft":1,"shares":{"ling":{"North":1,"West":3}}}`)
    write_file("seasons/uneven.json", `{"draft":1,"shares":{"ling":{"North":1,"South":3}}}`)
    expect mediate("--from {file} {each("", "--sandbox")}")
      == CommandResult { exit_code: 2, stderr: "mediator: {reason}\n" }
    expect Exec.calls.is_empty() and not io.exists("out")
  })
}
