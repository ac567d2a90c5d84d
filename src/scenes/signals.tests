// Talks that are ended by Ctrl-C, SIGTERM or SIGHUP.
import unix
import server/scenarios { start_command }
import ./stage { best_table, saved_agreement, transcript, with_programs, write_terms }

table Stop | signal: unix.SignalKind | exit_code: Int {
  int      | :int                    | 130
  term     | :term                   | 143
  hup      | :hup                    | 129
}

test "a signal ends the talks with what was adopted, and saves the records" with scenarios {
  stop = each(Stop.all)
  with_programs("agreeable", "hangs", () => {
    process = start_command("treaty.json out --timeout 1h")
    expect process.wait_for_exit(1m) is none
    process.signal(stop.signal)
    expect process.wait_for_exit(5s) == stop.exit_code
    expect process.stdout().ends_with(best_table) and process.stderr().contains("interrupted")
    expect saved_agreement().starts_with(`{"draft":1,`)
    expect transcript("North").contains("You said better. Not adopted.")
    expect transcript("South").contains("Your program had to be stopped.")
  })
}

test "a second Ctrl-C doesn't lose the records" with scenarios {
  with_programs("agreeable", "hangs", () => {
    process = start_command("treaty.json out --timeout 1h")
    expect process.wait_for_exit(1m) is none
    process.signal(:int)

    // The mediator is still waiting for South's program to leave.
    expect process.wait_for_exit(500ms) is none
    process.signal(:int)
    expect process.wait_for_exit(5s) == Stop.int.exit_code
    expect saved_agreement().starts_with(`{"draft":1,`)
  })
}

type Milliseconds = Int where 0 <= it <= 1000
type Stops = List<(Stop, Milliseconds)> where 1 <= it.size <= 5

test "however many signals come, and whenever, the outcome is saved and printed" (stops: Stops)
    with scenarios {
  with_programs("agreeable", "hangs", () => {
    process = start_command("treaty.json out --timeout 1h")
    expect process.wait_for_exit(1m) is none
    for (stop, pause) in stops {
      process.signal(stop.signal)
      if process.wait_for_exit(Duration.from_ms(pause)) is not none { break }
    }

    exit_code = process.wait_for_exit(5s)
    expect stops.any(((stop, _)) => exit_code == stop.exit_code)
    expect process.stdout().ends_with(best_table) and saved_agreement().starts_with(`{"draft":1,`)
    for name in ["North", "South"] { expect transcript(name).ends_with(best_table) }
  })
}

test "a signal ends the talks within the terms, and they're given after each table" with scenarios {
  with_programs("agreeable", "hangs", () => {
    write_terms(
      `{"delegations":["North"],"stocks":["cod"],"at_most":"62.5%"}`,
      "agreeable",
      "hangs",
    )
    process = start_command("treaty.json out --timeout 1h")
    expect process.wait_for_exit(1m) is none
    process.signal(:term)
    expect process.wait_for_exit(5s) == Stop.term.exit_code

    opening = "2,000\n\nTerm 1: North, cod: 1,000 t (at most 1,250).\n\nDraft 1\n"
    final = "2,000\n\nTerm 1: North, cod: 1,250 t (at most 1,250).\n"
    expect process.stdout().ends_with(final) and saved_agreement().contains(`"cod":{"North":1250,`)
    for name in ["North", "South"] {
      expect transcript(name).contains(opening) and transcript(name).ends_with(final)
    }
  })
}
