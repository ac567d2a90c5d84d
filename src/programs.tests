import exec { FakeExec, FakeStreams, Script, ScriptStep, Scripts }

with Exec, Scripts = FakeExec.new(), Net = FakeStreams.new()

// Starts a program for each script, in seat order.
fn start(scripts: [Script]) -> Programs {
  for seat, script in scripts { Exec.register("program{seat}", script) }
  delegations = List.filled_by(scripts.size, seat => {
    Delegation { name: "seat {seat}", command: ["program{seat}"] }
  })

  Programs.start(delegations, ".", is_sandboxed: false)
}

fn last_words(steps: [ScriptStep], ignores_signals: Bool = false) -> List<Activity> {
  var programs = start([Script { steps: copy steps, ignores_signals }]), seen = List<Activity>()
  programs.dismiss()
  while not programs.have_ended() {
    for event in programs.listen(forever) { seen.push(event.activity) }
  }

  seen
}

test "output is split into lines, wherever its chunks end" {
  expect last_words([:stdout("1 be"), :sleep(1ms), :stdout("tter\r\n2 same\n3 bet")]) == [
    :output("1 better".bytes),
    :output("2 same".bytes),
    :unfinished_output("3 bet".bytes),
    :exit(:exited(0)),
  ]
}

test "no part of an overlong line is taken for a line of its own" {
  expect last_words([:stdout(" ".repeat(100_000)), :sleep(1ms), :stdout("1 better\n2 same\n")])
    == [:overlong_line, :output("2 same".bytes), :exit(:exited(0))]
}

test "errors are kept apart from replies" {
  expect last_words([:stderr("1 better\n")]) == [:error_output("1 better".bytes), :exit(:exited(0))]
}

test "a program that doesn't read holds up nobody, and is given up on in the end" {
  var programs = start([Script { steps: [:sleep(1h)] }, Script { steps: [:read_to_end] }])
  line = "x".repeat(6 << 20)
  for _ in 0..2 {
    expect programs.broadcast(line) == []
    expect programs.listen(1s) == []
  }

  expect programs.broadcast(line) == [0]
  expect Exec.stdin_of(1).size == 12 << 20
}

test "a program that won't leave is killed" {
  began = Clock.monotonic()
  expect last_words([:sleep(1h)], ignores_signals: true) == [:exit(:timed_out)]
  expect Exec.signals.has(:kill) and Clock.monotonic() - began < 3s
}

test "a program that can't be started is named" {
  expect start([Script {}, Script { runnable: false }]) fails CannotStart { seat: 1, .. }
}

test "a line may have 4 KiB, counting its newline" {
  longest = "1 same".pad_end(4095)
  expect last_words([:stdout("{longest}\n{longest} \n")])
    == [:output(copy longest.bytes), :overlong_line, :exit(:exited(0))]
}

test "a program has a second to exit, and another after SIGTERM" {
  expect last_words([:sleep(990ms)]) == [:exit(:exited(0))] and Exec.signals == []

  // SIGKILL is sent in any case, for whatever it left behind. So look at what it had time to say.
  steps: List<ScriptStep> = [:sleep(1990ms), :stdout("bye\n"), :sleep(20ms), :stdout("too late\n")]
  expect last_words(steps, ignores_signals: true) == [:output("bye".bytes), :exit(:timed_out)]
  expect Exec.signals.has(:term)
}
