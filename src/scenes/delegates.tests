// The delegations' programs on the simulated machine. `delegate` runs the one that a command names.
import io
import json
import system
import tasks
import ../model { Move }
import ../protocol { Question }
import ../sandbox

// Answers each question. North prefers cod, and South prefers ling.
fn answer_each(respond: fn(Int, Str)) -> u8 {
  me = Env.get("DELEGATION") else panic("the mediator names each delegation")
  (cod, ling) = if me == "North" { (3, 1) } else { (1, 3) }
  io.each_stdin_line(line => {
    question = json.decode_strict<Question>(line)
    gain = cod * (question.proposed["cod"]["{me}"] - question.current["cod"]["{me}"])
      + ling * (question.proposed["ling"]["{me}"] - question.current["ling"]["{me}"])
    respond(question.draft, if gain > 0 { "better" } else if gain < 0 { "worse" } else { "same" })
  }) catch _ {
    return 1
  }

  0
}

fn say(line: Str) {
  io.write_stdout("{line}\n") catch _ {}
}

// Makes the moves that its arguments name, and copies all of its input to the file NAME.sent.
fn follow_script() -> u8 {
  me = Env.get("DELEGATION") else panic("the mediator names each delegation")
  moves = Env.args().map(word => Move.from_name(word) else panic("that's no move"))
  var draft = 0
  io.each_stdin_line(line => {
    io.append_lines("./{me}.sent", line + "\n")
    draft += 1
    make_move(moves[draft - 1], draft)
  }) catch _ {
    return 1
  }

  0
}

fn make_move(move: Move, draft: Int) {
  match move {
    :better | :same | :worse => say("{draft} {move.name}")
    :silent => {}
    :late => say("{draft - 1} better")
    :early => say("{draft + 1} better")
    :logs => io.print_error("{draft} better")
    :quits => {
      io.write_stdout("{draft} better") catch _ {}
      tasks.quit(7)
    }
    :withdraws => say("{draft} better\n{draft} worse")
    :relents => say("{draft} worse\n{draft} better")
    :chatters => say("hmm\n{draft} same")
    :rambles => say("{"x".repeat(5000)}\n{draft} better")
    :floods => {
      for number in 1..=9 { say(model.flood_line(number)) }
      say("{draft} better")
    }
    :dawdles => {
      _ = tasks.sleep(4900ms)
      say("{draft} better")
    }
  }
}

// Stands in for the shell that tries to open a path from a sandbox, where all of /usr is open.
fn probe_sandbox() -> u8 {
  request = sandbox.request() else panic("the mediator starts itself only to enter a sandbox")
  path = request.command[request.command.size - 1]
  real_path = io.real_path(system.any_path(path)) catch _ { return 0 }
  if real_path.starts_with("/usr/") { 3 } else { 0 }
}

pub fn delegate(program: Str) -> u8 {
  match program {
    "scripted" => follow_script()
    "honest" => answer_each((draft, answer) => say("{draft} {answer}"))
    "silent" => answer_each((_, _) => {})
    // Consents to everything, but each time just after the next draft has gone out.
    "tardy" => answer_each((draft, _) => say("{draft - 1} better"))
    "slow_start" => answer_each((draft, answer) => {
      if draft == 1 { _ = tasks.sleep(7s) }
      say("{draft} {answer}")
    })
    "chatty" => answer_each((draft, answer) => {
      io.print_error("secret plan")
      say("hmm\n{draft + 1} same\n{draft} {answer}")
    })
    "hangs" => answer_each((draft, answer) => {
      if draft == 2 { _ = tasks.sleep(24h) }
      say("{draft} {answer}")
    })
    "contrary" => answer_each((draft, _) => say("{draft} worse"))
    "two_faced" => answer_each((draft, _) => say("{draft} better\n{draft} worse"))
    "agreeable" => answer_each((draft, _) => say("{draft} better"))
    "deaf" => {
      _ = tasks.sleep(24h)
      0
    }
    "skims" => {
      _ = io.read_stdin() catch _ { return 1 }
      0
    }
    "quitter" => answer_each((draft, answer) => {
      if draft == 2 { tasks.quit(7) }
      say("{draft} {answer}")
    })
    "crasher" => answer_each((_, _) => {
      for row in 1..=400 { io.print_error("loading survey row {row}") }
      io.print_error("no price for cod")
      tasks.quit(7)
    })
    "/proc/self/exe" => probe_sandbox()
    else => panic("there's no such program")
  }
}
