// mediator TREATY OUT [OPTIONS]
//
// Shuttles draft quota tables among the delegations' programs, and prints the last one that they
// all accepted.
import children
import cli
import exec
import io
import system
import tasks
import ./agreement { EarlierAgreement }
import ./interruption
import ./mediator { Count, Outcome, Procedure }
import ./programs
import ./records { Records }
import ./report
import ./sandbox
import ./treaty { Treaty }

// Searches for a division of fishing quotas that every delegation's program accepts.
data Options {
  treaty: cli.File,            // the JSON file that lists the stocks and the delegations
  out: cli.File,               // the folder for agreement.json and the transcripts
  from: cli.File?,             // open in the proportions of this earlier agreement.json
  timeout: Timeout = 5s,       // how long the programs have to answer each draft
  patience: Count = 5,         // end the talks once a program has missed N drafts in a row
  max_drafts: Count = 10_000,  // end the talks after N drafts
  seed: u64 = 1,               // chooses the order in which swaps are tried
  sandbox: Bool,               // have the kernel keep each program to its own files and pipes
}

Options is cli.Cli { treaty as "TREATY", out as "OUT", from as "--from FILE" }

fn Options.treaty_folder(self) -> Path { "{@treaty.setting().parent_folder()}" }

type Timeout = Duration where it > 0s, "has to be more than 0s"

table Exit     | code: u8 {
  concluded    | 0
  broken_off   | 1
  cannot_begin | 2
  output_lost  | 3
}

// What's printed and saved is the outcome of the talks, and there's no other way to print or save.
claim before io.write_stdout(printed) {
  any mediator.mediate(treaty, _, _) returned outcome {
    printed == report.conclusion(treaty, outcome.talks.conclusion()).bytes
  }
}

claim before Records.save(_, named, saved) {
  any mediator.mediate(treaty, _, _) returned outcome {
    identical(named, treaty) and identical(saved, outcome)
  }
}

claim never uses Stdout except [io.write_stdout, cli.read, cli.report]
claim never uses files except [files.read, Records.reserve, Records.save, exec.start, sandbox.enter]

// Nothing reaches a program's pipe unless it's sent to them all.
claim never uses children.Children.send except [programs.Programs.broadcast]

data CannotBegin { message: Text }

fn read_input(file: cli.File) -> List<u8> {
  io.read(file.path()) catch e { fail CannotBegin { message: "{e}" } }
}

fn read_agreement(file: cli.File) -> EarlierAgreement {
  source = read_input(file)
  agreement.parse(file.text(), source) catch e {
    fail CannotBegin { message: "{file.text()} isn't a saved agreement: {e.reason}" }
  }
}

fn read_treaty(file: cli.File, earlier: EarlierAgreement?) -> Treaty {
  source = read_input(file)
  treaty.parse(source, earlier) catch e {
    fail CannotBegin { message: "{file.text()}: {e.reason}" }
  }
}

fn reserve_records(folder: Path) -> Records {
  Records.reserve(folder) catch e {
    message = match e {
      records.CannotUse(refusal) => refusal.reason
      io.Error(cause) => "{cause}"
    }

    fail CannotBegin { message }
  }
}

fn hold_talks(treaty: Treaty, options: Options) -> Outcome {
  procedure = Procedure {
    timeout: options.timeout,
    patience: options.patience,
    max_drafts: options.max_drafts,
    seed: options.seed,
    is_sandboxed: options.sandbox,
  }

  mediator.mediate(treaty, options.treaty_folder(), procedure) catch programs.CannotStart(e) {
    delegation = treaty.delegations[e.seat]
    message = "can't start {delegation.command[0]} for {delegation.name}: {e.reason}"
    fail CannotBegin { message }
  }
}

// Saves the outcome and prints it. Each is tried even if the other fails.
fn publish(treaty: Treaty, outcome: Outcome, out: Records) -> Exit {
  proved require outcome.talks.opening == treaty.opening

  // However the talks ended, both are tried, and the exit code says if either was lost.
  claim Records.save.calls.size == 1 and io.write_stdout.calls.size == 1
  claim (result is :output_lost) == (Records.save failed _ or io.write_stdout failed _)

  var exit: Exit = match outcome.ending {
    :settled | :out_of_drafts => :concluded
    :interrupted | :broken_off(_, _) => :broken_off
  }

  out.save(treaty, outcome) catch e {
    tell_operator("can't save the records: {e}")
    exit = :output_lost
  }

  drafts = outcome.talks.drafts.with_noun("draft", "drafts")
  tell_operator("the talks ended after {drafts}: {report.reason_for(treaty, outcome.ending)}")
  io.write_stdout(report.conclusion(treaty, outcome.talks.conclusion())) catch e {
    tell_operator("can't print the agreement: {e}")
    exit = :output_lost
  }

  exit
}

fn hold_and_publish(treaty: Treaty, options: Options, out: Records) -> Exit {
  claim if succeeds { publish called }

  // It can't give up with nothing saved once a draft has gone out.
  claim if fails { programs.Programs.broadcast never called }

  outcome = hold_talks(treaty, options)
  tasks.uncanceled(forever, () => publish(treaty, outcome, out))
}

fn run(options: Options) -> Exit {
  earlier = options.from.map(file => read_agreement(file))
  treaty = read_treaty(options.treaty, earlier)
  if options.sandbox {
    sandbox.try_out(treaty.delegations, options.treaty_folder()) catch e {
      fail CannotBegin { message: e.reason }
    }
  }

  out = reserve_records(options.out.path())

  // A signal ends the talks early, but their records are still saved.
  interruption.cancel_at_signal(() => hold_and_publish(treaty, options, out) catch e { refuse(e) })
}

fn refuse(failure: CannotBegin) -> Exit {
  tell_operator(failure.message)
  :cannot_begin
}

fn tell_operator(message: Str) { io.print_error("mediator: {message}") }

fn main() -> u8 {
  if sandbox.request() is some(request) { return sandbox.enter(request) }

  options = cli.read<Options>("mediator") catch e { return cli.report(e) }
  exit = run(options) catch e { refuse(e) }
  exit.code
}
