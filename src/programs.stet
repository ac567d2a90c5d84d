// Runs the delegations' programs, each on its own pipes, and turns what they write into lines.
// Nothing here waits on any one program, so none can hold up the mediator or the others.
import children { Children }
import exec
import io
import streams { LineReader }
import system
import tasks
import ./interpreters
import ./quotas { Seat }
import ./sandbox
import ./treaty { Delegation }

// A reply takes a few bytes. This only keeps a runaway program from filling the memory.
const max_line_bytes = 4096

// A program that leaves this much input unread has stopped taking part.
const max_unread_bytes = 16 << 20

// How long a program has to exit once its input is closed, and then again after SIGTERM.
const grace = 1s

pub type Activity =
  | output(List<u8>)
  // Output that ended with no newline. It may have been cut short, so it's never a reply.
  | unfinished_output(List<u8>)
  | error_output(List<u8>)
  | overlong_line
  | exit(exec.ExitStatus)

pub data Event { seat: Seat, activity: Activity }

pub data CannotStart { seat: Seat, reason: Text }

type Stream { seat: Seat, lines: LineReader = LineReader.new(max_line_bytes) }
type Readers { output: Stream, error: Stream }

// Dropping this kills every program, along with whatever it has started.
pub type Programs { running: Children<Seat>, readers: List<Readers> }
  // What's read from a program is put down to that program's seat.
  claim every seat, pair in @readers { pair.output.seat == seat and pair.error.seat == seat }

pub fn Programs.start(delegations: [Delegation], folder: Path, is_sandboxed: Bool) -> Programs {
  var programs = Programs { running: Children<Seat>.new(max_unread_bytes), readers: [] }
  for seat, delegation in delegations {
    options = exec.Start {
      input: :pipe,
      output: :pipe,
      error: :pipe,
      folder,
      // In a tree, a program doesn't get the terminal's Ctrl-C, and can't leave a process behind.
      group: :tree(0s),
      settings: [exec.any_env("DELEGATION", delegation.name)],
      input_permit: exec.any_input(),
    }

    var words = command_words(delegation, folder) catch e {
      fail CannotStart { seat, reason: "{e}" }
    }

    if is_sandboxed {
      // Otherwise a program that can't start would be noticed only after the talks had begun.
      exec.check_exists(exec.any_command(words), options) catch cause {
        fail CannotStart { seat, reason: "{cause}" }
      }

      interpreters.check_start(words[0], delegation, folder) catch e {
        fail CannotStart { seat, reason: e.reason }
      }

      words = sandbox.wrap(words, delegation.files)
    }

    started = exec.start(exec.any_command(words), options)
    if started is :not_runnable { fail CannotStart { seat, reason: "it isn't a program" } }
    if started is :failed(cause) { fail CannotStart { seat, reason: "{cause}" } }
    if not programs.running.add(seat, started, stop: exec.StopOptions { grace }) {
      panic("each seat is added once")
    }

    programs.readers.push(Readers { output: Stream { seat }, error: Stream { seat } })
  }

  programs
}

// A program such as ./score is in `folder`. One with no slash in its name is looked up in PATH.
fn command_words(delegation: Delegation, folder: Path) -> List<Text> {
  program = delegation.command[0]
  if program.starts_with("/") or not program.contains("/") { return delegation.command }
  ["{io.real_path(folder)}/{program}"] + delegation.command[1..]
}

// Queues the same line for every program. Returns the seats whose programs take no more input.
pub fn Programs.broadcast(edit self, line: Str) -> List<Seat> {
  // Each program is sent just this line, whatever became of the others.
  claim before Children<Seat>.send(_, seat, bytes) {
    seat == Children<Seat>.send.calls.size and bytes == line.bytes
  }

  claim Children<Seat>.send.calls.size == @readers.size

  var deaf = List<Seat>()
  for seat in 0..@readers.size {
    if @running.send(seat, line) is not :queued { deaf.push(seat) }
  }

  deaf
}

// Waits until a program does something, the time is up or the task is canceled.
pub fn Programs.listen(edit self, time_limit: Duration) -> List<Event> {
  tasks.limit_waits(time_limit, () => @running.wait())

  var events = List<Event>()
  while @running.next() is some(news) {
    match take news {
      :output(seat, bytes) => {
        events.append(@readers[seat].output.read(bytes, false, line => :output(line)))
      }
      :error(seat, bytes) => {
        events.append(@readers[seat].error.read(bytes, false, line => :error_output(line)))
      }
      :exited(seat, result) => {
        edit readers = @readers[seat]
        events.append(readers.output.read([], true, line => :unfinished_output(line)))
        events.append(readers.error.read([], true, line => :error_output(line)))
        events.push(Event { seat, activity: :exit(result.status) })
      }
      :writable(_) => {}
    }
  }

  events
}

// Returns an event for each line that these bytes complete.
fn Stream.read(
  edit self,
  take bytes: List<u8>,
  has_ended: Bool,
  label: fn(take List<u8>) -> Activity,
) -> List<Event> {
  claim @seat == old @seat and every event in result { event.seat == @seat }

  var events = List<Event>()
  loop {
    has_line = @lines.next_from_buffer(edit bytes, has_ended) catch streams.LineTooLong(_) {
      events.push(Event { seat: @seat, activity: :overlong_line })
      continue
    }

    if not has_line { return events }
    events.push(Event { seat: @seat, activity: label(copy @lines.line()) })
  }
}

// Closes every program's input, which asks it to exit. `listen` then stops those that don't.
pub fn Programs.dismiss(edit self) {
  for seat in 0..@readers.size {
    @running.close(seat)
    @running.set_time_limit(seat, grace)
  }
}

pub fn Programs.have_ended(self) -> Bool { @running.is_empty() }
