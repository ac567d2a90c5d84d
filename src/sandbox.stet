// Has the kernel keep a program from reading other delegations' files or reaching their pipes.
//
// A process can only put itself in a sandbox. So the mediator starts a second copy of itself, which
// enters the sandbox and then becomes the program, on the same pipes.
import exec
import io
import json { Json }

const entry_flag = "--enter-sandbox"

// What a shell returns for a command that it couldn't run.
const cannot_run = 126

pub data Request is Json { command: List<Text>, readable: List<Text> }

// Returns a command that runs `command` in a sandbox. Beyond the system's programs and libraries,
// it can read only its own program and `files`.
pub fn wrap(command: [Text], files: [Text]) -> List<Text> {
  program: List<Text> = if command[0].contains("/") { [command[0]] } else { [] }
  request = Request { command: copy command, readable: program + files }
  ["/proc/self/exe", entry_flag, json.encode(request)]
}

// Returns what to run, if this process was started by a command from `wrap`.
pub fn request() -> Request? {
  [flag, encoded] = Env.args() else return none
  if flag == entry_flag { json.try_decode<Request>("{encoded}") } else { none }
}

// Returns only if the program couldn't be started. It's never run without its sandbox.
pub fn enter(wanted: Request) -> u8 {
  cause = exec.replace_sandboxed(
    exec.any_command(wanted.command),
    exec.Start { input_permit: exec.any_input() },
    exec.Sandbox { readable: :only(wanted.readable) },
  )
  io.report(cannot_run, "mediator: can't run this program in a sandbox: {cause}")
}
