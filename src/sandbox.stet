// Has the kernel keep a program from reading other delegations' files or reaching their pipes.
//
// A process can only put itself in a sandbox. So the mediator starts a second copy of itself, which
// enters the sandbox and then becomes the program, on the same pipes.
import exec
import io
import json { Json }
import system
import ./treaty { Delegation }

const entry_flag = "--enter-sandbox"

// What a shell returns for a command that it couldn't run.
const cannot_run = 126

// What the copy exits with if the kernel won't run the program once it's inside the sandbox.
const aborted = 101

// These, and those that begin with LC_, are the only variables that a program is given. The
// mediator sets DELEGATION, and the rest are the operator's.
const passed_variables: List<Text> = ["DELEGATION", "PATH", "HOME", "LANG", "TZ", "TZDIR"]

pub data Request is Json { command: List<Text>, readable: List<Text> }

// Returns a command that runs `command` in a sandbox. Beyond the system's programs and libraries,
// it can read only its own program and `files`.
pub fn wrap(command: [Text], files: [Text]) -> List<Text> {
  var request = Request { command: copy command, readable: copy files }
  if file_of(command[0]) is some(program) { request.readable.push(program) }
  ["/proc/self/exe", entry_flag, json.encode(request)]
}

// The file that starting this program runs. Unlike `exec.which`, a start skips the relative folders
// in PATH.
pub fn file_of(program: Str) -> Text? {
  if program.contains("/") { return program }
  for folder in (try Env.get("PATH")).split(':') {
    if not folder.starts_with("/") { continue }
    file = "{folder}/{program}"
    exec.check_exists(exec.any_command([file])) catch _ { continue }
    return file
  }

  none
}

pub data Unusable { reason: Text }

// Fails unless a sandbox can be made, and would keep the treaty's folder and each delegation's
// files from the other programs. It can't if they lie among the system's own, as in /usr/src.
pub fn try_out(delegations: [Delegation], folder: Path) {
  claim if succeeds { is_open_to_all(".", folder) returned false }

  if is_open_to_all(".", folder) {
    fail Unusable {
      reason: "even in a sandbox, every program could read the treaty's folder. Move it elsewhere",
    }
  }

  for delegation in delegations {
    for file in delegation.files {
      if is_open_to_all(file, folder) {
        fail Unusable {
          reason: "even in a sandbox, every program could read {file}. Move it elsewhere, or if "
            + "it's no secret, take it out of the files of {delegation.name}",
        }
      }
    }
  }
}

fn is_open_to_all(path: Str, folder: Path) -> Bool { can_read(path, [], folder) }

// Has a shell in `folder` try to open the path, from a sandbox that's given these files.
pub fn can_read(path: Str, files: [Text], folder: Path) -> Bool {
  shell: List<Text> = ["/bin/sh", "-c", `if true < "$1"; then exit 3; fi`, "sh", path]
  match exec.wait_for_end(start_trial(shell, files, exec.Start { folder })) {
    :exited(0) => false
    :exited(3) => true
    else => fail Unusable {
      reason: "can't make a sandbox, which needs a Linux with Landlock turned on",
    }
  }
}

// Whether the kernel will start this program in a sandbox that's given these files. To find out,
// it's started with no arguments or pipes, and killed at once.
pub fn can_start(program: Str, files: [Text], folder: Path) -> Bool {
  (watched, held) = match Exec.pipe() {
    :ok(read_end, write_end) => (read_end, write_end)
    :failed(cause) => fail Unusable { reason: "can't make a sandbox: {cause}" }
  }

  // The copy's end of the pipe closes as it becomes the program, or as it exits.
  child = start_trial([program], files, exec.Start {
    folder,
    extra_fds: [held.id()],
    group: :new_session,
    settings: [exec.unset("DELEGATION")],
    input_permit: exec.any_input(),
  })

  Net.close(held)
  _ = watched.next() catch e { fail Unusable { reason: "can't try it in a sandbox: {e}" } }

  // A program can exit just as the copy does, but the process has then taken the program's name.
  // Where /proc won't tell, the exit code has to do.
  is_renamed = (io.read_text("/proc/{Exec.pid(child)}/comm") != "exe\n") catch _ { false }
  ending = exec.stop(child, :kill, 0s)
  is_renamed or (ending != :exited(aborted) and ending != :exited(cannot_run))
}

fn start_trial(command: [Text], files: [Text], options: exec.Start) -> exec.Child {
  match exec.start(exec.any_command(wrap(command, files)), options) {
    :started(child) => child
    :not_runnable => panic("the mediator is a program")
    :failed(cause) => fail Unusable { reason: "can't make a sandbox: {cause}" }
  }
}

// Returns what to run, if this process was started by a command from `wrap`.
pub fn request() -> Request? {
  [flag, encoded] = Env.args() else return none
  if flag == entry_flag { json.try_decode<Request>("{encoded}") } else { none }
}

// Returns only if the program couldn't be started. It's never run without its sandbox.
pub fn enter(wanted: Request) -> u8 {
  cause = exec.replace_sandboxed(
    exec.any_command(wanted.command),
    exec.Start { settings: environment(), input_permit: exec.any_input() },
    exec.Sandbox { readable: :only(wanted.readable) },
  )
  io.report(cannot_run, "mediator: can't run this program in a sandbox: {cause}")
}

// `inherits: false` won't do, since it drops folders from PATH and lets STET_TREAT_AS_PRIVATE by.
fn environment() -> List<exec.EnvVar> {
  var settings: List<exec.EnvVar> = [exec.unset("*"), exec.unset("STET_TREAT_AS_PRIVATE")]
  for name in Env.names() {
    is_passed = passed_variables.has(name) or name.starts_with("LC_")
    if is_passed and Env.get_any(name) is some(value) {
      settings.push(exec.EnvVar { name: system.any_setting(name), value })
    }
  }

  settings
}
