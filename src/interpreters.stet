// Says why a program can't start in its sandbox. The kernel decides whether it can, but gives no
// reason, so this follows the #! lines to find one.
import exec
import io
import system
import ./sandbox { Unusable }
import ./treaty { Delegation }

// Linux reads this much of a script, and lets this many be run through one another.
const header_bytes = 256
const max_scripts = 5

const binary_mark = "\u{7f}ELF"
const name_ends = ascii_set(" \t\n\u{0}")

// Fails unless the program can start in this delegation's sandbox.
pub fn check_start(program: Str, delegation: Delegation, folder: Path) {
  claim if succeeds {
    sandbox.can_start(program, delegation.files, folder) returned true
  }

  if sandbox.can_start(program, delegation.files, folder) { return }
  reason = find_fault(program, delegation, folder) catch io.Error(cause) { "{cause}" }
  fail Unusable { reason }
}

fn find_fault(program: Str, delegation: Delegation, folder: Path) -> Text {
  own_file = sandbox.file_of(program) else return "it can't be found"
  chain = interpreters_of(own_file, folder)
  for file in [own_file] + chain {
    if not sandbox.can_read(file, [file], folder) {
      return "access to \"{file}\" is denied without root's privileges, which a sandbox gives up"
    }
  }

  unlisted = chain.filter(file => not sandbox.can_read(file, delegation.files, folder))
  if unlisted.is_empty() or not sandbox.can_start(program, delegation.files + unlisted, folder) {
    return "the sandbox can't load \"{chain.last() else own_file}\". It may be damaged or for "
      + "another machine, or need a loader that the sandbox may not read"
  }

  names = unlisted.map(file => "\"{file}\"").join(" and ")
  "the sandbox may not read its interpreter. Add {names} to the files of {delegation.name}"
}

// The interpreters that run this file, one through another. Fails unless they lead to a binary.
fn interpreters_of(program_file: Str, folder: Path) -> List<Text> {
  var chain = List<Text>()
  loop {
    file = Text(chain.last() else program_file)
    header = header_of(locate(file, folder))
    if header.starts_with(binary_mark) { return chain }
    if chain.size == max_scripts { fail Unusable { reason: "it has too many interpreters" } }

    interpreter = interpreter_in(header, file)
    exec.check_exists(exec.any_command([locate(interpreter, folder)])) catch cause {
      fail Unusable { reason: "its interpreter \"{interpreter}\" can't be run: {cause}" }
    }

    chain.push(interpreter)
  }
}

fn interpreter_in(header: [u8], file: Str) -> Text {
  line = header.strip_prefix("#!") else []
  rest = line[line.skip(0, ascii_set(" \t"))..]
  name = rest[..rest.find_in(name_ends) else rest.size]
  if name.is_empty() {
    fail Unusable { reason: "\"{file}\" has no #! line that names an interpreter" }
  }

  if name.size == rest.size and header.size == header_bytes {
    fail Unusable { reason: "the #! line of \"{file}\" is too long" }
  }

  system.decode_file_name(name)
}

fn header_of(file: Str) -> List<u8> {
  var header = List.filled(header_bytes, u8(0))
  size = io.open(system.any_path(file)).read_at(0, edit header)
  header.truncate(size)
  header
}

// The kernel looks for an interpreter from the working folder, and never in PATH.
fn locate(file: Str, folder: Path) -> Text {
  if file.starts_with("/") { file } else { "{io.real_path(folder)}/{file}" }
}
