// The notes on what one program did, in one section of its transcript. Of a flood, only the
// beginning and the end are kept, so that it can't fill the memory.

// These count the notes themselves, without their indents and newlines.
const max_bytes = 8192
const max_part_bytes = 4096

const left_out = "Your program wrote more, which is left out."

// This is the rule: what a transcript shows of these notes.
pub spec fn abridged(lines: [Text]) -> [u8] { indented(kept(lines)) }

spec fn kept(lines: [Text]) -> [Text] {
  claim if size_of(lines) <= 8192 { result == lines } else { result.has(left_out) }

  // However much was written, it stays small, and a short last note such as the exit is in it.
  claim size_of(result) <= 8192 + left_out.size
  claim if lines.last() is some(line) and line.size <= 4096 { result.last() == line }

  if size_of(lines) <= max_bytes { return lines }
  first_part(lines) + [Text(left_out)] + last_part(lines)
}

spec fn first_part(lines: [Text]) -> [Text] {
  claim size_of(result) <= max_part_bytes

  if size_of(lines) <= max_part_bytes { lines } else { first_part(lines[..lines.size - 1]) }
}

spec fn last_part(lines: [Text]) -> [Text] {
  claim size_of(result) <= max_part_bytes
  claim if lines.last() is some(line) and line.size <= max_part_bytes { result.last() == line }

  if size_of(lines) <= max_part_bytes { lines } else { last_part(lines[1..]) }
}

spec fn size_of(lines: [Text]) -> Int { lines.sum(line => line.size) }

spec fn indented(lines: [Text]) -> [u8] {
  lines.flat_map(line => "  ".bytes + line.bytes + "\n".bytes)
}

pub type Notes {
  // Every note, whether or not it's kept.
  pub readonly all: ProofOnly<List<Text>> = proof_only([]),
  total_bytes: Size = 0,
  first: Text = "",
  // What follows `first`, for as long as everything fits.
  rest: Text = "",
  last: Deque<Text> = Deque(),
  last_bytes: Size = 0,
}
  claim @total_bytes == size_of(@all)
  claim @first.bytes == indented(first_part(@all))
  claim if @total_bytes <= max_bytes { @first.bytes + @rest.bytes == indented(@all) }
  claim if @total_bytes <= max_part_bytes { @rest.is_empty() }
  claim @last.stand_in() == last_part(@all) and @last_bytes == size_of(last_part(@all))

pub fn Notes.new() -> Notes {
  claim result.all.is_empty()

  Notes {}
}

pub fn Notes.add(edit self, line: Str) {
  claim @all == old @all + [Text(line)]

  proof last_part_suffices(@all, line)
  @all = proof_only(@all + [Text(line)])
  @total_bytes += line.size
  if @total_bytes <= max_part_bytes {
    @first.add("  {line}\n")
  } else if @total_bytes <= max_bytes {
    @rest.add("  {line}\n")
  }

  @last.push_back(line)
  @last_bytes += line.size
  while @last_bytes > max_part_bytes {
    invariant last_part(@last.stand_in()) == last_part(@all)
    invariant @last_bytes == size_of(@last.stand_in())

    oldest = @last.pop_front() else panic("those bytes are in some line")
    @last_bytes -= oldest.size
  }
}

// A line that has dropped out of the last part never comes back into it.
proof fn last_part_suffices(lines: [Text], next: Text) {
  claim last_part(last_part(lines) + [next]) == last_part(lines + [next])

  if size_of(lines) > max_part_bytes { last_part_suffices(lines[1..], next) }
}

pub fn Notes.text(self) -> Text {
  claim result.bytes == abridged(@all)

  if @total_bytes <= max_bytes { return @first + @rest }
  var text = "{@first}  {left_out}\n"
  spec before = text.bytes
  for at, line in @last {
    invariant text.bytes == before + indented(@last.stand_in()[..at])

    text.add("  {line}\n")
  }

  text
}
