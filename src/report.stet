// Words the drafts, the result of the talks and what the programs did.
import exec
import printf
import unicode
import ./ballot { Hearing }
import ./mediator { Absence, Ending }
import ./programs { Activity }
import ./quotas { Quotas, Transfer }
import ./talks { Conclusion }
import ./treaty { Treaty }

pub const adjournment = "The talks ended.\n"

pub fn opening(treaty: Treaty) -> Text {
  "The opening table\n\n{table_and_terms(treaty, treaty.opening)}"
}

fn table_and_terms(treaty: Treaty, table: Quotas) -> Text {
  var text = quota_table(treaty, table)
  if not treaty.terms.is_empty() { text.add("\n") }

  names = treaty.delegations.map(delegation => Text(delegation.name))
  for at, term in treaty.terms {
    text.add("Term {at + 1}: {term.standing(table, names, treaty.stock_names)}.\n")
  }

  text
}

// Has a row for each delegation, and a column for each stock.
fn quota_table(treaty: Treaty, table: Quotas) -> Text {
  var rows: List<List<Text>> = [["Tons"] + treaty.stock_names]
  for seat, delegation in treaty.delegations {
    shares = table.stocks.map(division => division.shares[seat].with_commas())
    rows.push([Text(delegation.name)] + shares)
  }

  rows.push(["Limit"] + table.stocks.map(division => division.limit.with_commas()))
  unicode.format_table(
    rows,
    [unicode.Align.left] + List.filled(table.stocks.size, unicode.Align.right),
  )
}

pub fn proposal(treaty: Treaty, draft: Int, swap: [Transfer]) -> Text {
  var text = "Draft {draft}\n"
  for transfer in swap {
    giver = treaty.delegations[transfer.from].name
    taker = treaty.delegations[transfer.to].name
    stock = treaty.stock_names[transfer.stock]
    text.add("  {giver} gives {taker} {transfer.tons.with_commas()} t of {stock}.\n")
  }

  text
}

// Words what a program did, for its own transcript. An answer that counted gets no note, since it's
// recorded with the vote.
pub fn note(activity: Activity, hearing: Hearing?) -> Text? {
  match activity {
    :output(line) => if hearing == :counted { none } else { ignored_line(line, hearing) }
    :unfinished_output(line) => ignored_line(line, none)
    :error_output(line) => "Your program logged {quoted(line)}."
    :overlong_line => "Your program wrote a line that was too long to keep."
    :exit(status) => "Your program {describe_exit(status)}."
  }
}

// Says why a line didn't count. `hearing` is none if the line wasn't a reply at all.
fn ignored_line(line: [u8], hearing: Hearing?) -> Text {
  why = match hearing {
    none => "isn't a whole reply"
    some(:late) => "came too late to count"
    some(:premature) => "is about a draft that hadn't been proposed"
    some(:repeated) => "came after its first answer"
    some(:counted) => panic("this line did count")
  }

  "Your program wrote {quoted(line)}, which {why}."
}

fn quoted(line: [u8]) -> Text { "\"{printf.replace_control_chars(line.utf8_lossy())}\"" }

// The table that the talks ended with, and which draft it was.
pub fn conclusion(treaty: Treaty, conclusion: Conclusion) -> Text {
  heading = match conclusion.draft {
    some(draft) => "The agreement is draft {draft}, the last that everybody accepted."
    none => "No draft was adopted. The opening table stands, and nobody voted on it."
  }

  "{heading}\n\n{table_and_terms(treaty, conclusion.quotas)}"
}

// This is for the operator alone, since it may name a delegation that fell silent.
pub fn reason_for(treaty: Treaty, ending: Ending) -> Text {
  match ending {
    :settled => "there are no more swaps to try"
    :out_of_drafts => "that's the limit, which --max-drafts can raise"
    :interrupted => "they were interrupted"
    :broken_off(seat, absence) =>
      "the program of {treaty.delegations[seat].name} {describe(absence)}"
  }
}

fn describe(absence: Absence) -> Text {
  match absence {
    :exited(status) => describe_exit(status)
    :stopped_reading => "stopped reading its input"
    :silent(drafts) => "left {drafts.with_noun("draft", "drafts")} in a row unanswered"
  }
}

fn describe_exit(status: exec.ExitStatus) -> Text {
  match status {
    :exited(code) => "exited with code {code}"
    :killed(signal) => "was killed by signal {signal}"
    :timed_out | :canceled | :too_large => "had to be stopped"
    :needs_terminal => "tried to use the terminal"
    :not_runnable => "couldn't be run"
    :failed(cause) => "couldn't be run: {cause}"
  }
}
