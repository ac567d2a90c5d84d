// A plain model of whole talks, written from README.md and NOTES.md. Given what each program does
// at each draft, it works out every byte that the mediator should send, save and print.
//
// It asks the real search which swap comes next, since the spec leaves that open. It shares no
// other logic or wording with the mediator.
import ./ballot { Answer, Ballot, Reply }
import ./quotas { Division, Quotas, Tons, Transfer }
import ./search { Search }
import ./terms { Term }

pub const names: List<Text> = ["Ann", "Bob", "Cy"]
const stock_names: List<Text> = ["cod", "ling"]
const limits = [100, 62]
const opening_shares: Shares = [[34, 33, 33], [21, 21, 20]]

// The terms, for talks that have them. They close ling to Ann, which puts the bloc on its ceiling.
const terms_json = `
  {"delegations":["Cy"],"stocks":["cod"],"at_least":30},
  {"delegations":["Bob","Ann"],"at_least":"50.1%","at_most":"61%"},
  {"delegations":["Ann"],"stocks":["ling"],"at_most":0}
  `

const opening_with_terms: Shares = [[34, 33, 33], [0, 31, 31]]

const terms_in_tons: List<Term> = [
  Term { seats: [2], stocks: [0], at_least: 30 },
  Term { seats: [1, 0], stocks: [0, 1], at_least: 82, at_most: 98 },
  Term { seats: [0], stocks: [1], at_most: 0 },
]

// The agreement for talks that open from one. Only cod is carried over. Each share of it comes to a
// third of a ton over a whole number, so the ton that's left goes to Ann.
pub const earlier_agreement = `
  {"draft":40,"shares":{"eel":{"Di":7},"ling":{"Bob":0},"cod":{"Cy":25,"Di":0,"Bob":40,"Ann":10}}}
  `

const carried_cod: List<Int> = [14, 53, 33]

// Tons, by stock and then by seat.
type Shares = List<List<Int>>

// What a program may do when it's sent a draft, and the answer that this amounts to.
pub table Move | answer: Answer? {
  better       | :better
  same         | :same
  worse        | :worse
  silent       | none
  late         | none     // It consents to the previous draft.
  early        | none     // It consents to the next draft.
  logs         | none     // It consents on standard error.
  quits        | none     // It exits before the newline of its consent.
  withdraws    | :worse   // It says better, and then worse.
  relents      | :worse   // It says worse, and then better.
  chatters     | :same    // It first writes a line that isn't a reply.
  rambles      | :better  // It first writes a line that's too long.
  floods       | :better  // It first writes more than a transcript keeps.
  dawdles      | :better  // It answers just before the timeout.
}

// Each seat's move at one draft.
pub type Round = [Move; 3]

pub data Expected {
  // All that each program is sent.
  questions: Text = "",
  transcripts: List<Text>,
  // agreement.json, without its white space.
  saved: Text = "",
  printed: Text = "",
  told_to_operator: Text = "",
  exit_code: Int = 0,
}

// The talks are limited to one draft for each round.
pub fn predict(
  rounds: [Round],
  patience: Int,
  seed: u64,
  has_terms: Bool,
  has_earlier: Bool,
) -> Expected {
  var expected = Expected { transcripts: names.map(name => "Transcript for {name}\n") }
  var shares = if has_terms { copy opening_with_terms } else { copy opening_shares }
  if has_earlier { shares[0] = carried_cod }

  var adopted: Int? = none, drafts = 0
  var swaps = Search.new(as_quotas(shares), 3, if has_terms { terms_in_tons } else { [] }, seed)
  expected.add_to_all("\nThe opening table\n\n{table_text(shares, has_terms)}")

  while drafts < rounds.size and absence(rounds[..drafts], patience) is none {
    moves = rounds[drafts]
    drafts += 1
    swap = swaps.next(as_quotas(shares)) else panic("these talks are too short to settle")
    var proposed = copy shares
    expected.add_to_all("\nDraft {drafts}\n")
    for Transfer { stock, from, to, tons } in swap {
      proposed[stock][from] -= tons
      proposed[stock][to] += tons
      expected.add_to_all("  {names[from]} gives {names[to]} {tons} t of {stock_names[stock]}.\n")
    }

    if has_terms and not keeps_the_terms(proposed) { panic("draft {drafts} breaks a term") }
    expected.questions.add(
      `{"draft":`
        + "{drafts}"
        + `,"current":`
        + shares_json(shares)
        + `,"proposed":`
        + shares_json(proposed)
        + "}\n"
    )

    is_adopted = moves.all(move => move.answer is some(:better | :same))
      and moves.any(move => move.answer == :better)
    var vote = Ballot.new(drafts, 3)
    for seat, move in moves {
      expected.transcripts[seat].add(own_lines(move, drafts, is_adopted))
      if move.answer is some(answer) { _ = vote.hear(seat, Reply { draft: drafts, answer }) }
    }

    swaps.learn(swap, vote)
    if is_adopted { (shares, adopted) = (proposed, drafts) }
  }

  expected.add_to_all("\nThe talks ended.\n")
  for seat in 0..3 {
    if rounds[drafts - 1][seat] is not :quits {
      expected.transcripts[seat].add("  Your program exited with code 0.\n")
    }
  }

  heading = match adopted {
    some(draft) => "The agreement is draft {draft}, the last that everybody accepted."
    none => "No draft was adopted. The opening table stands, and nobody voted on it."
  }

  expected.printed = "{heading}\n\n{table_text(shares, has_terms)}"
  expected.add_to_all("\n{expected.printed}")
  number = adopted.map(draft => "{draft}") else "null"
  expected.saved = `{"draft":` + number + `,"shares":` + shares_json(shares) + "}"

  broken_off = absence(rounds[..drafts], patience)
  reason = broken_off else "that's the limit, which --max-drafts can raise"
  expected.told_to_operator =
    "mediator: the talks ended after {drafts.with_noun("draft", "drafts")}: {reason}\n"
  expected.exit_code = if broken_off is none { 0 } else { 1 }
  expected
}

fn Expected.add_to_all(edit self, text: Str) {
  for edit transcript in @transcripts { transcript.add(text) }
}

// Says why the talks can't go on after these rounds, if they can't.
fn absence(rounds: [Round], patience: Int) -> Text? {
  latest = try rounds.last()
  if latest.find(:quits) is some(seat) { return "the program of {names[seat]} exited with code 7" }
  if rounds.size < patience { return none }
  for seat, name in names {
    if rounds.last_items(patience).all(moves => moves[seat].answer is none) {
      return "the program of {name} left {patience.with_noun("draft", "drafts")} in a row unanswered"
    }
  }

  none
}

// The only part of a transcript that differs between delegations. It's given nobody else's move.
fn own_lines(move: Move, draft: Int, is_adopted: Bool) -> Text {
  notes: List<Text> = match move {
    :better | :same | :worse | :silent | :withdraws | :dawdles => []
    :late => ["wrote \"{draft - 1} better\", which came too late to count"]
    :early => ["wrote \"{draft + 1} better\", which is about a draft that hadn't been proposed"]
    :logs => ["logged \"{draft} better\""]
    :quits => ["wrote \"{draft} better\", which isn't a whole reply", "exited with code 7"]
    :relents => ["wrote \"{draft} better\", which came after its first answer"]
    :chatters => ["wrote \"hmm\", which isn't a whole reply"]
    :rambles => ["wrote a line that was too long to keep"]

    // Each of these notes has 1 KiB.
    :floods => [1, 2, 3, 4].map(flood_note)
      + ["wrote more, which is left out"]
      + [6, 7, 8, 9].map(flood_note)
  }

  said = move.answer.map(answer => "You said {answer.name}.") else "You gave no answer."
  fate = if is_adopted { "Adopted." } else { "Not adopted." }
  notes.map(note => "  Your program {note}.\n").join("") + "  {said} {fate}\n"
}

// A flood has nine such lines, numbered from 1.
pub fn flood_line(number: Int) -> Text { "{number}".repeat(975) }

fn flood_note(number: Int) -> Text { "wrote \"{flood_line(number)}\", which isn't a whole reply" }

fn bloc_tons(shares: Shares) -> Int { shares[0][0] + shares[0][1] + shares[1][0] + shares[1][1] }

fn keeps_the_terms(shares: Shares) -> Bool {
  shares[0][2] >= 30 and 82 <= bloc_tons(shares) <= 98 and shares[1][0] == 0
}

fn table_text(shares: Shares, has_terms: Bool) -> Text {
  var text = "Tons   cod  ling\n"
  for seat, name in names { text.add(row_text(name, shares[0][seat], shares[1][seat])) }
  text.add(row_text("Limit", limits[0], limits[1]))
  if has_terms {
    text.add("\nTerm 1: Cy, cod: {shares[0][2]} t (at least 30).\n")
    text.add("Term 2: Bob + Ann, cod + ling: {bloc_tons(shares)} t (at least 82, at most 98).\n")
    text.add("Term 3: Ann, ling: {shares[1][0]} t (at most 0).\n")
  }

  text
}

fn row_text(label: Str, cod: Int, ling: Int) -> Text {
  label.pad_end(5) + "{cod}".pad_start(5) + "{ling}".pad_start(6) + "\n"
}

fn shares_json(shares: Shares) -> Text {
  stocks = List.filled_by(2, stock => {
    entries = List.filled_by(3, seat => "\"{names[seat]}\":{shares[stock][seat]}")
    "\"{stock_names[stock]}\":\{{entries.join(",")}}"
  })

  "\{{stocks.join(",")}}"
}

fn as_quotas(shares: Shares) -> Quotas {
  Quotas {
    stocks: List.filled_by(2, stock => {
      Division.of_shares(limits[stock], shares[stock].map(tons => Tons(tons)))
        else panic("a swap keeps the total")
    }),
  }
}

// Each delegation's program is `scripted`, and its arguments are its moves.
pub fn treaty_for(rounds: [Round], has_terms: Bool) -> Text {
  delegations = List.filled_by(3, seat => {
    moves = rounds.map(round => "\"{round[seat].name}\"").join(",")
    `{"name":"` + names[seat] + `","command":["scripted",` + moves + "]}"
  })

  `{"stocks":[{"name":"cod","limit":100},{"name":"ling","limit":62}],"delegations":[`
    + delegations.join(",")
    + if has_terms { `],"terms":[` + terms_json + "]}" } else { "]}" }
}
