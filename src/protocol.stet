// The lines that pass between the mediator and a delegation's program.
import json { Json }
import ./ballot { Answer, Reply }
import ./quotas { Quotas }
import ./treaty { Treaty }

// Tons, by the name of the stock and then of the delegation.
pub type NamedShares = Map<Text, Map<Text, Int>>

// A question has both tables, so a program needs no memory, and can't lose track of what's in
// force.
pub data Question is Json { draft: Int, current: NamedShares, proposed: NamedShares }

pub fn named_shares(terms: Treaty, table: Quotas) -> NamedShares {
  var named = NamedShares()
  for stock, division in table.stocks {
    var shares = Map<Text, Int>()
    for seat, tons in division.shares { shares[terms.delegations[seat].name] = tons }
    named[terms.stock_names[stock]] = shares
  }

  named
}

// Returns the line that every delegation is sent. It's given no answers, so it can't show any.
pub fn question_line(terms: Treaty, draft: Int, current: Quotas, proposed: Quotas) -> Text {
  question = Question {
    draft,
    current: named_shares(terms, current),
    proposed: named_shares(terms, proposed),
  }

  json.encode(question) + "\n"
}

// Reads a line such as "7 better". Anything more or less than those two words isn't a reply.
pub fn parse_reply(line: [u8]) -> Reply? {
  text = try line.utf8()
  [number, word] = text.words().list() else return none
  Reply { draft: try number.parse_digits(10), answer: try Answer.from_name(word) }
}
