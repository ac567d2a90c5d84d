// The lines that pass between the mediator and a delegation's program.
import json { Json }
import ./ballot { Answer, Reply }
import ./quotas { Division, NamedShares, Quotas, Tons, has_same_limits }
import ./treaty { Treaty }

// A question has both tables, so a program needs no memory, and can't lose track of what's in
// force.
pub data Question is Json { draft: Int, current: NamedShares, proposed: NamedShares }

// Whether `named` has each of the table's shares under the right names, and nothing else.
pub spec fn lists(named: NamedShares, treaty: Treaty, table: Quotas) -> Bool {
  named.size == treaty.stock_names.size and every stock, name in treaty.stock_names {
    named.get(name) is some(shares)
      and table.stocks.get(stock) is some(division)
      and lists_division(shares, treaty, division)
  }
}

spec fn lists_division(shares: Map<Text, Tons>, treaty: Treaty, division: Division) -> Bool {
  shares.size == treaty.delegations.size and every seat, delegation in treaty.delegations {
    shares.get(delegation.name) is some(tons) and division.shares.get(seat) == tons
  }
}

pub fn named_shares(treaty: Treaty, table: Quotas) -> NamedShares {
  proved require has_same_limits(table, treaty.opening)
  claim lists(result, treaty, table)

  var named = NamedShares()
  for stock, division in table.stocks {
    invariant every later in stock..table.stocks.size { not named.has(treaty.stock_names[later]) }

    named[treaty.stock_names[stock]] = shares_by_name(treaty, division)
  }

  named
}

fn shares_by_name(treaty: Treaty, division: Division) -> Map<Text, Tons> {
  proved require division.shares.size == treaty.delegations.size
  claim lists_division(result, treaty, division)

  var shares = Map<Text, Tons>()
  for seat, tons in division.shares {
    invariant every other, delegation in treaty.delegations {
      shares.get(delegation.name) == if other < seat { some(division.shares[other]) } else { none }
    }

    shares[treaty.delegations[seat].name] = tons
  }

  shares
}

// Returns the line that every delegation is sent. It's given no answers, so it can't show any.
pub fn question_line(treaty: Treaty, draft: Int, current: Quotas, proposed: Quotas) -> Text {
  proved require has_same_limits(current, treaty.opening)
    and has_same_limits(proposed, treaty.opening)
  claim any json.encode<Question>(question) returned text {
    result == text + "\n"
      and question.draft == draft
      and lists(question.current, treaty, current)
      and lists(question.proposed, treaty, proposed)
  }

  question = Question {
    draft,
    current: named_shares(treaty, current),
    proposed: named_shares(treaty, proposed),
  }

  json.encode(question) + "\n"
}

// Reads a line such as "7 better". Anything more or less than those two words isn't a reply.
pub fn parse_reply(line: [u8]) -> Reply? {
  text = try line.utf8()
  [number, word] = text.words().list() else return none
  Reply { draft: try number.parse_digits(10), answer: try Answer.from_name(word) }
}
