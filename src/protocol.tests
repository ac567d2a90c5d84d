import ./quotas { Transfer }
import ./treaty { parse }

const treaty_file = `
  {
    "stocks": [{"name": "cod", "limit": 10}],
    "delegations": [{"name": "A", "command": ["a"]}, {"name": "Å \"B\"", "command": ["b"]}]
  }
  `

test "a question is one line of JSON with both tables" {
  treaty = parse(treaty_file)
  proposed = treaty.opening.after([Transfer { stock: 0, from: 0, to: 1, tons: 2 }])
    else panic("A holds 5 tons")
  expect question_line(treaty, 7, treaty.opening, proposed)
    == `{"draft":7,"current":{"cod":{"A":5,"Å \"B\"":5}},"proposed":{"cod":{"A":3,"Å \"B\"":7}}}`
      + "\n"
}

test "every reply reads back" (draft: u32, answer: Answer) {
  expect parse_reply("{draft} {answer.name}") == Reply { draft, answer }
  expect parse_reply(" {draft}\t{answer.name} \r") == Reply { draft, answer }
}

test "nothing else is a reply" {
  line = each("", "better", "7", "7 Better", "7 better not", "7 bett", "-7 same", "7.0 same")
  expect parse_reply(line) is none
}

expect parse_reply("18446744073709551617 better") is none  // This would wrap around to 1.
expect parse_reply([0x37, 0x20, 0xff]) is none
