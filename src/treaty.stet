// Reads the treaty file, which names the stocks, the delegations and their programs.
import json { Json }
import printf
import unicode
import ./quotas { Division, Quotas, Tons }

// A delegation's name is also its transcript's, and has to leave room in a file name's 255 bytes.
const max_name_bytes = 200

type Name = Text where is_printable(it), "can't be blank or have a control character"

type DelegationName = Name
  where not it.contains("/") and not it.starts_with("."), "can't have a slash or begin with a dot",
    it.size <= max_name_bytes, "can't be longer than 200 bytes"

fn is_printable(name: Str) -> Bool {
  not name.is_blank() and printf.replace_control_chars(name) == name
}

type CommandWords = List<Text> where it.size > 0, "has to name a program"

// `files` are the files and folders that its program may read from inside a sandbox.
pub data Delegation { name: DelegationName, command: CommandWords, files: List<Text> = [] }

// Without `opening`, the stock is divided evenly. A delegation that it leaves out gets nothing.
data StockEntry { name: Name, limit: Tons, opening: Map<Text, Tons>? }

data TreatyFile is Json { stocks: List<StockEntry>, delegations: List<Delegation> }

pub type Treaty {
  pub readonly stock_names: List<Text>,
  pub readonly delegations: List<Delegation>,
  pub readonly opening: Quotas,
}
  // Shares and transcripts are kept by name, so a name that was used twice would lose one.
  claim are_distinct(@stock_names)
  claim every later in 0..@delegations.size {
    every earlier in 0..later { @delegations[earlier].name != @delegations[later].name }
  }
  claim @opening.stocks.size == @stock_names.size
  claim every division in @opening.stocks { division.shares.size == @delegations.size }

spec fn are_distinct(names: [Text]) -> Bool {
  every later in 0..names.size {
    every earlier in 0..later { names[earlier] != names[later] }
  }
}

pub data InvalidTreaty { reason: Text }

pub fn parse(source: [u8]) -> Treaty {
  // The opening table has the limits that the file gives, and a share for each delegation.
  claim if succeeds {
    any json.decode_strict<TreatyFile>(_, _, _) returned file {
      result.opening.stocks.size == file.stocks.size and every stock in 0..file.stocks.size {
        result.opening.stocks[stock].limit == file.stocks[stock].limit
          and result.opening.stocks[stock].shares.size == result.delegations.size
      }
    }
  }

  file = json.decode_strict<TreatyFile>(source) catch e { fail InvalidTreaty { reason: "{e}" } }
  if file.stocks.is_empty() { fail InvalidTreaty { reason: "there has to be a stock" } }
  if file.delegations.size < 2 {
    fail InvalidTreaty { reason: "there have to be at least two delegations" }
  }

  stock_names = file.stocks.map(stock => Text(stock.name))
  names = file.delegations.map(delegation => Text(delegation.name))
  check_distinct(stock_names, "stocks")
  check_distinct(names, "delegations")

  var stocks = List<Division>()
  for stock in file.stocks { stocks.push(opening_division(stock, names)) }

  Treaty { stock_names, delegations: file.delegations, opening: Quotas { stocks } }
}

// Names that differ only in case would be confused by readers, and by some disks.
fn check_distinct(names: [Text], kind: Str) {
  claim if succeeds { are_distinct(names) }

  var seen = Set<Text>()
  for name in names {
    if not seen.add(unicode.name_key(name)) {
      fail InvalidTreaty { reason: "two {kind} are named {name}" }
    }
  }
}

fn opening_division(stock: StockEntry, delegations: [Text]) -> Division {
  require delegations.size > 0
  claim if succeeds {
    result.limit == stock.limit and result.shares.size == delegations.size
  }

  given = stock.opening else return Division.even(stock.limit, delegations.size)
  for name, _ in given {
    if not delegations.has(name) {
      fail InvalidTreaty { reason: "{name} has a share of {stock.name}, but isn't a delegation" }
    }
  }

  Division.of_shares(stock.limit, delegations.map(name => given.get(name) else 0))
    else fail InvalidTreaty {
      reason: "the opening shares of {stock.name} don't add up to its limit of {stock.limit}",
    }
}
