// A term's floor or ceiling as the treaty file gives it, and the tons that it comes to.
import json

// A percentage is kept in hundredths of a percent.
const whole = 10_000

type Hundredths = Int where 0 <= it <= whole

pub type Bound = tons(i128) | percentage(Hundredths)

// Reads whole tons, as in 8000, or a percentage with at most two decimals, as in "72.5%".
pub fn Bound.parse(value: json.Tree) -> Bound? {
  match value {
    :number(number) => {
      if not is_digits(number.source) { return none }
      :tons(i128.parse(number.source) catch _ { return none })
    }
    :text(text) => :percentage(try parse_percentage(text))
    else => none
  }
}

fn parse_percentage(text: Str) -> Hundredths? {
  (units, after_point) = (try text.strip_suffix("%")).cut('.')
  decimals = after_point else "0"
  if not is_digits(units) or not is_digits(decimals) or decimals.size > 2 { return none }
  Hundredths.of(try "{units}{decimals.pad_end(2, '0')}".parse_digits(10))
}

fn is_digits(text: Str) -> Bool {
  not text.is_empty() and text.bytes.all(byte => byte.is_digit())
}

// The fewest whole tons that meet this floor. `total` is the limits of the term's stocks.
pub fn Bound.as_floor(self, total: i128) -> i128 {
  require total >= 0
  claim match self {
    :tons(tons) => result == tons
    :percentage(part) => (result - 1) * 10_000 < total * part <= result * 10_000
  }

  match self {
    :tons(tons) => tons
    :percentage(part) => (total * part + whole - 1) / whole
  }
}

// The most whole tons that meet this ceiling.
pub fn Bound.as_ceiling(self, total: i128) -> i128 {
  require total >= 0
  claim match self {
    :tons(tons) => result == tons
    :percentage(part) => result * 10_000 <= total * part < (result + 1) * 10_000
  }

  match self {
    :tons(tons) => tons
    :percentage(part) => total * part / whole
  }
}
