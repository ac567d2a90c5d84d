// The file agreement.json, which one run saves and a later one may open from.
import json { Json }
import ./quotas { NamedShares }

// `draft` is null if the opening table stands. It's doubly optional only so that a file that leaves
// it out can be told from one that has null.
pub data Agreement { draft: Int??, shares: NamedShares }

Agreement is Json { is_saved = true }

// What's kept of the agreement that the talks open from. `file` is its name, for errors.
pub data EarlierAgreement { file: Text, shares: NamedShares }

pub data NotAnAgreement { reason: Text }

pub fn parse(file: Str, source: [u8]) -> EarlierAgreement {
  saved = json.decode_strict<Agreement>(source) catch e {
    // The error's own text would hide which stock and delegation it's about.
    fail NotAnAgreement {
      reason: if e.path.is_empty() { "{e}" } else { "\"{e.path}\": {e.reason}" },
    }
  }

  if saved.draft is none { fail NotAnAgreement { reason: `"draft": is needed` } }
  EarlierAgreement { file, shares: saved.shares }
}
