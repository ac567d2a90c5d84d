// The folder where the agreement and the transcripts are saved.
//
// Nothing is saved until every program has ended, so that none can read another's transcript.
import io
import json { Json }
import ./mediator { Outcome }
import ./protocol { NamedShares }
import ./treaty { Treaty }

// `draft` is null if the opening table stands.
data Agreement { draft: Int?, shares: NamedShares }

Agreement is Json { writes_null = true }

// A folder that has no records yet, and that no other mediator is using.
pub type Records { folder: Path, lock: io.Lock }

pub data CannotUse { reason: Text }

// This comes before the talks, so that they aren't held only for their records to be lost.
pub fn Records.reserve(folder: Path) -> Records {
  io.make_folders(folder)
  lock = io.lock("{folder}/", 0s) catch io.Error { reason: :busy, .. } {
    fail CannotUse { reason: "another mediator is using {folder.display()}" }
  }

  io.make_private_folders("{folder}/transcripts")
  if io.exists("{folder}/agreement.json") or not io.list_names("{folder}/transcripts").is_empty() {
    fail CannotUse { reason: "{folder.display()} already has the records of earlier talks" }
  }

  Records { folder, lock }
}

// The agreement is saved last, so a folder that has it has every transcript too.
pub fn Records.save(self, terms: Treaty, outcome: Outcome) {
  for seat, delegation in terms.delegations {
    transcript = outcome.transcripts.by_seat[seat]
    io.save_private("{@folder}/transcripts/{delegation.name}.txt", transcript.text)
  }

  agreement = Agreement {
    draft: outcome.talks.last_adopted?.ballot.draft,
    shares: protocol.named_shares(terms, outcome.talks.agreement()),
  }

  io.save("{@folder}/agreement.json", json.pretty(json.encode(agreement)) + "\n")
}
