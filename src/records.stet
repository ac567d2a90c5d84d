// The folder where the agreement and the transcripts are saved.
//
// Nothing is saved until every program has ended, so that none can read another's transcript.
import io
import json
import ./agreement { Agreement }
import ./mediator { Outcome }
import ./protocol
import ./quotas { has_same_limits }
import ./talks { Conclusion }
import ./treaty { Treaty }

// A folder that has no records yet, and that no other mediator is using.
pub type Records { folder: Path, lock: io.Lock }

pub data CannotUse { reason: Text }

// This comes before the talks, so that they aren't held only for their records to be lost.
pub fn Records.reserve(folder: Path) -> Records {
  io.make_folders(folder)
  lock = io.lock("{folder}/", 0s) catch io.Error { reason: :busy, .. } {
    fail CannotUse { reason: "another mediator is using {folder.display()}" }
  }

  io.make_private_folders("{folder}/transcripts")
  if io.exists("{folder}/agreement.json") or not io.list_names("{folder}/transcripts").is_empty() {
    fail CannotUse { reason: "{folder.display()} already has the records of earlier talks" }
  }

  try_saving_in(folder)
  try_saving_in("{folder}/transcripts")
  Records { folder, lock }
}

// Fails if a link, a permission or a full disk is in the way.
fn try_saving_in(folder: Path) {
  trial: Path = "{folder}/.mediator-trial"
  io.save_private(trial, "This file only shows that the records can be saved.\n")
  io.remove(trial)
}

// The agreement is saved last, so a folder that has it has every transcript too.
pub fn Records.save(self, treaty: Treaty, outcome: Outcome) {
  proved require outcome.talks.opening == treaty.opening

  // Each transcript is saved under its own delegation's name, and none is left out.
  claim before io.save_private(path, text) {
    seat = io.save_private.calls.size
    seat < treaty.delegations.size
      and seat < outcome.transcripts.by_seat.size
      and path == @transcript_path(treaty.delegations[seat].name)
      and text == outcome.transcripts.by_seat[seat].text.bytes
  }

  claim before io.save(_, text, _) {
    io.save_private.calls.size == treaty.delegations.size
      and io.save_private never failed
      and text == agreement_text(treaty, outcome.talks.conclusion()).bytes
  }

  claim if succeeds { io.save returned _ }
  claim never uses files except [io.save, io.save_private]

  for seat, delegation in treaty.delegations {
    invariant io.save_private.calls.size == seat

    transcript = outcome.transcripts.by_seat[seat]
    io.save_private(@transcript_path(delegation.name), transcript.text)
  }

  io.save("{@folder}/agreement.json", agreement_text(treaty, outcome.talks.conclusion()))
}

fn Records.transcript_path(self, name: Str) -> Path { "{@folder}/transcripts/{name}.txt" }

fn agreement_text(treaty: Treaty, conclusion: Conclusion) -> Text {
  proved require has_same_limits(conclusion.quotas, treaty.opening)
  claim any json.encode<Agreement>(saved) returned text {
    result == json.pretty(text) + "\n"
      and saved.draft == some(conclusion.draft)
      and protocol.lists(saved.shares, treaty, conclusion.quotas)
  }

  agreement = Agreement {
    draft: some(conclusion.draft),
    shares: protocol.named_shares(treaty, conclusion.quotas),
  }

  json.pretty(json.encode(agreement)) + "\n"
}
