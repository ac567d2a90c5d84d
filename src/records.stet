// The folder where the agreement and the transcripts are saved.
//
// Nothing is saved until every program has ended, so that none can read another's transcript.
import file_details
import io
import json
import ./agreement { Agreement }
import ./mediator { Outcome }
import ./protocol
import ./quotas { has_same_limits }
import ./talks { Conclusion }
import ./treaty { Treaty }

const agreement_name = "agreement.json"

// A folder that has no records yet, and that no other mediator is using. It's held open, since its
// name may come to mean another folder while the talks go on.
pub type Records {
  folder: io.Folder,
  // Where transcripts/ is within the folder, once any link is followed.
  transcripts: Text,
  lock: io.Lock,
}

pub data CannotUse { reason: Text }

// This comes before the talks, so that they aren't held only for their records to be lost.
pub fn Records.reserve(path: Path) -> Records {
  folder = io.Folder.open_or_create(path)
  lock = folder.lock(0s) catch io.Error { reason: :busy, .. } {
    fail CannotUse { reason: "another mediator is using {path.display()}" }
  }

  io.make_private_folders("{path}/transcripts")
  transcripts = file_details.resolve_inside_text(path, "transcripts", :follow)

  // A refusal costs nothing yet, so anything in transcripts/ is taken for an earlier record.
  if folder.exists(agreement_name) or not folder.list_names(transcripts).is_empty() {
    fail CannotUse { reason: "{path.display()} already has the records of earlier talks" }
  }

  try_saving_in(folder)
  try_saving_in(folder.subfolder(transcripts))
  Records { folder, transcripts, lock }
}

// Fails if a permission or a full disk is in the way.
fn try_saving_in(folder: io.Folder) {
  trial = ".mediator-trial"
  folder.save(trial, "This file only shows that the records can be saved.\n")
  folder.remove(trial)
}

// The agreement is saved last, so a folder that has it has every transcript too.
pub fn Records.save(self, treaty: Treaty, outcome: Outcome) {
  proved require outcome.talks.opening == treaty.opening

  // No file is replaced, and none is written outside the folder that was reserved.
  claim never uses files except [files.read, io.Folder.save_new]
  claim before io.Folder.save_new(folder, _, _, _, _) { identical(folder, @folder) }

  // Each transcript is saved under its own delegation's name, and then the agreement is.
  claim before io.Folder.save_new(_, path, text, _, _) {
    seat = io.Folder.save_new.calls.size
    io.Folder.save_new never failed
      and if seat < treaty.delegations.size {
        seat < outcome.transcripts.by_seat.size
          and path == @transcript_path(treaty.delegations[seat].name)
          and text == outcome.transcripts.by_seat[seat].text.bytes
      } else {
        path == "agreement.json"
          and text == agreement_text(treaty, outcome.talks.conclusion()).bytes
      }
  }

  claim if succeeds {
    io.Folder.save_new.calls.size == treaty.delegations.size + 1 and io.Folder.save_new never failed
  }

  // The lock keeps out other mediators, but not somebody who copies their records in. A refusal now
  // loses the records, so unlike `reserve` this minds only a file that could pass for a transcript.
  if @folder.exists(agreement_name) { fail @folder.error(agreement_name, :exists) }
  if @folder.list_names(@transcripts).first_where(name => name.ends_with(".txt")) is some(name) {
    fail @folder.error("{@transcripts}/{name}", :exists)
  }

  for seat, delegation in treaty.delegations {
    invariant io.Folder.save_new.calls.size == seat

    transcript = outcome.transcripts.by_seat[seat]
    @folder.save_new(@transcript_path(delegation.name), transcript.text, mode: 0o600)
  }

  @folder.save_new(agreement_name, agreement_text(treaty, outcome.talks.conclusion()))
}

fn Records.transcript_path(self, name: Str) -> Text { "{@transcripts}/{name}.txt" }

fn agreement_text(treaty: Treaty, conclusion: Conclusion) -> Text {
  proved require has_same_limits(conclusion.quotas, treaty.opening)
  claim any json.encode<Agreement>(saved) returned text {
    result == json.pretty(text) + "\n"
      and saved.draft == some(conclusion.draft)
      and protocol.lists(saved.shares, treaty, conclusion.quotas)
  }

  agreement = Agreement {
    draft: some(conclusion.draft),
    shares: protocol.named_shares(treaty, conclusion.quotas),
  }

  json.pretty(json.encode(agreement)) + "\n"
}
