// What the scenes in this folder share. Most seat North and South, who divide cod and ling.
import server/scenarios { CommandResult, read_file, run_command, write_file }
import ../main { on_machine }
import ../samples { treaty_json }

pub fn treaty_with(north: Str, south: Str, terms: Str? = none) -> Text {
  treaty_json(
    `{"name":"cod","limit":2000},{"name":"ling","limit":2000}`,
    `{"name":"North","command":["` + north + `"]},{"name":"South","command":["` + south + `"]}`,
    terms,
  )
}

pub fn write_terms(terms: Str, north: Str = "honest", south: Str = "honest") {
  write_file("treaty.json", treaty_with(north, south, terms))
}

pub fn with_programs(north: Str, south: Str, scene: fn()) {
  on_machine(() => {
    write_file("treaty.json", treaty_with(north, south))
    scene()
  })
}

pub fn mediate(options: Str = "", out: Str = "out") -> CommandResult {
  run_command("treaty.json {out} {options}")
}

pub const best_table = """
  Tons     cod   ling
  North  2,000      0
  South      0  2,000
  Limit  2,000  2,000

  """

pub const no_agreement = """
  No draft was adopted. The opening table stands, and nobody voted on it.

  Tons     cod   ling
  North  1,000  1,000
  South  1,000  1,000
  Limit  2,000  2,000

  """

pub fn transcript(name: Str, out: Str = "out") -> Text {
  read_file("{out}/transcripts/{name}.txt") else panic("{name} has no transcript")
}

pub fn saved_agreement(out: Str = "out") -> Text {
  saved = read_file("{out}/agreement.json") else panic("no agreement was saved")
  saved.words().list().join("")
}

pub const north_transcript = """
  Transcript for North

  The opening table

  Tons     cod   ling
  North  1,000  1,000
  South  1,000  1,000
  Limit  2,000  2,000

  Draft 1
    South gives North 1,000 t of cod.
    North gives South 1,000 t of ling.
    You said better. Adopted.

  The talks ended.
    Your program exited with code 0.

  The agreement is draft 1, the last that everybody accepted.

  {best_table}
  """
