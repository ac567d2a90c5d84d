// The folder for the records: which are refused, and what's saved when it's meddled with or fails.
import file_details
import io
import system
import tasks
import server/scenarios { CommandResult, read_file, run_command, start_command, write_file }
import ./stage {
  best_table, mediate, no_agreement, north_transcript, saved_agreement, transcript, treaty_with,
  with_programs,
}

test "the records of earlier talks are never replaced" with scenarios {
  with_programs("honest", "slow_start", () => {
    results = tasks.map_index(2, _ => mediate())
    expect results.map(result => result.exit_code).sorted() == [0, 2]
    expect results.any(result => result.stderr == "mediator: another mediator is using out\n")
    expect mediate() == CommandResult {
      exit_code: 2,
      stderr: "mediator: out already has the records of earlier talks\n",
    }
  })
}

test "slow talks whose folder was removed leave the next talks' records alone" with scenarios {
  with_programs("honest", "silent", () => {
    slow = start_command("treaty.json out")
    expect slow.wait_for_exit(1s) is none
    io.remove_tree("out")
    write_file("treaty.json", treaty_with("honest", "honest"))
    expect mediate("--max-drafts 1").exit_code == 0

    exit_code = slow.wait_for_exit(1m)
    expect saved_agreement().starts_with(`{"draft":1,`) and transcript("North") == north_transcript
    expect exit_code == 3 and slow.stdout() == no_agreement
    expect slow.stderr().starts_with("mediator: can't save the records: ")
  })
}

// What an operator may do to the folder for the records, while the talks go on.
type Meddling =
  | remove(Place)
  | rename(Place, Place)
  | link(Place, Place)
  | copy_in_agreement(Place)
  | copy_in_transcript(Place, is_same_name: Bool)
  | hold_talks(Place)

table Place       | text: Str {
  out             | "out"
  out_transcripts | "out/transcripts"
  old             | "old"
  old_transcripts | "old/transcripts"
}

fn Place.path(self) -> Path { system.any_path(@text) }

type Meddlings = List<Meddling> where it.size <= 4

fn meddle(meddling: Meddling) {
  match meddling {
    :remove(place) => io.remove_tree(place.path())
    :rename(from, to) => io.rename_new(from.path(), to.path())
    :link(at, target) => file_details.make_symlink(target.path(), at.path())
    :copy_in_agreement(place) => {
      io.make_folders(place.path())
      io.save("{place.path()}/agreement.json", "of other talks")
    }
    :copy_in_transcript(place, is_same_name) => {
      name = if is_same_name { "South" } else { "West" }
      io.make_private_folders("{place.path()}/transcripts")
      io.save("{place.path()}/transcripts/{name}.txt", "of other talks")
    }
    :hold_talks(place) => _ = run_command("other.json {place.text} --max-drafts 1")
  }
}

// Every file below the current folder, by its path.
fn all_files() -> Map<Text, Text> {
  var files = Map<Text, Text>()
  for entry in io.walk(".", _ => true) {
    if entry.stat.kind is :file {
      files[entry.name] = read_file(entry.name) else panic("it was listed")
    }
  }

  files
}

test "whatever is done to its folder, a mediator leaves other talks' records alone" (
  meddlings: Meddlings,
) with scenarios {
  with_programs("honest", "silent", () => {
    write_file("other.json", treaty_with("honest", "honest"))
    slow = start_command("treaty.json out --timeout 1m --patience 1")
    expect slow.wait_for_exit(1s) is none
    for meddling in meddlings {
      meddle(meddling) catch _ {}
    }

    before = all_files()
    exit_code = slow.wait_for_exit(2m)
    after = all_files()
    expect before.all((path, text) => after.get(path) == text)
    expect slow.stdout() == no_agreement
    expect exit_code == if slow.stderr().contains("can't save") { 3 } else { 1 }

    // It saves all of its records in a folder that has no others, or else it saves none.
    added = after.keys().filter(path => not before.has(path)).sorted()
    if exit_code == 3 {
      expect added.is_empty()
    } else {
      folder = added[0].trim_suffix("agreement.json")
      expect added == ["agreement.json", "transcripts/North.txt", "transcripts/South.txt"].map(
        name => folder + name
      )
      expect not before.has(folder + "transcripts/West.txt")
    }
  })
}

test "a folder with only a part of earlier records is refused too" with scenarios {
  with_programs("honest", "honest", () => {
    earlier = each("out/agreement.json", "out/transcripts/North.txt")
    write_file(earlier, "earlier")
    expect mediate().exit_code == 2 and read_file(earlier) == "earlier"
  })
}

test "a stray file in transcripts/ keeps talks from beginning, but not from being saved"
    with scenarios {
  with_programs("honest", "slow_start", () => {
    write_file("used/transcripts/.DS_Store", "stray")
    expect mediate(out: "used").stderr
      == "mediator: used already has the records of earlier talks\n"

    process = start_command("treaty.json out")
    expect process.wait_for_exit(1s) is none
    write_file("out/transcripts/.DS_Store", "stray")
    expect process.wait_for_exit(1m) == 0
    expect io.list_names("out/transcripts") == [".DS_Store", "North.txt", "South.txt"]
  })
}

test "the talks don't begin if a link would keep the transcripts from being saved" with scenarios {
  with_programs("honest", "honest", () => {
    io.make_folders("out")
    io.make_private_folders("vault")
    file_details.make_symlink("../vault", "out/transcripts")
    result = mediate()
    expect result.exit_code == 2 and result.stdout == "" and Exec.calls.is_empty()
  })
}

// What may be found in the folder for the records, before the talks begin.
table Setup             | can_be_saved_in: Bool {
  empty_folders         | true
  link_within           | true
  link_elsewhere        | false
  read_only_out         | false
  read_only_transcripts | false
  full_disk             | false
}

fn set_up(setup: Setup) {
  io.make_folders("out")
  if setup is not (:link_within | :link_elsewhere) { io.make_private_folders("out/transcripts") }
  match setup {
    :empty_folders => {}
    :link_within => {
      io.make_private_folders("out/vault")
      file_details.make_symlink("vault", "out/transcripts")
    }
    :link_elsewhere => {
      io.make_private_folders("vault")
      file_details.make_symlink("../vault", "out/transcripts")
    }
    :read_only_out => file_details.chmod("out", 0o500)
    :read_only_transcripts => file_details.chmod("out/transcripts", 0o500)
    :full_disk => scenarios.set_disk_fault(:full)
  }
}

test "a folder either gets the records and nothing else, or is refused at once" with scenarios {
  setup = each(Setup.all)
  with_programs("honest", "honest", () => {
    set_up(setup)
    result = mediate()
    if setup.can_be_saved_in {
      expect result.exit_code == 0 and saved_agreement().starts_with(`{"draft":1,`)
      expect io.list_names("out/transcripts") == ["North.txt", "South.txt"]
    } else {
      expect result.exit_code == 2 and Exec.calls.is_empty()
      expect io.list_names("out/transcripts").is_empty()
    }

    expect io.list_names("out").all(name => name is "agreement.json" | "transcripts" | "vault")
  })
}

test "whatever fails, the records are whole or the exit code says so" with scenarios {
  with_programs("honest", "honest", () => {
    result = simulate(() => mediate("--max-drafts 2"))
    if result.exit_code is 0 | 1 or read_file("out/agreement.json") is not none {
      is_adopted = not saved_agreement().starts_with(`{"draft":null`)
      for name in ["North", "South"] {
        expect transcript(name).ends_with(if is_adopted { best_table } else { no_agreement })
        expect transcript(name).contains("You said better. Adopted.") == is_adopted
      }
    }
  })
}

test "if the records can't be saved, the agreement is still printed" with scenarios {
  with_programs("honest", "slow_start", () => {
    process = start_command("treaty.json out")
    expect process.wait_for_exit(1s) is none
    scenarios.set_disk_fault(:full)
    expect process.wait_for_exit(1m) == 3
    expect process.stdout().ends_with(best_table)
    expect process.stderr().starts_with("mediator: can't save the records: ")
  })
}
