// Entries that are too long, and a dictionary that's saved during a run.
import server/scenarios { CommandResult, read_file, run_command, set_disk_fault, wait, write_file }
import ../main { Few, Kind, expect_files, run_pool, start_pool, with_entries, written_lines }

// Checks that the run doesn't begin, because this entry of the dictionary is over 1 KiB.
fn expect_too_long(dictionary: Str, number: Int) {
  write_file("in", dictionary)
  stderr = "tagpool: entry {number} is longer than --max-entry allows"
    + " (only LF or CR LF ends an entry)\n"
  expect run_pool("--overwrite --max-entry 1") == CommandResult { exit_code: 2, stderr }
  expect read_file("bad") is none
}

// These take several reads, and the first one holds up the rest for a second.
const long_entries = ["!slow"] + List.filled_by(20, i => "{i}{"x".repeat(1000)}")

// Runs the pool on the long entries, and meanwhile saves the dictionary in place with this text.
fn run_while_saving(dictionary: Str) -> CommandResult {
  process = start_pool("-j 1 --batch 1")
  wait(500ms)
  write_file("in", dictionary)
  exit_code = process.wait_for_exit(1m) else panic("the run ends")
  CommandResult { exit_code, stderr: process.stderr() }
}

type Offset = Int where 0 <= it <= 21_000

test "a file whose lines end in CR alone is one long entry" with scenarios {
  with_entries([], () => {
    expect_too_long(List.filled_by(100, i => "headword{i}\r").join(""), 1)
    expect read_file("out") is none and Exec.calls.is_empty()
  })
}

test "an entry's length is in bytes, without its line end or a byte-order mark" with scenarios {
  with_entries([], () => {
    kib = "é".repeat(512)
    expect_too_long("\u{feff}{kib}\r\n{kib}\r\n{kib}s\r\n{kib}s\r\n", 3)
    expect read_file("out") is none and Exec.calls.is_empty()

    write_file("in", "\u{feff}{kib}\r\n{kib}\n{kib}")
    expect run_pool("--max-entry 1").exit_code == 0
    expect read_file("out") == "1\t{kib}/NOUN\n2\t{kib}/NOUN\n3\t{kib}/NOUN\n"
  })
}

test "a long last entry leaves earlier results alone, even with --overwrite" with scenarios {
  with_entries([], () => {
    write_file("out", "1\ta\n2\tb\n3\tc\n4\td\n")
    expect_too_long("dog\n{"x".repeat(1025)}", 2)
    expect read_file("out") == "1\ta\n2\tb\n3\tc\n4\td\n"
    expect run_command("run -i out -o out2 -r bad2 --max-entry 1 tagger")
      == CommandResult { stderr: "tagpool: 4 tagged, 0 rejected\n" }
  })
}

test "a dictionary that's saved with a new first entry stops the run" with scenarios {
  with_entries(long_entries, () => {
    outcome = run_while_saving("aardvark\n" + (read_file("in") else ""))
    expect outcome.exit_code == 3 and outcome.stderr.contains("changed")
  })
}

test "a dictionary that's saved with a long entry stops the run as changed" with scenarios {
  with_entries(long_entries, () => {
    process = start_pool("-j 1 --batch 1 --max-entry 1")
    wait(500ms)
    write_file("in", (read_file("in") else "").replace("\n", "\r"))
    expect process.wait_for_exit(1m) == 3 and process.stderr().contains("changed")
    expect read_file("bad") == ""
  })
}

test "however the dictionary is edited, the answers are those of the one that the run began with" (
  at: Offset,
  removed: Few?,
  added: Few?,
) with scenarios {
  set_time_limit(120s)
  with_entries(long_entries, () => {
    original = read_file("in") else ""
    cut = min(at, original.size)
    rest = original.last_bytes(max(original.size - cut - (removed else 0), 0))
    edited = original.first_bytes(cut) + "y\n".repeat(added else 0) + rest
    outcome = run_while_saving(edited)

    count = written_lines("out").size
    expect_files(long_entries[..count], List.filled(count, Kind.plain))
    if outcome.exit_code == 0 {
      expect count == long_entries.size
    } else {
      // Saving the same text, or adding to its end, is no reason to stop.
      expect outcome.exit_code == 3 and not edited.starts_with(original)
      expect outcome.stderr.contains("entries from {count + 1} on")
    }
  })
}

test "a dictionary that's saved with nothing but comments stops the run" with scenarios {
  comment = "#".repeat(10_000)
  with_entries([comment, "dog"], () => {
    // This holds the run up once it has opened the dictionary.
    write_file("out", "")
    set_disk_fault(:stalled("out"))
    process = start_pool("--comment #")
    wait(500ms)
    write_file("in", "{comment}\n#og\n")
    set_disk_fault(:ok)
    expect process.wait_for_exit(1m) == 3 and process.stderr().contains("changed")
  })
}
