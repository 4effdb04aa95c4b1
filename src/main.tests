// These tests run the real main on a simulated machine. Its workers are simulated processes too,
// which run the practice tagger.
import codec
import exec { Script, ScriptStep }
import sim
import server/scenarios {
  CommandResult, HostProcess, main_host, power_loss, read_file, read_file_bytes, run_command,
  set_disk_fault, start_command, wait, write_file,
}
import ./simulated_tagger

// Runs the scene on a machine whose file `in` has these entries, and where any other program that's
// started is this tagger.
pub fn with_tagger(entries: [Text], tagger: concurrent fn() -> u8, scene: fn()) {
  dictionary = entries.map(entry => "{entry}\n").join("")
  scenarios.run(
    main,
    autostart: false,
    files: [("in", dictionary.bytes), ("/proc/uptime", [])],
    other_programs: _ => tagger(),
    scene,
  )
}

// The same, with a practice tagger that takes this much memory from the start.
pub fn with_entries(entries: [Text], tagger_mib: Int = 10, scene: fn()) {
  with_tagger(entries, () => simulated_tagger.run(tagger_mib), scene)
}

pub const usual_files = "-i in -o out -r bad"
pub const resumable_files = "{usual_files} --resume night"

pub fn run_pool(options: Str) -> CommandResult { run_command("run {usual_files} {options} tagger") }

pub fn start_pool(options: Str) -> HostProcess {
  start_command("run {usual_files} {options} tagger")
}

pub fn run_resumably(options: Str = "") -> CommandResult {
  run_pool("--resume night -j 1 {options}")
}

pub fn start_resumably() -> HostProcess { start_pool("--resume night -j 1 --batch 1") }

// A tagger's steps as far as reading its first batch.
pub const takes_a_batch: List<ScriptStep> = [
  :read_until("0\tword\n0\tword\n"),
  :stdout("0\tok\n0\tok\n"),
  :read_until("0\tword\n"),
]

pub const no_model = Script { steps: [:stderr("no model\n")], code: 1 }

// This worker tags one entry, and then won't exit.
pub const lingering = Script {
  steps: takes_a_batch + [:stdout("1\tCAT\n0\tok\n"), :sleep(1h)],
  ignores_signals: true,
}

pub fn written_lines(path: Str) -> List<Text> {
  (read_file(path) else "").lines().map(line => copy line)
}

pub fn result_texts() -> List<Text> { ["out", "bad"].map(path => read_file(path) else "") }

fn all_files() -> Map<Text, List<u8>> { main_host().edit_disk(disk => copy disk.files) }

// Checks that the run is refused with this in its message, and creates or changes no file.
pub fn expect_refusal(options: Str, message: Str) {
  before = all_files()
  outcome = run_command("run {options} tagger")
  expect outcome.exit_code == 2 and outcome.stderr.contains(message)
  expect all_files() == before and not outcome.stderr.contains("resuming")
}

// What the practice tagger does with each kind of entry when it's fresh and has nothing else.
// A guilty one has the reason that it's rejected for, and a part of its last words. A comment
// needs `--comment #`, and would crash a tagger that saw it.
pub table Kind | entry: Str | reason: Str?                       | last_words: Str {
  plain        | "cat"      | none                               | ""
  comment      | "# !crash" | none                               | ""
  blank        | ""         | none                               | ""
  slow         | "!slow"    | none                               | ""
  poison       | "!poison"  | none                               | ""
  crash        | "!crash"   | "exited with code 70"              | "I can't make sense of !crash"
  quit         | "!quit"    | "exited with code 0"               | ""
  skip         | "!skip"    | out_of_turn                        | `0\tword/NOUN`
  spill        | "!spill"   | out_of_turn                        | "and another thing"
  hang         | "!hang"    | "gave no answer for 2s"            | "let me think about !hang"
  hog          | "!hog"     | "used more than 500 MiB of memory" | "I need more memory"
  babble       | "!babble"  | "wrote too long a line"            | "blah blah"
  chatter      | "!chatter" | out_of_turn                        | "blah"
  rant         | "!rant"    | "gave no answer for 2s"            | "grumble grumble"
}

const out_of_turn = "wrote something other than the next answer"

pub fn Kind.is_guilty(self) -> Bool { @reason is not none }

pub const kind_options = "--timeout 2s --memory 500 --max-answer 4 --comment #"

// Each entry is different, so that an answer in the wrong place shows.
pub fn entries_of(kinds: [Kind]) -> List<Text> {
  List.filled_by(kinds.size, i => if kinds[i] is :blank { "" } else { "{kinds[i].entry} w{i}" })
}

// Checks that the two files have exactly these entries, each where its kind says that it belongs.
pub fn expect_files(entries: [Text], kinds: [Kind]) {
  var output = "", rejects = List<Text>()
  for i, entry in entries {
    if kinds[i].is_guilty() {
      rejects.push("{i + 1} {entry}")
    } else if kinds[i] is not :comment {
      output.add("{i + 1}\t{entry.words().map(word => "{word}/NOUN").join(" ")}\n")
    }
  }

  expect (read_file("out") else "") == output
  expect written_lines("bad").map(line => "{line.cut('\t').0} {line.cut_last('\t').1 else "?"}")
    == rejects
}

pub type Few = Int where 1 <= it <= 4

test "a mistake in the command line touches no file" with scenarios {
  with_entries(["cat"], () => {
    expect run_command("run -i missing -o out -r bad tagger").exit_code == 2
    expect run_command("run -i in -o in -r bad --overwrite tagger").exit_code == 2
    expect run_pool("--batch 0").exit_code == 2
    for kib in [0, 1_000_000_001] {
      outcome = run_pool("--max-entry {kib}")
      expect outcome.exit_code == 2 and outcome.stderr.contains("--max-entry")
    }

    expect read_file("in") == "cat\n" and read_file("out") is none
  })
}

test "a run that a signal stopped carries on, and repeats nothing" with scenarios {
  with_entries(["cat", "!crash", "!slow", "dog"], () => {
    if each(false, true) { write_file("night", "") }
    process = start_resumably()
    wait(700ms)
    signal: unix.SignalKind = each(:int, :term, :hup)
    process.signal(signal)
    expect process.wait_for_exit(1s) == signal.exit_code()
    expect not process.stderr().contains("resuming")

    power_loss()
    stderr = "tagpool: resuming at entry 3\ntagpool: 3 tagged, 1 rejected\n"
    expect run_resumably() == CommandResult { exit_code: 1, stderr }
    expect Exec.stdin_of(Exec.calls.size - 1) == "0\tword\n0\tword\n3\t!slow\n4\tdog\n0\tword\n"
    expect read_file("out") == "1\tcat/NOUN\n3\t!slow/NOUN\n4\tdog/NOUN\n"
    expect read_file("bad") == "2\texited with code 70\tI can't make sense of !crash\t!crash\n"
  })
}

test "a finished run starts no tagger, until the dictionary grows" with scenarios {
  with_entries(["cat"], () => {
    expect run_resumably() == CommandResult { stderr: "tagpool: 1 tagged, 0 rejected\n" }
    stderr = "tagpool: resuming at entry 2\ntagpool: 1 tagged, 0 rejected\n"
    expect run_resumably() == CommandResult { stderr } and Exec.calls.size == 1

    write_file("in", "cat\ndog\n")
    Exec.register_once("tagger", no_model)
    outcome = run_resumably()
    expect outcome.exit_code == 3
    expect outcome.stderr.ends_with(
      "from 2 on are in neither file\ntagpool: 1 tagged, 0 rejected\n"
    )
    expect run_resumably().exit_code == 0 and read_file("out") == "1\tcat/NOUN\n2\tdog/NOUN\n"
  })
}

test "a last save that fails gives exit 3, even after a signal" with scenarios {
  with_entries(["cat", "!slow"], () => {
    process = start_resumably()
    wait(500ms)
    set_disk_fault(:error_after(each(0, 1, 2)))
    if each(false, true) { process.signal(:term) }
    expect process.wait_for_exit(5s) == 3

    set_disk_fault(:ok)
    power_loss()
    expect run_resumably().exit_code == 0 and read_file("out") == "1\tcat/NOUN\n2\t!slow/NOUN\n"
  })
}

test "a first run that's refused creates no file" with scenarios {
  with_entries(["cat"], () => {
    write_file("old", "1\tdog\n")
    write_file("long", "x".repeat(1025))
    if each(false, true) { write_file("night", "") }
    expect_refusal("-i in -o old -r bad --resume night", "isn't empty")
    expect_refusal("-i in -o out -r old --resume night", "isn't empty")
    expect_refusal("{resumable_files} --overwrite", "--overwrite")
    expect_refusal("-i long -o out -r bad --resume night --max-entry 1", "--max-entry")
    expect_refusal("-i missing -o out -r bad --resume night", "missing")
    expect_refusal("-i in -o out -r ./out --resume night", "different files")
    expect_refusal("-i in -o out -r in --resume night", "different files")
    expect_refusal("-i in -o out -r /dev/null --resume night", "isn't a regular file")
    expect_refusal("{usual_files} --resume /dev/null", "isn't a regular file")
    expect_refusal("{usual_files} --resume old", `"old" is damaged`)
    for name in ["in", "out", "bad"] {
      expect_refusal("{usual_files} --resume ./{name}", "can't be the record")
    }

    expect Exec.calls.is_empty()
  })
}

test "a refusal after a kill leaves even the half lines alone" with scenarios {
  with_entries(["cat", "!crash"], () => {
    expect run_resumably().exit_code == 1
    write_file("in", "cat\n!crash\n!slow\n")
    process = start_resumably()
    wait(500ms)
    started = Exec.calls.size
    expect_refusal(resumable_files, `"night" is being used`)
    expect_refusal("-i in -o out2 -r bad2 --resume night", `"night" is being used`)
    process.signal(:kill)
    expect process.wait_for_exit(1s) == 137
    for path in ["out", "bad"] { write_file(path, "{read_file(path) else ""}3\thalf") }

    for (path, text, message) in [
      ("in", "cot\n!crash\n!slow\n", "dictionary"),
      ("in", "cat\n", "dictionary"),
      ("out", "1\tcot/NOUN\n", `"out"`),
      ("bad", "", `"bad"`),
      ("night", "tagpool record\n", `"night"`),
    ] {
      good = read_file_bytes(path) else []
      write_file(path, text)
      expect_refusal(resumable_files, message)
      write_file(path, good)
    }

    expect_refusal("-i in -o out -r /tmp/bad --resume night", "/tmp/bad")
    expect_refusal("-i in -o bad -r out --resume night", "isn't the name")
    expect Exec.calls.size == started

    expect run_resumably().exit_code == 1
    expect_files(["cat", "!crash", "!slow"], [:plain, :crash, :slow])
  })
}

test "a record with no result doesn't wipe another dictionary's results" with scenarios {
  with_entries(["!hang"], () => {
    process = start_resumably()
    wait(500ms)
    process.signal(:kill)
    expect process.wait_for_exit(1s) == 137

    write_file("other", "cat\ndog\n")
    expect run_command("run -i other -o out -r bad tagger").exit_code == 0
    expect_refusal("-i other -o out -r bad --resume night", `"out" isn't empty`)
  })
}

test "however a run with no result ends, its record drops nothing" with scenarios {
  set_time_limit(120s)
  with_entries(["!hang"], () => {
    simulate(() => {
      process = start_pool("--resume night -j 1")
      wait(300ms)
      process.signal(each(:kill, :term))
      _ = process.wait_for_exit(1m)
    })

    // After a failed sync, the simulation would cut the power later, and so change the record
    // itself.
    power_loss()

    // Two errors in a row can get the entry rejected, which is a result.
    if Exec.calls.size > 1 { return }

    record = read_file_bytes("night") else return
    is_unfinished = record.size > 0 and (record.size < 512 or record.all(byte => byte == 0))
    for path in ["out", "bad"] {
      for other in ["out", "bad"] {
        write_file(other, if other == path { "1\tmine\n" } else { "" })
      }

      expect_refusal(
        resumable_files,
        if is_unfinished { "is damaged" } else { "\"{path}\" isn't empty" },
      )
    }
  })
}

test "a run that's killed just after its first result drops nothing else either" with scenarios {
  with_entries([each("cat", "!crash"), "!hang"], () => {
    process = start_resumably()
    wait(500ms)
    process.signal(:kill)
    expect process.wait_for_exit(1s) == 137

    for path in ["out", "bad"] { write_file(path, "1\tmine\n") }
    expect_refusal(resumable_files, "has been cut or edited")
  })
}

test "a first result isn't written unless the record can say so" with scenarios {
  with_entries([each("!slow", "!hang")], () => {
    process = start_pool("--resume night -j 1 --timeout 2s")
    wait(500ms)
    write_file("night", "")
    expect process.wait_for_exit(1m) == 3 and result_texts() == ["", ""]
  })
}

test "a record of zeros counts as empty only if nothing has been written" with scenarios {
  with_entries(["cat"], () => {
    write_file("night", [0; 512])
    expect_refusal(resumable_files, `"night" is damaged`)
    for path in ["out", "bad"] { write_file(path, "") }
    expect run_resumably() == CommandResult { stderr: "tagpool: 1 tagged, 0 rejected\n" }

    write_file("night", [0; 512])
    expect_refusal(resumable_files, `"night" is damaged`)
  })
}

test "a power cut costs at most the last five seconds, even while an entry hangs" with scenarios {
  set_time_limit(120s)
  with_entries(List.filled(7, "!slow") + ["cat", "!hang"], () => {
    _ = start_resumably()
    wait(each(1100ms, 2500ms, 7100ms))
    old_count = written_lines("out").size
    wait(5s)
    power_loss()

    Exec.register("tagger", no_model)
    outcome = run_resumably()
    kept_count = written_lines("out").size
    expect kept_count >= old_count > 0
    expect outcome.stderr.starts_with("tagpool: resuming at entry {kept_count + 1}\n")
  })
}

test "the record doesn't wait for workers that are slow to exit" with scenarios {
  set_time_limit(120s)
  with_entries(["cat"], () => {
    Exec.register("tagger", lingering)
    _ = start_resumably()
    wait(3s)
    power_loss()
    expect run_resumably().stderr.starts_with("tagpool: resuming at entry 2\n")
  })
}

fn time_run(options: Str) -> Duration {
  began = Clock.monotonic()
  expect run_pool("-j 1 --batch 1 {options}").exit_code == 0
  Clock.monotonic() - began
}

test "keeping the record hardly slows a run, even on a slow disk" with scenarios {
  set_time_limit(120s)
  with_entries(List.filled_by(60, i => if i % 10 == 0 { "!slow" } else { "cat" }), () => {
    set_disk_fault(:slow(20ms))
    recorded = time_run("--resume night")
    plain = time_run("--overwrite")
    expect recorded - plain < plain / 20
  })
}

test "a save that fails stops the run, which counts as killed" with scenarios {
  with_entries(["!slow"; 4], () => {
    process = start_resumably()
    wait(2500ms)
    set_disk_fault(:error_after(each(0, 1, 2)))
    expect process.wait_for_exit(1s) == 3

    set_disk_fault(:ok)
    expect run_resumably().exit_code == 0
    power_loss()
    expect_files(["!slow"; 4], [Kind.slow; 4])
  })
}

// Runs the pool on the dictionary that has the first `count` lines.
fn run_first(count: Int) -> CommandResult {
  run_command("run -i in{count} -o out -r bad --resume night -j 1 --batch 2 --comment # tagger")
}

const long_night: List<Kind> = [
  :plain,
  :comment,
  :crash,
  :comment,
  :slow,
  :slow,
  :crash,
  :comment,
  :slow,
]

// Checks that a run with faults, after one that did this many lines, can be carried on.
fn expect_recovery(done_count: Int, except: [sim.FaultKind]) {
  entries = entries_of(long_night)
  for count in [done_count, entries.size] { write_file("in{count}", entries[..count].join("\n")) }

  if done_count > 0 { expect run_first(done_count).exit_code == 1 }
  var done = result_texts()
  outcome = simulate(except: except, () => run_first(entries.size))
  if outcome.exit_code == 1 { done = result_texts() }

  expect run_first(entries.size).exit_code == 1
  power_loss()
  expect run_first(entries.size).stderr.starts_with("tagpool: resuming at entry 10\n")
  for i, text in result_texts() { expect text.starts_with(done[i]) }

  // Two errors in a row can get any entry rejected, which stopping.tests looks into.
  var kinds = copy long_night
  if not except.has(:error) {
    for line in written_lines("bad") {
      number = line.cut('\t').0.to_int() else panic("a line begins with its number")
      kinds[number - 1] = :crash
    }
  }

  expect_files(entries, kinds)
}

test "after a kill or a power cut at any moment, the same command carries on" with scenarios {
  set_time_limit(120s)
  with_entries([], () => expect_recovery(done_count: each(0, 3), except: [:error]))
}

test "whatever fails, the same command carries on" with scenarios {
  set_time_limit(120s)
  with_entries([], () => expect_recovery(done_count: each(0, 3), except: []))
}

test "half a first record doesn't get the next run refused" with scenarios {
  with_entries(["cat"], () => {
    expect simulate(replay: "cut_short(file_write, 1)", () => run_resumably()).exit_code == 3
    expect Exec.calls.is_empty()
    expect run_resumably() == CommandResult { stderr: "tagpool: 1 tagged, 0 rejected\n" }
  })
}

test "a run from before there was --comment can be carried on" with scenarios {
  record = record_from_hex(
    "3d844434ad36f47df7fe0184bb4c87ab45e4fcfa1fa9910f0639fcadd71fa7ab"
      + "6696523d4fe8020c84bb4c87ab45e4fcfa1f9f0ded1201d4d4481f99e9d85137db46ef00001f508f5a499fc2373d",
    checksum: "7950561be61e11da",
  )
  with_entries(["cat", "dog", "#", "owl"], () => {
    write_file("night", record)
    write_file("out", "1\tcat\n2\tdog\n")
    write_file("bad", "")
    expect run_resumably("--comment #").exit_code == 0
    expect read_file("out") == "1\tcat\n2\tdog\n4\towl/NOUN\n"
  })
}

// Each of a record's two slots has these bytes, then zeros, and then this checksum.
fn record_from_hex(start: Str, checksum: Str) -> List<u8> {
  padding = "0".repeat(2 * 248 - start.size - checksum.size)
  slot = codec.from_hex("{start}{padding}{checksum}") else panic("it's hex")
  concat(["tagpool record:\n", slot, slot])
}

test "a record keeps its bytes, with no result, with a first one and after resuming"
    with scenarios {
  heading = "3d854434ad36123ff47df7fe0184bb4c87ab45e4fcfa1fa9910f0639fcadd71f"
  no_rejects = "84bb4c87ab45e4fcfa1f9f0ded1201d4d4481f99e9d85137db46ef"
  with_entries([], () => {
    for (dictionary, output, fingerprint, checksum) in [
      ("", "99e9d85137db46ef000000", "", "0a7176f311e183fd"),
      ("cat\n", "2efc2b46da5e1546010b01", "00001f3b998537a51d3ab6", "62f05a92e64ff761"),
      ("cat\ndog\n", "c5441d72cbe0a3f0021600", "00001f508f5a499fc2373d", "7ec6fc731af03096"),
    ] {
      write_file("in", dictionary)
      expect run_resumably().exit_code == 0
      expect read_file_bytes("night")
        == record_from_hex("{heading}{output}{no_rejects}{fingerprint}", checksum)
    }
  })
}

// Checks that the run is refused with exactly this message.
fn expect_message(options: Str, message: Str) {
  expect run_command("run -i in {options} tagger")
    == CommandResult { exit_code: 2, stderr: "tagpool: {message}\n" }
}

test "each refusal of a file has its own words" with scenarios {
  with_entries(["cat", "!slow"], () => {
    write_file("old", "1\tdog\n")
    write_file("blank", "")
    expect_message(
      "-o out -r in",
      "the entries, the output and the rejects have to be three different files",
    )
    expect_message(
      "-o old -r bad {each("", "--resume night")}",
      "the output or the reject file isn't empty (--overwrite replaces them)",
    )
    expect_message(
      "-o out -r old --resume blank",
      `"old" isn't empty, though the record's run never had a result`,
    )
    expect_message(
      "-o out -r bad --resume night --overwrite",
      "--resume can't go with --overwrite, since repeating that would wipe the results",
    )

    process = start_resumably()
    wait(500ms)
    in_use = "another run is writing to the output or the reject file"
    expect_message("-o out -r other", in_use)
    expect_message("-o out -r old --resume other_night", in_use)
    expect_message("-o out -r bad --resume night", `"night" is being used by another run`)
    write_file("copy", read_file_bytes("night") else [])
    expect_message("-o out -r bad --resume copy", `"out" is being used by another run`)
    expect process.wait_for_exit(1m) == 0
  })
}

test "a save that fails is reported when it happens, and again at the end" with scenarios {
  with_entries(["!slow"], () => {
    process = start_resumably()
    wait(500ms)
    write_file("night", "")
    expect process.wait_for_exit(1m) == 3
    expect process.stderr() == """
      tagpool: "night": it has changed since it was read
      tagpool: the record couldn't be saved: "night": it has changed since it was read
      tagpool: stopped early, so entries from 1 on are in neither file
      tagpool: 0 tagged, 0 rejected

      """
  })
}
