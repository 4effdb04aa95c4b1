// Carrying on with --resume, however the last run ended.
import sim
import unix
import server/scenarios { CommandResult, power_loss, read_file, run_command, wait, write_file }
import ../main {
  Kind, entries_of, expect_files, no_model, result_texts, run_resumably, start_resumably,
  with_entries, written_lines,
}

// Runs the pool on the dictionary that has the first `count` lines.
fn run_first(count: Int) -> CommandResult {
  run_command("run -i in{count} -o out -r bad --resume night -j 1 --batch 2 --comment # tagger")
}

const long_night: List<Kind> = [
  :plain,
  :comment,
  :crash,
  :comment,
  :slow,
  :slow,
  :crash,
  :comment,
  :slow,
]

// Checks that a run with faults, after one that did this many lines, can be carried on.
fn expect_recovery(done_count: Int, except: [sim.FaultKind]) {
  entries = entries_of(long_night)
  for count in [done_count, entries.size] { write_file("in{count}", entries[..count].join("\n")) }

  if done_count > 0 { expect run_first(done_count).exit_code == 1 }
  var done = result_texts()
  outcome = simulate(except: except, () => run_first(entries.size))
  if outcome.exit_code == 1 { done = result_texts() }

  expect run_first(entries.size).exit_code == 1
  power_loss()
  expect run_first(entries.size).stderr.starts_with("tagpool: resuming at entry 10\n")
  for i, text in result_texts() { expect text.starts_with(done[i]) }

  // Two errors in a row can get any entry rejected, which stopping.tests looks into.
  var kinds = copy long_night
  if not except.has(:error) {
    for line in written_lines("bad") {
      number = line.cut('\t').0.to_int() else panic("a line begins with its number")
      kinds[number - 1] = :crash
    }
  }

  expect_files(entries, kinds)
}

test "a run that a signal stopped carries on, and repeats nothing" with scenarios {
  with_entries(["cat", "!crash", "!slow", "dog"], () => {
    if each(false, true) { write_file("night", "") }
    process = start_resumably()
    wait(700ms)
    signal: unix.SignalKind = each(:int, :term, :hup)
    process.signal(signal)
    expect process.wait_for_exit(1s) == signal.exit_code()
    expect not process.stderr().contains("resuming")

    power_loss()
    stderr = "tagpool: resuming at entry 3\ntagpool: 3 tagged, 1 rejected\n"
    expect run_resumably() == CommandResult { exit_code: 1, stderr }
    expect Exec.stdin_of(Exec.calls.size - 1) == "0\tword\n0\tword\n3\t!slow\n4\tdog\n0\tword\n"
    expect read_file("out") == "1\tcat/NOUN\n3\t!slow/NOUN\n4\tdog/NOUN\n"
    expect read_file("bad") == "2\texited with code 70\tI can't make sense of !crash\t!crash\n"
  })
}

test "a finished run starts no tagger, until the dictionary grows" with scenarios {
  with_entries(["cat"], () => {
    expect run_resumably() == CommandResult { stderr: "tagpool: 1 tagged, 0 rejected\n" }
    stderr = "tagpool: resuming at entry 2\ntagpool: 1 tagged, 0 rejected\n"
    expect run_resumably() == CommandResult { stderr } and Exec.calls.size == 1

    write_file("in", "cat\ndog\n")
    Exec.register_once("tagger", no_model)
    outcome = run_resumably()
    expect outcome.exit_code == 3
    expect outcome.stderr.ends_with(
      "from 2 on are in neither file\ntagpool: 1 tagged, 0 rejected\n"
    )
    expect run_resumably().exit_code == 0 and read_file("out") == "1\tcat/NOUN\n2\tdog/NOUN\n"
  })
}

test "after a kill or a power cut at any moment, the same command carries on" with scenarios {
  set_time_limit(120s)
  with_entries([], () => expect_recovery(done_count: each(0, 3), except: [:error]))
}

test "whatever fails, the same command carries on" with scenarios {
  set_time_limit(120s)
  with_entries([], () => expect_recovery(done_count: each(0, 3), except: []))
}

test "half a first record doesn't get the next run refused" with scenarios {
  with_entries(["cat"], () => {
    expect simulate(replay: "cut_short(file_write, 1)", () => run_resumably()).exit_code == 3
    expect Exec.calls.is_empty()
    expect run_resumably() == CommandResult { stderr: "tagpool: 1 tagged, 0 rejected\n" }
  })
}
