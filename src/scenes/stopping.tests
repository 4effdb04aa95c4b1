// What a signal, a kill or a failing disk leaves of a run without --resume.
import sim
import server/scenarios { power_loss, read_file, set_disk_fault, wait, write_file }
import ../main { Kind, entries_of, expect_files, run_pool, start_pool, with_entries, written_lines }

const one_crash: List<Kind> = [:plain, :crash, :plain, :plain]

// Runs the pool with faults, and returns how many entries it wrote. Without --resume, results are
// synced only at the end, so a power cut in the middle of this run promises nothing.
fn run_with_faults(except: [sim.FaultKind]) -> Int {
  outcome = simulate(except: except + [:power_loss], () => {
    run_pool("-j 2 --batch 2 --timeout 2s --start-timeout 2s")
  })

  for path in ["out", "bad"] {
    cut_as_told(path, outcome.stderr)

    // The pool was killed as it took back half a write.
    if outcome.exit_code == 137 and Disk.resize called { drop_unfinished_line(path) }
  }

  count = written_lines("out").size + written_lines("bad").size
  if outcome.stderr.contains("in neither file") {
    expect outcome.stderr.contains("entries from {count + 1} on")
  }

  if outcome.exit_code is 0 | 1 {
    expect count == one_crash.size and outcome.exit_code == 1
    power_loss()
  }

  count
}

// If half a write can't be taken back, all that the pool can do is to say which lines to keep.
fn cut_as_told(path: Str, stderr: Str) {
  for message in stderr.lines() {
    (cause, some(advice)) = message.cut_text(", so use only its first ") else continue
    if not cause.starts_with("tagpool: \"{path}\"") { continue }
    count = advice.cut(' ').0.to_int() else panic("the advice begins with a number")
    write_file(path, written_lines(path)[..count].map(line => "{line}\n").join(""))
  }
}

fn drop_unfinished_line(path: Str) {
  text = read_file(path) else return
  write_file(path, text.first_bytes((text.find_last('\n') else -1) + 1))
}

test "a signal stops the run, which keeps what it wrote and says how far it got" with scenarios {
  with_entries(["cat", "!crash", "!hang", "dog"], () => {
    process = start_pool("-j 2 --batch 1")
    wait(5s)
    process.signal(:term)
    expect process.wait_for_exit(1s) == 143
    expect process.stderr().ends_with("""
      tagpool: interrupted
      tagpool: stopped early, so entries from 3 on are in neither file
      tagpool: 1 tagged, 1 rejected

      """)
    expect read_file("out") == "1\tcat/NOUN\n"
  })
}

test "a full disk stops the run" with scenarios {
  with_entries(["cat", "!slow"], () => {
    process = start_pool("-j 1 --batch 1")
    wait(500ms)
    set_disk_fault(:full)
    expect process.wait_for_exit(5s) == 3
    expect process.stderr().contains("entries from 2 on are in neither file")
    expect read_file("out") == "1\tcat/NOUN\n"
  })
}

test "half a line that can't be taken back is reported" with scenarios {
  with_entries(["cat"], () => {
    faults = "cut_short(file_write, 1), error(Disk.resize, 1, failed(other))"
    outcome = simulate(replay: faults, () => run_pool("-j 1"))
    expect outcome.exit_code == 3 and read_file("out") == "1\tcat"
    expect outcome.stderr.contains(
      `"out": the system reported an error, so use only its first 0 lines`
    )
  })
}

// Errors are left to the next test. One that hits a worker, and then another that hits the fresh
// worker that retries its entry, look just like a guilty entry.
test "after kills and delays, the files hold the first entries with no gap" with scenarios {
  set_time_limit(120s)
  entries = entries_of(one_crash)
  with_entries(entries, () => {
    count = run_with_faults(except: [:error])
    expect_files(entries[..count], one_crash)
  })
}

test "whatever fails, no entry is lost or repeated, or blamed without a trial of its own"
    with scenarios {
  set_time_limit(120s)
  entries = entries_of(one_crash)
  with_entries(entries, () => {
    count = run_with_faults(except: [])
    inputs = List.filled_by(Exec.calls.size, n => Exec.stdin_of(n))
    var kinds = copy one_crash
    for line in written_lines("bad") {
      number = line.cut('\t').0.to_int() else panic("a line begins with its number")
      greeting = "0\tword\n0\tword\n"
      trial = "{greeting}{number}\t{entries[number - 1]}\n0\tword\n"
      deliveries = inputs.count(input => input.contains("\n{number}\t"))

      // A fault may end the worker just as its trial is on the way, which the pool can't see.
      is_mishap = line.contains("standard input") or line.contains("SIGKILL")
      expect (inputs.has(trial) and deliveries >= 2)
        or (is_mishap and inputs.has(greeting) and deliveries >= 1)
      kinds[number - 1] = :crash
    }

    expect_files(entries[..count], kinds)
  })
}
