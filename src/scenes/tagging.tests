// Spreading the entries over the workers, and writing the results in order.
import server/scenarios { CommandResult, read_file, wait }
import ../main {
  Few, Kind, entries_of, expect_files, kind_options, run_pool, start_pool, with_entries,
  written_lines,
}

type Kinds = List<Kind> where it.size <= 10

// Checks that each reject has its own reason and last words, and that a flood of those was cut.
fn expect_complaints(kinds: [Kind]) {
  guilty = kinds.filter(kind => kind.is_guilty())
  for i, line in written_lines("bad") {
    [_, reason, last_words, _] = line.split('\t').list() else panic("a reject has four columns")
    expect guilty[i].reason == reason and last_words.contains(guilty[i].last_words)
    expect last_words.replace(`\n`, " ").size <= 2048
  }
}

test "answers are written in order, though the first is the slowest" with scenarios {
  with_entries(["!slow", "quickly", "", "barked"], () => {
    expect run_pool("-j 3 --batch 1") == CommandResult { stderr: "tagpool: 4 tagged, 0 rejected\n" }
    expect read_file("out") == "1\t!slow/NOUN\n2\tquickly/ADV\n3\t\n4\tbarked/VERB\n"
    expect read_file("bad") == "" and Exec.calls.size == 3
  })
}

test "workers run side by side" with scenarios {
  with_entries(["!slow"; 8], () => {
    began = Clock.monotonic()
    expect run_pool("-j 4 --batch 2").exit_code == 0
    expect 2s <= Clock.monotonic() - began < 3s
  })
}

test "an empty dictionary gives empty results" with scenarios {
  with_entries([], () => {
    expect run_pool("") == CommandResult { stderr: "tagpool: 0 tagged, 0 rejected\n" }
    expect read_file("out") == "" and read_file("bad") == ""
  })
}

test "no more is handed out while slow work holds up the line" with scenarios {
  with_entries(["!hang"] + List.filled(50, "cat"), () => {
    process = start_pool("-j 2 --batch 1 --backlog 10 --timeout 5s")
    wait(4s)
    sent = Exec.stdin_of(0) + Exec.stdin_of(1)
    expect sent.count("\tcat\n") == 9 and read_file("out") == ""

    expect process.wait_for_exit(1m) == 1
    expect read_file("out")?.lines().size == 50
  })
}

test "the results are those of trying each entry alone, however the work is spread" (
  kinds: Kinds,
  workers: Few,
  batch: Few,
  backlog: Few,
) with scenarios {
  set_time_limit(120s)
  entries = entries_of(kinds)
  with_entries(entries, () => {
    outcome = run_pool("-j {workers} --batch {batch} --backlog {backlog * backlog} {kind_options}")
    expect outcome.exit_code == if kinds.any(kind => kind.is_guilty()) { 1 } else { 0 }
    expect_files(entries, kinds)
    expect_complaints(kinds)
    for n in 0..Exec.calls.size { expect not Exec.stdin_of(n).contains("#") }
  })
}

test "every kind of entry gets its due in one run" with scenarios {
  set_time_limit(120s)
  entries = entries_of(Kind.all)
  with_entries(entries, () => {
    expect run_pool("-j {each(1, 3)} --batch {each(1, 4)} {kind_options}").exit_code == 1
    expect_files(entries, Kind.all)
    expect_complaints(Kind.all)
  })
}
