// Taggers that won't start, or won't take an entry.
import exec { Script }
import server/scenarios { read_file, wait }
import ../main { no_model, run_pool, start_pool, with_entries, written_lines }

// This worker answers its probes without reading them. If they fill its pipe, it takes no more.
const deaf = Script { steps: [:stdout("0\tok\n0\tok\n"), :sleep(1h)] }
const long_probe = "--probe {"x".repeat(40_000)}"

test "a tagger that never starts stops the run at once, and nothing is blamed" with scenarios {
  with_entries(["cat"], () => {
    (script, message) = each(
      (no_model, "exited with code 1, saying: no model\n"),
      (Script { runnable: false }, "isn't a program\n"),
      (Script { steps: [:read_to_end] }, "gave no answer for 3s\n"),
      (Script { steps: [:stdout("Welcome!\n"), :read_to_end] }, "next answer, saying: Welcome!\n"),
      (Script { steps: [:read_until("\n"), :stdout("0\tok\n")] }, "exited with code 0\n"),
    )
    Exec.register("tagger", script)
    outcome = run_pool("-j 2 --start-timeout 3s")
    expect outcome.exit_code == 3 and outcome.stderr.count(message) == 2
    expect read_file("out") == "" and read_file("bad") == ""
  })
}

test "a tagger's page of usage doesn't push out why it won't start" with scenarios {
  with_entries(["cat"], () => {
    Exec.register("tagger", Script {
      steps: [:stderr("unknown option\n"), :sleep(1s), :stdout("usage\n".repeat(100))],
      code: 2,
    })

    expect run_pool("-j 1").stderr.contains("unknown option")
  })
}

test "an entry isn't blamed for a worker that it was never sent to" with scenarios {
  with_entries(["cat", "dog"], () => {
    Exec.register("tagger", deaf)
    outcome = run_pool("-j {each(1, 2)} --batch 1 {long_probe}")
    expect outcome.exit_code == 3 and outcome.stderr.contains("failed to start")
    expect read_file("out") == "" and read_file("bad") == ""
  })
}

test "a trial that a worker won't take waits for the next fresh one" with scenarios {
  with_entries(["!slow", "!poison", "cat"], () => {
    process = start_pool("-j 1 --batch 1 {long_probe}")
    wait(500ms)
    Exec.register_once("tagger", deaf)
    expect process.wait_for_exit(1m) == 0 and Exec.calls.size == 3
    expect read_file("out") == "1\t!slow/NOUN\n2\t!poison/NOUN\n3\tcat/NOUN\n"
  })
}

test "a worker that fails to start is tried again, while the others carry on" with scenarios {
  with_entries(["!slow"; 4], () => {
    Exec.register_once("tagger", no_model)
    expect run_pool("-j 2 --batch 1").exit_code == 0
    expect Exec.stdin_of(2).contains("!slow")
  })
}

test "an outage in the night is waited out, and gets nothing blamed" with scenarios {
  with_entries(["!slow", "!poison", "cat"], () => {
    process = start_pool("-j 1 --batch 1")
    wait(500ms)
    for _ in 0..7 { Exec.register_once("tagger", no_model) }
    expect process.wait_for_exit(3m) == 0
    expect read_file("out") == "1\t!slow/NOUN\n2\t!poison/NOUN\n3\tcat/NOUN\n"
  })
}

test "the run stops if an entry needs a fresh worker and none will start" with scenarios {
  with_entries(["!slow", "!crash", "cat"], () => {
    process = start_pool("-j {each(1, 2)} --batch 2")
    wait(500ms)
    Exec.register("tagger", no_model)
    expect process.wait_for_exit(3m) == 3
    expect process.stderr().count("failed to start") == 8 and read_file("bad") == ""
  })
}

test "the others finish the run if a place is abandoned, even through a crash" with scenarios {
  set_time_limit(120s)
  with_entries(List.filled(150, "!slow") + ["!crash", "cat"], () => {
    Exec.register_once("tagger", no_model)
    process = start_pool("-j 2 --batch 1")
    wait(500ms)
    for _ in 0..7 { Exec.register_once("tagger", no_model) }
    expect process.wait_for_exit(5m) == 1 and process.stderr().contains("giving up on that worker")
    expect written_lines("out").size == 151 and written_lines("bad").size == 1
  })
}
