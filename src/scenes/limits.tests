// Workers that take too long or grow too big.
import server/scenarios { CommandResult, main_host, read_file, wait }
import ../main { lingering, run_pool, start_pool, with_entries, with_tagger }
import ../simulated_tagger

test "a worker that hangs is replaced, at the cost of two timeouts" with scenarios {
  with_entries(["cat", "!hang", "dog"], () => {
    began = Clock.monotonic()
    expect run_pool("-j 2 --timeout 5s").exit_code == 1
    expect 10s <= Clock.monotonic() - began < 12s
    expect read_file("out") == "1\tcat/NOUN\n3\tdog/NOUN\n"
    expect read_file("bad") == "2\tgave no answer for 5s\tlet me think about !hang\t!hang\n"
  })
}

test "the timeout is for each entry, and not for the batch or for time spent idle" with scenarios {
  with_entries(["!slow"; 5], () => {
    expect run_pool("-j 2 --timeout 1500ms --start-timeout 1s")
      == CommandResult { stderr: "tagpool: 5 tagged, 0 rejected\n" }
  })
}

test "time that the pool spends frozen doesn't count against a worker" with scenarios {
  with_entries(["!hang"], () => {
    process = start_pool("-j 1 --timeout 5s")
    wait(1s)
    main_host().pause(1m)
    wait(1s)
    expect process.stderr() == ""
    expect process.wait_for_exit(2m) == 1
  })
}

test "a worker that ignores the end of its input is killed after 5 s" with scenarios {
  set_time_limit(120s)
  with_entries(["cat"], () => {
    Exec.register("tagger", lingering)
    began = Clock.monotonic()
    expect run_pool("-j 1").exit_code == 0 and read_file("out") == "1\tCAT\n"
    expect 5s <= Clock.monotonic() - began < 6s
  })
}

test "a worker that grows too big is replaced within a tick" with scenarios {
  with_entries(["cat", "!hog", "dog"], () => {
    began = Clock.monotonic()
    expect run_pool("-j 2 --memory 1000").exit_code == 1
    expect 2s <= Clock.monotonic() - began < 2300ms
    expect read_file("out") == "1\tcat/NOUN\n3\tdog/NOUN\n"
    expect read_file("bad") == "2\tused more than 1000 MiB of memory\tI need more memory\t!hog\n"
  })
}

test "the memory limit is for each worker, which may use all of it" with scenarios {
  with_entries(["!slow"; 3], tagger_mib: 100, () => {
    expect run_pool("-j 3 --batch 1 --memory 100")
      == CommandResult { stderr: "tagpool: 3 tagged, 0 rejected\n" }
  })
}

test "a worker that surges is killed at once, at any stage of a run" with scenarios {
  set_time_limit(120s)

  // Both take a second to start. Then one works and one is idle, and then both are slow to exit.
  surge_at = Clock.monotonic() + 250ms + 500ms * each(0..8)
  with_tagger(
    ["!slow"],
    () => simulated_tagger.run_with_surge(surge_at),
    () => {
      _ = run_pool("-j 2 --memory 100")
      expect read_file("surged") is not none and read_file("survived") is none
    },
  )
}

test "a tagger that's too big from the start is given no entry" with scenarios {
  with_entries(["cat"], tagger_mib: 101, () => {
    outcome = run_pool("-j 1 --memory 100")
    expect outcome.exit_code == 3 and outcome.stderr.contains("used more than 100 MiB")
    expect Exec.stdin_of(0) == "0\tword\n0\tword\n" and read_file("bad") == ""
  })
}
