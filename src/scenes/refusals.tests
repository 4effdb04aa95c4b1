// Runs that don't begin, and leave the files as they were.
import server/scenarios {
  CommandResult, power_loss, read_file, read_file_bytes, run_command, wait, write_file,
}
import ../main {
  expect_files, expect_refusal, resumable_files, run_pool, run_resumably, start_pool,
  start_resumably, usual_files, with_entries,
}

// Checks that the run is refused with exactly this message.
fn expect_message(options: Str, message: Str) {
  expect run_command("run -i in {options} tagger")
    == CommandResult { exit_code: 2, stderr: "tagpool: {message}\n" }
}

test "a mistake in the command line touches no file" with scenarios {
  with_entries(["cat"], () => {
    expect run_command("run -i missing -o out -r bad tagger").exit_code == 2
    expect run_command("run -i in -o in -r bad --overwrite tagger").exit_code == 2
    expect run_pool("--batch 0").exit_code == 2
    for kib in [0, 1_000_000_001] {
      outcome = run_pool("--max-entry {kib}")
      expect outcome.exit_code == 2 and outcome.stderr.contains("--max-entry")
    }

    expect read_file("in") == "cat\n" and read_file("out") is none
  })
}

test "a first run that's refused creates no file" with scenarios {
  with_entries(["cat"], () => {
    write_file("old", "1\tdog\n")
    write_file("long", "x".repeat(1025))
    if each(false, true) { write_file("night", "") }
    expect_refusal("-i in -o old -r bad --resume night", "isn't empty")
    expect_refusal("-i in -o out -r old --resume night", "isn't empty")
    expect_refusal("{resumable_files} --overwrite", "--overwrite")
    expect_refusal("-i long -o out -r bad --resume night --max-entry 1", "--max-entry")
    expect_refusal("-i missing -o out -r bad --resume night", "missing")
    expect_refusal("-i in -o out -r ./out --resume night", "different files")
    expect_refusal("-i in -o out -r in --resume night", "different files")
    expect_refusal("-i in -o out -r /dev/null --resume night", "isn't a regular file")
    expect_refusal("{usual_files} --resume /dev/null", "isn't a regular file")
    expect_refusal("{usual_files} --resume old", `"old" is damaged`)
    for name in ["in", "out", "bad"] {
      expect_refusal("{usual_files} --resume ./{name}", "can't be the record")
    }

    expect Exec.calls.is_empty()
  })
}

test "each refusal of a file has its own words" with scenarios {
  with_entries(["cat", "!slow"], () => {
    write_file("old", "1\tdog\n")
    write_file("blank", "")
    expect_message(
      "-o out -r in",
      "the entries, the output and the rejects have to be three different files",
    )
    expect_message(
      "-o old -r bad {each("", "--resume night")}",
      "the output or the reject file isn't empty (--overwrite replaces them)",
    )
    expect_message(
      "-o out -r old --resume blank",
      `"old" isn't empty, though the record's run never had a result`,
    )
    expect_message(
      "-o out -r bad --resume night --overwrite",
      "--resume can't go with --overwrite, since repeating that would wipe the results",
    )

    process = start_resumably()
    wait(500ms)
    in_use = "another run is writing to the output or the reject file"
    expect_message("-o out -r other", in_use)
    expect_message("-o out -r old --resume other_night", in_use)
    expect_message("-o out -r bad --resume night", `"night" is being used by another run`)
    write_file("copy", read_file_bytes("night") else [])
    expect_message("-o out -r bad --resume copy", `"out" is being used by another run`)
    expect process.wait_for_exit(1m) == 0
  })
}

test "a refusal after a kill leaves even the half lines alone" with scenarios {
  with_entries(["cat", "!crash"], () => {
    expect run_resumably().exit_code == 1
    write_file("in", "cat\n!crash\n!slow\n")
    process = start_resumably()
    wait(500ms)
    started = Exec.calls.size
    expect_refusal(resumable_files, `"night" is being used`)
    expect_refusal("-i in -o out2 -r bad2 --resume night", `"night" is being used`)
    process.signal(:kill)
    expect process.wait_for_exit(1s) == 137
    for path in ["out", "bad"] { write_file(path, "{read_file(path) else ""}3\thalf") }

    for (path, text, message) in [
      ("in", "cot\n!crash\n!slow\n", "dictionary"),
      ("in", "cat\n", "dictionary"),
      ("out", "1\tcot/NOUN\n", `"out"`),
      ("bad", "", `"bad"`),
      ("night", "tagpool record\n", `"night"`),
    ] {
      good = read_file_bytes(path) else []
      write_file(path, text)
      expect_refusal(resumable_files, message)
      write_file(path, good)
    }

    expect_refusal("-i in -o out -r /tmp/bad --resume night", "/tmp/bad")
    expect_refusal("-i in -o bad -r out --resume night", "isn't the name")
    expect Exec.calls.size == started

    expect run_resumably().exit_code == 1
    expect_files(["cat", "!crash", "!slow"], [:plain, :crash, :slow])
  })
}

test "a record with no result doesn't wipe another dictionary's results" with scenarios {
  with_entries(["!hang"], () => {
    process = start_resumably()
    wait(500ms)
    process.signal(:kill)
    expect process.wait_for_exit(1s) == 137

    write_file("other", "cat\ndog\n")
    expect run_command("run -i other -o out -r bad tagger").exit_code == 0
    expect_refusal("-i other -o out -r bad --resume night", `"out" isn't empty`)
  })
}

test "however a run with no result ends, its record drops nothing" with scenarios {
  set_time_limit(120s)
  with_entries(["!hang"], () => {
    simulate(() => {
      process = start_pool("--resume night -j 1")
      wait(300ms)
      process.signal(each(:kill, :term))
      _ = process.wait_for_exit(1m)
    })

    // After a failed sync, the simulation would cut the power later, and so change the record
    // itself.
    power_loss()

    // Two errors in a row can get the entry rejected, which is a result.
    if Exec.calls.size > 1 { return }

    record = read_file_bytes("night") else return
    is_unfinished = record.size > 0 and (record.size < 512 or record.all(byte => byte == 0))
    for path in ["out", "bad"] {
      for other in ["out", "bad"] {
        write_file(other, if other == path { "1\tmine\n" } else { "" })
      }

      expect_refusal(
        resumable_files,
        if is_unfinished { "is damaged" } else { "\"{path}\" isn't empty" },
      )
    }
  })
}

test "a run that's killed just after its first result drops nothing else either" with scenarios {
  with_entries([each("cat", "!crash"), "!hang"], () => {
    process = start_resumably()
    wait(500ms)
    process.signal(:kill)
    expect process.wait_for_exit(1s) == 137

    for path in ["out", "bad"] { write_file(path, "1\tmine\n") }
    expect_refusal(resumable_files, "has been cut or edited")
  })
}

test "a record of zeros counts as empty only if nothing has been written" with scenarios {
  with_entries(["cat"], () => {
    write_file("night", [0; 512])
    expect_refusal(resumable_files, `"night" is damaged`)
    for path in ["out", "bad"] { write_file(path, "") }
    expect run_resumably() == CommandResult { stderr: "tagpool: 1 tagged, 0 rejected\n" }

    write_file("night", [0; 512])
    expect_refusal(resumable_files, `"night" is damaged`)
  })
}
