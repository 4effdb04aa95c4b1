// Lines that --comment leaves out.
import server/scenarios { CommandResult, read_file, set_disk_fault, wait, write_file }
import ../main {
  expect_refusal, kind_options, no_model, result_texts, resumable_files, run_pool, run_resumably,
  start_pool, usual_files, with_entries,
}

test "comments reach no tagger, and take no room in a batch or the backlog" with scenarios {
  with_entries(["# Animals", "dog", "# check the plural", "#", "cat"], () => {
    expect run_pool("--comment # -j 1 --batch 2 --backlog 2")
      == CommandResult { stderr: "tagpool: 2 tagged, 0 rejected\n" }
    expect Exec.stdin_of(0) == "0\tword\n0\tword\n2\tdog\n5\tcat\n0\tword\n"
    expect result_texts() == ["2\tdog/NOUN\n5\tcat/NOUN\n", ""]
  })
}

test "a reject among comments has its line number, in its file and in messages" with scenarios {
  with_entries([";;; !crash header", "dog", ";;; !crash note", "!crash", "owl"], () => {
    stderr = """
      tagpool: a worker exited with code 70 at entry 4, so its entries will be retried singly
      tagpool: entry 4 is rejected: a fresh worker exited with code 70
      tagpool: 2 tagged, 1 rejected

      """
    expect run_pool("--comment ;;; -j 1") == CommandResult { exit_code: 1, stderr }
    expect read_file("out") == "2\tdog/NOUN\n5\towl/NOUN\n"
    expect read_file("bad") == "4\texited with code 70\tI can't make sense of !crash\t!crash\n"
  })
}

test "a dictionary of only comments or a byte-order mark is empty" with scenarios {
  with_entries([], () => {
    (text, options) = each(("§ Letter Q\n§ nothing yet\n", "--comment §"), ("\u{feff}", ""))
    write_file("in", text)
    expect run_pool(options) == CommandResult { stderr: "tagpool: 0 tagged, 0 rejected\n" }
    expect read_file("out") == "" and read_file("bad") == "" and Exec.calls.is_empty()
  })
}

test "--max-entry applies to entries, and not to comments" with scenarios {
  with_entries(["# {"x".repeat(1100)}", "dog", "# a note", "y".repeat(1025)], () => {
    expect_refusal("{usual_files} --comment # --max-entry 1", "entry 4 is longer")
  })
}

test "without --comment, no line is a comment" with scenarios {
  with_entries(["# Animals", "dog"], () => {
    expect run_pool("") == CommandResult { stderr: "tagpool: 2 tagged, 0 rejected\n" }
    expect read_file("out") == "1\t#/NOUN Animals/NOUN\n2\tdog/NOUN\n"
  })
}

test "comments may change between runs, unless that moves or changes a done entry" with scenarios {
  with_entries(["# a", "cat", "# b", "dog", "# c"], () => {
    expect run_resumably("--comment #").exit_code == 0
    expect_refusal(resumable_files, "dictionary has changed")
    for text in ["cat\ndog\n", "#\n#\ncat\ndog\n", "#\ncat\n#\n#\ndog\n", "#\ncat\nhen\ndog\n"] {
      write_file("in", text)
      expect_refusal("{resumable_files} --comment #", "dictionary has changed")
    }

    write_file("in", "; new\ncat\n;\ndog\nhen\n;\nowl\n")
    expect run_resumably("--comment ;")
      == CommandResult { stderr: "tagpool: resuming at entry 5\ntagpool: 4 tagged, 0 rejected\n" }
    expect read_file("out") == "2\tcat/NOUN\n4\tdog/NOUN\n5\then/NOUN\n7\towl/NOUN\n"
  })
}

test "a stopped run and the next both name the first entry that isn't written" with scenarios {
  with_entries(["#", "cat", "#", "#", "!slow", "#", "dog", "#"], () => {
    process = start_pool("--resume night --comment # -j 1 --batch 1")
    wait(500ms)
    process.signal(:term)
    expect process.wait_for_exit(1s) == 143
    expect process.stderr().contains("entries from 5 on are in neither file")

    Exec.register_once("tagger", no_model)
    expect run_resumably("--comment #").stderr.contains("entries from 5 on are in neither file")
    for number in [5, 8] {
      stderr = "tagpool: resuming at entry {number}\ntagpool: 3 tagged, 0 rejected\n"
      expect run_resumably("--comment #") == CommandResult { stderr }
    }

    expect read_file("out") == "2\tcat/NOUN\n5\t!slow/NOUN\n7\tdog/NOUN\n"
  })
}

test "a write that fails names its own entry, and not the comment above" with scenarios {
  with_entries(["cat", "#", each("!slow", "!hang"), "#", "dog"], () => {
    process = start_pool("-j 2 --batch 1 {kind_options}")
    wait(500ms)
    set_disk_fault(:full)
    expect process.wait_for_exit(10s) == 3 and result_texts() == ["1\tcat/NOUN\n", ""]
    expect process.stderr().contains("entries from 3 on are in neither file")
  })
}
