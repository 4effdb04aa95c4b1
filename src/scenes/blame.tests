// Which entry is blamed for a worker's fall, and with what last words.
import exec { Script, ScriptStep }
import server/scenarios { CommandResult, read_file, wait }
import ../main { run_pool, start_pool, takes_a_batch, with_entries, written_lines }

type WordCount = Int where 0 <= it <= 1000

fn numbered_words(stem: Str, count: Int) -> Text {
  List.filled_by(count, i => "{stem}{i},").join("")
}

test "a crash is blamed on its entry, and the neighbors are tagged" with scenarios {
  with_entries(["cat", "!crash here", "dog"], () => {
    stderr = """
      tagpool: a worker exited with code 70 at entry 2, so its entries will be retried singly
      tagpool: entry 2 is rejected: a fresh worker exited with code 70
      tagpool: 2 tagged, 1 rejected

      """
    expect run_pool("-j 1") == CommandResult { exit_code: 1, stderr }
    expect read_file("out") == "1\tcat/NOUN\n3\tdog/NOUN\n"
    expect read_file("bad")
      == "2\texited with code 70\tI can't make sense of !crash here\t!crash here\n"

    // The second worker saw nothing but the culprit, and the third got the neighbors singly.
    expect Exec.stdin_of(1) == "0\tword\n0\tword\n2\t!crash here\n0\tword\n"
    expect Exec.stdin_of(2) == "0\tword\n0\tword\n1\tcat\n0\tword\n3\tdog\n0\tword\n"
  })
}

test "an entry that only crashes a poisoned worker isn't blamed" with scenarios {
  with_entries(["!poison", "cat", "dog"], () => {
    expect run_pool("-j 1 --batch {each(1, 2, 3)}").exit_code == 0
    expect read_file("out") == "1\t!poison/NOUN\n2\tcat/NOUN\n3\tdog/NOUN\n"
  })
}

test "a neighbor isn't blamed if its retry meets one mishap on a fresh worker" with scenarios {
  with_entries(["!slow", "!crash"], () => {
    process = start_pool("-j 2")
    wait(500ms)
    Exec.register_once("tagger", Script {
      steps: [:read_until("0\tword\n0\tword\n"), :stdout("0\tok\n0\tok\n"), :read_until("!slow")],
      code: 9,
    })

    expect process.wait_for_exit(1m) == 1 and process.stderr().contains("exited with code 9")
    expect read_file("out") == "1\t!slow/NOUN\n" and written_lines("bad").size == 1
  })
}

test "half an answer isn't taken for a whole one" with scenarios {
  with_entries(["!spill", "cat"], () => {
    expect run_pool("-j 1 --batch {each(1, 2)}").exit_code == 1
    expect read_file("out") == "2\tcat/NOUN\n"
    expect read_file("bad")
      == "1\twrote something other than the next answer\tand another thing\t!spill\n"
  })
}

test "half of a long answer doesn't push out the reason for a crash" with scenarios {
  set_time_limit(120s)
  with_entries(["cat"], () => {
    Exec.register("tagger", Script {
      steps: takes_a_batch + [:stdout("1\t{"cat/NOUN ".repeat(400)}"), :stderr("no lemma\n")],
      code: 1,
    })

    expect run_pool("-j 1").exit_code == 1
    expect (read_file("bad") else "").contains("no lemma")
  })
}

test "the last words have the end of each stream, whatever is on the other" (
  error_count: WordCount,
  output_count: WordCount,
  is_error_first: Bool,
  is_line_finished: Bool,
) with scenarios {
  errors = numbered_words("e", error_count)
  output = numbered_words("o", output_count)

  // A finished line gets the worker killed, so nothing can be said after one.
  ending: List<ScriptStep> = if is_error_first {
    [:stderr(errors), :sleep(1s), :stdout(if is_line_finished { "{output}\n" } else { output })]
  } else {
    [:stdout(output), :sleep(1s), :stderr(errors)]
  }

  with_entries(["cat"], () => {
    Exec.register("tagger", Script { steps: takes_a_batch + ending })
    expect run_pool("-j 1").exit_code == 1
    words = (read_file("bad") else "").split('\t').list()[2].trim()
    expect words.contains(errors.last_bytes(1000)) and words.contains(output.last_bytes(1000))

    // None of the 2 KiB is wasted, but for a line end.
    expect min(errors.size + output.size, 2047) <= words.size <= 2048
  })
}
