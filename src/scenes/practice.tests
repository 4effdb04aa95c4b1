// The practice tagger, by itself.
import server/scenarios { CommandResult, run_command }
import ../main { with_entries }

fn practice_on(input: Str, expected: CommandResult) {
  with_entries([], () => { expect run_command("practice", input: input) == expected })
}

test "the practice tagger answers each line under its number" with scenarios {
  practice_on("7\tquickly\n8\t\n", CommandResult { stdout: "7\tquickly/ADV\n8\t\n" })
}

test "the practice tagger crashes on cue" with scenarios {
  practice_on("1\t!crash\n2\tcat\n", CommandResult {
    exit_code: 70,
    stderr: "I can't make sense of !crash\n",
  })
}

test "a poisoned practice tagger survives a probe, but not the next entry" with scenarios {
  practice_on("1\t!poison\n0\tword\n2\tcat\n", CommandResult {
    exit_code: 70,
    stdout: "1\t!poison/NOUN\n0\tword/NOUN\n",
    stderr: "an earlier entry left me confused\n",
  })
}

test "the practice tagger keeps the answers that it gave before a crash" with scenarios {
  practice_on("1\tjoyful dogs barked furiously\n0\tword\n2\t!crash here\n3\tcat\n", CommandResult {
    exit_code: 70,
    stdout: "1\tjoyful/ADJ dogs/NOUN barked/VERB furiously/ADV\n0\tword/NOUN\n",
    stderr: "I can't make sense of !crash here\n",
  })
}
