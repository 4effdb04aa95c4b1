// The helpers that the tests in scenes/ share, which has a file for each subject. Those tests run
// the real main on a simulated machine. Its workers are simulated processes too, which run the
// practice tagger.
import exec { Script, ScriptStep }
import server/scenarios {
  CommandResult, HostProcess, main_host, read_file, run_command, start_command,
}
import ./simulated_tagger

// Runs the scene on a machine whose file `in` has these entries, and where any other program that's
// started is this tagger.
pub fn with_tagger(entries: [Text], tagger: concurrent fn() -> u8, scene: fn()) {
  dictionary = entries.map(entry => "{entry}\n").join("")
  scenarios.run(
    main,
    autostart: false,
    files: [("in", dictionary.bytes), ("/proc/uptime", [])],
    other_programs: _ => tagger(),
    scene,
  )
}

// The same, with a practice tagger that takes this much memory from the start.
pub fn with_entries(entries: [Text], tagger_mib: Int = 10, scene: fn()) {
  with_tagger(entries, () => simulated_tagger.run(tagger_mib), scene)
}

pub const usual_files = "-i in -o out -r bad"
pub const resumable_files = "{usual_files} --resume night"

pub fn run_pool(options: Str) -> CommandResult { run_command("run {usual_files} {options} tagger") }

pub fn start_pool(options: Str) -> HostProcess {
  start_command("run {usual_files} {options} tagger")
}

pub fn run_resumably(options: Str = "") -> CommandResult {
  run_pool("--resume night -j 1 {options}")
}

pub fn start_resumably() -> HostProcess { start_pool("--resume night -j 1 --batch 1") }

// A tagger's steps as far as reading its first batch.
pub const takes_a_batch: List<ScriptStep> = [
  :read_until("0\tword\n0\tword\n"),
  :stdout("0\tok\n0\tok\n"),
  :read_until("0\tword\n"),
]

pub const no_model = Script { steps: [:stderr("no model\n")], code: 1 }

// This worker tags one entry, and then won't exit.
pub const lingering = Script {
  steps: takes_a_batch + [:stdout("1\tCAT\n0\tok\n"), :sleep(1h)],
  ignores_signals: true,
}

pub fn written_lines(path: Str) -> List<Text> {
  (read_file(path) else "").lines().map(line => copy line)
}

pub fn result_texts() -> List<Text> { ["out", "bad"].map(path => read_file(path) else "") }

fn all_files() -> Map<Text, List<u8>> { main_host().edit_disk(disk => copy disk.files) }

// Checks that the run is refused with this in its message, and creates or changes no file.
pub fn expect_refusal(options: Str, message: Str) {
  before = all_files()
  outcome = run_command("run {options} tagger")
  expect outcome.exit_code == 2 and outcome.stderr.contains(message)
  expect all_files() == before and not outcome.stderr.contains("resuming")
}

// What the practice tagger does with each kind of entry when it's fresh and has nothing else.
// A guilty one has the reason that it's rejected for, and a part of its last words. A comment
// needs `--comment #`, and would crash a tagger that saw it.
pub table Kind | entry: Str | reason: Str?                       | last_words: Str {
  plain        | "cat"      | none                               | ""
  comment      | "# !crash" | none                               | ""
  blank        | ""         | none                               | ""
  slow         | "!slow"    | none                               | ""
  poison       | "!poison"  | none                               | ""
  crash        | "!crash"   | "exited with code 70"              | "I can't make sense of !crash"
  quit         | "!quit"    | "exited with code 0"               | ""
  skip         | "!skip"    | out_of_turn                        | `0\tword/NOUN`
  spill        | "!spill"   | out_of_turn                        | "and another thing"
  hang         | "!hang"    | "gave no answer for 2s"            | "let me think about !hang"
  hog          | "!hog"     | "used more than 500 MiB of memory" | "I need more memory"
  babble       | "!babble"  | "wrote too long a line"            | "blah blah"
  chatter      | "!chatter" | out_of_turn                        | "blah"
  rant         | "!rant"    | "gave no answer for 2s"            | "grumble grumble"
}

const out_of_turn = "wrote something other than the next answer"

pub fn Kind.is_guilty(self) -> Bool { @reason is not none }

pub const kind_options = "--timeout 2s --memory 500 --max-answer 4 --comment #"

// Each entry is different, so that an answer in the wrong place shows.
pub fn entries_of(kinds: [Kind]) -> List<Text> {
  List.filled_by(kinds.size, i => if kinds[i] is :blank { "" } else { "{kinds[i].entry} w{i}" })
}

// Checks that the two files have exactly these entries, each where its kind says that it belongs.
pub fn expect_files(entries: [Text], kinds: [Kind]) {
  var output = "", rejects = List<Text>()
  for i, entry in entries {
    if kinds[i].is_guilty() {
      rejects.push("{i + 1} {entry}")
    } else if kinds[i] is not :comment {
      output.add("{i + 1}\t{entry.words().map(word => "{word}/NOUN").join(" ")}\n")
    }
  }

  expect (read_file("out") else "") == output
  expect written_lines("bad").map(line => "{line.cut('\t').0} {line.cut_last('\t').1 else "?"}")
    == rejects
}

pub type Few = Int where 1 <= it <= 4
