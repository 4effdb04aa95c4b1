// A tagger to practice with. It guesses each word's part of speech from its ending, and misbehaves
// when an entry begins with ! and the name of a mischief, as "!crash" does.
import io
import tasks

pub type Mischief =
  | slow     // answers after a second
  | crash    // exits with an error
  | quit     // answers, and then exits as if all were well
  | poison   // answers, and then crashes on the next entry that it's given
  | skip     // doesn't answer, and goes on to the next line
  | spill    // answers with two lines
  | hang     // stops responding
  | hog      // grows to a gigabyte of memory, and then gives it back and hangs
  | babble   // writes one endless line
  | chatter  // writes lines without end
  | rant     // writes errors without end

// The tagger exits early, with this code.
pub type Quit { code: u8 }

// Answers the lines of standard input, and returns the exit code.
pub fn run() -> u8 { run_with(misbehave) }

// The same, but `act` carries out each mischief, given the entry and its proper answer.
pub fn run_with(act: fn(Mischief, Str, [u8]) fails Quit | io.Error) -> u8 {
  var is_poisoned = false
  io.each_stdin_line(line => {
    (number, rest) = line.cut('\t')
    entry = (rest else return crash("expected a number, a tab and an entry")).utf8_lossy()
    if is_poisoned and number != "0".bytes { crash("an earlier entry left me confused") }

    answer = concat([number, "\t{tag(entry)}\n"])
    mischief = mischief_in(entry) else return io.write_stdout(answer)
    if mischief is :poison { is_poisoned = true }
    act(mischief, entry, answer)
  }) catch e {
    return match e {
      Quit(quit) => quit.code
      io.Error(error) => io.report(1, "practice tagger: {error}")
    }
  }

  0
}

pub fn tag(entry: Str) -> Text {
  entry.words().map(word => "{word}/{part_of_speech(word)}").join(" ")
}

fn part_of_speech(word: Str) -> Str {
  if word.ends_with("ly") { return "ADV" }
  if word.ends_with("ing") or word.ends_with("ed") { return "VERB" }
  if word.ends_with("ous") or word.ends_with("ful") { return "ADJ" }
  "NOUN"
}

fn mischief_in(entry: Str) -> Mischief? {
  first_word = try entry.words().first()
  Mischief.from_name(try first_word.strip_prefix("!"))
}

pub fn misbehave(mischief: Mischief, entry: Str, answer: [u8]) {
  match mischief {
    :slow => {
      _ = tasks.sleep(1s)
      io.write_stdout(answer)
    }
    :crash => crash("I can't make sense of {entry}")
    :quit => {
      io.write_stdout(answer)
      fail Quit { code: 0 }
    }
    :poison => io.write_stdout(answer)
    :skip => {}
    :spill => io.write_stdout(concat([answer, "and another thing\n"]))
    :hang => hang("let me think about {entry}")
    :hog => hog()
    :babble => while tasks.yield_now() { io.write_stdout("blah ".repeat(10_000)) }
    :chatter => while tasks.yield_now() { io.write_stdout("blah\n") }
    :rant => while tasks.yield_now() { io.print_error("grumble ".repeat(100)) }
  }
}

fn crash(message: Str) {
  io.print_error(message)
  fail Quit { code: 70 }
}

fn hang(message: Str) {
  io.print_error(message)
  _ = tasks.sleep(forever)
}

// It stops at a gigabyte, so that it's safe to try without a limit.
fn hog() {
  io.print_error("I need more memory")
  var hoard = List<List<u8>>()
  while hoard.size < 256 and tasks.sleep(5ms) is :woke { hoard.push(List.filled(4 << 20, u8(1))) }
  hang("I have {hoard.sum(block => block.size)} bytes")
}

expect tag("dogs  barked furiously") == "dogs/NOUN barked/VERB furiously/ADV"
expect mischief_in("!hang around") == :hang
expect mischief_in("hang") is none and mischief_in("!kung") is none and mischief_in("") is none
