// Starts copies of the command that the user gave.
import exec
import io
import net

// How long a tagger's helpers have once it has exited. A logger may still be passing on its last
// words.
const time_for_helpers = 1s

pub data Tagger { program: Text, arguments: List<Text> }

pub fn Tagger.start(self) -> exec.StartResult {
  // A tagger is often a script. As a tree, all that it started ends with it, and with this program.
  options = exec.Start { input: :pipe, output: :pipe, error: :pipe, group: :tree(time_for_helpers) }
  exec.start(exec.any_program(@program, @arguments), options)
}

// Whether the tagger's own process has exited, and only helpers are left. It's a zombie until they
// have gone too, but so is one whose main thread alone has exited.
pub fn has_exited(child: exec.ChildId) -> Bool {
  // If Linux won't say, the tagger is dealt with as one that's running.
  status = io.read("/proc/{Exec.pid(child)}/status") catch _ { return false }
  status.contains("\nState:\tZ") and status.contains("\nThreads:\t1\n")
}

// Whether nothing has the tagger's input open any more. A write would show that too late, once the
// tagger had been given an entry that might have been the cause.
pub fn has_closed_input(child: exec.ChildId) -> Bool {
  Exec.stream(child, :input) is some(input) and Net.peek(input) is :broken
}
