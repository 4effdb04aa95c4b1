// Starts copies of the command that the user gave.
import exec

pub data Tagger { program: Text, arguments: List<Text> }

pub fn Tagger.start(self) -> exec.StartResult {
  // A tagger is often a script. As a tree, all that it started ends with it, and with this program.
  options = exec.Start { input: :pipe, output: :pipe, error: :pipe, group: :tree(0s) }
  exec.start(exec.any_program(@program, @arguments), options)
}
