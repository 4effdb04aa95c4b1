// tagpool practice
import cli
import ./practice

// Spreads dictionary entries across several running taggers.
type Action =
  | practice  // be a tagger to practice with, which misbehaves at entries such as !crash and !hang

Action is cli.Cli

fn main() -> u8 {
  action = cli.read<Action>("tagpool") catch e { return cli.report(e) }
  match action {
    :practice => practice.run()
  }
}
