// What the pool knows about one running tagger, and the ways that it can go down.
import exec
import unix
import ./ledger { Complaint }
import ./session { Babble, Session }

// Why the pool is killing a worker.
pub type Fault = babbled(Babble) | closed_input | hung(limit: Duration) | too_big(limit_mib: Int)

pub data Timeouts { start: Duration, entry: Duration }

pub data Worker {
  session: Session,
  // How many workers in a row failed to start in this one's place.
  failed_starts: Size,
  fault: Fault? = none,
  silence: Duration = 0s,
}

// How long the worker may go without finishing a line that it owes. Nothing else counts as a sign
// of life, since a worker that's stuck in a loop may write plenty.
pub fn Worker.patience(self, timeouts: Timeouts) -> Duration {
  if @session.is_idle() { return forever }
  if @session.is_fresh() { timeouts.start } else { timeouts.entry }
}

// Says why the worker went down, once its process has ended with this status.
pub fn Worker.complaint(edit self, status: exec.ExitStatus) -> Complaint {
  @session.give_up_on_line()
  reason = if @fault is some(fault) { describe_fault(fault) } else { describe_exit(status) }
  Complaint { reason, last_words: @session.last_words.bytes }
}

table describe_fault(fault: Fault) -> Text {
  :babbled(:out_of_turn) => "wrote something other than the next answer"
  :babbled(:too_long)    => "wrote too long a line"
  :closed_input          => "closed its input"
  :hung(limit)           => "gave no answer for {limit}"
  :too_big(limit_mib)    => "used more than {limit_mib} MiB of memory"
}

fn describe_exit(status: exec.ExitStatus) -> Text {
  match status {
    :exited(code) => "exited with code {code}"
    :killed(number) => "was killed by {signal_name(number)}"
    :not_runnable => "isn't a program"
    :failed(cause) => "couldn't be run: {cause}"
    :needs_terminal => "tried to use the terminal"
    :timed_out | :too_large | :canceled => "was stopped"
  }
}

fn signal_name(number: Int) -> Text {
  signal = unix.SignalKind.of_number(number) else return "signal {number}"
  "SIG{signal.name.upper_ascii()}"
}

expect describe_exit(:killed(11)) == "was killed by SIGSEGV"
expect describe_exit(:killed(32)) == "was killed by signal 32"
