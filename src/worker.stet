// What the pool knows about one running tagger, and the ways that it can go down.
import children { Children }
import exec
import unix
import ./last_words
import ./ledger { Complaint, Ledger }
import ./session { Babble, Batch, Heard, Probe, Session, line_of, numbered }
import ./tagger { Tagger }

pub type WorkerId = Int

// Why the pool has given up on a worker.
pub type Fault = babbled(Babble) | closed_input | hung(limit: Duration) | too_big(limit_mib: Int)

// Giving up on a worker kills it, unless its tagger has already exited. It's then left to end by
// itself, so that its helpers can pass on the last words. Either way it keeps its first fault.
pub type Standing = trusted | killed(Fault) | left_to_end(Fault)

// Every reason is far shorter, but this keeps the limit on memory from resting on the system's
// words.
const max_reason_bytes = 200

pub const max_complaint_bytes = max_reason_bytes + last_words.max_bytes

pub data Timeouts { start: Duration, entry: Duration }

// It can't be copied, so a process has one record, and no other module can write to that.
pub unique type Worker {
  pub readonly id: WorkerId,
  pub readonly session: Session,
  // How many workers in a row failed to start in this one's place.
  pub readonly failed_starts: Size,
  pub readonly standing: Standing = :trusted,
  // It's none until the pool's next look, since the time before that may not have been silent.
  silence: Duration? = none,
}
  claim every method {
    @id == old @id and @session.max_line_bytes == old @session.max_line_bytes
  }
  claim every method except [offer] {
    @session.history == old @session.history and @session.numbers == old @session.numbers
  }

pub fn Worker.start(
  id: WorkerId,
  edit processes: Children<WorkerId>,
  tagger: Tagger,
  probe: Probe,
  max_line_bytes: Size,
  failed_starts: Size,
) -> Worker {
  // An empty record belongs to a new process, which has been sent nothing but probes.
  claim result.id == id and result.session.history.size == 0
  claim any Children<WorkerId>.add(_, key, _, _, _) returned true { key == id }
  claim before Children<WorkerId>.send(_, key, bytes) {
    key == id and bytes == line_of(0, probe) + line_of(0, probe)
  }

  if not processes.add(id, tagger.start()) { panic("no id is used twice") }

  // If the process couldn't be started, its last event will say why.
  _ = processes.send(id, session.greeting(probe))
  Worker { id, session: Session.new(max_line_bytes), failed_starts }
}

pub spec fn Worker.holds(self, position: Int) -> Bool {
  @session.batch is some(batch) and batch.first <= position < batch.end()
}

pub fn Worker.is_free(self) -> Bool { @standing is :trusted and @session.is_idle() }

pub spec fn Worker.held_count(self) -> Int { @session.batch?.count else 0 }

// A process that has ended keeps its Worker until its last output has been read.
pub fn Worker.is_available(self, processes: Children<WorkerId>) -> Bool {
  @is_free() and processes.has(@id)
}

// Sends a batch of the ledger's entries, and returns true. If the worker can't take it, it's
// given up on.
pub fn Worker.offer(
  edit self,
  edit processes: Children<WorkerId>,
  batch: Batch,
  ledger: Ledger,
  probe: Probe,
) -> Bool {
  // Its own process is sent the batch's entries, once, each under its own number, and then a probe.
  claim Children.send.calls.size == if Worker.can_read_input returned false { 0 } else { 1 }
  claim before Children<WorkerId>.send(_, key, bytes) {
    key == old @id and bytes == numbered(ledger.entries(batch)) + line_of(0, probe)
  }

  // The batch goes into the record exactly when that send was accepted.
  claim result == (Children.send returned :queued)
  claim @session.history
    == if result { old @session.history + [batch] } else { old @session.history }
  claim @session.batch == if result { batch } else { old @session.batch }
  claim not @is_free()

  // Its answers are awaited under those same numbers.
  claim @session.numbers
    == if result { ledger.entries(batch).map(entry => entry.number) } else { old @session.numbers }
  proved require ledger.can_hand_over(batch)

  // Asking takes time, and only a fresh worker's fall can get an entry blamed. So no other is
  // asked.
  if @session.is_fresh() and not @can_read_input(processes) {
    @give_up(edit processes, :closed_input)
    return false
  }

  entries = List.filled_by(batch.count, i => ledger.entry(batch.first + i))
  match processes.send(@id, session.request(entries, probe)) {
    :queued => {
      @session.begin(batch, entries.map(entry => entry.number))
      @silence = none
      return true
    }
    // It has answered its last request before all of that was sent.
    :full => @give_up(edit processes, :babbled(:out_of_turn))
    :closed => @give_up(edit processes, :closed_input)
  }

  false
}

// Whether the tagger is still running, with its input open.
fn Worker.can_read_input(self, processes: Children<WorkerId>) -> Bool {
  child = processes.child(@id) else return false

  // A helper may have the input of a tagger that has exited.
  not tagger.has_closed_input(child) and not tagger.has_exited(child)
}

fn Worker.has_exited(self, processes: Children<WorkerId>) -> Bool {
  processes.child(@id) is some(child) and tagger.has_exited(child)
}

// The worker stays in the pool until its process has ended, since its last words may still be on
// their way. Its entries are dealt with then.
pub fn Worker.give_up(edit self, edit processes: Children<WorkerId>, fault: Fault) {
  first_fault = match @standing {
    :trusted => fault
    :left_to_end(earlier) => earlier
    :killed(_) => return
  }

  // Helpers that are too big don't get the rest of their time.
  if fault is not :too_big(_) and @has_exited(processes) {
    @standing = :left_to_end(first_fault)
  } else {
    @standing = :killed(first_fault)
    processes.stop(@id)
  }
}

// Returns none if the worker is at fault, whether for this output or already.
pub fn Worker.hear_output(edit self, edit processes: Children<WorkerId>, chunk: [u8]) -> Heard? {
  claim if result is some(:answers(batch, answers)) {
    old @session.batch == batch
      and @session.batch is none
      and answers.size == batch.count
      and every answer in answers { answer.size <= @session.max_line_bytes }
  } else {
    @session.batch == old @session.batch
  }

  // Output that the session accepts is passed on, and isn't held against the worker.
  claim (result is none) == (old @standing is not :trusted or Session.hear_output failed _)
  claim result is none or @standing is :trusted

  if @standing is not :trusted { return none }
  heard = @session.hear_output(chunk) catch babble {
    @give_up(edit processes, :babbled(babble))
    return none
  }

  if heard is not :part_of_a_line { @silence = none }
  heard
}

pub fn Worker.hear_error(edit self, chunk: [u8]) { @session.hear_error(chunk) }

// Counts the time that the pool has listened since its last look, and gives up on the worker if it
// has had its time.
pub fn Worker.count_silence(
  edit self,
  edit processes: Children<WorkerId>,
  timeouts: Timeouts,
  listened: Duration,
) {
  silence = if @silence is some(so_far) { so_far + listened } else { 0s }
  @silence = silence
  limit = @patience(timeouts)
  if silence >= limit { @give_up(edit processes, :hung(limit)) }
}

// How long the worker may go without finishing a line that it owes. Nothing else counts as a sign
// of life, since a worker that's stuck in a loop may write plenty.
fn Worker.patience(self, timeouts: Timeouts) -> Duration {
  if @session.is_idle() { return forever }
  if @session.is_fresh() { timeouts.start } else { timeouts.entry }
}

// Says why the worker went down, once its process has ended with this status.
pub fn Worker.complaint(edit self, status: exec.ExitStatus) -> Complaint {
  claim result.text_bytes() <= max_complaint_bytes
  claim result.last_words == @session.last_words.excerpt(last_words.max_bytes)

  @session.give_up_on_line()

  Complaint {
    reason: describe_end(@standing, status).first_bytes(max_reason_bytes),
    last_words: @session.last_words.excerpt(last_words.max_bytes),
  }
}

// Silence or a closed input is no fault in a tagger that had already exited.
fn describe_end(standing: Standing, status: exec.ExitStatus) -> Text {
  match standing {
    :killed(fault) => describe_fault(fault)
    :left_to_end(:babbled(babble)) => describe_fault(:babbled(babble))
    :left_to_end(_) | :trusted => describe_exit(status)
  }
}

table describe_fault(fault: Fault) -> Text {
  :babbled(:out_of_turn) => "wrote something other than the next answer"
  :babbled(:too_long)    => "wrote too long a line"
  :closed_input          => "closed its input"
  :hung(limit)           => "gave no answer for {limit}"
  :too_big(limit_mib)    => "used more than {limit_mib} MiB of memory"
}

fn describe_exit(status: exec.ExitStatus) -> Text {
  match status {
    :exited(code) => "exited with code {code}"
    :killed(number) => "was killed by {signal_name(number)}"
    :not_runnable => "isn't a program"
    :failed(cause) => "couldn't be run: {cause}"
    :needs_terminal => "tried to use the terminal"
    :timed_out | :too_large | :canceled => "was stopped"
  }
}

fn signal_name(number: Int) -> Text {
  signal = unix.SignalKind.of_number(number) else return "signal {number}"
  "SIG{signal.name.upper_ascii()}"
}

expect describe_end(:killed(:hung(1s)), :killed(9)) == "gave no answer for 1s"
expect describe_end(:left_to_end(:hung(1s)), :exited(7)) == "exited with code 7"
expect describe_end(:left_to_end(:babbled(:too_long)), :exited(7)) == "wrote too long a line"
expect describe_exit(:killed(11)) == "was killed by SIGSEGV"
expect describe_exit(:killed(32)) == "was killed by signal 32"
