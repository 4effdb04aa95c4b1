// The event loop. It owns the workers, hands entries to the idle ones and writes what comes back.
import children { Children }
import exec
import system
import tasks
import ./dictionary { Dictionary, EntryTooLong, Lookahead, number_before }
import ./last_words { LastWords }
import ./ledger { Capacity, Finished, Ledger, Overrun }
import ./lines
import ./memory { Snapshot }
import ./recorder { Recorder }
import ./results { Results }
import ./session { Batch, Probe, Session }
import ./tagger { Tagger }
import ./worker { Timeouts, Worker, WorkerId, max_complaint_bytes }

part proofs/pool

pub data Settings {
  tagger: Tagger,
  workers: Size,
  batch_size: Size,
  capacity: Capacity,
  max_line_bytes: Size,
  probe: Probe,
  timeouts: Timeouts,
  memory_mib: Size,
} where workers > 0, batch_size > 0

// What may take the ledger past its capacity: the entry that fills it, and then a batch from each
// worker and one that's on offer, with the longest answers or complaints.
spec fn Settings.overrun(self, longest_entry: Int) -> Overrun {
  Overrun {
    longest_entry,
    entries: (@workers + 1) * @batch_size,
    bytes_each: max(@max_line_bytes, max_complaint_bytes),
  }
}

// Why a run ended before every entry was written, apart from EntryTooLong or an io.Error.
pub table Stopped | message: LogLine {
  interrupted     | "interrupted"
  no_workers      | "the tagger won't start (it has to answer each line at once, with the same number and a tab)"
}

// How long the workers have to exit once there's nothing left for them.
const time_to_exit = 5s

// How often the workers are looked over.
const tick = 100ms

// How long to wait for a pipe before going back to the workers.
const pipe_patience = 1ms

// How often to try to start a worker in one place. The pauses between add up to two minutes.
const max_starts = 8

// How much of a worker's last words to show in a line of the log.
const logged_bytes = 300

// A place in the pool that has no worker, and when to start one.
data Vacancy { failed_starts: Size, due: MonotonicTime }

fn Vacancy.new() -> Vacancy { Vacancy { failed_starts: 0, due: Clock.monotonic() } }

type Pool {
  settings: Settings,
  dictionary: Dictionary,
  // Reading one entry ahead shows when the dictionary has ended.
  next_entry: Lookahead,
  ledger: Ledger,
  processes: Children<WorkerId>,
  workers: Map<WorkerId, Worker> = Map(),
  vacancies: List<Vacancy>,
  // How many places have been left empty for good, since no worker would start there.
  abandoned: Size = 0,
  has_ever_started: Bool = false,
  last_id: WorkerId = 0,
  next_tick: MonotonicTime,
  // How long the pool has waited on its workers since it last looked them over.
  listened: Duration = 0s,
}
  claim every id, worker in @workers { worker.id == id and id <= @last_id }
  // The ledger and the workers agree on who holds what. So no entry is with two workers, and none
  // is waiting on a worker that has gone or doesn't know of it.
  claim every id, worker in @workers {
    every position: Int {
      worker.holds(position) == (@ledger.stage(position) == :with_worker(id))
    }
  }
  claim every position: Int {
    if @ledger.stage(position) is some(:with_worker(id)) { @workers.has(id) }
  }
  // A tagger counts as having started once it has been sent any entry.
  claim @has_ever_started or @ledger.unsent_count == @ledger.history.size - @ledger.released
  // No place is forgotten, so a worker that falls is replaced.
  claim @workers.size + @vacancies.size + @abandoned == @settings.workers
  // Each entry that's waiting for a fresh worker has one to itself, which is running or will be
  // started, unless that place has been abandoned.
  claim @ledger.trial_count() <= fresh_count(@workers) + @vacancies.size + @abandoned
  // The ledger's limits come from the options, and the dictionary and the workers keep within them.
  claim @ledger.capacity == @settings.capacity
    and @ledger.overrun == @settings.overrun(@dictionary.format.max_entry_bytes)
  claim if @next_entry is :ready(entry) { entry.text.size <= @dictionary.format.max_entry_bytes }
  // No comment gets into the ledger, which is where all that's sent or written comes from.
  claim every entry in @ledger.history { not @dictionary.format.is_comment(entry.text) }
  // Every entry that's read gets there, under the number that it was read with.
  claim @dictionary.history
    == if @next_entry is :ready(entry) { @ledger.history + [entry] } else { @ledger.history }
  claim if @next_entry is :too_long(number) { @can_come_next(number) }
  claim @ledger.held_count() == held_count(@workers)
    and @ledger.unsent_count <= @settings.batch_size
  claim every _, worker in @workers {
    worker.held_count() <= @settings.batch_size
      and worker.session.max_line_bytes == @settings.max_line_bytes
  }
  claim every method except [work, write_finished, release] {
    @ledger.released == old @ledger.released
  }

spec fn Pool.can_come_next(self, number: Int) -> Bool {
  @dictionary.format.can_follow(number_before(@ledger.history, @ledger.history.size), number)
}

// Tags the remaining entries, or fails with Stopped, EntryTooLong, Unfit, SaveFailed or an
// io.Error.
pub fn run(
  settings: Settings,
  take dictionary: Dictionary,
  edit results: Results,
  edit recorder: Recorder?,
) {
  proved require results.has_written(dictionary.history.size)

  ledger = Ledger.new(
    settings.capacity,
    proof_only(settings.overrun(dictionary.format.max_entry_bytes)),
    results.count(),
    dictionary.history,
  )
  next_entry = dictionary.read_ahead()
  var pool = Pool {
    settings,
    dictionary,
    next_entry,
    ledger,
    // A worker is sent one batch at a time, so nothing has to queue behind another.
    processes: Children<WorkerId>.new(max_queued_bytes: 0),
    vacancies: List.filled(settings.workers, Vacancy.new()),
    next_tick: Clock.monotonic() + tick,
  }

  pool.announce_next(edit results)
  pool.work(edit results, edit recorder) catch e {
    pool.processes.stop_all()

    // A signal also makes reads fail, which isn't worth reporting.
    if tasks.is_canceled() { fail Stopped.interrupted }
    fail e
  }

  pool.dismiss_workers(results, edit recorder)
}

fn Pool.work(edit self, edit results: Results, edit recorder: Recorder?) {
  proved require not @ledger.can_release() and results.has_written(@ledger.released)

  // A run that finishes has written as many entries as it read.
  claim if succeeds {
    @next_entry is :ended and results.has_written(@ledger.history.size)
  }

  // One that stops at a long entry has written all those before it.
  claim if fails EntryTooLong { number } {
    @next_entry is :too_long(long)
      and number == long
      and @can_come_next(number)
      and results.has_written(@ledger.history.size)
  }

  // No entry is ever stranded. The run gives up only on a tagger that won't start.
  claim if fails Stopped.no_workers { @abandoned > 0 or not @has_ever_started }

  while not @is_finished() {
    invariant not @ledger.can_release() and results.has_written(@ledger.released)

    // A tagger that exits when it's idle would use up its place's starts while a pipe is stalled.
    if @next_entry is not :late or not @ledger.is_empty() { @fill_vacancies() }
    @hand_out()
    if @is_stuck() {
      proof stuck_only_if_abandoned(self)
      fail Stopped.no_workers
    }

    @wait_until_tick()

    // The same signal may have reached the workers, so their fall now says nothing about an entry.
    if tasks.is_canceled() { fail Stopped.interrupted }
    while @processes.next() is some(event) { @handle(event) }
    if Clock.monotonic() >= @next_tick { @look_over_workers() }
    @dictionary.check_unchanged()
    as_cleanup(() => @write_finished(edit results, edit recorder))
    if edit recorder is some(keeper) { keeper.save_if_due(results) }
  }

  // The first read may have gone on through comments, into text that has been saved since.
  @dictionary.check_unchanged()
  @announce_next(edit results)
  if @next_entry is :too_long(number) { fail EntryTooLong { number } }
}

// Listens to the workers. Returns sooner if there's an event, or more of a late entry. No wait may
// be longer, since a worker can grow at any time.
fn Pool.wait_until_tick(edit self) {
  claim identical(@ledger, old @ledger)

  began = Clock.monotonic()
  has_more = tasks.limit_waits(@next_tick - began, () => {
    if @next_entry is :late { return @dictionary.wait_for_more(() => @processes.wait()) }
    @processes.wait()
    false
  })

  // Only this time counts as a worker's silence. While the pool is busy or held up, as by the
  // dictionary or a slow disk, its workers may be blocked on their pipes.
  @listened += Clock.monotonic() - began
  if has_more {
    @next_entry = tasks.limit_waits(@time_to_read(), () => @dictionary.read_ahead())
  }
}

// No worker is listened to during a read.
fn Pool.time_to_read(self) -> Duration {
  if @dictionary.is_pipe() { pipe_patience } else { @next_tick - Clock.monotonic() }
}

fn Pool.write_finished(edit self, edit results: Results, edit recorder: Recorder?) {
  proved require results.has_reached(@ledger.released)
  claim if succeeds {
    not @ledger.can_release() and results.has_written(@ledger.released)
  }

  claim before Results.add(_, added) {
    last Ledger.release returned some(released) and added == released
  }

  while @release() is some(finished) {
    invariant results.has_reached(@ledger.released)

    if edit recorder is some(keeper) { keeper.expect_result(results) }
    results.add(finished)
  }

  results.flush()
  @announce_next(edit results)
}

// Tells the results which entry they're waiting for, if it has been read.
fn Pool.announce_next(self, edit results: Results) {
  if not @ledger.is_empty() {
    return results.expect_next(@ledger.entry(@ledger.released + 1).number)
  }

  match @next_entry {
    :ready(entry) => results.expect_next(entry.number)
    :too_long(number) => results.expect_next(number)
    :late | :ended => {}
  }
}

// As a method, this gives the loop above the pool's claims at each turn.
fn Pool.release(edit self) -> Finished? { @ledger.release() }

fn Pool.is_finished(self) -> Bool { @next_entry is :ended | :too_long(_) and @ledger.is_empty() }

// Whether nothing more will happen, given that the idle workers have just been offered all there
// is. A tagger that has never started is probably a mistake in the command, so it isn't waited for.
fn Pool.is_stuck(self) -> Bool {
  @workers.all((_, worker) => worker.is_available(@processes))
    and @next_entry is not :late
    and (@vacancies.is_empty() or not @has_ever_started)
}

fn Pool.fill_vacancies(edit self) {
  now = Clock.monotonic()
  while @vacancies.find_where(vacancy => vacancy.due <= now) is some(at) { @start_worker(at) }
}

fn Pool.start_worker(edit self, vacancy_index: Size) {
  vacancy = @vacancies.swap_remove(vacancy_index)
  @last_id += 1
  @workers[@last_id] = Worker.start(
    @last_id,
    edit @processes,
    @settings.tagger,
    @settings.probe,
    @settings.max_line_bytes,
    vacancy.failed_starts,
  )
}

fn Pool.hand_out(edit self) {
  // If every worker is left idle, there was no work for any of them.
  claim if succeeds and every _, worker in @workers { worker.is_available(@processes) } {
    identical(self, old self) and every _, worker in @workers { not @has_work_for(worker) }
  }

  spec start = self
  ids = @workers.keys()
  for at, id in ids {
    invariant every other in ids { @workers.has(other) }
    invariant (any other in ids[..at] { not @workers[other].is_free() })
      or (identical(self, start) and every other in ids[..at] {
        not @workers[other].is_available(@processes) or not @has_work_for(@workers[other])
      })

    @offer_work(id)
  }
}

fn Pool.offer_work(edit self, id: WorkerId) {
  proved require @workers.has(id)
  claim @workers.has(id) and every other: Int {
    other == id or identical(@workers.get(other), (old @workers).get(other))
  }

  claim if succeeds and @workers[id].is_free() {
    identical(self, old self)
      and not (@workers[id].is_available(@processes) and @has_work_for(@workers[id]))
  }

  if not @workers[id].is_available(@processes) { return }
  batch = @next_retry(@workers[id].session.is_fresh()) else @read_batch() else return
  @offer(id, batch)
}

// A batch that the worker can't take stays where it was, so that it's not held against its entries.
fn Pool.offer(edit self, id: WorkerId, batch: Batch) {
  proved require @workers.get(id) is some(worker) and worker.is_free()
  proved require @ledger.can_hand_over(batch)

  // A trial goes only to a fresh worker, which takes nothing else while one is waiting.
  proved require (batch.attempt is :trial)
    == (@workers[id].session.is_fresh() and @ledger.trial_count() > 0)
  claim @workers.has(id) and not @workers[id].is_free() and every other: Int {
    other == id or identical(@workers.get(other), (old @workers).get(other))
  }

  if @workers[id].offer(edit @processes, batch, @ledger, @settings.probe) {
    @ledger.hand_over(batch, id)
    @has_ever_started = true
  }
}

// A fresh worker is used up by any entry, so it takes one that needs it before anything else.
fn Pool.next_retry(self, is_fresh: Bool) -> Batch? {
  trial = if is_fresh { @ledger.next_retry(:fresh_worker) } else { none }
  trial else @ledger.next_retry(:any_worker)
}

// Moves the next few entries to the ledger, unless there are none yet or the ledger is full.
fn Pool.read_batch(edit self) -> Batch? {
  proved require not @ledger.has_waiting(:any_worker)
  claim @ledger.trial_count() == (old @ledger).trial_count()
  claim identical(self, Pool {
    ..old self,
    ledger: @ledger,
    next_entry: @next_entry,
    dictionary: @dictionary,
  })

  claim if succeeds and result is some(batch) {
    batch.attempt is :first_try and @ledger.can_hand_over(batch)
  }

  claim if succeeds and result is none {
    identical(self, old self)
      and @ledger.unsent_count == 0
      and not (@next_entry is :ready(_) and @ledger.has_room())
  }

  proof leaves_room_for_a_batch(self)
  spec start = self
  tasks.limit_waits(@time_to_read(), () => {
    while @ledger.unsent_count < @settings.batch_size and @ledger.has_room() {
      // Stating this makes the proof much quicker.
      invariant @ledger.unsent_count > 0 or identical(self, start)

      :ready(entry) = @next_entry else break
      @ledger.admit(entry)
      @next_entry = :late  // If the read fails, that entry mustn't still be the next.
      @next_entry = @dictionary.read_ahead()
    }
  })

  @ledger.unsent_batch()
}

fn Pool.handle(edit self, event: children.Event<WorkerId>) {
  match event {
    :output(id, chunk) => @hear_output(id, chunk)
    :error(id, chunk) => @workers[id].hear_error(chunk)
    :exited(id, result) => @replace_worker(id, result.status)
    :writable(_) => {}
  }
}

fn Pool.hear_output(edit self, id: WorkerId, chunk: [u8]) {
  // The answers are the ones that this worker's session found in its output.
  claim before Ledger.tag(_, batch, answers) {
    last Session.hear_output(_, output) returned :answers(held, found)
      and output == chunk
      and held == batch
      and found == answers
      and (old @workers).get(id) is some(worker)
      and worker.session.batch == batch
  }

  heard = @workers[id].hear_output(edit @processes, chunk) else return
  match heard {
    :part_of_a_line | :progress => {}
    // If a tagger is too big from the start, its first entry mustn't get the blame.
    :greeting => @check_memory(id, Snapshot.read())
    :answers(batch, answers) => @ledger.tag(batch, answers)
  }
}

// Gives up on the workers that are too big or have been silent too long, and sets the next tick.
fn Pool.look_over_workers(edit self) {
  // However long measuring takes, as on a machine with thousands of processes, a whole tick is then
  // left for the work.
  claim after Snapshot.read returned _ {
    any Clock.monotonic() returned now { @next_tick == now + tick }
  }

  @check_all_memory()
  @next_tick = Clock.monotonic() + tick

  // A wait takes longer than a tick only if the pool is suspended, as by Ctrl-Z.
  listened = min(replace(edit @listened, 0s), tick)
  for id in @workers.keys() {
    @workers[id].count_silence(edit @processes, @settings.timeouts, listened)
  }
}

fn Pool.check_all_memory(edit self) {
  snapshot = Snapshot.read()
  for id in @workers.keys() { @check_memory(id, snapshot) }
}

fn Pool.check_memory(edit self, id: WorkerId, snapshot: Snapshot) {
  child = @processes.child(id) else return
  if snapshot.exceeds(Exec.pid(child), @settings.memory_mib << 20) {
    @workers[id].give_up(edit @processes, :too_big(@settings.memory_mib))
  }
}

fn Pool.replace_worker(edit self, id: WorkerId, status: exec.ExitStatus) {
  claim not @workers.has(id)

  // An entry is rejected only if it's the one entry that the fallen worker was ever sent.
  claim before Ledger.reject(_, guilt, _) {
    (old @workers).get(id) is some(worker)
      and worker.session.history == [Batch { first: guilt.position, count: 1, attempt: :trial }]
  }

  // A place is abandoned only when an eighth worker there has failed to start.
  claim @abandoned == old @abandoned
    or ((old @workers).get(id) is some(worker)
      and worker.session.is_fresh()
      and worker.failed_starts >= 7)

  var fallen = @workers.swap_remove(id) else panic("a worker ends only once")
  complaint = fallen.complaint(status)
  match fallen.session.verdict() {
    :guilty(guilt) => {
      prove @ledger.is_with_worker(guilt.position)
      number = @ledger.entry(guilt.position).number
      log("entry {number} is rejected: a fresh worker {complaint.reason}")
      @ledger.reject(guilt, complaint)
    }
    :unclear(batch, likeliest) => {
      prove @ledger.is_with_worker(likeliest)
      number = @ledger.entry(likeliest).number
      log("a worker {complaint.reason} at entry {number}, so its entries will be retried singly")
      @ledger.put_back(batch, likeliest)
    }
    :held_nothing => {
      story = with_last_words(complaint.reason, fallen.session.last_words)
      if fallen.session.is_fresh() {
        log("a worker failed to start: it {story}")
        retry = retry_start(fallen.failed_starts + 1)
        if retry is some(vacancy) { @vacancies.push(vacancy) } else { @abandoned += 1 }
        return
      }

      log("an idle worker {story}")
    }
  }

  @vacancies.push(Vacancy.new())
}

// A worker that falls before it's given an entry may be short of something that will come back,
// such as memory or a network disk. So its place is tried again, less and less often.
fn retry_start(failed_starts: Size) -> Vacancy? {
  if failed_starts >= max_starts {
    log("giving up on that worker after {max_starts} tries")
    return none
  }

  Vacancy { failed_starts, due: Clock.monotonic() + 1s * (1 << (failed_starts - 1)) }
}

fn with_last_words(reason: Str, last_words: LastWords) -> Text {
  words = lines.escape(last_words.excerpt(logged_bytes).trim())
  if words.is_empty() { reason } else { "{reason}, saying: {words}" }
}

fn log(message: Str) { Log.line("tagpool: {system.unquoted_line(message)}") }

// Closes each worker's input, which asks it to exit, and kills those that don't or that grow.
fn Pool.dismiss_workers(edit self, results: Results, edit recorder: Recorder?) {
  for id, _ in @workers {
    @processes.close(id)
    @processes.set_time_limit(id, time_to_exit)
  }

  while not @processes.is_empty() and not tasks.is_canceled() {
    @wait_until_tick()
    while @processes.next() is not none {}
    if edit recorder is some(keeper) { keeper.save_if_due(results) }

    // Every entry has been written, so workers that can't be measured needn't fail the run.
    if Clock.monotonic() >= @next_tick {
      @look_over_workers() catch _ { @processes.stop_all() }
    }
  }
}
