// The event loop. It owns the workers, hands entries to the idle ones and writes what comes back.
import children { Children }
import exec
import io
import system
import tasks
import ./ledger { Capacity, Complaint, Finished, Ledger }
import ./lines
import ./memory { Snapshot }
import ./results { Results }
import ./session { Batch, Probe, Session }
import ./tagger { Tagger }
import ./worker { Timeouts, Worker, WorkerId }

pub data Settings {
  tagger: Tagger,
  workers: Size,
  batch_size: Size,
  capacity: Capacity,
  max_line_bytes: Size,
  probe: Probe,
  timeouts: Timeouts,
  memory_mib: Size,
}

// Why a run ended before every entry was written, apart from an io.Error.
pub table Stopped | message: LogLine {
  interrupted     | "interrupted"
  no_workers      | "the tagger won't start (it has to answer each line at once, with the same number and a tab)"
}

// How long the workers have to exit once there's nothing left for them.
const time_to_exit = 5s

// How often the workers are looked over.
const tick = 100ms

// How often to try to start a worker in one place. The pauses between add up to two minutes.
const max_starts = 8

// How much of a worker's last words to show in a line of the log.
const logged_bytes = 300

// A place in the pool whose worker failed to start, and when to try again.
data Vacancy { failed_starts: Size, due: MonotonicTime }

type Pool {
  settings: Settings,
  dictionary: io.Reader,
  // Reading one entry ahead shows when the dictionary has ended.
  next_entry: List<u8>?,
  ledger: Ledger,
  processes: Children<WorkerId>,
  workers: Map<WorkerId, Worker> = Map(),
  vacancies: List<Vacancy> = [],
  has_ever_started: Bool = false,
  last_id: WorkerId = 0,
  next_tick: MonotonicTime,
}
  claim every id, worker in @workers { worker.id == id and id <= @last_id }
  // The ledger and the workers agree on who holds what. So no entry is with two workers, and none
  // is waiting on a worker that has gone or doesn't know of it.
  claim every id, worker in @workers {
    every number: Int {
      worker.holds(number) == (@ledger.stage(number) == :with_worker(id))
    }
  }
  claim every number: Int {
    if @ledger.stage(number) is some(:with_worker(id)) { @workers.has(id) }
  }

// Tags the whole dictionary, or fails with Stopped or an io.Error.
pub fn run(settings: Settings, take dictionary: io.Reader, edit results: Results) {
  next_entry = dictionary.read_line()
  var pool = Pool {
    settings,
    dictionary,
    next_entry,
    ledger: Ledger.new(settings.capacity),
    // A worker is sent one batch at a time, so nothing has to queue behind another.
    processes: Children<WorkerId>.new(max_queued_bytes: 0),
    next_tick: Clock.monotonic() + tick,
  }

  pool.work(edit results) catch e {
    pool.processes.stop_all()

    // A signal also makes reads fail, which isn't worth reporting.
    if tasks.is_canceled() { fail Stopped.interrupted }
    fail e
  }

  pool.dismiss_workers()
}

fn Pool.work(edit self, edit results: Results) {
  for _ in 0..@settings.workers { @start_worker(failed_starts: 0) }
  while not @is_finished() {
    @fill_vacancies()
    @hand_out()
    if @is_stuck() { fail Stopped.no_workers }

    tasks.limit_waits(@next_tick - Clock.monotonic(), () => @processes.wait())

    // The same signal may have reached the workers, so their fall now says nothing about an entry.
    if tasks.is_canceled() { fail Stopped.interrupted }
    while @processes.next() is some(event) { @handle(event) }
    if Clock.monotonic() >= @next_tick { @look_over_workers() }
    as_cleanup(() => @write_finished(edit results))
  }
}

fn Pool.write_finished(edit self, edit results: Results) {
  while @release() is some(finished) { results.add(finished) }
  results.flush()
}

fn Pool.release(edit self) -> Finished? { @ledger.release() }

fn Pool.is_finished(self) -> Bool { @next_entry is none and @ledger.is_empty() }

// Whether nothing more will happen, given that the idle workers have just been offered all there
// is. A tagger that has never started is probably a mistake in the command, so it isn't waited for.
fn Pool.is_stuck(self) -> Bool {
  @workers.all((_, worker) => worker.is_available(@processes))
    and (@vacancies.is_empty() or not @has_ever_started)
}

fn Pool.start_worker(edit self, failed_starts: Size) {
  @last_id += 1
  @workers[@last_id] = Worker.start(
    @last_id,
    edit @processes,
    @settings.tagger,
    @settings.probe,
    @settings.max_line_bytes,
    failed_starts,
  )
}

fn Pool.hand_out(edit self) {
  for id in @workers.keys() { @offer_work(id) }
}

// A batch that the worker can't take stays where it was, so that it's not held against its entries.
fn Pool.offer_work(edit self, id: WorkerId) {
  if not @workers[id].is_available(@processes) { return }
  batch = @next_retry(@workers[id].session.is_fresh()) else @read_batch() else return
  if @workers[id].offer(edit @processes, batch, @ledger, @settings.probe) {
    @ledger.hand_over(batch, id)
    @has_ever_started = true
  }
}

// A worker's fall leaves at most one entry that needs a fresh worker, and brings one replacement.
// Fresh workers take those entries before anything else, so there's always one for each.
fn Pool.next_retry(self, is_fresh: Bool) -> Batch? {
  trial = if is_fresh { @ledger.next_retry(:fresh_worker) } else { none }
  trial else @ledger.next_retry(:any_worker)
}

// Moves the next few entries to the ledger, unless the dictionary has ended or the ledger is full.
fn Pool.read_batch(edit self) -> Batch? {
  while @ledger.unsent_count < @settings.batch_size and @ledger.has_room() {
    @ledger.admit(@next_entry.take() else break)
    @next_entry = @dictionary.read_line()
  }

  @ledger.unsent_batch()
}

fn Pool.handle(edit self, event: children.Event<WorkerId>) {
  match event {
    :output(id, chunk) => @hear_output(id, chunk)
    :error(id, chunk) => @workers[id].hear_error(chunk)
    :exited(id, result) => @replace_worker(id, result.status)
    :writable(_) => {}
  }
}

fn Pool.hear_output(edit self, id: WorkerId, chunk: [u8]) {
  // The answers are the ones that this worker's session found in its output.
  claim before Ledger.tag(_, batch, answers) {
    last Session.hear_output(_, output) returned :answers(held, found)
      and output == chunk
      and held == batch
      and found == answers
      and (old @workers).get(id) is some(worker)
      and worker.session.batch == batch
  }

  heard = @workers[id].hear_output(edit @processes, chunk) else return
  match heard {
    :part_of_a_line | :progress => {}
    // If a tagger is too big from the start, its first entry mustn't get the blame.
    :greeting => @check_memory(id, Snapshot.read())
    :answers(batch, answers) => @ledger.tag(batch, answers)
  }
}

// Silence is counted in ticks and not by the clock. If the pool itself is held up, as by Ctrl-Z or
// a slow disk, its workers may be blocked on their pipes, and that mustn't count against them.
fn Pool.look_over_workers(edit self) {
  @next_tick = Clock.monotonic() + tick
  snapshot = Snapshot.read()
  for id in @workers.keys() {
    @check_memory(id, snapshot)
    @workers[id].count_silence(edit @processes, @settings.timeouts, tick)
  }
}

fn Pool.check_memory(edit self, id: WorkerId, snapshot: Snapshot) {
  child = @processes.child(id) else return
  if snapshot.tree_bytes(Exec.pid(child)) > @settings.memory_mib << 20 {
    @workers[id].kill(edit @processes, :too_big(@settings.memory_mib))
  }
}

fn Pool.replace_worker(edit self, id: WorkerId, status: exec.ExitStatus) {
  // An entry is rejected only if it's the one entry that the fallen worker was ever sent.
  claim before Ledger.reject(_, guilt, _) {
    (old @workers).get(id) is some(worker)
      and worker.session.history == [Batch { first: guilt.number, count: 1, is_retry: true }]
  }

  var fallen = @workers.swap_remove(id) else panic("a worker ends only once")
  complaint = fallen.complaint(status)
  match fallen.session.verdict() {
    :guilty(guilt) => {
      log("entry {guilt.number} is rejected: a fresh worker {complaint.reason}")
      @ledger.reject(guilt, complaint)
    }
    :unclear(batch, likeliest) => {
      log("a worker {complaint.reason} at entry {likeliest}, so its entries will be retried singly")
      @ledger.put_back(batch, likeliest)
    }
    :held_nothing => {
      if fallen.session.is_fresh() { return @retry_start(fallen.failed_starts + 1, complaint) }
      log("an idle worker {with_last_words(complaint)}")
    }
  }

  @start_worker(failed_starts: 0)
}

// A worker that falls before it's given an entry may be short of something that will come back,
// such as memory or a network disk. So its place is tried again, less and less often.
fn Pool.retry_start(edit self, failed_starts: Size, complaint: Complaint) {
  log("a worker failed to start: it {with_last_words(complaint)}")
  if failed_starts >= max_starts {
    return log("giving up on that worker after {max_starts} tries")
  }

  @vacancies.push(Vacancy {
    failed_starts,
    due: Clock.monotonic() + 1s * (1 << (failed_starts - 1)),
  })
}

fn Pool.fill_vacancies(edit self) {
  now = Clock.monotonic()
  for vacancy in replace(edit @vacancies, []) {
    if vacancy.due <= now { @start_worker(vacancy.failed_starts) } else { @vacancies.push(vacancy) }
  }
}

fn with_last_words(complaint: Complaint) -> Text {
  words = lines.escape(complaint.last_words.trim().last_items(logged_bytes))
  if words.is_empty() { complaint.reason } else { "{complaint.reason}, saying: {words}" }
}

fn log(message: Str) { Log.line("tagpool: {system.unquoted_line(message)}") }

// Closes each worker's input, which asks it to exit, and kills those that don't.
fn Pool.dismiss_workers(edit self) {
  for id, _ in @workers {
    @processes.close(id)
    @processes.set_time_limit(id, time_to_exit)
  }

  while not @processes.is_empty() and not tasks.is_canceled() {
    @processes.wait()
    while @processes.next() is not none {}
  }
}
