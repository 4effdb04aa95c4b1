// The event loop. It owns the workers, hands entries to the idle ones and writes what comes back.
import children { Children }
import io
import tasks
import ./ledger { Capacity, Ledger }
import ./results { Results }
import ./session { Batch, Session }
import ./tagger { Tagger }

pub data Settings {
  tagger: Tagger,
  workers: Size,
  batch_size: Size,
  capacity: Capacity,
  max_line_bytes: Size,
  probe: Text,
}

// Why a run ended before every entry was written, apart from an io.Error.
pub table Stopped | message: LogLine {
  no_workers      | "a worker went down"
}

// How long the workers have to exit once there's nothing left for them.
const time_to_exit = 5s

type WorkerId = Int

type Pool {
  settings: Settings,
  dictionary: io.Reader,
  // Reading one entry ahead shows when the dictionary has ended.
  next_entry: List<u8>?,
  ledger: Ledger,
  processes: Children<WorkerId>,
  workers: Map<WorkerId, Session> = Map(),
  last_id: WorkerId = 0,
}

// Tags the whole dictionary, or fails with Stopped or an io.Error.
pub fn run(settings: Settings, take dictionary: io.Reader, edit results: Results) {
  next_entry = dictionary.read_line()
  var pool = Pool {
    settings,
    dictionary,
    next_entry,
    ledger: Ledger.new(settings.capacity),
    // A worker is sent one batch at a time, so nothing has to queue behind another.
    processes: Children<WorkerId>.new(max_queued_bytes: 0),
  }

  for _ in 0..settings.workers { pool.start_worker() }
  while not pool.is_finished() {
    pool.hand_out()
    pool.processes.wait()
    while pool.processes.next() is some(event) { pool.handle(event) }
    while pool.ledger.release() is some(finished) { results.add(finished) }
    results.flush()
  }

  pool.dismiss_workers()
}

fn Pool.is_finished(self) -> Bool { @next_entry is none and @ledger.is_empty() }

fn Pool.start_worker(edit self) {
  @last_id += 1
  id = @last_id
  if not @processes.add(id, @settings.tagger.start()) { panic("no id is used twice") }
  @workers[id] = Session.new(@settings.max_line_bytes)
  @send(id, session.greeting(@settings.probe))
}

fn Pool.worker(self, id: WorkerId) -> edit Session {
  @workers.get(id) else panic("a worker is kept until its last event")
}

fn Pool.send(edit self, id: WorkerId, bytes: [u8]) {
  if @processes.send(id, bytes) is not :queued { fail Stopped.no_workers }
}

fn Pool.hand_out(edit self) {
  for id in @workers.keys() {
    if not @worker(id).is_idle() { continue }
    batch = @read_batch() else continue
    @worker(id).begin(batch)
    entries = List.filled_by(batch.count, i => @ledger.entry(batch.first + i))
    @send(id, session.request(batch.first, entries, @settings.probe))
  }
}

// Moves the next few entries to the ledger, unless the dictionary has ended or the ledger is full.
fn Pool.read_batch(edit self) -> Batch? {
  first = @ledger.next_number()
  var count = 0
  while count < @settings.batch_size and @ledger.has_room() {
    @ledger.admit(@next_entry.take() else break)
    @next_entry = @dictionary.read_line()
    count += 1
  }

  if count == 0 { none } else { Batch { first, count } }
}

fn Pool.handle(edit self, event: children.Event<WorkerId>) {
  match event {
    :output(id, chunk) => @hear_output(id, chunk)
    :error(id, chunk) => @worker(id).hear_error(chunk)
    :exited(_, _) => fail Stopped.no_workers
    :writable(_) => {}
  }
}

fn Pool.hear_output(edit self, id: WorkerId, chunk: [u8]) {
  heard = @worker(id).hear_output(chunk) catch _ { fail Stopped.no_workers }
  if heard is :answers(batch, answers) {
    for i, answer in answers { @ledger.settle(batch.first + i, :tagged(answer)) }
  }
}

// Closes each worker's input, which asks it to exit, and kills those that don't.
fn Pool.dismiss_workers(edit self) {
  for id, _ in @workers {
    @processes.close(id)
    @processes.set_time_limit(id, time_to_exit)
  }

  while not @processes.is_empty() and not tasks.is_canceled() {
    @processes.wait()
    while @processes.next() is not none {}
  }
}
