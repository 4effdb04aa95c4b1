// Decides when the record is saved and what it says. It's never ahead of what the result files have
// on their disks.
import io
import ./fingerprints { empty_fingerprint }
import ./record { DoneLines, Progress, Record }
import ./results { Results }

// A kill may cost five seconds of work, which leaves three for a save on a slow disk.
const interval = 2s

// The results were synced, but the record couldn't be saved.
pub data SaveFailed { cause: io.Error }

pub type Recorder {
  record: Record,
  // What the record says, or is about to say.
  pub readonly progress: Progress,
  next_save: MonotonicTime,
  // Once a save has failed, so does every later one, and the run counts as killed.
  failure: SaveFailed? = none,
}

// The point in a run at which the record is saved.
type Occasion = beginning | midway | ending

const no_lines = DoneLines { name_checksum: 0, count: 0, size: 0, checksum: 0 }

// A run that begins at the top has this until its first save.
const no_progress = Progress {
  fingerprint: empty_fingerprint,
  output: no_lines,
  rejects: no_lines,
  is_final: false,
}

// `earlier` is what the record says, if a run has saved it.
pub fn Recorder.new(take record: Record, earlier: Progress?) -> Recorder {
  Recorder { record, progress: earlier else no_progress, next_save: Clock.monotonic() }
}

// Cuts off what a killed run left, and records that this one is under way.
pub fn Recorder.begin(edit self, edit results: Results) {
  results.drop_leftovers()

  // Only now is all that the killed run had begun to write gone. Until this run has a result, any
  // text past the done lines is someone else's, and the next run mustn't drop it.
  @progress.has_begun_writing = false
  @sync_and_save(results, :beginning)
}

// The pool calls this before it adds each result. If it's then killed, the next run knows that what
// it finds past the done lines may be this one's, and drops that.
pub fn Recorder.expect_result(edit self, results: Results) {
  if @progress.has_had_result() { return }
  @progress.has_begun_writing = true
  @sync_and_save(results, :midway)

  // Until an entry is done, the record would pass for any dictionary's.
  @next_save = Clock.monotonic()
}

// The pool calls this at least once a tick, whatever it's waiting for.
pub fn Recorder.save_if_due(edit self, results: Results) {
  if results.count() > @progress.count() and Clock.monotonic() >= @next_save {
    as_cleanup(() => @sync_and_save(results, :midway))
  }
}

// Records that the run has ended in order.
pub fn Recorder.finish(edit self, results: Results) { @sync_and_save(results, :ending) }

// Fails with SaveFailed, Unfit (`displaced`) or an io.Error.
fn Recorder.sync_and_save(edit self, results: Results, occasion: Occasion) {
  // All that the record says of the entries and their lines comes from the latest sync.
  claim before Record.save(_, saved) {
    last Results.sync returned synced
      and saved == Progress { ..synced, has_begun_writing: saved.has_begun_writing }
  }

  synced = results.sync(has_ended: occasion is :ending)
  @progress = Progress { ..synced, has_begun_writing: @progress.has_begun_writing }

  // An earlier run's first save may have failed, and writing over that wouldn't make it last.
  if occasion is :beginning and synced.count() == 0 { @record.clear() }

  if @failure is some(failure) { fail failure }
  @record.save(@progress) catch cause {
    @failure = SaveFailed { cause }
    fail SaveFailed { cause }
  }

  @next_save = Clock.monotonic() + interval
}
