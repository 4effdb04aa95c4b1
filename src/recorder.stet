// Keeps the record up to date with the result files, and never ahead of what's on their disks.
import io
import ./record { Progress, Record }
import ./results { Results }

// A kill may cost five seconds of work, which leaves three for a save on a slow disk.
const interval = 2s

pub type Recorder {
  record: Record,
  saved_count: Size = 0,
  next_save: MonotonicTime,
  failure: io.Error? = none,
}

pub fn Recorder.new(take record: Record) -> Recorder {
  Recorder { record, next_save: Clock.monotonic() }
}

// Records that a run is under way.
pub fn Recorder.begin(edit self, edit results: Results) {
  claim before Record.save(_, saved) { last Results.sync returned synced and saved == synced }

  results.drop_leftovers()
  progress = results.sync(has_ended: false)

  // An earlier run's first save may have failed, and writing over that wouldn't make it last.
  if progress.count() == 0 { @record.clear() }
  @save(progress)
}

// The pool calls this before it adds each result. If it's then killed, the next run knows that what
// it finds past the done lines may be this one's, and drops that.
pub fn Recorder.expect_result(edit self, edit results: Results) {
  if @saved_count > 0 or results.has_begun_writing { return }
  results.begin_writing()
  @catch_up(results)

  // Until an entry is done, the record would pass for any dictionary's.
  @next_save = Clock.monotonic()
}

// The pool calls this at least once a tick, whatever it's waiting for.
pub fn Recorder.save_if_due(edit self, results: Results) {
  if results.count() > @saved_count and Clock.monotonic() >= @next_save {
    as_cleanup(() => @catch_up(results))
  }
}

fn Recorder.catch_up(edit self, results: Results) {
  claim before Record.save(_, saved) { last Results.sync returned synced and saved == synced }

  @save(results.sync(has_ended: false))
}

// Once a save has failed, so does every later one, and the run counts as killed.
pub fn Recorder.save(edit self, progress: Progress) {
  if @failure is some(failure) { fail failure }
  @record.save(progress) catch e {
    @failure = e
    fail e
  }

  @saved_count = progress.count()
  @next_save = Clock.monotonic() + interval
}
