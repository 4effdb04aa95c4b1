// Keeps the record up to date with the result files, and never ahead of what's on their disks.
import io
import ./record { Progress, Record }
import ./results { Results }

pub type Recorder { record: Record, failure: io.Error? = none }

pub fn Recorder.new(take record: Record) -> Recorder { Recorder { record } }

// Records that a run is under way. If it's then killed, the next knows to drop what it left.
pub fn Recorder.begin(edit self, edit results: Results) {
  results.drop_leftovers()
  as_cleanup(() => @save(results.sync(has_ended: false)))
}

// Once a save has failed, so does every later one, and the run counts as killed.
pub fn Recorder.save(edit self, progress: Progress) {
  if @failure is some(failure) { fail failure }
  @record.save(progress) catch e {
    @failure = e
    fail e
  }
}
