// Opens the files of a run with --resume.
import ./dictionary { Dictionary }
import ./record { Record }
import ./recorder { Recorder }
import ./results { Paths, Results }

// Returns the dictionary and the results, both at the first entry that isn't done. Fails with
// Unfit, dictionary.Mismatch, EntryTooLong, results.Refusal or an io.Error.
pub fn open(
  paths: Paths,
  record_path: Path,
  max_entry_bytes: Size,
) -> (Dictionary, Results, Recorder?) {
  claim if succeeds { result.1.has_written(result.0.skipped.size) }

  // Another run's lock is found before the dictionary is read, which would take from its pipe.
  record = Record.open(record_path)
  if record.progress() is some(progress) {
    files = Results.reopen(paths, progress)
    var dictionary = Dictionary.open(paths.entries, max_entry_bytes)
    dictionary.skip_done(progress.count(), progress.fingerprint)
    Log.line("tagpool: resuming at entry {progress.count() + 1}")
    return (dictionary, files, Recorder.new(record))
  }

  dictionary = Dictionary.open(paths.entries, max_entry_bytes)
  (dictionary, Results.open(paths, may_overwrite: false), Recorder.new(record))
}
