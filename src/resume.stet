// Opens the files of a run with --resume. None is created or changed until all have been checked.
import file_details { resolve_link }
import io
import ./dictionary { Dictionary, Format }
import ./fingerprints { fingerprint_of }
import ./record { Progress, Record }
import ./recorder { Recorder }
import ./results { Paths, Results }
import ./unfit { Unfit }

// Returns the dictionary and the results, both at the first entry that isn't done. Fails with
// Unfit, dictionary.Mismatch, EntryTooLong or an io.Error.
pub fn open(paths: Paths, record_path: Path, format: Format) -> (Dictionary, Results, Recorder?) {
  claim if succeeds { result.1.has_written(result.0.history.size) }

  // A run carries on only after entries that match the record.
  claim every Record.progress returned found {
    if succeeds and found is some(progress) {
      fingerprint_of(result.0.history) == progress.fingerprint
        and result.0.history.size == progress.count()
        and result.2?.progress == progress
    }
  }

  claim before Results.reopen(_, progress) {
    last Record.progress returned some(found) and found == progress
  }

  claim before Results.open(_, may_overwrite) { not may_overwrite }

  check_paths(paths, record_path)

  // Another run's lock is found before the dictionary is read, which would take from its pipe.
  existing = if io.stat(record_path) is none { none } else { Record.open(record_path) }
  saved = if existing is some(record) { saved_progress(record, paths) } else { none }
  if saved is some(progress) {
    record = take existing else panic("the progress came from a record")
    var files = Results.reopen(paths, progress)
    var dictionary = Dictionary.open(paths.entries, format)
    dictionary.skip_done(progress.count(), progress.fingerprint)
    files.expect_next(dictionary.find_next_number())
    Log.line("tagpool: resuming at entry {files.first_unwritten}")
    return (dictionary, files, Recorder.new(record, earlier: progress))
  }

  dictionary = Dictionary.open(paths.entries, format)
  check_unused(paths, has_record: existing is not none)
  record = existing else create_record(record_path)
  (dictionary, Results.open(paths, may_overwrite: false), Recorder.new(record, earlier: none))
}

fn check_paths(paths: Paths, record_path: Path) {
  for path in [record_path, paths.output, paths.rejects] {
    if io.stat(path) is some(stat) and stat.kind is not :file {
      fail Unfit { name: path.display(), flaw: :not_regular }
    }
  }

  result_paths = paths.results()
  if io.is_same_file(record_path, paths.entries)
      or result_paths.any(path => will_be_same_file(record_path, path)) {
    fail Unfit { name: record_path.display(), flaw: :serves_twice }
  }

  if result_paths.first_where(path => io.is_same_file(path, paths.entries)) is some(path) {
    fail Unfit { name: path.display(), flaw: :same_file }
  }

  if will_be_same_file(paths.output, paths.rejects) {
    fail Unfit { name: paths.rejects.display(), flaw: :same_file }
  }
}

// Neither has to exist yet. This isn't for the dictionary, since a pipe's path can't be resolved.
fn will_be_same_file(first: Path, second: Path) -> Bool {
  io.is_same_file(first, second) or io.is_within(resolve_link(first), resolve_link(second))
}

type Contents = missing | empty | not_empty

fn contents_at(path: Path) -> Contents {
  stat = io.stat(path) else return :missing
  if stat.size == 0 { :empty } else { :not_empty }
}

// Returns none if no run has got as far as saving the record. A run creates both result files
// before its first save, and writes to them only after it.
fn saved_progress(record: Record, paths: Paths) -> Progress? {
  are_empty = paths.results().all(path => contents_at(path) is :empty)
  if are_empty and record.looks_unfinished() { none } else { record.progress() }
}

// Fails unless a run can begin at the top with these result files, but creates neither. If there's
// a record, the refusal says that the text isn't from its run.
fn check_unused(paths: Paths, has_record: Bool) {
  for path in paths.results() {
    if has_record and contents_at(path) is :not_empty {
      fail Unfit { name: path.display(), flaw: :not_empty }
    }
  }

  for path in paths.results() {
    if contents_at(path) is not :missing { results.check_can_open(path) }
  }
}

fn create_record(path: Path) -> Record {
  record = Record.open(path)

  // Another run may have come and gone while this one waited for its dictionary.
  if record.progress() is not none { fail Unfit { name: path.display(), flaw: :in_use } }
  record
}
