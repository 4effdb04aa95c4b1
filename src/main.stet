// tagpool run -i ENTRIES -o OUTPUT -r REJECTS [OPTIONS] TAGGER [ARGUMENT...]
// tagpool practice
import children { Children }
import cli
import io
import sockets
import unix
import ./dictionary { Dictionary, EntryTooLong, Format }
import ./ledger { Capacity, Ledger }
import ./pool
import ./practice
import ./record { Record }
import ./recorder { Recorder, SaveFailed }
import ./results { Results }
import ./resume
import ./session { Probe, Session }
import ./tagger { Tagger }
import ./unfit { Unfit }
import ./whereabouts
import ./worker { Timeouts, Worker }

// A tagger is started and written to only through its own Worker, which keeps the record.
claim never uses Children.send except [Worker.start, Worker.offer]
claim never uses Children.add except [Worker.start]

// An entry gets its outcome only in these two, whose claims say which.
claim never uses Ledger.tag except [pool.Pool.hear_output]
claim never uses Ledger.reject except [pool.Pool.replace_worker]

// A line is given up on only when it breaks the protocol, or when its worker has ended.
claim never uses Session.give_up_on_line except [Session.hear_output, Worker.complaint]

// The record never covers a line that hasn't been synced, as this function claims.
claim never uses Record.save except [Recorder.sync_and_save]

// These are the only places where a result file or the record is written or cut.
claim never uses io.File.write_at except [results.LineFile.flush, Record.save]
claim never uses io.File.resize except [Results.open, results.LineFile.drop_leftovers, Record.clear]

// Spreads dictionary entries across several running taggers.
type Action =
  | run(Options)  // tag a file of entries, one on each line
  | practice      // be a tagger to practice with, which misbehaves at entries such as !crash

Action is cli.Cli

data Options {
  entries: cli.File,            // the dictionary
  output: cli.File,             // where to write the answers
  rejects: cli.File,            // where to write the entries that bring the tagger down
  overwrite: Bool,              // replace the results of an earlier run
  resume: cli.File?,            // where to record how far the run has got, so that it can carry on
  comment: Prefix?,             // leave out the lines that begin with this
  workers: Count?,              // how many taggers to run (default: one for each CPU)
  batch: Count = 8,             // how many entries to give a tagger at a time
  backlog: Count = 10_000,      // how far to get ahead of the oldest unfinished entry
  timeout: Timeout = 1m,        // how long a tagger may take over one entry
  start_timeout: Timeout = 1m,  // how long a tagger may take to start
  memory: Count = 2048,         // how much memory a tagger may use, in MiB
  max_entry: Count = 16_384,    // the longest entry that the dictionary may have, in KiB
  max_answer: Count = 1024,     // the longest line that a tagger may write, in KiB
  probe: Probe = "word",        // a harmless entry, for checking that a tagger is well
  tagger: cli.Setting,
  arguments: cli.Rest,
}

Options is cli.Cli {
  entries as "-i --entries FILE"
  output as "-o --output FILE"
  rejects as "-r --rejects FILE"
  resume as "--resume FILE"
  comment as "--comment PREFIX"
  workers as "-j --workers N"
  memory as "--memory MIB"
  max_entry as "--max-entry KIB"
  max_answer as "--max-answer KIB"
  probe as "--probe ENTRY"
  tagger as "TAGGER"
  arguments as "ARGUMENT"
}

type Count = Int where 1 <= it <= 1_000_000_000
type Timeout = Duration where it > 0s
type Prefix = cli.Setting where is_prefix(it.text()), "can't be empty, or hold a CR or LF"

fn is_prefix(text: Str) -> Bool {
  not text.is_empty() and not text.has('\r') and not text.has('\n')
}

table OptionClash | message: LogLine {
  would_wipe      | "--resume can't go with --overwrite, since repeating that would wipe the results"
}

// Long entries or answers fill the backlog once they add up to this much.
const backlog_bytes = 64 << 20

// Three endings have exit code 3:
// - `stopped_early` is the orderly one. If there's a record, it covers all that was written.
// - After `unrecorded`, the record may be behind the result files, since its last save failed.
// - After `displaced`, a result file is no longer at its path, so the record can't be saved.
//
// A run that counts as killed keeps its exit code after a signal. Ending by the signal would tell
// the user that all that was written is done.
table Ending    | exit_code: u8 | is_cut_short: Bool | counts_as_killed: Bool {
  all_tagged    | 0             | false              | false
  some_rejected | 1             | false              | false
  not_started   | 2             | false              | false
  stopped_early | 3             | true               | false
  unrecorded    | 3             | true               | true
  displaced     | 3             | true               | true
}

fn Options.pool_settings(self) -> pool.Settings {
  pool.Settings {
    tagger: Tagger { program: @tagger.text(), arguments: @arguments.texts() },
    workers: @workers else Process.cpu_count(),
    batch_size: @batch,
    capacity: Capacity { entries: @backlog, bytes: backlog_bytes },
    max_line_bytes: @max_answer * 1024,
    probe: @probe,
    memory_mib: @memory,
    timeouts: Timeouts { start: @start_timeout, entry: @timeout },
  }
}

fn Options.open_files(self) -> (Dictionary, Results, Recorder?) {
  claim if succeeds { result.1.has_written(result.0.history.size) }

  paths = results.Paths {
    entries: @entries.path(),
    output: @output.path(),
    rejects: @rejects.path(),
  }

  format = Format {
    max_entry_bytes: @max_entry * 1024,
    comment_prefix: @comment?.setting().exact_bytes(),
  }

  for path in paths.results() { check_not_standard_error(path) }

  if @resume is some(file) {
    check_not_standard_error(file.path())
    if @overwrite { fail OptionClash.would_wipe }
    return resume.open(paths, file.path(), format)
  }

  dictionary = Dictionary.open(paths.entries, format)
  (dictionary, Results.open(paths, @overwrite), none)
}

fn check_not_standard_error(path: Path) {
  if whereabouts.is_standard_error(path) { fail Unfit { name: path.display(), flaw: :takes_log } }
}

fn tag_dictionary(options: Options) -> Ending {
  var (entries, files, recorder) = options.open_files() catch e {
    return match e {
      EntryTooLong(entry) => report(entry.message(), :not_started)
      dictionary.Mismatch(mismatch) => report(mismatch.message, :not_started)
      OptionClash(clash) => report(clash.message, :not_started)
      Unfit(file) => report(file.message(), :not_started)
      io.Error(error) => report("{error}", :not_started)
    }
  }

  var ending = fill_files(options.pool_settings(), entries, edit files, edit recorder)
  ending = finish_files(files, edit recorder, ending) catch e {
    return report("{e}", if recorder is none { :stopped_early } else { :unrecorded })
  }

  if ending.is_cut_short {
    Log.line(
      "tagpool: stopped early, so entries from {files.first_unwritten} on are in neither file"
    )
  }

  report("{files.tagged_count()} tagged, {files.rejected_count()} rejected", ending)
}

fn fill_files(
  settings: pool.Settings,
  take dictionary: Dictionary,
  edit files: Results,
  edit recorder: Recorder?,
) -> Ending {
  proved require files.has_written(dictionary.history.size)

  {
    if edit recorder is some(keeper) { as_cleanup(() => keeper.begin(edit files)) }
    pool.run(settings, dictionary, edit files, edit recorder)
    as_cleanup(() => files.check_unspoiled())
  } catch e {
    return match e {
      pool.Stopped(stopped) => report(stopped.message, :stopped_early)
      EntryTooLong(entry) => report(entry.message(), :stopped_early)
      Unfit(file) if file.flaw is :displaced => report(file.message(), :displaced)
      Unfit(file) => report(file.message(), :stopped_early)
      // The last save will fail too, which makes this ending `unrecorded`.
      SaveFailed(save) => report("{save.cause}", :stopped_early)
      io.Error(error) => report("{error}", :stopped_early)
    }
  }

  if files.rejected_count() == 0 { :all_tagged } else { :some_rejected }
}

// Syncs the results and saves any record, and returns how the run ends after that. Fails if the
// results can't be synced.
fn finish_files(files: Results, edit recorder: Recorder?, ending: Ending) -> Ending {
  as_cleanup(() => {
    if edit recorder is some(keeper) {
      keeper.finish(files)
    } else {
      _ = files.sync(has_ended: true)
    }
  }) catch e {
    return match e {
      // If this is what stopped the run, it has been reported.
      Unfit(_) if ending is :displaced => ending
      Unfit(file) => report(file.message(), :displaced)
      SaveFailed(save) => report("the record couldn't be saved: {save.cause}", :unrecorded)
      io.Error(error) => fail error
    }
  }

  ending
}

fn tag_until_signal(options: Options) -> Ending {
  (ending, received) = sockets.until_signal([:int, :term, :hup], 5s, () => tag_dictionary(options))

  if received is some(signal) and not ending.counts_as_killed { Signals.exit_with_signal(signal) }
  ending
}

fn report(message: LogLine, ending: Ending) -> Ending {
  Log.line("tagpool: {message}")
  ending
}

fn main() -> u8 {
  action = cli.read<Action>("tagpool") catch e { return cli.report(e) }
  match action {
    :run(options) => tag_until_signal(options).exit_code
    :practice => practice.run()
  }
}
