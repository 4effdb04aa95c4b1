// tagpool run -i ENTRIES -o OUTPUT -r REJECTS [OPTIONS] TAGGER [ARGUMENT...]
// tagpool practice
import children { Children }
import cli
import io
import sockets
import unix
import ./dictionary { Dictionary, EntryTooLong }
import ./ledger { Capacity, Ledger }
import ./pool
import ./practice
import ./results { Results }
import ./session { Probe, Session }
import ./tagger { Tagger }
import ./worker { Timeouts, Worker }

// A tagger is started and written to only through its own Worker, which keeps the record.
claim never uses Children.send except [Worker.start, Worker.offer]
claim never uses Children.add except [Worker.start]

// An entry gets its outcome only in these two, whose claims say which.
claim never uses Ledger.tag except [pool.Pool.hear_output]
claim never uses Ledger.reject except [pool.Pool.replace_worker]

// A line is given up on only when it breaks the protocol, or when its worker has ended.
claim never uses Session.give_up_on_line except [Session.hear_output, Worker.complaint]

// Spreads dictionary entries across several running taggers.
type Action =
  | run(Options)  // tag a file of entries, one on each line
  | practice      // be a tagger to practice with, which misbehaves at entries such as !crash

Action is cli.Cli

data Options {
  entries: cli.File,            // the dictionary
  output: cli.File,             // where to write the answers
  rejects: cli.File,            // where to write the entries that bring the tagger down
  overwrite: Bool,              // replace the results of an earlier run
  workers: Count?,              // how many taggers to run (default: one for each CPU)
  batch: Count = 8,             // how many entries to give a tagger at a time
  backlog: Count = 10_000,      // how far to get ahead of the oldest unfinished entry
  timeout: Timeout = 1m,        // how long a tagger may take over one entry
  start_timeout: Timeout = 1m,  // how long a tagger may take to start
  memory: Count = 2048,         // how much memory a tagger may use, in MiB
  max_entry: Count = 16_384,    // the longest entry that the dictionary may have, in KiB
  max_answer: Count = 1024,     // the longest line that a tagger may write, in KiB
  probe: Probe = "word",        // a harmless entry, for checking that a tagger is well
  tagger: cli.Setting,
  arguments: cli.Rest,
}

Options is cli.Cli {
  entries as "-i --entries FILE"
  output as "-o --output FILE"
  rejects as "-r --rejects FILE"
  workers as "-j --workers N"
  memory as "--memory MIB"
  max_entry as "--max-entry KIB"
  max_answer as "--max-answer KIB"
  probe as "--probe ENTRY"
  tagger as "TAGGER"
  arguments as "ARGUMENT"
}

type Count = Int where 1 <= it <= 1_000_000_000
type Timeout = Duration where it > 0s

// Long entries or answers fill the backlog once they add up to this much.
const backlog_bytes = 64 << 20

table Ending    | exit_code: u8 {
  all_tagged    | 0
  some_rejected | 1
  not_started   | 2
  stopped_early | 3
}

fn Options.pool_settings(self) -> pool.Settings {
  pool.Settings {
    tagger: Tagger { program: @tagger.text(), arguments: @arguments.texts() },
    workers: @workers else Process.cpu_count(),
    batch_size: @batch,
    capacity: Capacity { entries: @backlog, bytes: backlog_bytes },
    max_line_bytes: @max_answer * 1024,
    probe: @probe,
    memory_mib: @memory,
    timeouts: Timeouts { start: @start_timeout, entry: @timeout },
  }
}

fn tag_dictionary(options: Options) -> Ending {
  paths = results.Paths {
    entries: options.entries.path(),
    output: options.output.path(),
    rejects: options.rejects.path(),
  }

  dictionary = Dictionary.open(paths.entries, options.max_entry * 1024) catch e {
    return match e {
      EntryTooLong(entry) => report(entry.message(), :not_started)
      io.Error(error) => report("{error}", :not_started)
    }
  }

  var files = Results.open(paths, options.overwrite) catch e {
    return match e {
      results.Refusal(refusal) => report(refusal.message, :not_started)
      io.Error(error) => report("{error}", :not_started)
    }
  }

  ending = fill_files(options.pool_settings(), dictionary, edit files)
  as_cleanup(() => files.sync()) catch e { return report("{e}", :stopped_early) }

  tagged = files.tagged_count()
  rejected = files.rejected_count()
  if ending is :stopped_early {
    Log.line(
      "tagpool: stopped early, so entries from {tagged + rejected + 1} on are in neither file"
    )
  }

  report("{tagged} tagged, {rejected} rejected", ending)
}

fn fill_files(settings: pool.Settings, take dictionary: Dictionary, edit files: Results) -> Ending {
  proved require files.has_written(dictionary.skipped.size)

  {
    pool.run(settings, dictionary, edit files)
    as_cleanup(() => files.check_unspoiled())
  } catch e {
    return match e {
      pool.Stopped(stopped) => report(stopped.message, :stopped_early)
      EntryTooLong(entry) => report(entry.message(), :stopped_early)
      results.Spoiled(file) => report(
        "{file.name} was changed by another program, so don't rely on what's in it",
        :stopped_early,
      )
      io.Error(error) => report("{error}", :stopped_early)
    }
  }

  if files.rejected_count() == 0 { :all_tagged } else { :some_rejected }
}

fn tag_until_signal(options: Options) -> Ending {
  (ending, received) = sockets.until_signal([:int, :term, :hup], 5s, () => tag_dictionary(options))
  if received is some(signal) { Signals.exit_with_signal(signal) }
  ending
}

fn report(message: LogLine, ending: Ending) -> Ending {
  Log.line("tagpool: {message}")
  ending
}

fn main() -> u8 {
  action = cli.read<Action>("tagpool") catch e { return cli.report(e) }
  match action {
    :run(options) => tag_until_signal(options).exit_code
    :practice => practice.run()
  }
}
