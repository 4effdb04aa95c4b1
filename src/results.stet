// The output and the reject file. Entries reach them in the dictionary's order, so whenever a run
// stops, the two together hold the dictionary's first entries with no gap.
import io
import ./ledger { Finished }
import ./lines

pub data Paths { entries: Path, output: Path, rejects: Path }

pub table Refusal | message: LogLine {
  same_file       | "the entries, the output and the rejects have to be three different files"
  in_use          | "another run is writing to the output or the reject file"
  would_overwrite | "the output or the reject file isn't empty (--overwrite replaces them)"
}

// A whole backlog can be released at once, and shouldn't be copied into one buffer.
const flush_bytes = 64 << 10

pub type Results { output: LineFile, rejects: LineFile }

// A file that's written a number of whole lines at a time.
type LineFile {
  file: io.File,
  size: Size = 0,
  line_count: Size = 0,
  pending: List<u8> = [],
  pending_count: Size = 0,
}

// Fails with a Refusal or an io.Error. Neither file is emptied until both are known to be usable.
pub fn Results.open(paths: Paths, may_overwrite: Bool) -> Results {
  output = open_locked(paths.output, [paths.entries], may_overwrite)
  rejects = open_locked(paths.rejects, [paths.entries, paths.output], may_overwrite)
  Results { output: LineFile.emptied(output), rejects: LineFile.emptied(rejects) }
}

fn open_locked(path: Path, others: [Path], may_overwrite: Bool) -> io.File {
  if others.any(other => io.is_same_file(path, other)) { fail Refusal.same_file }
  file = io.open_to_write(path)
  file.lock(wait: 0s) catch io.Error { reason: :busy, .. } { fail Refusal.in_use }
  if file.size() > 0 and not may_overwrite { fail Refusal.would_overwrite }
  file
}

// These two count only the lines that have reached their file.
pub fn Results.tagged_count(self) -> Size { @output.line_count }
pub fn Results.rejected_count(self) -> Size { @rejects.line_count }

pub fn Results.add(edit self, finished: Finished) {
  match finished.outcome {
    :tagged(answer) => {
      @output.add(lines.tagged(finished.number, answer))
      if @output.pending.size >= flush_bytes { @output.flush() }
    }
    :rejected(complaint) => {
      @output.flush()
      @rejects.add(lines.rejected(finished.number, finished.entry, complaint))
      @rejects.flush()
    }
  }
}

pub fn Results.flush(edit self) { @output.flush() }

// Makes what has been flushed survive a power cut.
pub fn Results.sync(self) {
  @output.file.sync()
  @rejects.file.sync()
}

fn LineFile.emptied(take file: io.File) -> LineFile {
  if file.size() > 0 { file.resize(0) }
  LineFile { file }
}

fn LineFile.add(edit self, line: [u8]) {
  @pending.extend(line)
  @pending_count += 1
}

fn LineFile.flush(edit self) {
  if @pending.is_empty() { return }
  @file.write_at(@size, @pending) catch e {
    // A full disk may have taken half a line, which would look like a whole answer.
    @file.resize(@size) catch other {
      Log.line("tagpool: {other}, so use only its first {@line_count} lines")
    }

    fail e
  }

  @size += @pending.size
  @line_count += @pending_count
  @pending.clear()
  @pending_count = 0
}
