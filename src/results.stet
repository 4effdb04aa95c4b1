// The output and the reject file. Entries reach them in the dictionary's order, so whenever a run
// stops, the two together hold the dictionary's first entries with no gap.
import io
import ./ledger { Finished }
import ./lines

pub data Paths { entries: Path, output: Path, rejects: Path }

pub table Refusal | message: LogLine {
  same_file       | "the entries, the output and the rejects have to be three different files"
  in_use          | "another run is writing to the output or the reject file"
  would_overwrite | "the output or the reject file isn't empty (--overwrite replaces them)"
}

// Another program has changed this file during the run, which the lock doesn't prevent.
pub data Spoiled { name: Text }

// A whole backlog can be released at once, and shouldn't be copied into one buffer.
const flush_bytes = 64 << 10

pub type Results { output: LineFile, rejects: LineFile }

// A file that's written a number of whole lines at a time.
type LineFile {
  file: io.File,
  size: Size = 0,
  line_count: Size = 0,
  pending: List<u8> = [],
  pending_count: Size = 0,
  // All that has reached the file.
  written: ProofOnly<List<u8>> = proof_only([]),
}
  claim @size == @written.size
  claim @pending_count <= @pending.size

// What the file will hold once it's flushed.
spec fn LineFile.text(self) -> [u8] { @written + @pending }

spec fn Results.added_count(self) -> Int {
  @output.line_count + @output.pending_count + @rejects.line_count + @rejects.pending_count
}

// A reject is flushed at once, so after a call that succeeds, only answers can be pending.
pub spec fn Results.has_reached(self, count: Int) -> Bool {
  @added_count() == count and @rejects.pending.size == 0
}

// Whether this many entries are in the files, and nothing is pending.
pub spec fn Results.has_written(self, count: Int) -> Bool {
  @has_reached(count) and @output.pending.size == 0
}

// Fails with a Refusal or an io.Error. Neither file is emptied until both are known to be usable.
pub fn Results.open(paths: Paths, may_overwrite: Bool) -> Results {
  claim if succeeds { result.has_written(0) }

  output = open_locked(paths.output, [paths.entries], may_overwrite)
  rejects = open_locked(paths.rejects, [paths.entries, paths.output], may_overwrite)
  Results { output: LineFile.emptied(output), rejects: LineFile.emptied(rejects) }
}

fn open_locked(path: Path, others: [Path], may_overwrite: Bool) -> io.File {
  if others.any(other => io.is_same_file(path, other)) { fail Refusal.same_file }
  file = io.open_to_write(path)
  file.lock(wait: 0s) catch io.Error { reason: :busy, .. } { fail Refusal.in_use }
  if file.size() > 0 and not may_overwrite { fail Refusal.would_overwrite }
  file
}

// These count only the lines that have reached their file.
pub fn Results.tagged_count(self) -> Size { @output.line_count }
pub fn Results.rejected_count(self) -> Size { @rejects.line_count }
pub fn Results.count(self) -> Size { @tagged_count() + @rejected_count() }

pub fn Results.add(edit self, finished: Finished) {
  // Entries come in the dictionary's order, with none skipped or repeated.
  proved require @has_reached(finished.number - 1)
  claim if succeeds { @has_reached(finished.number) }

  // Each adds its own line to the right file, and nothing to the other.
  claim if succeeds {
    match finished.outcome {
      :tagged(answer) => @output.text()
          == (old @output).text() + lines.tagged(finished.number, answer)
        and identical(@rejects, old @rejects)
      :rejected(complaint) => @output.text() == (old @output).text()
        and @has_written(finished.number)
        and @rejects.text()
          == (old @rejects).text() + lines.rejected(finished.number, finished.entry, complaint)
    }
  }

  match finished.outcome {
    :tagged(answer) => {
      @output.add(lines.tagged(finished.number, answer))
      if @output.pending.size >= flush_bytes { @output.flush() }
    }
    :rejected(complaint) => {
      @output.flush()
      @rejects.add(lines.rejected(finished.number, finished.entry, complaint))
      @rejects.flush()
    }
  }
}

pub fn Results.flush(edit self) {
  spec count = (old self).added_count()
  claim if succeeds and (old self).has_reached(count) { @has_written(count) }
  claim @output.text() == (old @output).text() and identical(@rejects, old @rejects)

  @output.flush()
}

// Fails with Spoiled or an io.Error. A flush checks only the file that it writes to.
pub fn Results.check_unspoiled(self) {
  @output.check_unspoiled()
  @rejects.check_unspoiled()
}

// Makes what has been flushed survive a power cut.
pub fn Results.sync(self) {
  @output.file.sync()
  @rejects.file.sync()
}

fn LineFile.emptied(take file: io.File) -> LineFile {
  if file.size() > 0 { file.resize(0) }
  LineFile { file }
}

fn LineFile.add(edit self, line: [u8]) {
  proved require line.size > 0

  @pending.extend(line)
  @pending_count += 1
}

// A device such as /dev/null has no size to go by.
fn LineFile.check_unspoiled(self) {
  stat = @file.stat()
  if stat.kind is :file and stat.size != @size { fail Spoiled { name: @file.name } }
}

fn LineFile.flush(edit self) {
  claim @text() == (old self).text() and (fails or @pending.size == 0)

  // Bytes count as written only once they have been, right after those before them.
  claim @written == old @written or any io.File.write_at(_, at, bytes) returned _ {
    at == old @written.size and @written == old @written + bytes
  }

  if @pending.is_empty() { return }
  @check_unspoiled()
  @file.write_at(@size, @pending) catch e {
    // A full disk may have taken half a line, which would look like a whole answer.
    @file.resize(@size) catch other {
      Log.line("tagpool: {other}, so use only its first {@line_count} lines")
    }

    fail e
  }

  @written = proof_only(@written + @pending)
  @size += @pending.size
  @line_count += @pending_count
  @pending.clear()
  @pending_count = 0
}
