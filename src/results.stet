// The output and the reject file. Entries reach them in the dictionary's order, so whenever a run
// stops, the two together hold the dictionary's first entries with no gap.
import io
import xxh { Xxh64 }
import ./fingerprints { empty_fingerprint, extend_fingerprint }
import ./ledger { Finished }
import ./lines
import ./record { DoneLines, Progress }
import ./unfit { Flaw, Unfit }
import ./whereabouts

pub data Paths { entries: Path, output: Path, rejects: Path }

pub fn Paths.results(self) -> [Path; 2] { [@output, @rejects] }

// A whole backlog can be released at once, and shouldn't be copied into one buffer.
const flush_bytes = 64 << 10

pub type Results {
  output: LineFile,
  rejects: LineFile,
  // These are of all the entries that have been added, and of those that have reached their file.
  added_fingerprint: u64 = empty_fingerprint,
  written_fingerprint: u64 = empty_fingerprint,
  // The number of the first entry that hasn't reached its file, for messages. Until that's known,
  // it's the line after the last one that has.
  pub readonly first_unwritten: Size = 1,
  last_added: Size = 0,
}

// A file that's written a number of whole lines at a time.
type LineFile {
  file: io.File,
  path: Path,
  name_checksum: u64,
  size: Size = 0,
  line_count: Size = 0,
  hash: Xxh64 = Xxh64.new(),
  // Whether a killed run or a failed write may have left something after those lines.
  has_leftovers: Bool = false,
  pending: List<u8> = [],
  pending_count: Size = 0,
  // All that has reached the file.
  written: ProofOnly<List<u8>> = proof_only([]),
}
  claim @size == @written.size
  claim @pending_count <= @pending.size

// What the file will hold once it's flushed.
spec fn LineFile.text(self) -> [u8] { @written + @pending }

spec fn Results.added_count(self) -> Int {
  @output.line_count + @output.pending_count + @rejects.line_count + @rejects.pending_count
}

// A reject is flushed at once, so after a call that succeeds, only answers can be pending.
pub spec fn Results.has_reached(self, count: Int) -> Bool {
  @added_count() == count and @rejects.pending.size == 0
}

// Whether this many entries are in the files, and nothing is pending.
pub spec fn Results.has_written(self, count: Int) -> Bool {
  @has_reached(count) and @output.pending.size == 0
}

// Fails with Unfit or an io.Error. Neither file is emptied until both are known to be usable.
pub fn Results.open(paths: Paths, may_overwrite: Bool) -> Results {
  claim if succeeds { result.has_written(0) }

  output = open_locked(paths.output, [paths.entries], may_overwrite)
  rejects = open_locked(paths.rejects, [paths.entries, paths.output], may_overwrite)
  Results {
    output: LineFile.emptied(output, paths.output),
    rejects: LineFile.emptied(rejects, paths.rejects),
  }
}

// Fails as `open` would for a file that exists, but doesn't change it.
pub fn check_can_open(path: Path) { _ = open_locked(path, [], may_overwrite: false) }

// Opens the files of an earlier run, to add to them. Fails with Unfit or an io.Error.
pub fn Results.reopen(paths: Paths, progress: Progress) -> Results {
  claim if succeeds { result.has_written(progress.count()) }
  claim if succeeds {
    result.progress(has_ended: progress.is_final)
      == Progress { ..progress, has_begun_writing: false }
  }

  claim never uses files except [files.read, io.open_to_write, io.File.lock]

  Results {
    output: LineFile.reopen(paths.output, progress.output, progress),
    rejects: LineFile.reopen(paths.rejects, progress.rejects, progress),
    added_fingerprint: progress.fingerprint,
    written_fingerprint: progress.fingerprint,
  }
}

// Cuts off what a killed run wrote after its done lines.
pub fn Results.drop_leftovers(edit self) {
  @output.drop_leftovers()
  @rejects.drop_leftovers()
}

fn open_locked(path: Path, others: [Path], may_overwrite: Bool) -> io.File {
  name = path.display()
  if others.any(other => io.is_same_file(path, other)) { fail Unfit { name, flaw: :same_file } }
  file = io.open_to_write(path)
  file.lock(wait: 0s) catch io.Error { reason: :busy, .. } {
    fail Unfit { name, flaw: :being_written }
  }

  if file.size() > 0 and not may_overwrite { fail Unfit { name, flaw: :would_overwrite } }
  file
}

// These count only the lines that have reached their file.
pub fn Results.tagged_count(self) -> Size { @output.line_count }
pub fn Results.rejected_count(self) -> Size { @rejects.line_count }
pub fn Results.count(self) -> Size { @tagged_count() + @rejected_count() }

// Describes what has reached the files. The recorder fills in `has_begun_writing`.
fn Results.progress(self, has_ended: Bool) -> Progress {
  Progress {
    fingerprint: @written_fingerprint,
    output: @output.done_lines(),
    rejects: @rejects.done_lines(),
    is_final: has_ended and not @output.has_leftovers and not @rejects.has_leftovers,
  }
}

// Notes the number of the entry that's to be added next.
pub fn Results.expect_next(edit self, number: Size) {
  if @first_unwritten > @last_added { @first_unwritten = number }
}

pub fn Results.add(edit self, finished: Finished) {
  // Entries come in the dictionary's order, with none skipped or repeated.
  proved require @has_reached(finished.position - 1)
  claim if succeeds { @has_reached(finished.position) }

  // Each adds its own line to the right file, and nothing to the other.
  claim if succeeds {
    match finished.outcome {
      :tagged(answer) => @output.text()
          == (old @output).text() + lines.tagged(finished.entry.number, answer)
        and identical(@rejects, old @rejects)
      :rejected(complaint) => @output.text() == (old @output).text()
        and @has_written(finished.position)
        and @rejects.text()
          == (old @rejects).text()
            + lines.rejected(finished.entry.number, finished.entry.text, complaint)
    }
  }

  match finished.outcome {
    :tagged(answer) => {
      @output.add(lines.tagged(finished.entry.number, answer))
      @note_added(finished)
      if @output.pending.size >= flush_bytes { @flush() }
    }
    :rejected(complaint) => {
      @flush()
      @rejects.add(lines.rejected(finished.entry.number, finished.entry.text, complaint))
      @note_added(finished)
      @rejects.flush()
      @note_all_written()
    }
  }
}

pub fn Results.flush(edit self) {
  proved require @rejects.pending.size == 0
  spec count = (old self).added_count()
  claim if succeeds and (old self).has_reached(count) { @has_written(count) }
  claim @output.text() == (old @output).text() and identical(@rejects, old @rejects)

  @output.flush()
  @note_all_written()
}

fn Results.note_added(edit self, finished: Finished) {
  @added_fingerprint = extend_fingerprint(@added_fingerprint, finished.position, finished.entry)
  @expect_next(finished.entry.number)
  @last_added = finished.entry.number
}

fn Results.note_all_written(edit self) {
  @written_fingerprint = @added_fingerprint
  @first_unwritten = max(@first_unwritten, @last_added + 1)
}

// Fails with Unfit (`spoiled`) or an io.Error. A flush checks only the file that it writes to.
pub fn Results.check_unspoiled(self) {
  @output.check_unspoiled()
  @rejects.check_unspoiled()
}

// Makes what has been flushed survive a power cut, after which it's safe to record. Fails with
// Unfit (`displaced`) or an io.Error.
pub fn Results.sync(self, has_ended: Bool) -> Progress {
  claim if succeeds { io.File.sync(@output.file) returned _ }
  claim if succeeds { io.File.sync(@rejects.file) returned _ }
  claim if succeeds {
    result.output.size == @output.written.size and result.rejects.size == @rejects.written.size
  }

  @output.sync()
  @rejects.sync()
  @output.check_in_place()
  @rejects.check_in_place()
  @progress(has_ended)
}

fn LineFile.emptied(take file: io.File, path: Path) -> LineFile {
  if file.size() > 0 { file.resize(0) }
  LineFile { file, path, name_checksum: name_checksum(path) }
}

fn LineFile.reopen(path: Path, done: DoneLines, progress: Progress) -> LineFile {
  claim if succeeds { result.done_lines() == done and result.pending.size == 0 }

  file = io.open_to_write(path, create: false)
  name = file.name
  file.lock(wait: 0s) catch io.Error { reason: :busy, .. } { fail Unfit { name, flaw: :in_use } }
  if name_checksum(path) != done.name_checksum { fail Unfit { name, flaw: :renamed } }

  var found = LineFile { file, path, name_checksum: done.name_checksum, line_count: done.count }
  found.read_back(done.size)
  if found.done_lines() != done { fail Unfit { name, flaw: :edited } }

  found.has_leftovers = found.file.size() > done.size
  if found.has_leftovers and not progress.has_had_result() { fail Unfit { name, flaw: :not_empty } }
  if found.has_leftovers and progress.is_final { fail Unfit { name, flaw: :added_to } }
  found
}

// The folder is left out, so that the file can be moved.
fn name_checksum(path: Path) -> u64 {
  name = path.name() else panic("a file that opens for writing has a name")
  xxh.xxh64(name.bytes)
}

fn LineFile.read_back(edit self, max_bytes: Size) {
  var reader = @file.reader(max_bytes: max_bytes)
  while reader.next() is some(piece) {
    @written = proof_only(@written + piece)
    @size += piece.size
    @hash.add(piece)
  }
}

fn LineFile.done_lines(self) -> DoneLines {
  DoneLines {
    name_checksum: @name_checksum,
    count: @line_count,
    size: @size,
    checksum: @hash.digest(),
  }
}

fn LineFile.drop_leftovers(edit self) {
  // No line is cut off once it counts as written.
  claim before io.File.resize(_, size) { size == old @written.size }

  if @has_leftovers and @file.size() > @size { @file.resize(@size) }
  @has_leftovers = false
}

fn LineFile.add(edit self, line: [u8]) {
  proved require line.size > 0

  @pending.extend(line)
  @pending_count += 1
}

fn LineFile.unfit(self, flaw: Flaw) -> Unfit { Unfit { name: @file.name, flaw } }

// A device such as /dev/null has no size to go by.
fn LineFile.check_unspoiled(self) {
  stat = @file.stat()
  if stat.kind is :file and stat.size != @size { fail @unfit(:spoiled) }
}

// A file that has no name left can't be synced.
fn LineFile.sync(self) {
  @file.sync() catch io.Error { reason: :missing, .. } { fail @unfit(:displaced) }
}

fn LineFile.check_in_place(self) {
  if not whereabouts.is_at(@file, @path) { fail @unfit(:displaced) }
}

fn LineFile.flush(edit self) {
  claim @text() == (old self).text() and (fails or @pending.size == 0)

  // Bytes count as written only once they have been, right after those before them.
  claim @written == old @written or any io.File.write_at(_, at, bytes) returned _ {
    at == old @written.size and @written == old @written + bytes
  }

  // Even a write that fails can't touch those.
  claim before io.File.write_at(_, at, _) { at == old @written.size }

  if @pending.is_empty() { return }
  @check_unspoiled()
  @file.write_at(@size, @pending) catch e {
    // A full disk may have taken half a line, which would look like a whole answer.
    @has_leftovers = true
    @drop_leftovers() catch other {
      Log.line("tagpool: {other}, so use only its first {@line_count} lines")
    }

    fail e
  }

  @written = proof_only(@written + @pending)
  @size += @pending.size
  @line_count += @pending_count
  @hash.add(@pending)
  @pending.clear()
  @pending_count = 0
}
