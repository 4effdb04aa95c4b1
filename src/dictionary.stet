// The entries, from a file or a pipe.
import io
import tasks
import ./fingerprints { empty_fingerprint, extend_fingerprint, fingerprint_of }
import ./line_reader { LineReader }
import ./original { Original }

// An entry's number is its line in the dictionary, counting from 1.
pub data Entry { number: Size, text: List<u8> }

// A line that begins with the prefix is a comment. Any other is an entry, and has to fit the limit.
pub data Format { max_entry_bytes: Size, comment_prefix: List<u8>? = none }

pub spec fn Format.is_comment(self, line: [u8]) -> Bool {
  @comment_prefix is some(prefix) and line.starts_with(prefix)
}

// Numbers only go up, and none is left out unless there can be comments.
pub spec fn Format.can_follow(self, previous: Int, number: Int) -> Bool {
  if @comment_prefix is none { number == previous + 1 } else { number > previous }
}

pub spec fn number_before(entries: [Entry], index: Int) -> Int {
  entries.get(index - 1)?.number else 0
}

// The next entry is `late` if a pipe or a long stretch of comments has kept it from arriving in
// time. Nothing is read after one that's `too_long`.
pub type Lookahead = ready(Entry) | late | too_long(number: Size) | ended

// This entry is the first that's longer than the limit.
pub data EntryTooLong { number: Int }

pub fn EntryTooLong.message(self) -> LogLine {
  "entry {@number} is longer than --max-entry allows (only LF or CR LF ends an entry)"
}

// Why a run can't carry on with this dictionary.
pub table Mismatch | message: LogLine {
  changed          | "the dictionary has changed in the entries that are already done"
  too_short        | "the dictionary ends before the last entry that's already done"
}

pub type Dictionary {
  pub readonly format: Format,
  file: io.File,
  lines: LineReader,
  // A pipe has none, since it can't change.
  original: Original?,
  // Every entry that has been read, including those that earlier runs have done.
  pub readonly history: ProofOnly<List<Entry>> = proof_only([]),
}
  claim every entry in @history { not @format.is_comment(entry.text) }
  claim every i, entry in @history { @format.can_follow(number_before(@history, i), entry.number) }
  claim @format.can_follow(number_before(@history, @history.size), @lines.count + 1)

// Fails with EntryTooLong or an io.Error. A folder, a bad disk or a file's long entry is found
// here, before any earlier results are overwritten.
pub fn Dictionary.open(path: Path, format: Format) -> Dictionary {
  claim if succeeds { result.history.size == 0 }

  file = io.open(path)
  stat = file.stat()
  var reader = file.reader()
  if reader.size() is some(size) and size > format.max_entry_bytes {
    check_lengths(LineReader.new(file.reader(max_bytes: size)), format)
  }

  original = reader.size().map(size => Original.read(file, size, stat))
  _ = reader.fill(1)
  Dictionary { format, file, lines: LineReader.new(reader), original }
}

pub fn Dictionary.read_ahead(edit self) -> Lookahead {
  claim if succeeds and result is :ready(entry) {
    entry.text.size <= @format.max_entry_bytes and not @format.is_comment(entry.text)
  }

  claim @history
    == if succeeds and result is :ready(entry) { old @history + [entry] } else { old @history }
  claim if succeeds and result is :too_long(number) {
    @format.can_follow(number_before(@history, @history.size), number)
  }

  next = @lines.read_entry(@format) catch e {
    if tasks.is_canceled() { return :late }
    fail e
  }

  if next is :ready(entry) { @history = proof_only(@history + [entry]) }
  next
}

pub fn Dictionary.is_pipe(self) -> Bool { @original is none }

// Waits for more input, and runs `meanwhile` beside that until one of them ends. Returns whether
// it's worth reading ahead again.
pub fn Dictionary.wait_for_more(edit self, meanwhile: fn()) -> Bool {
  tasks.cancel_when_with(edit @lines, meanwhile, (edit lines) => lines.wait_for_more())
  not @lines.is_stalled
}

// Passes over the entries that earlier runs have done, which had this fingerprint. Fails with
// Mismatch, EntryTooLong or an io.Error.
pub fn Dictionary.skip_done(edit self, count: Size, fingerprint: u64) {
  proved require @history.size == 0
  claim if succeeds {
    @history.size == count and fingerprint_of(@history) == fingerprint
  }

  var found = empty_fingerprint
  for index in 0..count {
    invariant @history.size == index and found == fingerprint_of(@history)

    match @read_ahead() {
      :ready(entry) => found = extend_fingerprint(found, index + 1, entry)
      :late => fail @file.error(:canceled)
      :too_long(number) => fail EntryTooLong { number }
      :ended => fail Mismatch.too_short
    }
  }

  if found != fingerprint { fail Mismatch.changed }
}

pub fn Dictionary.find_next_number(edit self) -> Size { @lines.find_next_number(@format) }

// Fails unless all that has been read is from the text that the file had when it was opened.
pub fn Dictionary.check_unchanged(edit self) {
  if edit @original is some(original) { original.check(@file, @lines.fetched_bytes()) }
}

fn check_lengths(take lines: LineReader, format: Format) {
  loop {
    match lines.read_entry(format) {
      :ready(_) => {}
      :too_long(number) => fail EntryTooLong { number }
      :late | :ended => return
    }
  }
}
