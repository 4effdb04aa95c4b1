// The entries, from a file or a pipe. A file is read a piece at a time all night, so someone may
// save it meanwhile, and reading on in the new text would cut, skip or repeat entries.
import io
import tasks
import xxh { Xxh64 }

// An entry's number is its line in the dictionary, counting from 1.
pub data Entry { number: Size, text: List<u8> }

// A line that begins with the prefix is a comment. Any other is an entry, and has to fit the limit.
pub data Format { max_entry_bytes: Size, comment_prefix: List<u8>? = none }

pub spec fn Format.is_comment(self, line: [u8]) -> Bool {
  @comment_prefix is some(prefix) and line.starts_with(prefix)
}

// Numbers only go up, and none is left out unless there can be comments.
pub spec fn Format.can_follow(self, previous: Int, number: Int) -> Bool {
  if @comment_prefix is none { number == previous + 1 } else { number > previous }
}

pub spec fn number_before(entries: [Entry], index: Int) -> Int {
  entries.get(index - 1)?.number else 0
}

// The next entry is `late` if a pipe or a long stretch of comments has kept it from arriving in
// time. Nothing is read after one that's `too_long`.
pub type Lookahead = ready(Entry) | late | too_long(number: Size) | ended

// This entry is the first that's longer than the limit.
pub data EntryTooLong { number: Int }

pub fn EntryTooLong.message(self) -> LogLine {
  "entry {@number} is longer than --max-entry allows (only LF or CR LF ends an entry)"
}

// Why a run can't carry on with this dictionary.
pub table Mismatch | message: LogLine {
  changed          | "the dictionary has changed in the entries that are already done"
  too_short        | "the dictionary ends before the last entry that's already done"
}

const byte_order_mark: [u8] = [0xef, 0xbb, 0xbf]

pub type Dictionary {
  pub readonly format: Format,
  file: io.File,
  lines: LineReader,
  // A pipe has none, since it can't change.
  original: Original?,
  // The bytes before this offset are known to have come from the original.
  checked: Int = 0,
  // Every entry that has been read, including those that earlier runs have done.
  pub readonly history: ProofOnly<List<Entry>> = proof_only([]),
}
  claim every entry in @history { not @format.is_comment(entry.text) }
  claim every i, entry in @history { @format.can_follow(number_before(@history, i), entry.number) }
  claim @format.can_follow(number_before(@history, @history.size), @lines.count + 1)

type LineReader {
  input: io.Reader,
  // How many lines have been read to their end.
  count: Size = 0,
  // Whether a read was interrupted after a comment's prefix had been dropped.
  is_in_comment: Bool = false,
  has_input_ended: Bool = false,
  // How much of an unfinished entry has been searched for its end, so that it's not searched again.
  searched: Size = 0,
  // Whether the last wait for more input was given up.
  is_stalled: Bool = false,
}

// The file's text when it was opened, and how the file looked when it was last found to have that.
data Original { size: Size, checksum: u64, stat: io.Stat }

// Fails with EntryTooLong or an io.Error. A folder, a bad disk or a file's long entry is found
// here, before any earlier results are overwritten.
pub fn Dictionary.open(path: Path, format: Format) -> Dictionary {
  claim if succeeds { result.history.size == 0 }

  file = io.open(path)
  stat = file.stat()
  var reader = file.reader()
  if reader.size() is some(size) and size > format.max_entry_bytes {
    check_lengths(LineReader { input: file.reader(max_bytes: size) }, format)
  }

  original = reader.size().map(size => Original { size, checksum: checksum(file, size), stat })
  _ = reader.fill(1)
  Dictionary { format, file, lines: LineReader { input: reader }, original }
}

pub fn Dictionary.read_ahead(edit self) -> Lookahead {
  claim if succeeds and result is :ready(entry) {
    entry.text.size <= @format.max_entry_bytes and not @format.is_comment(entry.text)
  }

  claim @history
    == if succeeds and result is :ready(entry) { old @history + [entry] } else { old @history }
  claim if succeeds and result is :too_long(number) {
    @format.can_follow(number_before(@history, @history.size), number)
  }

  next = @lines.read_entry(@format) catch e {
    if tasks.is_canceled() { return :late }
    fail e
  }

  if next is :ready(entry) { @history = proof_only(@history + [entry]) }
  next
}

pub fn Dictionary.is_pipe(self) -> Bool { @original is none }

// Waits for more input, and runs `meanwhile` beside that until one of them ends. Returns whether
// it's worth reading ahead again.
pub fn Dictionary.wait_for_more(edit self, meanwhile: fn()) -> Bool {
  tasks.cancel_when_with(edit @lines, meanwhile, (edit lines) => lines.wait_for_more())
  not @lines.is_stalled
}

// Passes over the entries that earlier runs have done, which had this fingerprint. Fails with
// Mismatch, EntryTooLong or an io.Error.
pub fn Dictionary.skip_done(edit self, count: Size, fingerprint: u64) {
  proved require @history.size == 0
  claim if succeeds {
    @history.size == count and fingerprint_of(@history) == fingerprint
  }

  var found = empty_fingerprint
  for index in 0..count {
    invariant @history.size == index and found == fingerprint_of(@history)

    match @read_ahead() {
      :ready(entry) => found = extend_fingerprint(found, index + 1, entry)
      :late => fail @file.error(:canceled)
      :too_long(number) => fail EntryTooLong { number }
      :ended => fail Mismatch.too_short
    }
  }

  if found != fingerprint { fail Mismatch.changed }
}

// Waits until it knows the next entry's number. If only comments are left, that's the first one's.
pub fn Dictionary.find_next_number(edit self) -> Size {
  next_line = @lines.count + 1
  if @format.comment_prefix is none { return next_line }

  @lines.skip_to_entry(@format)
  if @lines.input.buffered().is_empty() { next_line } else { @lines.count + 1 }
}

// A fingerprint is a checksum of some entries and their numbers, but not of their line ends.
pub const empty_fingerprint: u64 = 0

// A number goes in as the count of comments above it. Without any, that changes nothing, so records
// from before there was --comment still match.
pub fn extend_fingerprint(fingerprint: u64, position: Size, entry: Entry) -> u64 {
  xxh.xxh64(entry.text, fingerprint +% u64.wrap(entry.number - position))
}

pub spec fn fingerprint_of(entries: [Entry]) -> u64 {
  last = entries.last() else return empty_fingerprint
  earlier = fingerprint_of(entries[..entries.size - 1])
  xxh.xxh64_spec(last.text, earlier +% u64.wrap(last.number - entries.size))
}

fn check_lengths(take lines: LineReader, format: Format) {
  loop {
    match lines.read_entry(format) {
      :ready(_) => {}
      :too_long(number) => fail EntryTooLong { number }
      :late | :ended => return
    }
  }
}

// read_line's own limit wouldn't do. It counts the line end, so it would need room to spare, and
// would then wait forever on a pipe that stalls just past the longest length.
fn LineReader.read_entry(edit self, format: Format) -> Lookahead {
  claim if succeeds and result is :ready(entry) { not format.is_comment(entry.text) }

  @skip_to_entry(format)
  number = @count + 1
  var end = @searched + @input.buffered()[@searched..].find_or_end('\n')
  while end == @input.buffered().size {
    invariant if format.comment_prefix is some(prefix) { @rules_out(prefix) }

    if least_entry_size(@input.buffered()) > format.max_entry_bytes { return :too_long(number) }
    @searched = end
    if not @read_more() { break }
    end += @input.buffered()[end..].find_or_end('\n')
  }

  line = @input.buffered().first_items(end + 1)
  if line.is_empty() { return :ended }
  text = copy (line.strip_suffix("\r\n") else line[..end])
  if text.size > format.max_entry_bytes { return :too_long(number) }

  @input.skip(line.size)
  @searched = 0
  @count = number
  :ready(Entry { number, text })
}

// Passes over the file's byte-order mark and any comments. A comment may have any length, so it's
// dropped as it comes.
fn LineReader.skip_to_entry(edit self, format: Format) {
  claim if succeeds and format.comment_prefix is some(prefix) { @rules_out(prefix) }

  if @input.position() == 0 and @comes_next(byte_order_mark) { @input.skip(byte_order_mark.size) }

  prefix = format.comment_prefix else return
  while @is_in_comment or @comes_next(prefix) {
    @is_in_comment = true
    while @input.fill(1) > 0 {
      if @input.buffered().find('\n') is some(end) {
        @input.skip(end + 1)
        break
      }

      @input.skip(@input.buffered().size)
    }

    @is_in_comment = false
    @count += 1
  }
}

// Whether the unread input begins with these bytes. It waits for no more than it needs to tell.
fn LineReader.comes_next(edit self, bytes: [u8]) -> Bool {
  claim if succeeds and not result { @rules_out(bytes) }

  while @input.buffered().size < bytes.size and bytes.starts_with(@input.buffered()) {
    if not @read_more() { break }
  }

  @input.buffered().starts_with(bytes)
}

// Whether the unread input can't begin with these bytes, whatever is still to come.
spec fn LineReader.rules_out(self, bytes: [u8]) -> Bool {
  not @input.buffered().starts_with(bytes)
    and (@has_input_ended or not bytes.starts_with(@input.buffered()))
}

// Returns false if there is no more.
fn LineReader.read_more(edit self) -> Bool {
  size = @input.buffered().size
  @has_input_ended = @has_input_ended or @input.fill(size + 1) == size
  not @has_input_ended
}

// Any other failure comes again at the next read.
fn LineReader.wait_for_more(edit self) {
  @is_stalled = false
  _ = @read_more() catch e {
    @is_stalled = e.reason is :busy | :canceled
    false
  }
}

// How much of an unfinished line is sure to be entry. A last CR may begin its CR LF.
fn least_entry_size(line: [u8]) -> Size { (line.strip_suffix("\r") else line).size }

// Fails unless all that has been read is the original's. Adding to the file's end is harmless,
// since the reader stops at the original's size.
pub fn Dictionary.check_unchanged(edit self) {
  edit original = @original else return
  fetched = @lines.input.position() + @lines.input.buffered().size
  if fetched == @checked { return }

  stat = @file.stat()
  if stat != original.stat and checksum(@file, original.size) != original.checksum {
    fail @file.error(:changed)
  }

  original.stat = stat
  @checked = fetched
}

fn checksum(file: io.File, size: Size) -> u64 {
  var hash = Xxh64.new()
  file.read_with(max_bytes: size, piece => hash.add(piece))
  hash.digest()
}
