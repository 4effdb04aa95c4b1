// The entries, from a file or a pipe. A file is read a piece at a time all night, so someone may
// save it meanwhile, and reading on in the new text would cut, skip or repeat entries.
import io
import tasks
import xxh { Xxh64 }

// The next entry is `late` if it comes from a pipe, and hasn't arrived in time. Nothing is read
// after one that's `too_long`.
pub type Lookahead = ready(List<u8>) | late | too_long | ended

// This entry is the first that's longer than the limit.
pub data EntryTooLong { number: Int }

pub fn EntryTooLong.message(self) -> LogLine {
  "entry {@number} is longer than --max-entry allows (only LF or CR LF ends an entry)"
}

// Why a run can't carry on with this dictionary.
pub table Mismatch | message: LogLine {
  changed          | "the dictionary has changed in the entries that are already done"
  too_short        | "the dictionary ends before the last entry that's already done"
}

const byte_order_mark: [u8] = [0xef, 0xbb, 0xbf]

pub type Dictionary {
  pub readonly max_entry_bytes: Size,
  file: io.File,
  reader: io.Reader,
  // A pipe has none, since it can't change.
  original: Original?,
  // The bytes before this offset are known to have come from the original.
  checked: Int = 0,
  // The entries that were passed over, since earlier runs have done them.
  pub readonly skipped: ProofOnly<List<List<u8>>> = proof_only([]),
}

// The file's text when it was opened, and how the file looked when it was last found to have that.
data Original { size: Size, checksum: u64, stat: io.Stat }

// Fails with EntryTooLong or an io.Error. A folder, a bad disk or a file's long entry is found
// here, before any earlier results are overwritten.
pub fn Dictionary.open(path: Path, max_entry_bytes: Size) -> Dictionary {
  claim if succeeds { result.skipped.size == 0 }

  file = io.open(path)
  stat = file.stat()
  var reader = file.reader()
  if reader.size() is some(size) and size > max_entry_bytes {
    check_lengths(file.reader(max_bytes: size), max_entry_bytes)
  }

  original = reader.size().map(size => Original { size, checksum: checksum(file, size), stat })
  _ = reader.fill(1)
  Dictionary { max_entry_bytes, file, reader, original }
}

pub fn Dictionary.read_ahead(edit self) -> Lookahead {
  claim if succeeds and result is :ready(entry) { entry.size <= @max_entry_bytes }

  read_entry(edit @reader, @max_entry_bytes) catch e {
    if tasks.is_canceled() { return :late }
    fail e
  }
}

// Passes over the entries that earlier runs have done, which had this fingerprint. Fails with
// Mismatch, EntryTooLong or an io.Error.
pub fn Dictionary.skip_done(edit self, count: Size, fingerprint: u64) {
  claim if succeeds {
    @skipped.size == count and fingerprint_of(@skipped) == fingerprint
  }

  var found = empty_fingerprint
  @skipped = proof_only([])
  for index in 0..count {
    invariant @skipped.size == index and found == fingerprint_of(@skipped)

    match @read_ahead() {
      :ready(entry) => {
        found = extend_fingerprint(found, entry)
        @skipped = proof_only(@skipped + [entry])
      }
      :late => fail @file.error(:canceled)
      :too_long => fail EntryTooLong { number: index + 1 }
      :ended => fail Mismatch.too_short
    }
  }

  if found != fingerprint { fail Mismatch.changed }
}

// A fingerprint is a checksum of some entries and their order, but not of their line ends.
pub const empty_fingerprint: u64 = 0

pub fn extend_fingerprint(fingerprint: u64, entry: [u8]) -> u64 { xxh.xxh64(entry, fingerprint) }

pub spec fn fingerprint_of(entries: [List<u8>]) -> u64 {
  last = entries.last() else return empty_fingerprint
  xxh.xxh64_spec(last, fingerprint_of(entries[..entries.size - 1]))
}

fn check_lengths(take reader: io.Reader, max_bytes: Size) {
  var number = 1
  loop {
    match read_entry(edit reader, max_bytes) {
      :ready(_) => number += 1
      :too_long => fail EntryTooLong { number }
      :late | :ended => return
    }
  }
}

// read_line's own limit wouldn't do. It counts the line end, so it would need room to spare, and
// would then wait forever on a pipe that stalls just past the longest length.
fn read_entry(edit reader: io.Reader, max_bytes: Size) -> Lookahead {
  if reader.position() == 0 and comes_next(edit reader, byte_order_mark) {
    reader.skip(byte_order_mark.size)
  }

  var searched = 0
  while not reader.buffered()[searched..].has('\n') {
    if least_entry_size(reader.buffered()) > max_bytes { return :too_long }
    searched = reader.buffered().size
    if reader.fill(searched + 1) == searched { break }
  }

  entry = reader.read_line() else return :ended
  if entry.size > max_bytes { :too_long } else { :ready(entry) }
}

// Whether the unread input begins with these bytes. It waits for no more than it needs to tell.
fn comes_next(edit reader: io.Reader, bytes: [u8]) -> Bool {
  while reader.buffered().size < bytes.size and bytes.starts_with(reader.buffered()) {
    size = reader.buffered().size
    if reader.fill(size + 1) == size { break }
  }

  reader.buffered().starts_with(bytes)
}

// How much of an unfinished line is sure to be entry. A last CR may begin its CR LF.
fn least_entry_size(line: [u8]) -> Size { (line.strip_suffix("\r") else line).size }

// Fails unless all that has been read is the original's. Adding to the file's end is harmless,
// since the reader stops at the original's size.
pub fn Dictionary.check_unchanged(edit self) {
  edit original = @original else return
  fetched = @reader.position() + @reader.buffered().size
  if fetched == @checked { return }

  stat = @file.stat()
  if stat != original.stat and checksum(@file, original.size) != original.checksum {
    fail @file.error(:changed)
  }

  original.stat = stat
  @checked = fetched
}

fn checksum(file: io.File, size: Size) -> u64 {
  var hash = Xxh64.new()
  file.read_with(max_bytes: size, piece => hash.add(piece))
  hash.digest()
}
