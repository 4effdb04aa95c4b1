// The entries, from a file or a pipe. A file is read a piece at a time all night, so someone may
// save it meanwhile, and reading on in the new text would cut, skip or repeat entries.
import io
import tasks
import xxh { Xxh64 }

// The next entry is `late` if it comes from a pipe, and hasn't arrived in time.
pub type Lookahead = ready(List<u8>) | late | ended

pub type Dictionary {
  pub readonly max_entry_bytes: Size,
  file: io.File,
  reader: io.Reader,
  // A pipe has none, since it can't change.
  original: Original?,
  // The bytes before this offset are known to have come from the original.
  checked: Int = 0,
}

// The file's text when it was opened, and how the file looked when it was last found to have that.
data Original { size: Size, checksum: u64, stat: io.Stat }

// Reading the first byte finds a folder or a bad disk before any earlier results are overwritten.
pub fn Dictionary.open(path: Path, max_entry_bytes: Size) -> Dictionary {
  file = io.open(path)
  stat = file.stat()
  var reader = file.reader()
  original = reader.size().map(size => Original { size, checksum: checksum(file, size), stat })
  _ = reader.fill(1)
  Dictionary { max_entry_bytes, file, reader, original }
}

pub fn Dictionary.read_ahead(edit self) -> Lookahead {
  claim if succeeds and result is :ready(entry) { entry.size <= @max_entry_bytes }

  line = @reader.read_line() catch e {
    if tasks.is_canceled() { return :late }
    fail e
  }

  if take line is some(entry) { :ready(entry) } else { :ended }
}

// Fails unless all that has been read is the original's. Adding to the file's end is harmless,
// since the reader stops at the original's size.
pub fn Dictionary.check_unchanged(edit self) {
  edit original = @original else return
  fetched = @reader.position() + @reader.buffered().size
  if fetched == @checked { return }

  stat = @file.stat()
  if stat != original.stat and checksum(@file, original.size) != original.checksum {
    fail @file.error(:changed)
  }

  original.stat = stat
  @checked = fetched
}

fn checksum(file: io.File, size: Size) -> u64 {
  var hash = Xxh64.new()
  file.read_with(max_bytes: size, piece => hash.add(piece))
  hash.digest()
}
