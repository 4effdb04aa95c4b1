// Notices when a dictionary's file changes. It's read a piece at a time all night, so someone may
// save it meanwhile, and reading on in the new text would cut, skip or repeat entries.
import io
import xxh { Xxh64 }

// The file's text when it was opened.
pub type Original {
  size: Size,
  checksum: u64,
  // How the file looked when it was last found to have that text.
  stat: io.Stat,
  // The bytes before this offset are known to have come from that text.
  checked: Int = 0,
}

// `stat` has to be from before any of the file was read.
pub fn Original.read(file: io.File, size: Size, stat: io.Stat) -> Original {
  Original { size, checksum: checksum(file, size), stat }
}

// Fails unless the bytes that have been fetched from the file are the original's. Adding to its end
// is harmless, since the reader stops at the original's size.
pub fn Original.check(edit self, file: io.File, fetched_bytes: Int) {
  if fetched_bytes == @checked { return }

  stat = file.stat()
  if stat != @stat and checksum(file, @size) != @checksum { fail file.error(:changed) }
  @stat = stat
  @checked = fetched_bytes
}

fn checksum(file: io.File, size: Size) -> u64 {
  var hash = Xxh64.new()
  file.read_with(max_bytes: size, piece => hash.add(piece))
  hash.digest()
}
