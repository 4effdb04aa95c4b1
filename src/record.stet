// The file that --resume names, which says how far the runs have got.
//
// It's written in place, so that it keeps its lock and needs no more room on a full disk. It fits
// in one sector, which a power cut doesn't tear.
import bytes { Bytes }
import io
import xxh
import ./unfit { Unfit }

pub data Progress {
  // This is the fingerprint of the done entries.
  fingerprint: u64,
  output: DoneLines,
  rejects: DoneLines,
  // Whether the run ended in order, and so left nothing after the done lines.
  is_final: Bool,
}

// The lines that a result file begins with.
pub data DoneLines { name_checksum: u64, count: Size, size: Size, checksum: u64 }

pub Progress is Bytes { is_saved = true }

pub fn Progress.count(self) -> Size { @output.count + @rejects.count }

// A record is this heading, a mark, and then two copies of the progress.
const heading = "tagpool record\n"
const copy_bytes = 248
const record_bytes = heading.size + 1 + 2 * copy_bytes

expect record_bytes <= 512

// While one copy is being written, the mark says to read the other.
table Side | mark: u8 | offset: Size {
  first    | '['      | heading.size + 1
  second   | ']'      | heading.size + 1 + copy_bytes
}

// At other times it says that both are whole, so that a change to any byte is seen as damage.
const both_whole: u8 = '='

// A copy is filled out with zeros, and ends with its checksum.
fn encode(progress: Progress) -> List<u8> {
  claim result.size == copy_bytes

  var encoded = bytes.encode(progress)
  if encoded.size > copy_bytes - 8 { panic("a progress is only ten numbers") }
  encoded.grow_by(copy_bytes - 8 - encoded.size, 0)
  encoded.put_le64(xxh.xxh64(encoded))
  encoded
}

fn decode(contents: [u8]) -> Progress? {
  if contents.size != record_bytes or not contents.starts_with(heading) { return none }
  mark = contents[heading.size]
  if mark == both_whole {
    _ = try decode_side(contents, :second)
    return decode_side(contents, :first)
  }

  decode_side(contents, try Side.all.first_where(side => side.mark == mark))
}

fn decode_side(contents: [u8], side: Side) -> Progress? {
  encoded = contents[side.offset..side.offset + copy_bytes]
  var at = 0
  progress = try bytes.try_decode_at<Progress>(encoded, edit at)
  if encode(progress) == encoded { progress } else { none }
}

pub type Record { file: io.File, contents: List<u8> }

// Locks the file, and creates it if it's missing. Fails with Unfit or an io.Error.
pub fn Record.open(path: Path) -> Record {
  file = io.open_to_write(path)
  file.lock(wait: 0s) catch io.Error { reason: :busy, .. } {
    fail Unfit { name: file.name, flaw: :in_use }
  }

  if file.size() > record_bytes { fail Unfit { name: file.name, flaw: :damaged } }
  contents = file.read_all(max_bytes: record_bytes)
  Record { file, contents }
}

// Returns none if the file is empty. Fails with Unfit if it's damaged.
pub fn Record.progress(self) -> Progress? {
  if @contents.is_empty() { return none }
  decode(@contents) else fail Unfit { name: @file.name, flaw: :damaged }
}

// Whether a first save could have left this, by stopping partway or in a power cut.
pub fn Record.looks_unfinished(self) -> Bool {
  if @contents.size == record_bytes { return @contents.all(byte => byte == 0) }
  heading.bytes.starts_with(@contents.first_items(heading.size))
}

pub fn Record.clear(edit self) {
  @file.resize(0)
  @contents.clear()
}

pub fn Record.save(edit self, progress: Progress) {
  // The lock doesn't keep other programs out, and writing over their changes would leave damage.
  if @file.read_all(max_bytes: record_bytes) != @contents { fail @file.error(:changed) }

  encoded = encode(progress)
  contents = concat([heading, [both_whole], encoded, encoded])
  if decode(@contents) is none { @file.write_at(0, contents) } else { @replace_copies(encoded) }
  @file.sync()
  @contents = contents
}

// This may stop at any byte, and still leaves the old progress or the new.
fn Record.replace_copies(self, encoded: [u8]) {
  (whole, other) = if @contents[heading.size] == Side.second.mark {
    (Side.second, Side.first)
  } else {
    (Side.first, Side.second)
  }

  @set_mark(whole.mark)
  @file.write_at(other.offset, encoded)
  @set_mark(other.mark)
  @file.write_at(whole.offset, encoded)
  @set_mark(both_whole)
}

fn Record.set_mark(self, mark: u8) { @file.write_at(heading.size, [mark]) }
