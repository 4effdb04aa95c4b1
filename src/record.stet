// The file that --resume names, which says how far the runs have got.
//
// It's written in place, so that it keeps its lock and needs no more room on a full disk. It fits
// in one sector, which a power cut doesn't tear.
import bytes { Bytes }
import io
import xxh
import ./unfit { Unfit }
import ./whereabouts

pub data Progress {
  // This is the fingerprint of the done entries.
  fingerprint: u64,
  output: DoneLines,
  rejects: DoneLines,
  // Whether the run ended in order, and so left nothing after the done lines.
  is_final: Bool,
  // Whether the run had come to write a result, which it records before it writes its first.
  has_begun_writing: Bool = false,
}

// The lines that a result file begins with.
pub data DoneLines { name_checksum: u64, count: Size, size: Size, checksum: u64 }

pub Progress is Bytes { is_saved = true }

pub fn Progress.count(self) -> Size { @output.count + @rejects.count }

// Until then, nothing in the result files can be the run's own.
pub fn Progress.has_had_result(self) -> Bool { @has_begun_writing or @count() > 0 }

// A record is this heading, and then two slots, each of which has a mark and the progress.
const heading = "tagpool record:\n"
const record_bytes = 512
const slot_bytes = (record_bytes - heading.size) / 2
const slot_offsets = [heading.size, heading.size + slot_bytes]

// The mark tells a slot that a save didn't finish from one that has been damaged since.
const being_written: u8 = '['
const whole: u8 = '='

// The progress is filled out with zeros, and ends with its checksum.
fn encode(progress: Progress) -> List<u8> {
  claim result.size == slot_bytes - 1

  var encoded = bytes.encode(progress)
  padding = Size.of(slot_bytes - 1 - 8 - encoded.size) else panic("it's only eleven numbers")
  encoded.grow_by(padding, 0)
  encoded.put_le64(xxh.xxh64(encoded))
  encoded
}

fn decode(contents: [u8]) -> Progress? {
  if contents.size != record_bytes or not contents.starts_with(heading) { return none }

  is_sound = slot_offsets.all(offset => {
    contents[offset] == being_written
      or (contents[offset] == whole and decode_slot(contents, offset) is not none)
  })

  if not is_sound { return none }
  decode_slot(contents, slot_offsets[0]) else decode_slot(contents, slot_offsets[1])
}

fn decode_slot(contents: [u8], offset: Int) -> Progress? {
  encoded = contents[offset + 1..offset + slot_bytes]
  body = encoded[..encoded.size - 8]
  if encoded.le64(body.size) != xxh.xxh64(body) { return none }

  var at = 0
  bytes.try_decode_at<Progress>(body, edit at)
}

pub type Record { file: io.File, path: Path, contents: List<u8> }

// Locks the file, and creates it if it's missing. Fails with Unfit or an io.Error.
pub fn Record.open(path: Path) -> Record {
  file = io.open_to_write(path)
  file.lock(wait: 0s) catch io.Error { reason: :busy, .. } {
    fail Unfit { name: file.name, flaw: :in_use }
  }

  if file.size() > record_bytes { fail Unfit { name: file.name, flaw: :damaged } }
  contents = file.read_all(max_bytes: record_bytes)
  Record { file, path, contents }
}

// Returns none if the file is empty. Fails with Unfit if it's damaged.
pub fn Record.progress(self) -> Progress? {
  if @contents.is_empty() { return none }
  decode(@contents) else fail Unfit { name: @file.name, flaw: :damaged }
}

// Whether a first save could have left this, by stopping partway or in a power cut.
pub fn Record.looks_unfinished(self) -> Bool {
  if @contents.all(byte => byte == 0) { return true }
  @contents.size < record_bytes and heading.bytes.starts_with(@contents.first_items(heading.size))
}

pub fn Record.clear(edit self) {
  @file.resize(0)

  // Otherwise a power cut could mix the old bytes with those of the next save.
  @file.sync()
  @contents.clear()
}

pub fn Record.save(edit self, progress: Progress) {
  // The lock doesn't keep other programs out, and writing over their changes would leave damage.
  if @file.read_all(max_bytes: record_bytes) != @contents { fail @file.error(:changed) }

  encoded = encode(progress)
  contents = concat([heading, [whole], encoded, [whole], encoded])
  if decode(@contents) is none { @file.write_at(0, contents) } else { @replace_slots(encoded) }
  @file.sync()
  @contents = contents
  if not whereabouts.is_at(@file, @path) { fail @file.error(:changed) }
}

// This may stop at any byte, since the slot that `decode` would read is written last.
fn Record.replace_slots(self, encoded: [u8]) {
  var offsets = slot_offsets
  if decode_slot(@contents, offsets[0]) is not none { offsets.reverse() }
  for offset in offsets {
    @file.write_at(offset, concat([[being_written], encoded]))
    @file.write_at(offset, [whole])
  }
}
