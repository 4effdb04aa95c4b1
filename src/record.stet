// The file that --resume names, which says how far the runs have got.
//
// It's written in place, so that it keeps its lock and needs no more room on a full disk. It fits
// in one sector, so a power cut leaves either the old record or the new one.
import bytes { Bytes }
import io
import xxh
import ./unfit { Unfit }

pub data Progress {
  // This is the fingerprint of the done entries.
  fingerprint: u64,
  output: DoneLines,
  rejects: DoneLines,
  // Whether the run ended in order, and so left nothing after the done lines.
  is_final: Bool,
}

// The lines that a result file begins with.
pub data DoneLines { name_checksum: u64, count: Size, size: Size, checksum: u64 }

pub Progress is Bytes { is_saved = true }

pub fn Progress.count(self) -> Size { @output.count + @rejects.count }

// A record is this heading, a Progress, zeros to fill it out, and then a checksum of all those.
const heading = "tagpool record\n"
const record_bytes = 256
const checksum_at = record_bytes - 8

fn encode(progress: Progress) -> List<u8> {
  claim result.size == record_bytes

  var contents = concat([heading, bytes.encode(progress)])
  contents.grow_by(checksum_at - contents.size, 0)
  contents.put_le64(xxh.xxh64(contents))
  contents
}

fn decode(contents: [u8]) -> Progress? {
  var at = heading.size
  progress = try bytes.try_decode_at<Progress>(contents, edit at)
  if encode(progress) == contents { progress } else { none }
}

pub type Record { file: io.File, contents: List<u8> }

// Locks the file, and creates it if it's missing. Fails with Unfit or an io.Error.
pub fn Record.open(path: Path) -> Record {
  file = io.open_to_write(path)
  file.lock(wait: 0s) catch io.Error { reason: :busy, .. } {
    fail Unfit { name: file.name, flaw: :in_use }
  }

  if file.size() > record_bytes { fail Unfit { name: file.name, flaw: :damaged } }
  contents = file.read_all(max_bytes: record_bytes)
  Record { file, contents }
}

// Returns none if the file is empty. Fails with Unfit if it's damaged.
pub fn Record.progress(self) -> Progress? {
  if @contents.is_empty() { return none }
  decode(@contents) else fail Unfit { name: @file.name, flaw: :damaged }
}

// A power cut during the first save can leave a file that has its size, but not its bytes.
pub fn Record.is_zeroed(self) -> Bool {
  @contents.size == record_bytes and @contents.all(byte => byte == 0)
}

pub fn Record.save(edit self, progress: Progress) {
  contents = encode(progress)
  {
    @file.write_at(0, contents)
    @file.sync()
  } catch e {
    @restore()
    fail e
  }

  @contents = contents
}

// Half a save would look like damage. If this fails too, it's the save's failure that's reported.
fn Record.restore(self) {
  if @contents.is_empty() {
    // This works even after a failed sync, whose new block no later sync would save.
    _ = Disk.truncate_and_reopen(@file.handle, 0)
  } else {
    @file.write_at(0, @contents) catch _ {}
  }
}
