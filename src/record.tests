import system { FakeDisk }

with Fs, Disk, FileInfo, FileControl = FakeDisk.new()

const lines = DoneLines { name_checksum: 1, count: 2, size: 30, checksum: 4 }
const earlier = Progress { fingerprint: 5, output: lines, rejects: lines, is_final: false }
const later = Progress { ..earlier, fingerprint: 6, is_final: true }

fn save(progress: Progress) {
  var record = Record.open("night")
  record.save(progress)
}

fn saved() -> Progress? { Record.open("night").progress() }

test "a record reads back as it was last saved, and never grows" (history: List<Progress>) {
  expect saved() is none
  for progress in history {
    save(progress)
    expect saved() == progress and io.read("night").size == 512
  }
}

test "the largest numbers fit" {
  most = u64.max_value()
  largest = DoneLines { name_checksum: most, count: 1 << 56, size: 1 << 56, checksum: most }
  progress = Progress {
    fingerprint: most,
    output: largest,
    rejects: largest,
    is_final: true,
    has_begun_writing: true,
  }

  save(progress)
  expect saved() == progress
}

fn expect_damaged(contents: [u8]) {
  Fs.write_file("night", contents)
  expect saved() fails Unfit { name: "night", flaw: :damaged }
}

test "a record is damaged if any byte is changed, lost or added" {
  save(earlier)
  good = io.read("night")
  for at in 0..good.size {
    var changed = copy good
    changed[at] ^= 1
    expect_damaged(changed)
    if at > 0 { expect_damaged(good[..at]) }
  }

  expect_damaged(good + [0])
}

test "two runs can't share a record" {
  var first = Record.open("night")
  first.save(earlier)
  expect saved() fails Unfit { name: "night", flaw: :in_use }
}

test "a record can be saved again on a full disk" {
  save(earlier)
  Fs.free_bytes = 0
  save(later)
  expect saved() == later
}

test "saves that are cut short, one after another, each leave the old progress or the new" {
  save(earlier)
  for fingerprint in [u64(6), 7] {
    (before, after) = (saved(), Progress { ..earlier, fingerprint })
    {
      var record = Record.open("night")
      Fs.failing_changes = [each(0..5)]
      expect record.save(after) fails io.Error { .. }
    }

    expect saved() == before or saved() == after
  }
}

test "a failed save and then a power cut leave the old progress or the new" {
  save(earlier)
  {
    var record = Record.open("night")
    Fs.failing_changes = [each(0..5)]
    expect record.save(later) fails io.Error { .. }
  }

  Disk.restart(each(0..40))
  expect saved() == earlier or saved() == later
}

test "a first save that's cut short can be told from another kind of file" {
  expect simulate(replay: "cut_short(file_write, 1)", () => save(later)) fails io.Error { .. }
  expect Record.open("night").looks_unfinished()

  Fs.write_file("night", "tagpool is slow\n")
  expect not Record.open("night").looks_unfinished()
}

test "a failed first save and then a power cut never look like damage" {
  if each(false, true) { save(earlier) }
  {
    var record = Record.open("night")
    record.clear()
    Fs.free_bytes = each(1, 100, 300)
    expect record.save(later) fails io.Error { .. }
  }

  Disk.restart(each(0..20))
  expect Record.open("night").looks_unfinished()
}

test "a save fails if another program has changed the record" {
  var record = Record.open("night")
  record.save(earlier)
  Fs.write_file("night", each("", "a note\n"))
  expect record.save(later) fails io.Error { reason: :changed, .. }
}
