import system { FakeDisk }
import ./ledger { Complaint }

fn disk() -> FakeDisk {
  var fake = FakeDisk.new()
  fake.files["in"] = concat(["cat\n"])
  fake.files["old"] = concat(["last night's work\n"])
  fake
}

with Fs, Disk, FileInfo, FileControl = disk()

fn open(output: Path, rejects: Path, may_overwrite: Bool = false) -> Results {
  Results.open(Paths { entries: "in", output, rejects }, may_overwrite)
}

test "a reject is written only after the answers before it" {
  var results = open("out", "bad")
  results.add(Finished { number: 1, entry: ['a'], outcome: :tagged(['A']) })
  complaint = Complaint { reason: "hung", last_words: ['!'] }
  results.add(Finished { number: 2, entry: ['b'], outcome: :rejected(complaint) })
  results.add(Finished { number: 3, entry: ['c'], outcome: :tagged(['C']) })
  expect io.read_text("out") == "1\tA\n" and io.read_text("bad") == "2\thung\t!\tb\n"
  expect results.tagged_count() == 1 and results.rejected_count() == 1

  results.flush()
  expect io.read_text("out") == "1\tA\n3\tC\n" and results.tagged_count() == 2
}

test "earlier results are replaced only on request" {
  expect open("old", "bad") fails Refusal.would_overwrite
  expect open("out", "old") fails Refusal.would_overwrite
  expect io.read_text("old") == "last night's work\n"

  _ = open("old", "bad", may_overwrite: true)
  expect io.read_text("old") == ""
}

test "no file can serve twice, and a refusal empties nothing" {
  expect open("in", "bad", may_overwrite: true) fails Refusal.same_file
  expect open("old", "in", may_overwrite: true) fails Refusal.same_file
  expect open("new", "./new") fails Refusal.same_file
  expect io.read_text("in") == "cat\n" and io.read_text("old") == "last night's work\n"
}

test "two runs can't share a file" {
  _first = open("out", "bad")
  expect open("other", "bad", may_overwrite: true) fails Refusal.in_use
}
