import system { FakeDisk }
import ./dictionary { Entry }
import ./ledger { Complaint, Outcome }

fn disk() -> FakeDisk {
  var fake = FakeDisk.new()
  fake.files["in"] = concat(["cat\n"])
  fake.files["old"] = concat(["last night's work\n"])
  fake
}

with Fs, Disk, FileInfo, FileControl = disk()

fn open(output: Path, rejects: Path, may_overwrite: Bool = false) -> Results {
  Results.open(Paths { entries: "in", output, rejects }, may_overwrite)
}

test "a reject is written only after the answers before it" {
  var results = open("out", "bad")
  results.add(Finished {
    position: 1,
    entry: Entry { number: 1, text: ['a'] },
    outcome: :tagged(['A']),
  })

  complaint = Complaint { reason: "hung", last_words: ['!'] }
  results.add(Finished {
    position: 2,
    entry: Entry { number: 2, text: ['b'] },
    outcome: :rejected(complaint),
  })

  results.add(Finished {
    position: 3,
    entry: Entry { number: 3, text: ['c'] },
    outcome: :tagged(['C']),
  })

  expect io.read_text("out") == "1\tA\n" and io.read_text("bad") == "2\thung\t!\tb\n"
  expect results.tagged_count() == 1 and results.rejected_count() == 1

  results.flush()
  expect io.read_text("out") == "1\tA\n3\tC\n" and results.tagged_count() == 2
}

test "earlier results are replaced only on request" {
  expect open("old", "bad") fails Unfit { name: "old", flaw: :would_overwrite }
  expect open("out", "old") fails Unfit { name: "old", flaw: :would_overwrite }
  expect io.read_text("old") == "last night's work\n"

  _ = open("old", "bad", may_overwrite: true)
  expect io.read_text("old") == ""
}

test "no file can serve twice, and a refusal empties nothing" {
  expect open("in", "bad", may_overwrite: true) fails Unfit { name: "in", flaw: :same_file }
  expect open("old", "in", may_overwrite: true) fails Unfit { name: "in", flaw: :same_file }
  expect open("new", "./new") fails Unfit { name: "./new", flaw: :same_file }
  expect io.read_text("in") == "cat\n" and io.read_text("old") == "last night's work\n"
}

test "two runs can't share a file" {
  _first = open("out", "bad")
  expect open("other", "bad", may_overwrite: true) fails Unfit { name: "bad", flaw: :being_written }
}

fn reopen(progress: Progress, output: Path = "out", rejects: Path = "bad") -> Results {
  Results.reopen(Paths { entries: "in", output, rejects }, progress)
}

// Writes those of these one-letter entries that aren't written yet. Capitals are rejected.
fn Results.write_rest(edit self, letters: Str) {
  for at in @count()..letters.size {
    entry = Entry { number: at + 1, text: [letters[at]] }
    complaint = Complaint { reason: "hung", last_words: [] }
    outcome: Outcome = if letters[at] is 'A'..='Z' {
      :rejected(complaint)
    } else {
      :tagged(entry.text)
    }

    @add(Finished { position: at + 1, entry, outcome })
  }

  @flush()
}

fn progress_after(letters: Str, has_ended: Bool = true) -> Progress {
  var results = open("out", "bad", may_overwrite: true)
  results.write_rest(letters) catch io.Error { reason: :full, .. } {}
  results.progress(has_ended)
}

test "wherever the disk fills up, carrying on ends just as one run would" {
  letters = "abCDefGh"
  whole = progress_after(letters)
  texts = (io.read_text("out"), io.read_text("bad"))
  for room in 0..texts.0.size + texts.1.size {
    for path in ["out", "bad"] { Fs.write_file(path, "") }
    Fs.free_bytes = room
    stopped = progress_after(letters)
    expect stopped.count() < letters.size

    Fs.free_bytes = 1000
    var results = reopen(stopped)
    results.write_rest(letters)
    expect results.progress(has_ended: true) == whole
    expect (io.read_text("out"), io.read_text("bad")) == texts
  }
}

test "done lines that have been cut or edited are refused" {
  progress = progress_after("aBcD", has_ended: each(true, false))
  name = each("out", "bad")
  good = io.read("./{name}")
  for at in 0..good.size {
    var changed = copy good
    changed[at] ^= 1
    for contents in [changed, copy good[..at]] {
      Fs.write_file(name, contents)
      expect reopen(progress) fails Unfit { name, flaw: :edited }
    }
  }
}

test "text after the done lines is refused after an orderly end, and otherwise dropped" {
  progress = progress_after("aB")
  name = each("out", "bad")
  done = io.read_text("./{name}")
  Fs.write_file(name, "{done}3\t")
  expect reopen(progress) fails Unfit { name, flaw: :added_to }

  var results = reopen(Progress { ..progress, is_final: false })
  expect io.read_text("./{name}") == "{done}3\t" and not results.progress(has_ended: true).is_final
  results.drop_leftovers()
  expect io.read_text("./{name}") == done and results.progress(has_ended: true) == progress
}

test "dropping leftovers doesn't hide that the file has been cut since it was checked" {
  progress = progress_after("a", has_ended: false)
  Fs.write_file("out", "1\ta\n2\t")
  var results = reopen(progress)
  Fs.write_file("out", "")
  results.drop_leftovers()
  expect results.check_unspoiled() fails Unfit { name: "out", flaw: :spoiled }
}

test "a result file may move to another folder, but has to keep its name" {
  progress = progress_after("a")
  io.make_folders("big")
  io.rename("out", "big/out")
  expect reopen(progress) fails io.Error { path: "out", reason: :missing, .. }
  expect reopen(progress, "big/out").count() == 1

  io.rename("bad", "worse")
  expect reopen(progress, "big/out", "worse") fails Unfit { name: "worse", flaw: :renamed }
}
