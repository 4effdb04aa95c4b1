import system { FakeDisk }
import ./results { Paths }

with Fs, Disk, FileInfo, FileControl = FakeDisk.new()

const paths = Paths { entries: "in", output: "out", rejects: "bad" }

fn saved() -> Progress {
  Record.open("night").progress() else panic("a run has saved it")
}

// Leaves the files of a run that was killed as it wrote its first result.
fn kill_at_first_result() {
  var results = Results.open(paths, may_overwrite: false)
  var recorder = Recorder.new(Record.open("night"), earlier: none)
  recorder.begin(edit results)
  recorder.expect_result(results)
  Fs.write_file("out", "1\tca")
}

test "a killed run's first result is remembered until its half line has been dropped" {
  kill_at_first_result()
  earlier = saved()
  expect earlier.has_had_result() and earlier.count() == 0

  can_drop = each(true, false)
  {
    var results = Results.reopen(paths, earlier)
    var recorder = Recorder.new(Record.open("night"), earlier)
    if can_drop {
      recorder.begin(edit results)
    } else {
      Fs.failing_changes = [0]
      expect recorder.begin(edit results) fails io.Error { .. }
    }

    recorder.finish(results)
  }

  expect io.read_text("out") == if can_drop { "" } else { "1\tca" }
  expect saved().has_had_result() == not can_drop and saved().is_final == can_drop
}
