// When the record is saved, what it holds, and saves that fail.
import codec
import server/scenarios { power_loss, read_file, read_file_bytes, set_disk_fault, wait, write_file }
import ../main {
  Kind, expect_files, lingering, no_model, result_texts, run_pool, run_resumably, start_pool,
  start_resumably, with_entries, written_lines,
}

fn time_run(options: Str) -> Duration {
  began = Clock.monotonic()
  expect run_pool("-j 1 --batch 1 {options}").exit_code == 0
  Clock.monotonic() - began
}

// Each of a record's two slots has these bytes, then zeros, and then this checksum.
fn record_from_hex(start: Str, checksum: Str) -> List<u8> {
  padding = "0".repeat(2 * 248 - start.size - checksum.size)
  slot = codec.from_hex("{start}{padding}{checksum}") else panic("it's hex")
  concat(["tagpool record:\n", slot, slot])
}

test "a first result isn't written unless the record can say so" with scenarios {
  with_entries([each("!slow", "!hang")], () => {
    process = start_pool("--resume night -j 1 --timeout 2s")
    wait(500ms)
    write_file("night", "")
    expect process.wait_for_exit(1m) == 3 and result_texts() == ["", ""]
  })
}

test "a power cut costs at most the last five seconds, even while an entry hangs" with scenarios {
  set_time_limit(120s)
  with_entries(List.filled(7, "!slow") + ["cat", "!hang"], () => {
    _ = start_resumably()
    wait(each(1100ms, 2500ms, 7100ms))
    old_count = written_lines("out").size
    wait(5s)
    power_loss()

    Exec.register("tagger", no_model)
    outcome = run_resumably()
    kept_count = written_lines("out").size
    expect kept_count >= old_count > 0
    expect outcome.stderr.starts_with("tagpool: resuming at entry {kept_count + 1}\n")
  })
}

test "the record doesn't wait for workers that are slow to exit" with scenarios {
  set_time_limit(120s)
  with_entries(["cat"], () => {
    Exec.register("tagger", lingering)
    _ = start_resumably()
    wait(3s)
    power_loss()
    expect run_resumably().stderr.starts_with("tagpool: resuming at entry 2\n")
  })
}

test "keeping the record hardly slows a run, even on a slow disk" with scenarios {
  set_time_limit(120s)
  with_entries(List.filled_by(60, i => if i % 10 == 0 { "!slow" } else { "cat" }), () => {
    set_disk_fault(:slow(20ms))
    recorded = time_run("--resume night")
    plain = time_run("--overwrite")
    expect recorded - plain < plain / 20
  })
}

test "a save that fails stops the run, which counts as killed" with scenarios {
  with_entries(["!slow"; 4], () => {
    process = start_resumably()
    wait(2500ms)
    set_disk_fault(:error_after(each(0, 1, 2)))
    expect process.wait_for_exit(1s) == 3

    set_disk_fault(:ok)
    expect run_resumably().exit_code == 0
    power_loss()
    expect_files(["!slow"; 4], [Kind.slow; 4])
  })
}

test "a save that fails is reported when it happens, and again at the end" with scenarios {
  with_entries(["!slow"], () => {
    process = start_resumably()
    wait(500ms)
    write_file("night", "")
    expect process.wait_for_exit(1m) == 3
    expect process.stderr() == """
      tagpool: "night": it has changed since it was read
      tagpool: the record couldn't be saved: "night": it has changed since it was read
      tagpool: stopped early, so entries from 1 on are in neither file
      tagpool: 0 tagged, 0 rejected

      """
  })
}

test "a last save that fails gives exit 3, even after a signal" with scenarios {
  with_entries(["cat", "!slow"], () => {
    process = start_resumably()
    wait(500ms)
    set_disk_fault(:error_after(each(0, 1, 2)))
    if each(false, true) { process.signal(:term) }
    expect process.wait_for_exit(5s) == 3

    set_disk_fault(:ok)
    power_loss()
    expect run_resumably().exit_code == 0 and read_file("out") == "1\tcat/NOUN\n2\t!slow/NOUN\n"
  })
}

test "a record keeps its bytes, with no result, with a first one and after resuming"
    with scenarios {
  heading = "3d854434ad36123ff47df7fe0184bb4c87ab45e4fcfa1fa9910f0639fcadd71f"
  no_rejects = "84bb4c87ab45e4fcfa1f9f0ded1201d4d4481f99e9d85137db46ef"
  with_entries([], () => {
    for (dictionary, output, fingerprint, checksum) in [
      ("", "99e9d85137db46ef000000", "", "0a7176f311e183fd"),
      ("cat\n", "2efc2b46da5e1546010b01", "00001f3b998537a51d3ab6", "62f05a92e64ff761"),
      ("cat\ndog\n", "c5441d72cbe0a3f0021600", "00001f508f5a499fc2373d", "7ec6fc731af03096"),
    ] {
      write_file("in", dictionary)
      expect run_resumably().exit_code == 0
      expect read_file_bytes("night")
        == record_from_hex("{heading}{output}{no_rejects}{fingerprint}", checksum)
    }
  })
}

test "a run from before there was --comment can be carried on" with scenarios {
  record = record_from_hex(
    "3d844434ad36f47df7fe0184bb4c87ab45e4fcfa1fa9910f0639fcadd71fa7ab"
      + "6696523d4fe8020c84bb4c87ab45e4fcfa1f9f0ded1201d4d4481f99e9d85137db46ef00001f508f5a499fc2373d",
    checksum: "7950561be61e11da",
  )
  with_entries(["cat", "dog", "#", "owl"], () => {
    write_file("night", record)
    write_file("out", "1\tcat\n2\tdog\n")
    write_file("bad", "")
    expect run_resumably("--comment #").exit_code == 0
    expect read_file("out") == "1\tcat\n2\tdog\n4\towl/NOUN\n"
  })
}
