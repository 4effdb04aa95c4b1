// What other programs do to a run's result files and its record.
import file_details { make_hard_link, make_symlink }
import io
import server/scenarios { main_host, read_file, wait, write_file }
import ../main {
  Few, Kind, entries_of, expect_files, run_resumably, start_pool, start_resumably, with_entries,
}

// What another program can do to a file's name, and whether that then leads to the same file.
table Meddling      | is_harmless: Bool {
  copy_it           | true
  link_to_it        | true
  move_and_link     | true
  move_and_put_back | true
  move              | false
  remove            | false
  replace           | false
  replace_keeping   | false
  link_to_a_copy    | false
}

fn Meddling.apply(self, path: Path) {
  main_host().run_function(() => {
    text = io.read(path)
    if self is not :copy_it | :link_to_it | :remove | :replace { io.rename(path, "backup") }
    match self {
      :copy_it => io.save("backup", text)
      :link_to_it => make_hard_link(path, "backup")
      :move_and_link => make_symlink("backup", path)
      :move_and_put_back => io.rename("backup", path)
      :move => {}
      :remove => io.remove(path)
      :replace | :replace_keeping => io.save(path, text)
      :link_to_a_copy => {
        io.save("other", text)
        make_symlink("other", path)
      }
    }
  })
}

const meddled_kinds: List<Kind> = [:slow, :crash, :slow]

test "an output that's emptied during the run stops it" with scenarios {
  with_entries(["cat", "!slow"], () => {
    process = start_pool("-j 1 --batch 1")
    wait(500ms)
    write_file("out", "")
    expect process.wait_for_exit(5s) == 3 and read_file("out") == ""
  })
}

test "a run never reports success once either file has lost or gained text" with scenarios {
  with_entries(["cat", "!crash", "!slow", each("dog", "!crash")], () => {
    process = start_pool("-j 1 --batch 1")
    wait(700ms)
    path = each("out", "bad")
    text = read_file(path) else ""
    meddled = each("", text.first_bytes(3), "a note\n{text}")
    expect not text.is_empty()
    write_file(path, meddled)

    expect process.wait_for_exit(5s) == 3 and read_file(path) == meddled
    expect process.stderr().contains("\"{path}\" was changed by another program")
  })
}

test "a run succeeds only if every entry is at the paths that it was given" (
  meddling: Meddling,
  is_output: Bool,
  has_record: Bool,
  is_interrupted: Bool,
  stage: Few,
) with scenarios {
  set_time_limit(120s)
  entries = entries_of(meddled_kinds)
  with_entries(entries, () => {
    record = if has_record { "--resume night" } else { "" }
    process = start_pool("{record} -j 1 --batch 1")
    wait(450ms * stage)
    path: Path = if is_output { "out" } else { "bad" }
    meddling.apply(path)
    if is_interrupted and not meddling.is_harmless { process.signal(:term) }

    if meddling.is_harmless {
      expect process.wait_for_exit(1m) == 1

      // `read_file` follows no link, so this puts what the path leads to in its place.
      main_host().run_function(() => {
        text = io.read(path)
        io.remove(path)
        io.save(path, text)
      })

      expect_files(entries, meddled_kinds)
    } else {
      expect process.wait_for_exit(1m) == 3
      expect process.stderr().count("\"{path.display()}\" was moved, removed or replaced") == 1
    }
  })
}

test "a run whose output is replaced stops at its next save, and can be resumed" with scenarios {
  with_entries(["!slow"; 6], () => {
    process = start_resumably()
    wait(1500ms)
    each(Meddling.replace, :replace_keeping).apply("out")
    expect process.wait_for_exit(2s) == 3 and run_resumably().exit_code == 0
    expect_files(["!slow"; 6], [Kind.slow; 6])
  })
}

test "a run succeeds only if its record is at the path that it was given" with scenarios {
  with_entries(["!slow"], () => {
    process = start_resumably()
    wait(500ms)
    meddling = each(Meddling.all)
    meddling.apply("night")
    expect process.wait_for_exit(1m) == if meddling.is_harmless { 0 } else { 3 }
  })
}
