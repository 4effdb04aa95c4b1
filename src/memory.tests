import system { FakeDisk }
import ./simulated_proc { Block, Helper, Machine, SimulatedProc, tagger_pid }

with Fs, Disk, FileInfo, FileControl = FakeDisk.new()

// What /proc shows for a thread that has exited, and for one that's running in a process of 1 MiB.
fn thread_status(is_running: Bool, thread_count: Int) -> List<u8> {
  state = if is_running { "S (sleeping)" } else { "Z (zombie)" }
  memory = if is_running { "RssAnon:\t 1024 kB\nRssShmem:\t 0 kB\nVmSwap:\t 0 kB\n" } else { "" }
  concat(["Name:\ttagger\nState:\t{state}\nPPid:\t10\n{memory}Threads:\t{thread_count}\n"])
}

// Measures a process whose threads are running or not. The first is its main thread.
fn measure(threads: [Bool]) -> i128 {
  Fs.files["/proc/11/status"] = thread_status(threads[0], threads.size)
  for i, is_running in threads {
    Fs.files["/proc/11/task/{11 + i}/status"] = thread_status(is_running, threads.size)
  }

  Snapshot.read().tree_bytes(11)
}

test "a process whose main thread has exited is still measured" {
  expect measure([false, true]) == 1 << 20
}

test "a process's memory counts once for as long as any thread is running" (
  main_thread: Bool,
  others: List<Bool>,
) {
  threads = [main_thread] + others
  expect measure(threads) == if threads.has(true) { 1 << 20 } else { 0 }
}

fn exceeds(machine: Machine, limit_bytes: Int) -> Bool {
  with Fs = SimulatedProc { machine } { Snapshot.read().exceeds(tagger_pid, limit_bytes) }
}

test "a worker is over its limit exactly when its pages are, however they're shared" (
  machine: Machine,
) {
  var steady = copy machine
  for edit helper in steady.helpers { helper = Helper { ..helper, born: 0, lifetime: none } }
  used = steady.used_bytes()
  expect not exceeds(steady, used) and exceeds(steady, used - 1)
}

test "helpers that come and go as it's measured neither add to a worker nor hide what lasts" (
  machine: Machine,
) {
  expect not exceeds(machine, machine.used_bytes())
  expect exceeds(machine, machine.lasting_bytes() - 1)
}

test "a model counts once, whenever its helpers exit" {
  model = Block { kind: :private, size: 100, helpers: [true; 3] }
  for first_exit in 0..20 {
    for gap in 0..3 {
      var helpers = [Helper {}; 3]
      for i in 0..3 { helpers[i].lifetime = first_exit + i * gap }
      machine = Machine { blocks: [model], helpers }
      expect not exceeds(machine, model.bytes()) and exceeds(machine, model.bytes() - 1)
    }
  }
}

test "an idle helper has its share, and one that's spawning has none" {
  model = Block { kind: :shared_memory, size: 100, helpers: [true; 3] }
  code = Block { kind: :mapped_file, size: 1, helpers: [each(false, true); 3] }
  helpers = [Helper {}, Helper { is_spawning: true }, Helper {}]
  machine = Machine { blocks: [model, code], helpers }
  expect not exceeds(machine, model.bytes()) and exceeds(machine, model.bytes() - 1)
}

test "swapped pages count once too" {
  model = Block { kind: :swapped, size: 1, tagger: each(false, true), helpers: [false, true, true] }
  helpers = [Helper { is_spawning: each(false, true) }, Helper {}, Helper {}]
  machine = Machine { blocks: [model], helpers }
  expect not exceeds(machine, model.bytes()) and exceeds(machine, model.bytes() - 1)
}

test "a brief helper hides neither the model nor what the others have to themselves" {
  blocks: List<Block> = [
    Block { kind: :private, size: 100, helpers: [true; 3] },
    Block { kind: :private, size: 10, tagger: false, helpers: [true, false, false] },
    Block { kind: :shared_memory, size: 10, tagger: false, helpers: [false, true, false] },
  ]

  for born in 0..=30 {
    machine = Machine { blocks, helpers: [Helper {}, Helper {}, Helper { born, lifetime: 10 }] }
    used = machine.used_bytes()
    expect not exceeds(machine, used) and exceeds(machine, used - 1)
  }
}
