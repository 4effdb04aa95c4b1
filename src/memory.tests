import system { FakeDisk }

with Fs, Disk, FileInfo, FileControl = FakeDisk.new()

// What /proc shows for a thread that has exited, and for one that's running in a process of 1 MiB.
fn thread_status(is_running: Bool, thread_count: Int) -> List<u8> {
  state = if is_running { "S (sleeping)" } else { "Z (zombie)" }
  memory = if is_running { "RssAnon:\t 1024 kB\nRssShmem:\t 0 kB\nVmSwap:\t 0 kB\n" } else { "" }
  concat(["Name:\ttagger\nState:\t{state}\nPPid:\t10\n{memory}Threads:\t{thread_count}\n"])
}

// Measures a process whose threads are running or not. The first is its main thread.
fn measure(threads: [Bool]) -> i128 {
  Fs.files["/proc/11/status"] = thread_status(threads[0], threads.size)
  for i, is_running in threads {
    Fs.files["/proc/11/task/{11 + i}/status"] = thread_status(is_running, threads.size)
  }

  Snapshot.read().tree_bytes(11)
}

test "a process whose main thread has exited is still measured" {
  expect measure([false, true]) == 1 << 20
}

test "a process's memory counts once for as long as any thread is running" (
  main_thread: Bool,
  others: List<Bool>,
) {
  threads = [main_thread] + others
  expect measure(threads) == if threads.has(true) { 1 << 20 } else { 0 }
}
