// The practice tagger, as a process on a simulated machine. That has no kernel, so the tagger keeps
// its own entry in /proc.
import io
import tasks
import unix
import server/scenarios { main_host }
import ./practice

// Runs a tagger that takes this much memory from the start.
pub fn run(start_mib: Int) -> u8 {
  show_memory(start_mib)
  practice.run_with((mischief, entry, answer) => match mischief {
    :hog => hog(start_mib)

    // Simulated time passes only while every process waits, so this rant has to pause for breath.
    :rant => while tasks.sleep(100ms) is :woke { io.print_error("grumble ".repeat(100)) }
    else => practice.misbehave(mischief, entry, answer)
  })
}

// Runs a tagger that's slow to start and to exit. If it's running at this moment, it takes a GiB,
// and leaves a file to say so, and another if it's still alive two ticks later.
pub fn run_with_surge(at: MonotonicTime) -> u8 {
  _ = tasks.race(
    () => surge(at),
    () => {
      _ = tasks.sleep(1s)
      _ = run(start_mib: 10)
      _ = tasks.sleep(3s)
    },
  )

  0
}

fn surge(at: MonotonicTime) {
  if Clock.monotonic() < at and tasks.sleep(at - Clock.monotonic()) is :woke {
    show_memory(1024)
    main_host().write_file("surged", "")
    if tasks.sleep(200ms) is :woke { main_host().write_file("survived", "") }
  }

  _ = tasks.sleep(forever)
}

// Takes another GiB each second, for as long as it's allowed to.
fn hog(start_mib: Int) {
  io.print_error("I need more memory")
  var mib = start_mib
  while tasks.sleep(250ms) is :woke {
    mib += 256
    show_memory(mib)
  }
}

// A real worker's parent is the keeper of its tree, so each has a different one.
fn show_memory(mib: Int) {
  pid = Process.pid()
  status = "PPid:\t{pid + 1_000_000}\nRssAnon:\t{mib * 1024} kB\n"
  main_host().edit_disk(disk => disk.files["/proc/{pid}/status"] = copy status.bytes)
}
