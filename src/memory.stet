// Measures the workers' memory through /proc.
//
// A resource limit wouldn't do. It counts address space, which Java and Go reserve by the gigabyte,
// it applies to each process separately, and a tagger can catch the failed allocation and give a
// wrong answer.
import io

// A process's pages in full, whoever else has them. The private ones can be shared only by forking.
data Usage {
  parent: Int,
  bytes: i128,
  private_bytes: i128 = 0,
  // It's waiting in the kernel, as a parent does from vfork until its child's exec.
  is_blocked: Bool = false,
}

// What Linux finds by walking a process's pages.
data Share {
  // Each page is divided among all that share it.
  bytes: i128,
  // At least this much is shared with no other process.
  unshared_bytes: i128,
  // How much is resident, and how much of that has been touched, including mapped files.
  footprint: (i128, i128),
}

// What one process adds to its worker. `full` is as in Usage, and `forked` is the private pages
// that others may have too.
data Charge { full: i128, share: i128 = 0, unshared: i128 = 0, forked: i128 = 0 }

// What a worker surely uses, and what it's likely to use with the helpers that were missed.
data Measurement { least: i128, likely: i128 }

// A worker that's only likely to be over its limit has to be so this many times in a row.
const max_measurements = 5

// A process that has taken no more page faults than this has copied next to nothing.
const few_faults = 256

// What every process on the machine was using at one moment.
pub type Snapshot { processes: Map<Int, Usage> = Map(), children: Map<Int, List<Int>> = Map() }

pub fn Snapshot.read() -> Snapshot {
  var snapshot = Snapshot {}
  for name in io.list_names("/proc") {
    pid = name.to_int() else continue

    // A process may be hidden, or may exit at any step of this read, with various errors. Any
    // that's missed is measured again in the next snapshot.
    usage = read_usage(pid) catch _ { continue }
    snapshot.add(pid, usage else continue)
  }

  snapshot
}

// A process whose main thread has exited looks like a zombie with no memory, though its other
// threads may be running. Each of those shows the memory of the whole process.
fn read_usage(pid: Int) -> Usage? {
  status = io.read("/proc/{pid}/status")
  if status.contains("\nState:\tZ") {
    for thread in io.list_names("/proc/{pid}/task") {
      usage = parse_status(io.read("/proc/{pid}/task/{thread}/status") catch _ { continue })
      if usage is some(found) and found.bytes > 0 { return found }
    }
  }

  parse_status(status)
}

fn Snapshot.add(edit self, pid: Int, usage: Usage) {
  @processes[pid] = usage
  @children.get_or_insert(usage.parent, []).push(pid)
}

// Whether a worker's processes together use more than this.
pub fn Snapshot.exceeds(self, pid: Int, limit_bytes: Int) -> Bool {
  // To say what a process shares, Linux walks all its pages, which is slow for a large model.
  claim if @tree_bytes(pid) <= limit_bytes { io.read never called }

  if @tree_bytes(pid) <= limit_bytes { return false }
  var measurement = @measure(pid)
  for _ in 1..max_measurements {
    if not (measurement.least <= limit_bytes < measurement.likely) { break }

    // If /proc can't be listed, the pool's next snapshot will say so.
    snapshot = Snapshot.read() catch _ { return false }
    measurement = snapshot.measure(pid)
  }

  measurement.likely > limit_bytes
}

// The most that a worker can be using, which is when its processes share nothing.
fn Snapshot.tree_bytes(self, pid: Int) -> i128 { @tree(pid).sum(member => @usage(member).bytes) }

fn Snapshot.usage(self, member: Int) -> Usage {
  @processes.get(member) else panic("every child was added")
}

// A child that was started as a tree, and all that it has started. Its parent is the tree's keeper,
// which adopts its orphans, so that's everything below the parent.
fn Snapshot.tree(self, pid: Int) -> List<Int> {
  root = @processes.get(pid) else return []

  // A snapshot isn't instantaneous, so reused ids could make a cycle.
  var members = List<Int>(), seen = Set.of([root.parent]), to_visit: List<Int> = [root.parent]
  while to_visit.pop() is some(parent) {
    for child in @children.get(parent) else continue {
      if not seen.add(child) { continue }
      members.push(child)
      to_visit.push(child)
    }
  }

  members
}

// Helpers that come and go during a measurement take their shares with them, and a stream of them
// could hide most of a model. But a worker has at least one process's private pages, and all that
// the others don't share. That covers a single process that forks, so only several need a guess.
fn Snapshot.measure(self, pid: Int) -> Measurement {
  members = @tree(pid)
  charges = read_charges(members)
  lasting = charges.values()
  shares = lasting.sum(charge => charge.share)
  most_forked = lasting.map(charge => charge.forked).max() else 0
  least = max(shares, lasting.sum(charge => charge.unshared) + most_forked)

  missed = members.map(member => @missed_bytes(member, charges)).filter(bytes => bytes > 0)
  Measurement {
    least,
    likely: if missed.size > 1 { max(least, shares + missed.sum()) } else { least },
  }
}

// Guesses that each helper that this process has lost since the snapshot made way for a new one,
// with as large a share as its own. A child of vfork had no share to lose.
fn Snapshot.missed_bytes(self, member: Int, charges: Map<Int, Charge>) -> i128 {
  charge = charges.get(member) else return 0
  children = @children.get(member) else return 0
  if @usage(member).is_blocked { return 0 }

  lost = children.count(
    child => @usage(child).bytes - (charges.get(child)?.full else 0) > charge.full / 2
  )
  min(lost * charge.share, charge.full - charge.share)
}

// A helper that exits, or starts another program, leaves its share to those that are read after it,
// and that would count twice. So once all the shares are read, each process is charged for no more
// than it still has. One that has gone is left out.
fn read_charges(pids: [Int]) -> Map<Int, Charge> {
  var shares = Map<Int, Share>(), charges = Map<Int, Charge>()
  for pid in pids { shares[pid] = read_share(pid) else continue }
  for pid in pids {
    // This is read first, since a process that execs in between soon takes many more.
    faults = read_fault_count(pid)
    usage = (read_usage(pid) catch _ { continue }) else continue
    share = shares.get(pid)
    is_borrowed = share is some(own) and own.is_borrowed_from(shares.get(usage.parent), faults)
    charges[pid] = if is_borrowed { Charge { full: usage.bytes } } else { usage.charge(share) }
  }

  charges
}

// Without a share, a process is charged in full.
fn Usage.charge(self, share: read Share?) -> Charge {
  unshared = min(share?.unshared_bytes else 0, @bytes)
  Charge {
    full: @bytes,
    share: min(share?.bytes else @bytes, @bytes),
    unshared,
    forked: max(@private_bytes - unshared, 0),
  }
}

// Between vfork and exec, a child runs in its parent's own memory, and Linux gives it the parent's
// figures. One that's forked begins with all its pages untouched, so it differs from its parent
// unless it has done the same work, and that takes page faults.
fn Share.is_borrowed_from(self, parent: read Share?, faults: Int?) -> Bool {
  parent?.footprint == @footprint and faults is some(count) and count <= few_faults
}

// That's the eighth field after the process's name, which is in parentheses and may hold anything.
fn read_fault_count(pid: Int) -> Int? {
  stat = io.read("/proc/{pid}/stat") catch _ { return none }
  fields = try stat.cut_last(')').1
  (try fields.words().get(7)).to_int()
}

// Returns none if Linux won't say, as for a setuid program. Any thread that's running can be asked.
fn read_share(pid: Int) -> Share? {
  threads = io.list_names("/proc/{pid}/task") catch _ { return none }
  for thread in threads {
    rollup = io.read("/proc/{pid}/task/{thread}/smaps_rollup") catch _ { continue }
    return parse_rollup(rollup)
  }

  none
}

// Mapped files on a disk are left out, since the workers share them and the kernel can drop them.
// Swap is counted, or a worker could grow without limit on a machine that's short of memory.
fn parse_status(status: [u8]) -> Usage? {
  var parent: Int? = none, private_bytes: i128 = 0, shared_bytes: i128 = 0, is_blocked = false
  for line in status.split('\n') {
    (name, some(value)) = line.cut(':') else continue
    if name == "State".bytes { is_blocked = value.starts_with("\tD") }
    if name == "PPid".bytes { parent = try value.trim().to_int() }
    if name == "RssAnon".bytes or name == "VmSwap".bytes { private_bytes += try parse_kib(value) }
    if name == "RssShmem".bytes { shared_bytes += try parse_kib(value) }
  }

  Usage { parent: try parent, bytes: private_bytes + shared_bytes, private_bytes, is_blocked }
}

// A process's share of the same three kinds of page. Older kernels don't tell them from files.
fn parse_rollup(rollup: [u8]) -> Share? {
  // Linux's unshared pages include mapped files, of which there are no more than the share of
  // those.
  unshared = try sum_of(rollup, ["Private_Clean", "Private_Dirty"])
  files = try sum_of(rollup, ["Pss_File"])
  Share {
    bytes: try sum_of(rollup, ["Pss_Anon", "Pss_Shmem", "SwapPss"]),
    unshared_bytes: max(unshared - files, 0),
    footprint: (try sum_of(rollup, ["Rss"]), try sum_of(rollup, ["Referenced"])),
  }
}

fn sum_of(rollup: [u8], names: [Str]) -> i128? {
  var bytes: i128 = 0
  for name in names { bytes += try parse_kib(try rollup.cut_bytes("\n{name}:").1) }
  bytes
}

// The bytes in a value such as " 12 kB".
fn parse_kib(value: [u8]) -> i128? { i128(try value.trim().cut(' ').0.to_int()) * 1024 }

test "a status counts private, shared and swapped memory" {
  status = "Name:\tPPid: 9\nPPid:\t42\nRssAnon:\t  100 kB\nRssFile:\t 9000 kB\n"
    + "RssShmem:\t 20 kB\nVmSwap:\t 3 kB\n"
  expect parse_status(status) == Usage { parent: 42, bytes: 123 * 1024, private_bytes: 103 * 1024 }
  expect parse_status("Name:\tzombie\nPPid:\t42\n") == Usage { parent: 42, bytes: 0 }
  expect parse_status("") is none
}

test "an absurd size doesn't overflow" {
  expect parse_status("PPid:1\nRssAnon:9223372036854775807")?.bytes
    == 9223372036854775807 * i128(1024)
}

test "a worker is charged for its descendants and orphans, and for nothing else" {
  var snapshot = Snapshot {}
  snapshot.add(10, Usage { parent: 2, bytes: 1000 })  // its keeper
  snapshot.add(11, Usage { parent: 10, bytes: 1 })    // the worker
  snapshot.add(12, Usage { parent: 11, bytes: 2 })    // its child
  snapshot.add(13, Usage { parent: 10, bytes: 4 })    // its orphan
  snapshot.add(20, Usage { parent: 2, bytes: 1000 })  // another keeper
  snapshot.add(21, Usage { parent: 20, bytes: 8 })    // another worker
  expect snapshot.tree_bytes(11) == 7 and snapshot.tree_bytes(21) == 8
  expect snapshot.tree_bytes(99) == 0
}

test "ids that were reused to make a cycle are counted once" {
  var snapshot = Snapshot {}
  snapshot.add(10, Usage { parent: 11, bytes: 1000 })
  snapshot.add(11, Usage { parent: 10, bytes: 1 })
  expect snapshot.tree_bytes(11) == 1
}
