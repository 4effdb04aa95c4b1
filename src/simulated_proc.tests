// What /proc shows of one worker, worked out from which of its processes have which pages.
import system { At }

pub const tagger_pid = 11

// The helpers' ids follow the tagger's. Each process has a second thread, with an id this much
// more.
const thread_offset = 100

// Time is counted in calls, so that things can happen between any two of them.
pub type Time = Int where 0 <= it <= 30

pub type Kind = private | swapped | shared_memory | mapped_file
pub type Units = Int where 1 <= it <= 100
pub type OutsiderCount = Int where 0 <= it <= 2

// Pages that are all shared by the same processes.
pub data Block {
  kind: Kind,
  size: Units,
  tagger: Bool = true,
  helpers: [Bool; 3],
  outsiders: OutsiderCount = 0,
}

// Linux may refuse to say what a process shares, or be too old to say it for each kind of page.
pub type View = plain | main_thread_exited | denied | old_kernel

// A helper that's `spawning` runs in the tagger's own memory, as one does between vfork and exec.
pub data Helper {
  view: View = :plain,
  is_spawning: Bool = false,
  born: Time = 0,
  lifetime: Time? = none,
}

pub data Machine { blocks: List<Block>, view: View = :plain, helpers: [Helper; 3] }

// A unit divides evenly among any number of users.
fn Block.kib(self) -> Int { @size * 60 }
pub fn Block.bytes(self) -> Int { @kib() * 1024 }

fn Block.is_private(self) -> Bool { @kind is :private | :swapped }

fn Block.has(self, pid: Int) -> Bool {
  if pid == tagger_pid { @tagger } else { @helpers[pid - tagger_pid - 1] }
}

// Private pages are shared only by forking, so no outsider has them.
fn Block.user_count(self, pids: [Int]) -> Int {
  pids.count(pid => @has(pid)) + if @is_private() { 0 } else { @outsiders }
}

const all_pids: List<Int> = List.filled_by(4, i => tagger_pid + i)

fn Machine.is_spawning(self, pid: Int) -> Bool {
  pid != tagger_pid and @helpers[pid - tagger_pid - 1].is_spawning
}

// A forked helper that has just the tagger's pages, and has touched none of them.
fn Machine.is_idle(self, pid: Int) -> Bool {
  pid != tagger_pid
    and not @is_spawning(pid)
    and @blocks.all(block => block.has(pid) == block.tagger)
}

// The process whose memory this one runs in.
fn Machine.owner(self, pid: Int) -> Int {
  if @is_spawning(pid) { tagger_pid } else { pid }
}

// Those of these processes that have memory of their own.
fn Machine.owners(self, pids: [Int]) -> List<Int> { pids.filter(pid => not @is_spawning(pid)) }

fn Machine.view_of(self, pid: Int) -> View {
  if @owner(pid) == tagger_pid { @view } else { @helpers[pid - tagger_pid - 1].view }
}

// What the worker uses while all its helpers are running, by the words of README.md.
pub fn Machine.used_bytes(self) -> Int {
  owners = @owners(all_pids)
  var total = 0
  for block in @blocks {
    users = owners.filter(pid => block.has(pid))
    if block.kind is :mapped_file or users.is_empty() { continue }
    silent = users.count(pid => @view_of(pid) is :denied | :old_kernel)
    total += block.bytes() * (users.size - silent) / block.user_count(owners)
    total += block.bytes() * silent

    // If Linux won't say what the tagger shares, it won't for those that run in its memory.
    if block.tagger and @view is :denied | :old_kernel {
      total += block.bytes() * all_pids.count(pid => @is_spawning(pid))
    }
  }

  total
}

// What no coming and going may hide: the tagger's private pages, and those that a lasting helper
// has to itself. Linux doesn't tell the latter from mapped files, so allow for any that it shares.
pub fn Machine.lasting_bytes(self) -> Int {
  var total = @bytes_where(block => block.tagger and block.is_private())
  owners = @owners(all_pids)
  for i, helper in @helpers {
    is_lasting = helper.born == 0 and helper.lifetime is none and not helper.is_spawning
    if not is_lasting or helper.view is :denied | :old_kernel { continue }
    alone = @bytes_where(block => {
      block.helpers[i] and block.user_count(owners) == 1 and block.kind is :private | :shared_memory
    })

    files = @bytes_where(block => {
      block.helpers[i] and block.user_count(owners) > 1 and block.kind is :mapped_file
    })

    total += max(alone - files, 0)
  }

  total
}

fn Machine.bytes_where(self, is_counted: fn(Block) -> Bool) -> Int {
  @blocks.filter(is_counted).sum(block => block.bytes())
}

pub data SimulatedProc { machine: Machine, now: Int = 0 }

fn SimulatedProc.running(self) -> List<Int> {
  all_pids.filter(pid => {
    if pid == tagger_pid { return true }
    helper = @machine.helpers[pid - tagger_pid - 1]
    helper.born <= @now and not (helper.lifetime is some(time) and @now > helper.born + time)
  })
}

// A line about one kind of a process's pages, in full or as its share of them.
fn SimulatedProc.line(self, pid: Int, name: Str, kind: Kind, is_share: Bool) -> Text {
  owner = @machine.owner(pid)
  owners = @machine.owners(@running())
  blocks = @machine.blocks.filter(block => block.kind == kind and block.has(owner))
  kib = blocks.sum(block => block.kib() / if is_share { block.user_count(owners) } else { 1 })
  "{name}:\t  {kib} kB\n"
}

// The line for a process's resident pages that no other has. Only a mapped file's are clean.
fn SimulatedProc.unshared_line(self, pid: Int, name: Str, kinds: [Kind]) -> Text {
  owner = @machine.owner(pid)
  owners = @machine.owners(@running())
  bytes = @machine.bytes_where(block => {
    kinds.has(block.kind) and block.has(owner) and block.user_count(owners) == 1
  })

  "{name}:\t  {bytes / 1024} kB\n"
}

fn parent_of(pid: Int) -> Int {
  if pid == tagger_pid { 10 } else { tagger_pid }
}

// The tenth field counts page faults.
fn SimulatedProc.stat(self, pid: Int) -> Text {
  faults = if @machine.is_spawning(pid) or @machine.is_idle(pid) { 20 } else { 5000 }
  "{pid} (a) 1 b) S {parent_of(pid)} 11 11 0 -1 4194368 {faults} 0 0 0 0 0\n"
}

fn SimulatedProc.status(self, pid: Int, is_running: Bool) -> Text {
  parent = parent_of(pid)
  if not is_running {
    return "Name:\ttagger\nState:\tZ (zombie)\nPPid:\t{parent}\n"
  }

  "Name:\ttagger\nState:\tS (sleeping)\nPPid:\t{parent}\n"
    + @line(pid, "RssAnon", :private, false)
    + @line(pid, "RssFile", :mapped_file, false)
    + @line(pid, "RssShmem", :shared_memory, false)
    + @line(pid, "VmSwap", :swapped, false)
}

fn SimulatedProc.rollup(self, pid: Int) -> Text {
  by_kind = @line(pid, "Pss_Anon", :private, true)
    + @line(pid, "Pss_File", :mapped_file, true)
    + @line(pid, "Pss_Shmem", :shared_memory, true)
  owner = @machine.owner(pid)
  resident = @machine.bytes_where(block => block.has(owner) and block.kind is not :swapped) / 1024
  "00400000-7ffe645c9000 ---p 00000000 00:00 0    [rollup]\n"
    + "Rss:\t  {resident} kB\n"
    + (if @machine.view_of(pid) is :old_kernel { "" } else { by_kind })
    + @unshared_line(pid, "Private_Clean", [:mapped_file])
    + @unshared_line(pid, "Private_Dirty", [:private, :shared_memory])
    + "Referenced:\t  {if @machine.is_idle(pid) { 4 } else { resident }} kB\n"
    + @line(pid, "Anonymous", :private, false)
    + @line(pid, "Swap", :swapped, false)
    + @line(pid, "SwapPss", :swapped, true)
}

// The names in a path after /proc.
fn names_in(at: At) -> List<Text> {
  :path(path) = at else panic("/proc is read by its paths")
  "{path}".split('/').map(name => copy name).split_off(2)
}

fn id_in(name: Str) -> Int { name.to_int() else panic("only processes are read") }

pub SimulatedProc is Fs {
  fn list(edit self, at: At) -> Fs.list {
    @now += 1
    [process, ..] = names_in(at) else return :ok(@running().map(pid => "{pid}"))
    pid = id_in(process)
    if @running().has(pid) { :ok(["{pid}", "{pid + thread_offset}"]) } else { :failed(:missing) }
  }

  fn read(edit self, at: At, _max_bytes: Int) -> Fs.read {
    @now += 1
    names = names_in(at)
    pid = id_in(names[0])
    if not @running().has(pid) { return :failed(:missing) }

    view = @machine.view_of(pid)
    is_main_thread = names.size == 2 or id_in(names[2]) == pid
    is_running = not (is_main_thread and view is :main_thread_exited)
    match names[names.size - 1] {
      "stat" => :ok(@stat(pid).into_bytes())
      "status" => :ok(@status(pid, is_running).into_bytes())
      "smaps_rollup" if view is :denied => :failed(:denied)
      "smaps_rollup" if is_running => :ok(@rollup(pid).into_bytes())
      else => :failed(:missing)
    }
  }

  forward begin, write, list_with_stat, stat_path, prefetch, mkdir, mkdir_above, rename, remove
}
