# Notes

## Open questions
None.

## Rules that must always hold
1. Every entry ends up exactly once, as a whole line in the output or the reject file, however and
   whenever runs are stopped and resumed. After exit 0 or 1, that's so of the files at the paths that
   were given, unless another program edited them in place.
2. Results are written in the dictionary's order. Each belongs to its own entry, and has that entry's
   number, which is always its line number in the dictionary.
3. An entry is blamed only if it brings down a fresh worker by itself. So it's never blamed for its
   length alone, or rejected for a timeout because of how fast the entries arrive. Its neighbors get
   tagged. README.md gives the limits on measuring a worker's memory.
4. A rejected entry has the tagger's last words beside it.
5. The pool's memory stays bounded by its options, whatever bytes the dictionary holds, however much
   is already done and however much a worker babbles. When slow work holds up the line, no more is
   handed out.
6. A worker that dies or hangs is replaced, and so is one whose processes together really stay over
   its memory limit, unless that's explicitly shared memory of helpers that come and go. None outlives
   the run.
7. A resumed run never loses or changes a done entry's line, and never carries on from entries other
   than those that were tagged.
8. No comment is sent to a tagger, or written to either result file.

## Other rules
### The dictionary
- An entry needn't be UTF-8, and loses only its LF or CR LF, or the file's byte-order mark. A CR that no
  LF follows is part of the entry, even at the end of the dictionary.
- A dictionary that holds only a byte-order mark is empty.
- A comment's prefix needn't be UTF-8. Comments take up no room in a batch or in the backlog.
- A pipe's line is too long as soon as what has come of it can't fit and can't be a comment, without
  waiting for more.
- A dictionary that's edited in place stops the run only if there's more to read, and before any entry
  from the new text is written. A change that keeps the file's size and time isn't noticed.
- Work goes on while a pipe of entries is stalled, but no worker is started while there's nothing to
  tag. Work does wait while a very long stretch of comments is read from a file.

### Blame
- An entry that's answered and then crashes the tagger, or is answered with two lines, is rejected,
  since the probe after it goes unanswered.
- An entry's two falls get it rejected whatever caused them, even two kills from outside, and even if
  a worker fell before it read what it was sent.
- An entry that only does harm later, to other entries, is tagged, and so are they.
- Last words are the end of the worker's standard error, and then the end of any output that broke
  the protocol or was left unfinished. Each has half of the room, and whatever the other leaves.
  Tabs, line ends, backslashes and unprintable bytes are written as `\t`, `\n`, `\\` and `\xNN`.

### Workers
- A worker that falls before it's given an entry has failed to start, and gets nothing blamed. Its
  place is tried 8 times over about two minutes, and is then left empty. The run stops if no worker
  can go on, and at once if none has ever started and none is still trying.
- A worker that can't be sent a batch, because it has closed its input or hasn't read the last one,
  is replaced. That doesn't count against the batch. But if it closes its input after it has had an
  entry, that may only show when the next batch times out, which is then retried.
- Only a finished answer resets the timeout. Only the time that the pool spends listening to its
  workers counts, so timeouts stretch while it's busy, suspended or blocked.
- At the end, workers see their input close and have 5 s to exit, within their memory limit, and their
  exit codes are ignored.
- Each worker has a `stet-exec` process, which ends all that the worker started. If that's killed
  from outside, the worker dies, but processes that it started can outlive the run.

### Memory
- A worker can overshoot its limit between measurements. Those go on while a pipe of entries is
  stalled, but not while the pool is suspended, or blocked by a disk or by whatever reads its messages.
  On a machine with thousands of processes, each takes as long as the tenth of a second of work
  between them, which stretches timeouts.
- A helper that starts or exits during a measurement is left out of it, with its share. But a worker
  never counts for less than the private and swapped pages of any one of its processes, plus the
  pages that each of the others has to itself. A worker whose shares have to be estimated is killed if
  five estimates in a row are over its limit.
- A child between vfork and exec runs in its parent's memory, so it adds nothing. Linux doesn't mark
  one, so it's recognized by having as many resident and touched pages as its parent, and at most
  256 page faults. Any other process that runs in another's memory counts as much again.

### The result files
- The results can't go to a pipe. The three files have to differ, and two runs can't write to the same
  file.
- Results are written as they come, and synced when the run ends or saves its record. After a power
  cut or SIGKILL in a run without `--resume`, start it again, since the last line may be cut short.
- A write that fails is taken back, so that no half line is left. If the disk refuses that too, the
  pool says how many of that file's lines to use, and a resumed run drops the rest.
- If another program changes the size of a result file, the run ends with exit 3 when it next writes
  there, or at its end. Unless the run is killed first, added text has to be taken out before resuming.
- `resuming at entry N` and `entries from N on` name the first entry that isn't written. If there's
  none, or the run stopped before it could tell, N is the line after the last written entry.

### The record
- The record is saved before any tagger starts, just before and after the first results are written,
  every two seconds while there's something new, and at the end. It isn't saved while the pool is
  suspended, or blocked by a disk or by whatever reads its messages. A kill then costs the last two
  seconds of work, however long ago that was.
- A run has had a result from the save before its first write. A record from before there was such a
  save has had one only if it has a done entry.
- A record that can't be opened or created gives exit 2. One that can't be written, or that another
  program changes, moves or removes during the run, gives exit 3, even after a signal.
- A first save that doesn't finish can leave a record that's cut short or all zeros. That counts as
  empty if both result files are there and empty, and otherwise as damaged.
- The record knows a result file by the last part of its path as it's given, even if that's a link.
- A signal that comes while a resumed run is still checking its files leaves them all as they were.
