# Notes

## Open questions
None.

## Rules that must always hold
1. Every entry ends up exactly once, in the output or in the reject file.
2. Answers are written in the dictionary's order, and each belongs to its own entry.
3. An entry is blamed only if it brings down a fresh worker by itself, so never for its length
   alone. Its neighbors get tagged. README.md gives the limits on measuring a worker's memory.
4. A rejected entry has the tagger's last words beside it.
5. The pool's memory stays bounded by its options, whatever bytes the dictionary holds, however much
   is already done and however much a worker babbles. When slow work holds up the line, no more is
   handed out.
6. A worker that dies or hangs is replaced, and so is one whose processes together really stay over
   its memory limit, unless that's explicitly shared memory of helpers that come and go. None outlives
   the run.
7. However and whenever runs are stopped and resumed, every entry ends up exactly once, in order, as
   a whole line in the output or the reject file.
8. A resumed run never loses or changes a done entry's line, and never carries on from entries other
   than those that were tagged.
9. No comment is sent to a tagger, or written to either result file.
10. An entry's number is always its line number in the dictionary.
11. After exit 0 or 1, every entry is exactly once in the files at the paths that were given, unless
    another program edited them in place.
12. How fast the entries arrive never gets one rejected for a timeout.

## Other rules
- A blank line is an entry. An entry needn't be UTF-8, and loses only its LF or CR LF, or the file's
  byte-order mark. A CR that no LF follows is part of the entry, even at the end of the dictionary.
- A dictionary that holds only a byte-order mark is empty.
- A comment's prefix needn't be UTF-8. Comments take up no room in a batch or in the backlog.
- A pipe's line is too long as soon as what has come of it can't fit and can't be a comment, without
  waiting for more.
- A run tags the dictionary as it was when the run began. If its text is changed in place while there's
  more to read, the run stops before it writes any entry from the new text. A change that keeps the
  file's size and time isn't noticed.
- Work goes on while a pipe of entries is stalled, but no worker is started while there's nothing to
  tag. Work does wait while a very long stretch of comments is read from a file.
- A tagger has to repeat each line's number, or one extra or missing line would shift every later
  answer onto the wrong entry. One that can't do that needs a small wrapper.
- A batch's answers are used only if the worker then answers the probe that follows. So an entry that
  is answered and then crashes the tagger, or is answered with two lines, is rejected. The tagger may
  see an entry more than once.
- One trial is enough. An entry is rejected after two falls: one when a worker had got to it, and
  then its trial on a fresh worker. That holds whatever caused them, even two kills from outside, and
  even if a worker fell before it read what it was sent.
- Many rejects in a row don't stop a run, since bad entries sit together in a sorted dictionary.
- An entry that only does harm later, to other entries, is tagged, and so are they.
- Only a finished answer resets the timeout. Only the time that the pool spends listening to its
  workers counts, so timeouts stretch while it's busy, suspended or blocked.
- Memory is measured after each tenth of a second of work, and can overshoot in between. On a machine
  with thousands of processes the measuring itself takes as long again, which stretches timeouts too.
- A helper that starts or exits during a measurement is left out of it, with its share. But a worker
  never counts for less than the private and swapped pages of any one of its processes, plus the
  pages that each of the others has to itself. If several of its processes lose helpers, the missing
  shares are estimated, and it's killed if five estimates in a row are over its limit. Explicitly
  shared pages can be counted too high or too low all the same.
- A child between vfork and exec runs in its parent's memory, so it adds nothing. Linux doesn't mark
  one, so it's recognized by having as many resident and touched pages as its parent, and at most
  256 page faults. Any other process that runs in another's memory counts as much again.
- In the second after a tagger exits, its helpers are still held to the memory limit, and their
  standard output still counts as its own. The timeout doesn't cut that second short.
- A worker that's at fault while its tagger is running is killed at once, with its helpers, so a logger
  may not get to pass on what was said just before.
- At the end, workers see their input close and have 5 s to exit, within their memory limit, and their
  exit codes are ignored.
- Last words are the end of the worker's standard error, and then the end of any output that broke
  the protocol or was left unfinished. Each has half of the room, and whatever the other leaves.
  Tabs, line ends, backslashes and unprintable bytes are written as `\t`, `\n`, `\\` and `\xNN`.
- A worker that can't be sent a batch, because it has closed its input or hasn't read the last one,
  is replaced. That doesn't count against the batch. But if it closes its input after it has had an
  entry, that may only show when the next batch times out, which is then retried.
- A worker that falls before it's given an entry has failed to start, and gets nothing blamed. Its
  place is tried 8 times over about two minutes, and is then left empty. The run stops if no worker
  can go on, and at once if none has ever started and none is still trying.
- Memory is still measured while a pipe of entries is stalled, but not while the pool is suspended,
  or blocked by a disk or by whatever reads its messages.
- Each worker has a `stet-exec` process, which ends all that the worker started. If that's killed
  from outside, the worker dies, but processes that it started can outlive the run.
- The entries may come from a pipe, but the results can't go to one. The three files have to differ,
  and two runs can't write to the same file.
- If another program changes the size of a result file, the run stops when it next writes there, or
  fails at its end.
- If a result file's path no longer leads to the file that's being written, the run ends with exit 3
  when it next syncs, even after a signal, and counts as killed. It's the path as given that counts, so
  with `-o /dev/stdout > out`, moving `out` isn't noticed.
- A run that's refused because standard error is one of its files still writes that message there. It
  has to be taken out again before the file can be resumed.
- Results are written as they come, and synced when the run ends or saves its record. After a power
  cut or SIGKILL in a run without `--resume`, start it again, since the last line may be cut short.
- A write that fails is taken back, so that no half line is left. If the disk refuses that too, the
  pool says how many of that file's lines to use, and a resumed run drops the rest.
- The record is saved before any tagger starts, just before and after the first results are written,
  every two seconds while there's something new, and at the end. It isn't saved while the pool is
  suspended, or blocked by a disk or by whatever reads its messages. A kill then costs the last two
  seconds of work, however long ago that was.
- A run has had a result from the save before its first write. A record from before there was such a
  save has had one only if it has a done entry. Otherwise its files are refused unless they're empty.
- A record that can't be opened or created gives exit 2. One that can't be written, or that another
  program changes, moves or removes during the run, gives exit 3, even after a signal.
- If another program adds text to a result file during a run, that run ends with exit 3, and the file is
  refused until the text is taken out. But if the run is killed first, resuming drops the text.
- A done entry has to keep its line number. So between runs, comments and `--comment` may change only
  in ways that leave the same entries on the same lines, as far as the last done one.
- `resuming at entry N` and `entries from N on` name the first entry that isn't written. If there's
  none, or the run stopped before it could tell, N is the line after the last written entry.
- A signal that comes while a resumed run is still checking its files leaves them all as they were.
- A result file's name is the last part of its path as it's given, even if that's a link.
- A first save that doesn't finish can leave a record that's cut short or all zeros. That counts as
  empty if both result files are there and empty, and otherwise as damaged.
