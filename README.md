# tagpool

Tagging a whole dictionary can take all night, and one odd entry can crash the tagger. tagpool spreads
the entries over several copies of your tagger, and writes the answers in the original order. It sets
aside the entries that bring the tagger down, and carries on with the rest. It runs on Linux.

- The **dictionary** is a file with one **entry** on each line.
- The **tagger** is your program, which reads entries and writes an answer to each.
- A **worker** is one running copy of the tagger, with any **helpers**, which are the processes that it
  starts. The **pool** is tagpool itself, which starts the workers and feeds each a **batch** of a few
  entries at a time.
- The two **result files** are the output, which gets the answers, and the reject file, which gets the
  entries that were set aside.

## A first run
Build the program, and try it on its own practice tagger, which misbehaves at entries such as `!crash`:

    stet build
    printf '%s\n' 'dogs barked' '!crash here' quickly '!hang' joyful > tmp/words
    tmp/main run -i tmp/words -o tmp/tagged -r tmp/rejects --timeout 2s tmp/main practice

`-i` names the dictionary, `-o` the output and `-r` the reject file. The tagger's command comes last.
After about four seconds, the run says `3 tagged, 2 rejected`. To run it again, add `--overwrite`.

The output, tmp/tagged, has each answer after its entry's line number and a tab:

    1	dogs/NOUN barked/VERB
    3	quickly/ADV
    5	joyful/ADJ

The reject file, tmp/rejects, has four columns: the line number, the reason, the tagger's last words
(up to 2 KiB, escaped) and the entry. `cut -f4-` gives the entries back, byte for byte.

    2	exited with code 70	I can't make sense of !crash here	!crash here
    4	gave no answer for 2s	let me think about !hang	!hang

The practice tagger also acts up at `!slow`, `!quit`, `!poison`, `!skip`, `!spill`, `!hog`,
`!babble`, `!chatter` and `!rant` (see src/practice.stet). `!hog` takes 1 GiB, so try `--memory 100`.

## Your own tagger
A tagger talks to the pool by this protocol:
1. It reads lines of `NUMBER<tab>entry` from its standard input.
2. It answers each on its standard output with one line of `NUMBER<tab>answer`, **flushed at once**. The
   number keeps each answer with its entry, so a tagger that can't repeat it needs a small wrapper.
3. It writes anything else to standard error.
4. It answers lines numbered 0 like any other. These are **probes**, which check that it's still well. A
   new worker gets two, and one more follows each batch of entries.

This tagger puts each entry in capitals:

    tmp/main run -i tmp/words -o tmp/upper -r tmp/upper-rejects sed -u 's/.*/\U&/'

A worker **falls** if it dies, hangs, breaks the protocol or grows too big. It's then replaced, and its
whole batch is retried singly. The entry that it had got to goes on **trial** on a **fresh** worker,
which has seen no other entry. That entry is rejected only if it brings the fresh worker down too. So
the tagger may see an entry more than once.

Many rejects in a row don't stop a run. So **choose a `--probe` that needs everything the tagger
depends on,** such as its database. If that goes down in the night, new workers then fail to start,
and the run waits or stops. A tagger that still answered its probes would get every entry rejected.

## Options
Options go before the tagger's command.

| Option | Default | What it sets or does |
|-|-|-|
| `-j`, `--workers N` | one for each CPU | how many workers to run |
| `--batch N` | 8 | how many entries to give a worker at a time |
| `--backlog N` | 10000 | how far to get ahead of the oldest unfinished entry (64 MiB of text also fills it) |
| `--timeout TIME` | 1m | how long a worker may take over each answer |
| `--start-timeout TIME` | 1m | how long a new worker may take over each of its first two probes |
| `--memory MIB` | 2048 | the memory for each worker, with its helpers, measured up to ten times a second |
| `--max-entry KIB` | 16384 | the longest entry, not counting its line end or the file's byte-order mark |
| `--max-answer KIB` | 1024 | the longest line that a tagger may write |
| `--probe ENTRY` | word | an entry that the tagger is known to cope with |
| `--comment PREFIX` | | leave out the lines that begin with PREFIX |
| `--overwrite` | | replace result files that aren't empty |
| `--resume FILE` | | record how far the run has got, and carry on from there |

## Exit codes
| Code | Meaning |
|-|-|
| 0 | Every entry was tagged. |
| 1 | The run finished, and some entries were rejected. |
| 2 | The run couldn't begin. |
| 3 | The run stopped early, as when the disk is full, the tagger won't start or the dictionary is edited in place. |

A run that stops early or is interrupted keeps what it wrote, and says which entry it had reached.

## Stopping and resuming
With `--resume FILE`, the same command carries on after a signal, a full disk or a power cut. Give that
option from the first run on. FILE is the **record**, in which the pool notes how far it has got. Here
the third entry takes a second, and the run is stopped before it's answered:

    $ printf '%s\n' dogs barked '!slow' quickly > tmp/list
    $ run='tmp/main run -i tmp/list -o tmp/out -r tmp/bad --resume tmp/night --batch 1 tmp/main practice'
    $ timeout 0.5 sh -c "exec $run"
    tagpool: interrupted
    tagpool: stopped early, so entries from 3 on are in neither file
    tagpool: 2 tagged, 0 rejected
    $ sh -c "$run"
    tagpool: resuming at entry 3
    tagpool: 4 tagged, 0 rejected

If the record, tmp/night, is missing or empty, the run begins at the top, and the result files have to
be empty. Otherwise the entries that it covers are done: their lines stay as they are, rejects
included, and the counts and the exit code include them. If nothing is left, no tagger starts.

After an exit code of 0, 1 or 3, or SIGINT, SIGTERM or SIGHUP, all that was written is done. After
SIGKILL or a power cut, at most the last five seconds of results are dropped and done again. If the
record can't be saved, or a result file is moved or replaced, the run stops with exit 3, and counts as
killed. A record has 512 bytes. **Resuming after a kill drops all text past the done lines, whoever
wrote it,** unless the killed run never had a result.

Between runs you can change the tagger, the other options, the line ends, the comments' text and any
entries that aren't done, and move the files to other folders. A pipe has to give the dictionary from
its start again. The run is refused, with exit 2 and no file created or changed, if:
- a done entry has changed, is missing or is longer than `--max-entry`
- a done entry is on another line, as when a comment has been added above it, or another `--comment`
  changes which lines up to there are entries
- a result file is missing or has another name, its done lines have been cut or edited, or it was
  added to after an orderly end
- a result file isn't empty, though the record's run never had a result
- the record is damaged, is one of the other three files, or is in use by another run
- the record or a result file is a device or a pipe
- `--overwrite` is given too. To start afresh, remove the record and both result files.

## The fine print
### Comments
With `--comment '#'`, a line that begins with `#` isn't an entry. It isn't tagged, written or counted,
and may have any length. The entries keep their line numbers, and a blank line is still one of them.
PREFIX is matched byte for byte at the very start of the line, after the file's byte-order mark. It
can't be empty or hold a CR or LF. Join one that begins with a dash to the option: `--comment=--`.
Only the last `--comment` counts.

### Long entries
An entry that's longer than `--max-entry` is never cut, split, sent to a tagger or rejected, and the
message names the first one. Only LF or CR LF ends an entry, so a file whose lines end in CR alone is
one long entry. A file is checked before any tagger starts or any result file is touched (exit 2).
From a pipe, the earlier entries are tagged or rejected first, and then the run stops (exit 3). If
your entries are long and the answers repeat them, raise `--max-answer` to match.

### Pipes, and a dictionary that grows
The entries may come from a pipe of any pace, as with `-i /dev/stdin`. The pipe's end is the
dictionary's end. So if its writer dies, the run finishes as usual, and half a last line is tagged as
an entry.

Lines that are added to the dictionary during a run aren't read. Adding them to a large one slows the
run, since it's checked again each time.

### Result files that other programs touch
A result file that's moved, removed or replaced during a run, as by `sed -i`, gives exit 3 when the
run finishes or next saves its record, even after a signal. Copying it or linking to it is harmless.
It's the path as given that counts, so with `-o /dev/stdout > out`, moving `out` isn't noticed.

A run is refused if standard error is the same regular file as a result file or the record, even with
`2>>`. That message is still written there, and has to be taken out before the file can be resumed.

### A tagger's helpers and its last words
When a tagger exits or crashes by itself, what its helpers write to its standard error within the next
second belongs to its last words, so a wrapper may pass those through a logger. After that second the
helpers are ended. A tagger that leaves none is replaced at once.

The timeout doesn't cut that second short, but the memory limit does. What the helpers write to
standard output in it counts as the tagger's own. A worker that's at fault while its tagger is running
is killed at once, with its helpers, so a logger may not get to pass on what was said just before.

### A tagger that closes its input
A tagger that closes its input before it has answered its first two probes has failed to start. But the
pool can't tell if it does so later, or if its wrapper or a helper keeps that input open.

### How memory is counted
A worker's memory is the private, shared and swapped pages of all its processes, without mapped
files on a disk. A page that they share counts once, or in part if other processes share it too. One
that a helper changes becomes its own, and counts again.
- A mapped file on a tmpfs does count, as in /dev/shm, and on many systems in /tmp.
- Explicitly shared memory, such as `MAP_SHARED` or `memfd_create` gives, can be counted too high or too
  low while helpers come and go. So it can get an innocent entry rejected, or let a tagger stay over
  its limit.
- Where Linux won't say what a process shares, all of that process's pages count in full. That's so
  for a setuid program or one that forbids tracing, and for every process before Linux 5.3.
- Nor will it say what was shared with a helper that has already gone. If several of a tagger's
  processes fork without a pause, that's estimated, so leave such a tagger a fifth more room.
- Linux is asked only while a tagger would be over its limit with every process counted in full.
  Asking takes about 10 ms for each GiB of each process, which holds up the pool and stretches
  timeouts. A higher `--memory` avoids that.

## What's proved, and what's tested
### Proved
The compiler proves each of these for every input, and each says where its proof stops. Three limits
apply to them all. Reading the dictionary's lines and passing on the options, such as the prefix and
the limits, are only tested. The proofs take the claims of Stet's own library as given. They say
nothing of a call that panics.

**Once, and in order.** Each entry that the pool takes in is written once, in order, as its own line in
the right file. A run that finishes has written them all, and so has one that stops at a pipe's long
entry.
- *Limits:* The proof assumes that nothing else writes to a result file or replaces it. An edit in
  place that keeps the size isn't noticed.
- *Only tested:* the exit code, cleaning up after a failed write, noticing a new size or a replaced
  file, and keeping standard error out.

**Resuming.** A run carries on only if the entries that it skips, with their numbers, match the record's
checksum. It writes and cuts a result file only past its done lines. The record is saved only after
both result files have been synced.
- *Limits:* The checksums have 64 bits, so they catch accidents but not forgery. A power cut is assumed
  not to tear a 512-byte sector.
- *Only tested:* all the rest, which is noticing that a result file's done lines were edited, the other
  refusals, saving and reading back the right checksums, and losing at most five seconds of results to
  a kill or a power cut.

**No comment.** The pool takes in no entry that begins with the prefix, so none is sent, tagged or
rejected. Entries' numbers only go up, and without `--comment` they count from 1 with no gap.
- *Only tested:* that the whole of a comment is dropped, that no entry is taken for one, and that an
  entry's number is its line in the dictionary.

**No long entry.** The pool takes in no entry that's longer than `--max-entry`, so none is sent or
rejected.
- *Only tested:* that no entry is cut, that a shorter one is never refused, and that a file is refused
  before the run begins.

**Each answer is its entry's own.** A worker is sent each entry's text under its number. The answer is
the line that came back under that number, and counts only once the probe after it is answered. A
worker's output is refused exactly when it breaks the protocol, or the pool has already given up on it.
- *Only tested:* telling which worker a piece of output came from.

**Blame.** An entry is rejected only if it was on trial, and was the only entry ever sent to the worker
that fell. After any other fall, all that the worker held is put back to be retried.
- *Limits:* The pool can't see whether the tagger read the entry, or why it fell (see NOTES.md). A
  worker that the pool kills for time or memory has fallen too, and it isn't proved that the worker was
  at fault.

**No entry is stranded.** An entry that has been handed out is with exactly one worker. A fallen
worker's place is kept for a replacement, unless the tagger keeps failing to start there. Until a place
is given up like that, every entry that needs a fresh worker has one coming. The pool stops for lack of
workers only if it has given up a place, or has never sent an entry.
- *Only tested:* counting the failed starts, and that a run ends at all.

**Bounded backlog.** The pool holds at most `--backlog` entries, and one more that it has read ahead. It
takes in another only while it holds under 64 MiB of text. However much a worker writes, the pool keeps
only one answer for each of that worker's entries, one unfinished line and 4 KiB of last words.
- *Limits:* The pool can go over 64 MiB by one entry, and by the results still to come. There are at
  most (workers + 1) × batch of those, each no longer than `--max-answer`, or 2,248 bytes for a reject.
- *Only tested:* the size of the buffers for pipes and files, including the one for an unfinished entry.

**Columns.** Neither the reason nor the last words can break out of their column in the reject file.
- *Only tested:* that they're the right ones, and that escaping loses nothing.

### Checked at run time
The pool checks as it runs that no two processes have the same id, that each event is from a worker
that it has, and that a worker is given a batch only when it's idle.

### Only tested
Besides what's named above, these are only tested: timeouts, the memory limit, signals, the helpers'
last second, noticing a closed input, and that no worker outlives the run.

- The tests in src/scenes/ run the whole program on a simulated machine, with a file for each subject.
  Their shared helpers are in src/main.tests. Some compare runs with a model, with workers that crash,
  hang, grow too big and babble without end. Others inject kills, delays and disk errors, and with
  `--resume` also power cuts, after which the same command has to finish the job.
- src/memory.tests compares a worker's measured memory with a model of its pages, while helpers come
  and go.
- The scripts in test/ use real processes, signals and slow pipes, and share test/common.sh. They also
  measure the pool's own memory, which peaks at about 5 MiB for a million entries, and at a few hundred
  for entries of 16 MiB. test/sharing.sh tries taggers that fork, and needs Python 3.
- slow/busy_machine.sh times the pool beside 10,000 other processes, and is run by hand.

`stet prove` checks the proofs, and `stet test --scripts` runs the other tests.
