# tagpool

Spreads a dictionary's entries across several running taggers, writes the answers in the original
order, and sets aside the entries that crash the tagger. It runs on Linux.

Build it with `stet build`, which writes tmp/main, and try it on its own misbehaving practice tagger:

    printf '%s\n' 'dogs barked' '!crash here' quickly '!hang' joyful > tmp/words
    tmp/main run -i tmp/words -o tmp/tagged -r tmp/rejects --timeout 2s tmp/main practice

tmp/tagged then has each answer after its entry's line number and a tab:

    1	dogs/NOUN barked/VERB
    3	quickly/ADV
    5	joyful/ADJ

tmp/rejects has the line number, the reason, the tagger's last words (up to 2 KiB, escaped) and the
entry. `cut -f4-` gives the entries back, byte for byte.

    2	exited with code 70	I can't make sense of !crash here	!crash here
    4	gave no answer for 2s	let me think about !hang	!hang

The practice tagger also acts up at `!slow`, `!quit`, `!poison`, `!skip`, `!spill`, `!hog`,
`!babble`, `!chatter` and `!rant` (see src/practice.stet). `!hog` takes 1 GiB, so try `--memory 100`.

## Your own tagger
Each line of the dictionary is an entry, unless `--comment` says that it's a comment. The tagger reads
lines of `NUMBER<tab>entry`, and answers each with one line of `NUMBER<tab>answer`, **flushed at
once**. Anything else goes to standard error.
Lines numbered 0 are probes, which check that it's still well, and it answers them like any other.

    tmp/main run -i tmp/words -o tmp/upper -r tmp/upper-rejects sed -u 's/.*/\U&/'

Options go before the tagger's command:

| Option | Default | |
|-|-|-|
| `-j`, `--workers N` | one for each CPU | taggers to run |
| `--batch N` | 8 | entries to give a tagger at a time |
| `--backlog N` | 10000 | how far to get ahead of the oldest unfinished entry (64 MiB of text also fills it) |
| `--timeout TIME` | 1m | for each answer |
| `--start-timeout TIME` | 1m | for each of a new tagger's first two probes |
| `--memory MIB` | 2048 | for each tagger, with all that it starts; measured up to ten times a second |
| `--max-entry KIB` | 16384 | the longest entry, not counting its line end or the file's byte-order mark |
| `--max-answer KIB` | 1024 | the longest line that a tagger may write |
| `--probe ENTRY` | word | an entry that the tagger is known to cope with |
| `--comment PREFIX` | | leave out the lines that begin with PREFIX |
| `--overwrite` | | replace result files that aren't empty |
| `--resume FILE` | | record how far the run has got, and carry on from there |

A worker that dies, hangs, babbles or grows too big is replaced, and its whole batch is retried
singly. The entry that it had got to goes on trial, on a worker that has seen no other entry, and is
rejected only if it brings that one down too.

When a tagger exits or crashes by itself, what its helpers write to its standard error within the next
second belongs to its last words, so a wrapper may pass those through a logger. After that second the
helpers are ended. A tagger that leaves none is replaced at once.

Many rejects in a row don't stop a run. So **choose a `--probe` that needs everything the tagger
depends on,** such as its database. If that goes down in the night, new taggers then fail to start,
and the run waits or stops. A tagger that still answered its probes would get every entry rejected.
One that closes its input before it has answered its first two has failed to start. But the pool can't
tell if it does so later, or if its wrapper or a helper keeps that input open.

A tagger's memory is the private, shared and swapped pages of all its processes, without mapped
files on a disk. A page that they share counts once, or in part if other processes share it too. One
that a helper changes becomes its own, and counts again.
- A mapped file on a tmpfs does count, as in /dev/shm, and on many systems in /tmp.
- Explicitly shared memory, such as `MAP_SHARED` or `memfd_create` gives, can be counted too high or too
  low while helpers come and go. So it can get an innocent entry rejected, or let a tagger stay over
  its limit.
- Where Linux won't say what a process shares, all of that process's pages count in full. That's so
  for a setuid program or one that forbids tracing, and for every process before Linux 5.3.
- Nor will it say what was shared with a helper that has already gone. If several of a tagger's
  processes fork without a pause, that's estimated, so leave such a tagger a fifth more room.
- Linux is asked only while a tagger would be over its limit with every process counted in full.
  Asking takes about 10 ms for each GiB of each process, which holds up the pool and stretches
  timeouts. A higher `--memory` avoids that.

With `--comment '#'`, a line that begins with `#` isn't an entry. It isn't tagged, written or counted,
and may have any length. The entries keep their line numbers, and a blank line is still one of them.
PREFIX is matched byte for byte at the very start of the line, after the file's byte-order mark. It
can't be empty or hold a CR or LF. Join one that begins with a dash to the option: `--comment=--`.
Only the last `--comment` counts.

An entry that's longer than `--max-entry` is never cut, split, sent to a tagger or rejected, and the
message names the first one. Only LF or CR LF ends an entry, so a file whose lines end in CR alone is
one long entry. A file is checked before any tagger starts or any result file is touched (exit 2).
From a pipe, the earlier entries are tagged or rejected first, and then the run stops (exit 3). If
your entries are long and the answers repeat them, raise `--max-answer` to match.

Lines that are added to the dictionary during a run aren't read. Adding them to a large one slows the
run, since it's checked again each time.

The entries may come from a pipe of any pace, as with `-i /dev/stdin`. The pipe's end is the
dictionary's end. So if its writer dies, the run finishes as usual, and half a last line is tagged as
an entry.

The exit code is 0 if everything was tagged, 1 if the run finished with rejects, 2 if it couldn't
begin, and 3 if it stopped early, as when the disk is full, the tagger won't start or the dictionary
is edited in place. A run that stops early or is interrupted keeps what it wrote, and says which entry
it had reached.

A result file that's moved, removed or replaced during a run, as by `sed -i`, gives exit 3 when the
run finishes or next saves its record. Copying it or linking to it is harmless. A run is refused if
standard error is the same regular file as a result file or the record, even with `2>>`.

## Stopping and resuming
With `--resume`, the same command carries on after a signal, a full disk or a power cut. Give it from
the first run on. Here the third entry takes a second, and the run is stopped before it's answered:

    $ printf '%s\n' dogs barked '!slow' quickly > tmp/list
    $ run='tmp/main run -i tmp/list -o tmp/out -r tmp/bad --resume tmp/night --batch 1 tmp/main practice'
    $ timeout 0.5 sh -c "exec $run"
    tagpool: interrupted
    tagpool: stopped early, so entries from 3 on are in neither file
    tagpool: 2 tagged, 0 rejected
    $ sh -c "$run"
    tagpool: resuming at entry 3
    tagpool: 4 tagged, 0 rejected

If the record, tmp/night, is missing or empty, the run begins at the top, and the result files have to
be empty. Otherwise the entries that it covers are done: their lines stay as they are, rejects
included, and the counts and the exit code include them. If nothing is left, no tagger starts.

After an exit code of 0, 1 or 3, or SIGINT, SIGTERM or SIGHUP, all that was written is done. After
SIGKILL or a power cut, at most the last five seconds of results are dropped and done again. If the
record can't be saved, or a result file is moved or replaced, the run stops with exit 3, and counts as
killed. A record has 512 bytes. **Resuming after a kill drops all text past the done lines, whoever
wrote it,** unless the killed run never had a result.

Between runs you can change the tagger, the other options, the line ends, the comments' text and any
entries that aren't done, and move the files to other folders. A pipe has to give the dictionary from
its start again. The run is refused, with exit 2 and no file created or changed, if:
- a done entry has changed, is missing or is longer than `--max-entry`
- a done entry is on another line, as when a comment has been added above it, or another `--comment`
  changes which lines up to there are entries
- a result file is missing or has another name, its done lines have been cut or edited, or it was
  added to after an orderly end
- a result file isn't empty, though the record's run never had a result
- the record is damaged, is one of the other three files, or is in use by another run
- the record or a result file is a device or a pipe
- `--overwrite` is given too. To start afresh, remove the record and both result files.

## What's proved, and what's tested
**Proved,** and where each proof stops. For all of these, reading the dictionary's lines and passing on
the options, such as the prefix and the limits, are only tested.
- **Once, and in order.** Each entry that the pool takes in is written once, in order, as its own line
  in the right file. A run that finishes has written them all, and so has one that stops at a pipe's
  long entry. The exit code and cleaning up after a failed write are only tested. The proof assumes
  that nothing else writes to a result file or replaces it. Noticing a new size or a replaced file, and
  keeping standard error out, are only tested. An edit in place that keeps the size isn't noticed.
- **Resuming.** A run carries on only if the entries that it skips, with their numbers, match the
  record's checksum. It writes and cuts a result file only past its done lines. The record is saved
  only after both result files have been synced. The rest is only tested: noticing that a result
  file's done lines were edited, the other refusals, saving and reading back the right checksums, and
  losing at most five seconds of results to a kill or a power cut. The checksums have 64 bits, so they
  catch accidents but not forgery. A power cut is assumed not to tear a 512-byte sector.
- **No comment.** The pool takes in no entry that begins with the prefix, so none is sent, tagged or
  rejected. Entries' numbers only go up, and without `--comment` they count from 1 with no gap. That
  the whole of a comment is dropped, that no entry is taken for one, and that an entry's number is
  its line in the dictionary are only tested.
- **No long entry.** The pool takes in no entry that's longer than `--max-entry`, so none is sent or
  rejected. That no entry is cut, that a shorter one is never refused, and that a file is refused
  before the run begins are only tested.
- **Each answer is its entry's own.** A worker is sent each entry's text under its number. The answer
  is the line that came back under that number, and counts only once the probe after it is answered. A
  worker's output is refused exactly when it breaks the protocol, or the pool has already given up on
  it. Telling which worker a piece of output came from is only tested.
- **Blame.** An entry is rejected only if it was on trial, and was the only entry ever sent to the
  worker that fell. After any other fall, all that the worker held is put back to be retried. The pool
  can't see whether the tagger read the entry, or why it fell (see NOTES.md). A worker that the pool
  kills for time or memory has fallen too, and it isn't proved that the worker was at fault.
- **No entry is stranded.** An entry that has been handed out is with exactly one worker. A fallen
  worker's place is kept for a replacement, unless the tagger keeps failing to start there. Until a
  place is given up like that, every entry that needs a fresh worker has one coming. The pool stops
  for lack of workers only if it has given up a place, or has never sent an entry. Counting the
  failed starts, and that a run ends at all, are only tested.
- **Bounded backlog.** The pool holds at most `--backlog` entries, and one more that it has read ahead.
  It takes in another only while it holds under 64 MiB of text. It can go over 64 MiB by one entry,
  and by the results still to come. There are at most (workers + 1) × batch of those, each no longer
  than `--max-answer`, or 2,248 bytes for a reject. However much a worker writes, the pool keeps only
  one answer for each of that worker's entries, one unfinished line and 4 KiB of last words. The size
  of the buffers for pipes and files, including the one for an unfinished entry, is only tested.
- **Columns.** Neither the reason nor the last words can break out of their column in the reject
  file. That they're the right ones, and that escaping loses nothing, is only tested.

The proofs take the claims of Stet's own library as given. They say nothing of a call that panics.

**Checked at run time:** no two processes have the same id, each event is from a worker that the pool
has, and a worker is given a batch only when it's idle.

**Only tested,** besides the above: timeouts, the memory limit, signals, the helpers' last second,
noticing a closed input, and that no worker outlives the run. Simulated runs are compared with a
model, with workers that crash, hang, grow too big and babble without end. Others inject kills, delays
and disk errors, and with `--resume` also power cuts, after which the same command has to finish the
job. A worker's measured memory is compared with a model of its pages, while helpers come and go. The
scripts in test/ use real processes, signals and slow pipes, and measure the pool's own memory, which
peaks at about 5 MiB for a million entries, and at a few hundred for entries of 16 MiB.
test/sharing.sh tries taggers that fork, and needs Python 3. slow/busy_machine.sh times the pool
beside 10,000 other processes.
