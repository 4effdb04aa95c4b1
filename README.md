# tagpool

Spreads a dictionary's entries across several running taggers, writes the answers in the original
order, and sets aside the entries that crash the tagger. It runs on Linux.

Build it with `stet build`, which writes tmp/main, and try it on its own misbehaving practice tagger:

    printf '%s\n' 'dogs barked' '!crash here' quickly '!hang' joyful > tmp/words
    tmp/main run -i tmp/words -o tmp/tagged -r tmp/rejects --timeout 2s tmp/main practice

tmp/tagged then has each answer after its entry's line number and a tab:

    1	dogs/NOUN barked/VERB
    3	quickly/ADV
    5	joyful/ADJ

tmp/rejects has the line number, the reason, the tagger's last words (up to 2 KiB, escaped) and the
entry. `cut -f4-` gives the entries back, byte for byte.

    2	exited with code 70	I can't make sense of !crash here	!crash here
    4	gave no answer for 2s	let me think about !hang	!hang

The practice tagger also acts up at `!slow`, `!quit`, `!poison`, `!skip`, `!spill`, `!hog`,
`!babble`, `!chatter` and `!rant` (see src/practice.stet). `!hog` takes 1 GiB, so try `--memory 100`.

## Your own tagger
Each line of the dictionary is an entry. The tagger reads lines of `NUMBER<tab>entry`, and answers
each with one line of `NUMBER<tab>answer`, **flushed at once**. Anything else goes to standard error.
Lines numbered 0 are probes, which check that it's still well, and it answers them like any other.

    tmp/main run -i tmp/words -o tmp/upper -r tmp/upper-rejects sed -u 's/.*/\U&/'

Options go before the tagger's command:

| Option | Default | |
|-|-|-|
| `-j`, `--workers N` | one for each CPU | taggers to run |
| `--batch N` | 8 | entries to give a tagger at a time |
| `--backlog N` | 10000 | how far to get ahead of the oldest unfinished entry (64 MiB of text also fills it) |
| `--timeout TIME` | 1m | for each answer |
| `--start-timeout TIME` | 1m | for each of a new tagger's first two probes |
| `--memory MIB` | 2048 | for each tagger, with all that it starts; measured ten times a second |
| `--max-answer KIB` | 1024 | the longest line that a tagger may write |
| `--probe ENTRY` | word | an entry that the tagger is known to cope with |
| `--overwrite` | | replace result files that aren't empty |

A worker that dies, hangs, babbles or grows too big is replaced, and its whole batch is retried
singly. An entry is rejected only if its retry brings down a worker that has seen no other entry.

The exit code is 0 if everything was tagged, 1 if the run finished with rejects, 2 if it couldn't
begin, and 3 if it stopped early, as when the disk is full or the tagger won't start. A run that
stops early or is interrupted keeps what it wrote, and says which entry it had reached.

## What's proved, and what's tested
**Proved,** of the bookkeeping in src/ledger.stet, session.stet, last_words.stet and lines.stet:
- Entries leave the ledger in the order they came in, none skipped and none twice, each with its own
  text and the outcome that it was given.
- A worker's fall is blamed on an entry exactly when that's a retry, and the only entry in that
  worker's record. Otherwise the whole batch that it held is named for retrying.
- The ledger never holds more entries than the backlog. From a worker, at most one line of limited
  length is kept for each entry that it holds, plus an unfinished one and 2 KiB of last words.
- Last words can't break out of their column in the reject file.

**Checked at run time:** only an entry that's with a worker can be given an outcome or put back.

**Only tested:** matching answers to entries by number, and all that touches the operating system or
joins the parts. That's the event loop, recording what each worker was sent, timeouts, the memory
limit, writing the files, and that a run finishes. The tests compare simulated runs with a model,
and inject kills, delays and disk errors. The scripts in test/ use real processes and signals, and
measure the pool's own memory, which peaks at about 5 MiB for a million entries.
