# Reviews

## 2027-01-06, at b44a895
### What was tried
- 1,200 random dictionaries against a separate model, from files and from pipes that come in odd
  pieces. They had comments, odd prefixes, byte-order marks, CR LF, entries at and over the limit, and
  entries that crash the tagger. A third used `--resume`, with 251 kills and signals. All matched.
- Cutting, adding to, editing, replacing and removing files during a run, links between them, a limit
  on file size or on open files, closed standard streams, and `nohup`.
- Taggers that rant or leave children behind, 400 workers, entries of 16 and 100 MiB, a batch of
  200,000 with a crash in it, and two million entries with the largest batch and size limits.
- Not tried: real power cuts, and the memory of taggers that share pages between processes.

### Bugs, worst first
Each example starts with no `out` or `bad`.

**1. With a slow pipe, an innocent entry is rejected for a timeout.**

    { head -c 4000000 /dev/zero | tr '\0' a; echo
      for i in $(seq 60); do sleep 0.15; echo word; done; } |
      tmp/main run -i /dev/stdin -o out -r bad -j 4 --timeout 2s stdbuf -oL cut -c1-20

All 61 entries should be tagged, as they are from a file in 0.04 s. SPEC.md blames an entry only if it
brings down a worker by itself, NOTES.md says never for its length alone, and README.md says that a
stalled pipe stretches timeouts. The program rejects entry 1 with `gave no answer for 2s`, and exits 1.

It happens to a short entry too, if the tagger writes 3 MB to standard error before it answers. It also
happens at the default timeout: a 16 MB entry whose answer is twice as long (`--max-answer 50000`),
followed by 1,500 words 0.11 s apart, is rejected with `gave no answer for 60s`. A file takes 0.5 s.

**2. An output that's replaced during a run, with a backup kept, is left incomplete without warning.**

    printf '%s\n' dog '!slow' '!slow' '!slow' cat > words
    tmp/main run -i words -o out -r bad -j 1 --batch 1 tmp/main practice &
    sleep 0.5; sed -i.bak s/NOUN/N/ out; wait $!

The run should end with exit 3, as it does after a plain `sed -i`. NOTES.md says that a replaced file
is noticed when it's synced. The program says `5 tagged, 0 rejected` and exits 0, with or without
`--resume`, but `out` has entry 1 alone. The other four are only in `out.bak`, which a user would
take for an old copy and delete.

**3. If standard error goes to the output file, the closing message overwrites the first answers.**

    seq 100 > words
    tmp/main run -i words -o /dev/stdout -r bad cat > out 2>&1

`nohup tmp/main run … -o /dev/stdout … > out` does the same from a terminal, with no `2>&1`.
Every entry has to end up in one of the files, so the run should keep all 100 answers or be refused.
The program exits 0, and `out` has `tagpool: 100 tagged, 0 rejected` in place of entries 1 to 8.

**4. A run takes minutes in place of a second while lines are being added to a large dictionary.**

    python3 -c "for i in range(300000): print('a' * 999)" > words
    for i in $(seq 20000); do echo x >> words; sleep 0.01; done &
    timeout 240 tmp/main run -i words -o out -r bad cat

NOTES.md allows added lines, and says that they aren't read. So this should take about as long as it
does when the 300 MB file is left alone, which is 1.2 s. After four minutes, with one CPU busy
throughout, the program had tagged 187,556 of the 300,000 entries.

### For the owner to decide
Each of these was seen. They look deliberate, or the documents allow them, but they could hurt.
- **Should a second `--comment` be refused?** With `--comment '#' --comment ';'`, only the last counts.
  The `#` lines are tagged as words, with exit 0.
- **Should a comment be able to hide a whole file?** If lines end in CR alone and the first is a
  comment, as in `# license\rdog\rcat\r`, the run says `0 tagged, 0 rejected` and exits 0.
- **Should a comment count after a later byte-order mark?** It's tagged as an entry. That happens to
  the second file's first line when two dictionaries with such marks are joined by `cat`.
- **Should a run be able to resume after its pipe's writer died?** A pipe that ends at `dog\ncat\nele`
  gets `ele` recorded as done. The whole dictionary, with `elephant`, is then refused, even if that
  answer is taken out of the output. So the night's work has to be done again.
- **Should added text survive a kill?** A note was added to the reject file during a run, which got
  SIGKILL six seconds later. Resuming deleted the note without a word. The ticket for `--resume` allows
  that, but NOTES.md says that such text isn't dropped, and gives no exception.
- **Should the default `--max-answer` be as large as `--max-entry`?** With both defaults, `cat` gets a
  16 MiB entry rejected as `wrote too long a line`, though no entry is to be blamed for its length.
- **Should `--overwrite` wait until a tagger has started?** A mistyped tagger's name empties the
  earlier results, and tags nothing.
- **Should edits that keep a file's size be noticed?** Changing an answer's number in the output during
  a run gave exit 0. So did changing the dictionary and putting its time back, which mixed old and new
  entries in the output.
- **Should suspending the pool suspend its taggers?** While it was stopped, `!hog` reached 1 GiB under
  `--memory 200`.
- **May a tagger's helper outlive the run?** One did, once its `stet-exec` was killed from outside.

Two messages mislead, though the exit code is rightly 3. A dictionary that's cut short during a run
is reported as `it's busy`. An output that's replaced by `sed -i` is reported as `no such file or
folder`, and that run doesn't say which entry it had reached.

## 2027-01-06, a second review, at aba3a51
The code is the same as in the review above, whose bugs and questions aren't repeated here.

### What was tried
- The memory of about 20 kinds of tagger: private, shared and mapped models, helpers that read or
  change them, double forks, huge pages, Python's process pools, and Java starting other programs.
- 1,401 runs with `--resume`, each with a kill, a signal or an error injected by strace at one of its
  calls on its files. After each, the same command finished with exactly the right results. So it
  did after Ctrl-C, Ctrl-\ and a hang-up on a real terminal.
- 12,000 entries that crash the tagger or make it babble. Each kept its own last words, and the pool
  stayed at 3 MiB and leaked no descriptors. Taggers behind wrappers, and ones that exit when idle.
- Arguments and variables that aren't UTF-8, extreme timeouts, an ignored SIGCHLD, removing the
  program during a run, signals while the files are being checked, and named pipes, sockets and
  terminals as the files.
- Not tried: real power cuts, swap, and setuid taggers.

### Bugs, worst first
Each example starts with no `out` or `bad`. Bugs 1, 3 and 4 use this dictionary:

    printf '%s\n' dog compound cat > words

**1. An innocent entry is rejected for memory, if helpers read a model that's in shared memory.**

    cat > shared.py << 'END'
    import mmap, os, sys, time
    model = mmap.mmap(-1, 300 << 20)
    for _ in range(300): model.write(b'x' * (1 << 20))
    for line in sys.stdin:
        for _ in range(100 if 'compound' in line else 0):
            for _ in range(4):
                if os.fork() == 0: model[::4096]; time.sleep(0.05); os._exit(0)
            for _ in range(4): os.wait()
        print(line, end='', flush=True)
    END
    tmp/main run -i words -o out -r bad -j 1 --memory 350 python3 shared.py

All three should be tagged. README.md says that a page that a tagger's processes share counts once,
and by /proc/meminfo this tagger peaks at about 315 MiB. Only one of its processes forks, so the advice
to leave a fifth more room doesn't apply. The program rejects entry 2 with `used more than 350 MiB of
memory`, and exits 1.

That happened in 4 runs of 5, and in 7 of 10 at `--memory 380`. It was also seen with Python's
`multiprocessing.RawArray`, and at the default limit with a model of 1,600 MiB. With `MAP_PRIVATE`, all
three are tagged even at `--memory 330`.

**2. Last words are lost if the tagger's wrapper passes them through a logger.**

    echo '!crash' > crash
    cat > wrapper << 'END'
    exec 2> >(while read -r line; do echo "$(date +%T) $line"; done >&2)
    tmp/main practice
    END
    tmp/main run -i crash -o out -r bad -j 1 bash wrapper

`bad` should have `I can't make sense of !crash`, since SPEC.md puts the tagger's last words beside a
reject. The wrapper does write that to standard error: piped into `cat`, it did so 200 times of 200.
The program left the column empty in 20 runs of 20. With `exec 2> >(tee -a log >&2)`, 3 to 10 rejects
in 200 had no last words, and the tagger's own log lost lines too.

**3. An entry is rejected for reading a mapped file, if that file is on a tmpfs.**

    head -c 300M /dev/urandom > /dev/shm/model
    cat > mapped.py << 'END'
    import mmap, os, sys, time
    model = mmap.mmap(os.open(sys.argv[1], os.O_RDONLY), 0, prot=mmap.PROT_READ)
    for line in sys.stdin:
        if 'compound' in line: model[::4096]; time.sleep(1)
        print(line, end='', flush=True)
    END
    tmp/main run -i words -o out -r bad -j 4 --memory 200 python3 mapped.py /dev/shm/model
    rm /dev/shm/model

All three should be tagged, as they are when the model is on a disk. README.md and the ticket on memory
both say that mapped files don't count, and give no exception. The program rejects entry 2 with `used
more than 200 MiB of memory`, and exits 1. On many systems /tmp is a tmpfs too.

**4. A worker stays at ten times its memory limit, if brief helpers fill its shared memory.**

    cat > cache.py << 'END'
    import mmap, os, sys, time
    cache, part = mmap.mmap(-1, 2000 << 20), 20 << 20
    for line in sys.stdin:
        if 'compound' in line:
            for at in range(0, len(cache), part):
                if os.fork() == 0: cache[at:at + part] = b'x' * part; os._exit(0)
                os.wait()
            time.sleep(10)
        print(line, end='', flush=True)
    END
    tmp/main run -i words -o out -r bad -j 1 --memory 200 python3 cache.py

The worker should be replaced, and entry 2 rejected. README.md counts shared pages, and NOTES.md's rule
6 covers a worker whose processes together really stay over the limit. This one alone holds 2,000 MiB
for ten seconds, as /proc/meminfo shows. The program says `3 tagged, 0 rejected`, and exits 0. A tagger
that writes as much to a `memfd_create` file isn't stopped either.

### For the owner to decide
Each of these was seen. The documents allow them, but they could hurt.
- **Should an old record be able to wipe another dictionary's results?** A run with `--resume rec` got
  SIGKILL before any entry was done. `--resume rec` was then given with another dictionary and its
  finished `out` and `bad`, in another folder. The program said `resuming at entry 1`, and dropped all
  1,000 answers, with no `--overwrite`.
- **Should an entry be blamed on a tagger that exits when it's idle?** With a pipe that paused for up to
  two seconds, and `bash -c 'while IFS= read -r -t 1 l; do echo "$l"; done'` as the tagger, one harmless
  entry in about 7,000 was rejected as `exited with code 0`.
- **Should such an exit count as a failed start?** While one entry held up the line for 150 s, under
  `--timeout 5m`, a tagger like that one had three of its four places given up for good. The rest of
  the run had one worker.
- **Should two runs be able to throw their rejects away at once?** While one has `-r /dev/null`, another
  with its own output is refused: `another run is writing to the output or the reject file`.
- **Should a UTF-16 dictionary be refused?** `dog` and `cat`, with a byte-order mark and CR LF, are tagged
  as three garbled entries, with exit 0.
- **Should `-i /dev/stdin` take standard input as it stands?** In `{ read header; tmp/main run … ; } <
  words`, the header is tagged too. A socket as standard input is refused, with exit 2.
