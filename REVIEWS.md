# Reviews

## 2027-01-06, at b44a895
### What was tried
- 1,200 random dictionaries against a separate model, from files and from pipes that come in odd
  pieces. They had comments, odd prefixes, byte-order marks, CR LF, entries at and over the limit, and
  entries that crash the tagger. A third used `--resume`, with 251 kills and signals. All matched.
- Cutting, adding to, editing, replacing and removing files during a run, links between them, a limit
  on file size or on open files, closed standard streams, and `nohup`.
- Taggers that rant or leave children behind, 400 workers, entries of 16 and 100 MiB, a batch of
  200,000 with a crash in it, and two million entries with the largest batch and size limits.
- Not tried: real power cuts, and the memory of taggers that share pages between processes.

### Bugs, worst first
Each example starts with no `out` or `bad`.

**1. With a slow pipe, an innocent entry is rejected for a timeout.**

    { head -c 4000000 /dev/zero | tr '\0' a; echo
      for i in $(seq 60); do sleep 0.15; echo word; done; } |
      tmp/main run -i /dev/stdin -o out -r bad -j 4 --timeout 2s stdbuf -oL cut -c1-20

All 61 entries should be tagged, as they are from a file in 0.04 s. SPEC.md blames an entry only if it
brings down a worker by itself, NOTES.md says never for its length alone, and README.md says that a
stalled pipe stretches timeouts. The program rejects entry 1 with `gave no answer for 2s`, and exits 1.

It happens to a short entry too, if the tagger writes 3 MB to standard error before it answers. It also
happens at the default timeout: a 16 MB entry whose answer is twice as long (`--max-answer 50000`),
followed by 1,500 words 0.11 s apart, is rejected with `gave no answer for 60s`. A file takes 0.5 s.

**2. An output that's replaced during a run, with a backup kept, is left incomplete without warning.**

    printf '%s\n' dog '!slow' '!slow' '!slow' cat > words
    tmp/main run -i words -o out -r bad -j 1 --batch 1 tmp/main practice &
    sleep 0.5; sed -i.bak s/NOUN/N/ out; wait $!

The run should end with exit 3, as it does after a plain `sed -i`. NOTES.md says that a replaced file
is noticed when it's synced. The program says `5 tagged, 0 rejected` and exits 0, with or without
`--resume`, but `out` has entry 1 alone. The other four are only in `out.bak`, which a user would
take for an old copy and delete.

**3. If standard error goes to the output file, the closing message overwrites the first answers.**

    seq 100 > words
    tmp/main run -i words -o /dev/stdout -r bad cat > out 2>&1

`nohup tmp/main run … -o /dev/stdout … > out` does the same from a terminal, with no `2>&1`.
Every entry has to end up in one of the files, so the run should keep all 100 answers or be refused.
The program exits 0, and `out` has `tagpool: 100 tagged, 0 rejected` in place of entries 1 to 8.

**4. A run takes minutes in place of a second while lines are being added to a large dictionary.**

    python3 -c "for i in range(300000): print('a' * 999)" > words
    for i in $(seq 20000); do echo x >> words; sleep 0.01; done &
    timeout 240 tmp/main run -i words -o out -r bad cat

NOTES.md allows added lines, and says that they aren't read. So this should take about as long as it
does when the 300 MB file is left alone, which is 1.2 s. After four minutes, with one CPU busy
throughout, the program had tagged 187,556 of the 300,000 entries.

### For the owner to decide
Each of these was seen. They look deliberate, or the documents allow them, but they could hurt.
- **Should a second `--comment` be refused?** With `--comment '#' --comment ';'`, only the last counts.
  The `#` lines are tagged as words, with exit 0.
- **Should a comment be able to hide a whole file?** If lines end in CR alone and the first is a
  comment, as in `# license\rdog\rcat\r`, the run says `0 tagged, 0 rejected` and exits 0.
- **Should a comment count after a later byte-order mark?** It's tagged as an entry. That happens to
  the second file's first line when two dictionaries with such marks are joined by `cat`.
- **Should a run be able to resume after its pipe's writer died?** A pipe that ends at `dog\ncat\nele`
  gets `ele` recorded as done. The whole dictionary, with `elephant`, is then refused, even if that
  answer is taken out of the output. So the night's work has to be done again.
- **Should added text survive a kill?** A note was added to the reject file during a run, which got
  SIGKILL six seconds later. Resuming deleted the note without a word. The ticket for `--resume` allows
  that, but NOTES.md says that such text isn't dropped, and gives no exception.
- **Should the default `--max-answer` be as large as `--max-entry`?** With both defaults, `cat` gets a
  16 MiB entry rejected as `wrote too long a line`, though no entry is to be blamed for its length.
- **Should `--overwrite` wait until a tagger has started?** A mistyped tagger's name empties the
  earlier results, and tags nothing.
- **Should edits that keep a file's size be noticed?** Changing an answer's number in the output during
  a run gave exit 0. So did changing the dictionary and putting its time back, which mixed old and new
  entries in the output.
- **Should suspending the pool suspend its taggers?** While it was stopped, `!hog` reached 1 GiB under
  `--memory 200`.
- **May a tagger's helper outlive the run?** One did, once its `stet-exec` was killed from outside.

Two messages mislead, though the exit code is rightly 3. A dictionary that's cut short during a run
is reported as `it's busy`. An output that's replaced by `sed -i` is reported as `no such file or
folder`, and that run doesn't say which entry it had reached.
