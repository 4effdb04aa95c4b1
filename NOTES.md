# Notes

## Open questions
- **Can the tagger be asked to repeat a number?** The spec leaves framing open. With bare lines, one
  extra or missing line would shift every later answer onto the wrong entry, and nobody could tell.
  So each line has a number, which the answer has to repeat. A tagger that can't do that needs a
  small wrapper.
- **Should a run that was stopped be resumed?** The spec is about taggers that crash, and not about
  the pool itself, so there's no resuming. A stopped run keeps what it wrote, and says how far it got.

## Rules that must always hold
1. Every entry ends up exactly once, in the output or in the reject file.
2. Answers are written in the dictionary's order, and each belongs to its own entry.
3. An entry is blamed only if it brings down a fresh worker by itself. Its neighbors get tagged.
4. A rejected entry has the tagger's last words beside it.
5. Memory stays bounded, however long the dictionary is and however much a worker babbles. When slow
   work holds up the line, no more is handed out.
6. A worker that dies, hangs or exceeds its memory limit is replaced, and none outlives the run.
