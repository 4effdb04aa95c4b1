#!/bin/sh
# Feeds the built program, $PROGRAM, through pipes of various paces.
set -eu
. "$(dirname "$0")/common.sh"

# Writes this line this many times, this far apart.
trickle() { for _ in $(seq "$2"); do sleep "$3"; echo "$1"; done; }

echo "A long entry isn't blamed for the slow ones that follow it."
{ letters 4000000; echo; trickle word 60 0.15; } |
  expect_run 0 -i /dev/stdin -o out -r bad -j 4 --timeout 2s stdbuf -oL cut -c1-20
[ "$(cat err)" = "tagpool: 61 tagged, 0 rejected" ] || fail "a worker was replaced"

# This tagger writes a lot at the entry that asks for it, and hangs or rants at others.
cat > tagger.py <<'END'
import sys, time
for line in sys.stdin:
    number, entry = line.split('\t')
    if entry == 'stderr\n': sys.stderr.write('e' * 8_000_000)
    if entry == 'hang\n': time.sleep(60)
    while entry == 'rant\n': sys.stderr.write('e' * 1000)
    print(number, 'a' * 8_000_000 if entry == 'answer\n' else 'ok', sep='\t', flush=True)
END

# Each of these takes about three seconds.
fast() { trickle word 400 0.005; }
steady() { trickle word 60 0.05; }
slow() { trickle word 12 0.25; }
bytewise() { for _ in $(seq 60); do sleep 0.05; printf w; done; echo; }
comments() { trickle '# note' 60 0.05; }
flood() { for _ in $(seq 20); do timeout 0.15 yes '#' || true; echo; done; }

long_entry() { letters 8000000; echo; }
long_answer() { echo answer; }
long_errors() { echo stderr; }

# Tags standard input with that tagger, and checks the exit code.
tag_paced() {
  expect_run "$1" -i /dev/stdin -o out -r bad --overwrite -j 4 --timeout 1s --max-answer 10000 \
    --comment '#' python3 ../tagger.py
}

echo "No worker times out, whatever is long and whatever the pace."
for pace in fast steady slow bytewise comments flood; do
  tries=
  for first in long_entry long_answer long_errors; do
    (
      mkdir "$first-$pace"
      cd "$first-$pace"
      { "$first"; "$pace"; } | tag_paced 0 || fail "that was $first, $pace"
      [ "$(wc -l < err)" = 1 ] || fail "$first, $pace: a worker was replaced"
    ) &
    tries="$tries $!"
  done
  for try in $tries; do wait "$try"; done
done

echo "One that does hang is still replaced while the entries keep coming."
mkdir hangs
cd hangs
for entry in hang rant; do
  for pause in 0.005 0.15; do
    rm -f bad
    deadline=$(($(date +%s) + 30))
    {
      echo "$entry"
      until [ -s bad ] || [ "$(date +%s)" -gt "$deadline" ]; do trickle word 1 "$pause"; done
      [ -s bad ] || touch too_late
    } | tag_paced 1
    [ ! -e too_late ] || fail "$entry wasn't rejected until the pipe ended"
    [ "$(cut -f1,2 bad)" = "$(printf '1\tgave no answer for 1s')" ] || fail "the rejects are wrong"
  done
done
