#!/bin/sh
# Tests the built program, $PROGRAM, with real processes.
set -eu
. "$(dirname "$0")/common.sh"

echo "Every kind of mischief is blamed on its own entry."
printf '%s\n' cat '!crash' '!quit' '!skip' dog '!spill' '!hang' '!poison' eel '!babble' \
  '!chatter' '!rant' '!slow' fox > in
pool 1 -j 4 --batch 3 --timeout 4s "$PROGRAM" practice
expect_file out '1\tcat/NOUN\n5\tdog/NOUN\n8\t!poison/NOUN\n9\teel/NOUN\n13\t!slow/NOUN\n14\tfox/NOUN\n'
cut -f1,2,4 bad > reasons
expect_file reasons '2\texited with code 70\t!crash
3\texited with code 0\t!quit
4\twrote something other than the next answer\t!skip
6\twrote something other than the next answer\t!spill
7\tgave no answer for 4s\t!hang
10\twrote too long a line\t!babble
11\twrote something other than the next answer\t!chatter
12\tgave no answer for 4s\t!rant\n'
for words in "I can't make sense of !crash" 'let me think' 'blah blah' 'grumble grumble'; do
  expect_text bad "$words"
done

echo "The memory limit covers the processes that a worker starts."
printf '%s\n' cat '!hog' dog > in
pool 1 -j 2 --memory 100 sh -c '"$0" practice; exit' "$PROGRAM"
expect_file out '1\tcat/NOUN\n3\tdog/NOUN\n'
expect_file bad '2\tused more than 100 MiB of memory\tI need more memory\t!hog\n'

echo "It still holds while the workers are exiting."
echo cat > in
pool 0 -j 1 --memory 100 sh -c 'cat; printf "1\t!hog\n" | "$0" practice & sleep 4; touch survived' \
  "$PROGRAM"
[ ! -e survived ] || fail "a worker of 1 GiB was left running"

echo "A tagger that's too big from the start gets no entry blamed."
pool 3 -j 1 --memory 10 sh -c 'model=$(head -c 20000000 /dev/zero | tr "\0" x); cat; exit'
expect_file bad ''
expect_text err 'used more than 10 MiB'

echo "A signal is named, and entries keep their odd bytes."
printf 'caf\351\r\nbad \377\tone\nlast' > in
pool 1 env LC_ALL=C sh -c 'ulimit -c 0; while IFS= read -r line; do
  case $line in *bad*) printf "oh\tno\n" >&2; kill -SEGV $$;; esac
  printf "%s\n" "$line"
done'
expect_file out '1\tcaf\351\n3\tlast\n'
expect_file bad '2\twas killed by SIGSEGV\toh\\tno\tbad \377\tone\n'

echo "Entries that are larger than a pipe don't jam it."
for _ in 1 2 3 4 5 6; do letters 900000; echo; done > in
pool 0 -j 2 cat
cut -f2- out | cmp - in

echo "The rejects can be thrown away."
printf '%s\n' '!crash' '!crash' cat > in
expect_run 1 -i in -o out -r /dev/null --overwrite "$PROGRAM" practice

echo "A dictionary that's saved in place during a run stops it, before any mixed-up entry is written."
{ echo '!slow'; seq 2 100000; } > in
rm out
(until [ -s started ]; do sleep 0.01; done; seq 5 200000 > in) &
pool 3 -j 1 --backlog 10 sh -c 'echo yes > started; exec "$0" practice' "$PROGRAM"
wait
awk 'NR > 1 && $2 != NR "/NOUN" { exit 1 }' out || fail "an entry is from the new dictionary"

echo "A dictionary that can't be read leaves earlier results alone."
rm in
mkdir in
echo earlier > out
pool 2 cat
expect_file out 'earlier\n'
