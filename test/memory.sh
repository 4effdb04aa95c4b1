#!/bin/sh
# Checks that the memory of the built program, $PROGRAM, doesn't grow with its work.
set -eu
. "$(dirname "$0")/common.sh"

mode=--overwrite

# Tags the file `in`, and checks the exit code and the pool's own peak memory, in MiB.
pool_within() {
  expected_code=$1
  limit=$2
  shift 2
  start_pool "$mode" "$@"
  peak=0
  while kib=$(grep -s VmHWM "/proc/$pool_pid/status"); do
    peak=$(($(echo "$kib" | tr -dc 0-9) / 1024))
    sleep 0.05
  done

  echo "  peak: $peak MiB"
  await_pool "$expected_code"
  [ "$peak" -le "$limit" ] || fail "that's over $limit MiB"
}

echo "A million entries, of which one hangs and ten crash."
seq 1000000 | sed 's/.*00000$/!crash/; s/^5$/!hang/; s/$/ an entry of an ordinary length/' > in
pool_within 1 20 -j 4 --batch 64 --timeout 4s "$PROGRAM" practice
[ "$(wc -l < bad)" = 11 ] || fail "expected 11 rejects"
seq 1000000 > numbers
sort -mn out bad | cut -f1 | cmp - numbers
awk '$2 != $1 "/NOUN" { exit 1 }' out || fail "an answer is on the wrong entry"

echo "Workers that babble without end."
printf '%s\n' '!babble' '!rant' '!chatter' '!rant' cat > in
pool_within 1 20 -j 4 --batch 1 --timeout 4s "$PROGRAM" practice
[ "$(wc -l < bad)" = 4 ] && [ "$(wc -c < bad)" -lt 12000 ] || fail "the rejects are wrong"

echo "300 MB of long answers, behind an entry that hangs."
seq 600 > in
letters 500000 > long
echo >> long
pool_within 1 100 -j 4 --batch 2 --timeout 4s sh -c 'while read -r number entry; do
  if [ "$number" = 1 ]; then sleep 60; fi
  printf "%s\t" "$number"
  if [ "$number" = 0 ]; then echo; else cat long; fi
done'
[ "$(wc -l < out)" = 599 ] || fail "expected 599 answers"

echo "A dictionary of 100 MB whose lines end in CR alone."
yes headword | head -c 100000000 | tr '\n' '\r' > in
pool_within 2 80 cat
grep -q 'entry 1 .*--max-entry' err || fail "it didn't name the entry"

echo "A line that never ends."
ln -sf /dev/zero in
pool_within 3 80 cat
rm in

echo "Twelve entries of the longest length, and then with one more byte."
letters 16777216 > long
for _ in $(seq 12); do cat long; printf '\r\n'; done > in
pool_within 0 400 -j 4 stdbuf -oL cut -b-20
[ "$(wc -l < out)" = 12 ] || fail "expected 12 answers"
{ cat long; echo x; } >> in
pool_within 2 80 cat
grep -q 'entry 13 .*--max-entry' err || fail "it didn't name the entry"

echo "A comment of 200 MB and ten million short ones, behind an entry that hangs."
printf '!hang\n#' > in
truncate -s 200M in
{ echo; yes '# a note' | head -n 10000000; echo cat; } >> in
pool_within 1 20 -j 2 --batch 1 --timeout 2s --comment '#' "$PROGRAM" practice
[ "$(cut -f1 out)" = 10000003 ] || fail "the last entry has the wrong number"

echo "Resuming after a million entries."
rm out bad
mode=--resume=night
seq 1000000 | sed 's/$/ an entry of an ordinary length/' > in
pool_within 0 20 -j 4 --batch 64 cat
echo 'one more' >> in
pool_within 0 20 -j 4 cat
grep -q 'resuming at entry 1000001' err || fail "it didn't resume"
cut -f2- out | cmp - in
