#!/bin/sh
# Stops the built program, $PROGRAM, with real signals, and resumes it.
set -eu
. "$(dirname "$0")/common.sh"

start_resumably() { start_pool --resume night -j 2 "$@" "$PROGRAM" practice; }

# Waits until the output has more than this many bytes.
await_output() {
  for _ in $(seq 3000); do
    if [ -f out ] && [ "$(stat -c %s out)" -gt "$1" ]; then return; fi
    sleep 0.01
  done
  fail "timed out waiting for output"
}

echo "What was written before a pipe stalled survives a kill five seconds later."
mkfifo in
start_resumably --batch 1 --backlog 1
exec 3> in
printf 'cat\ndog\nowl\n' >&3
await_output 22
sleep 5

echo "Meanwhile the same command is refused, without waiting on that pipe."
expect_exit 2 timeout 20 "$PROGRAM" run -i in -o out -r bad --resume night cat 2> second
expect_text second 'another run'
kill -KILL "$pool_pid"
await_pool 137
exec 3>&-

echo "A signal stops a run that's waiting for its done entries, which changes nothing."
printf '4\the' >> out
before=$(cksum out bad night)
start_resumably
exec 3> in
echo cat >&3
sleep 1
kill -TERM "$pool_pid"
await_pool 143
exec 3>&-
[ "$(cksum out bad night)" = "$before" ] || fail "a file was changed"

start_resumably
printf 'cat\ndog\nowl\n' > in
await_pool 0
grep -q 'resuming at entry 4' err || fail "it didn't keep all three entries"
printf '1\tcat/NOUN\n2\tdog/NOUN\n3\towl/NOUN\n' | cmp - out

echo "A run at full speed is stopped again and again."
rm in out bad night
seq 300000 | sed 's/.*0000$/!crash/' > entries

# No run gets past this last entry, so none can finish before its signal.
{ cat entries; echo '!hang'; } > in
size=0
for signal in 9 15 9 9 1 9; do
  size=$((size + 700000))
  start_resumably --batch 64
  await_output "$size"
  kill -"$signal" "$pool_pid"
  await_pool $((128 + signal))
done

cp entries in
start_resumably --batch 64
await_pool 1
grep -q '299970 tagged, 30 rejected' err || fail "the counts are wrong"
awk '$0 != "!crash" { print NR "\t" NR "/NOUN" }' in | cmp - out
[ "$(cut -f1 bad)" = "$(seq 10000 10000 300000)" ] || fail "the rejects are wrong"
