#!/bin/sh
# Sends real signals to the built program, $PROGRAM, and to its workers.
set -eu

fail() { echo "$1"; cat err; exit 1; }

# Waits up to 20 seconds for a command to succeed.
eventually() {
  for _ in $(seq 200); do
    if "$@"; then return; fi
    sleep 0.1
  done
  fail "timed out waiting for: $*"
}

has_lines() { [ -f "$2" ] && [ "$(wc -l < "$2")" -ge "$1" ]; }

# Whether every process that's listed in the file `pids` has exited.
all_gone() {
  for pid in $(cat pids); do
    if grep -qs '^State:.[^Z]' "/proc/$pid/status"; then return 1; fi
  done
}

# Starts a pool of two workers, each of which leaves a process in a session of its own.
start_pool() {
  rm -f pids out bad
  "$PROGRAM" run -i in -o out -r bad -j 2 --batch 1 "$@" \
    sh -c 'setsid sleep 60 & printf "$!\n$$\n" >> pids; exec "$0" practice' "$PROGRAM" 2> err &
  pool=$!
  eventually has_lines 4 pids
  eventually has_lines 1 out
}

expect_exit() {
  code=0
  wait "$pool" || code=$?
  [ "$code" = "$1" ] || fail "expected exit code $1, but got $code"
  eventually all_gone
}

echo "No worker outlives a pool that's stopped or killed."
printf '%s\n' cat '!hang' dog > in
start_pool
kill -TERM "$pool"
expect_exit 143
grep -q 'entries from 2 on are in neither file' err || fail "it didn't say how far it got"

start_pool
kill -KILL "$pool"
expect_exit 137

echo "Workers that are killed or frozen from outside get nothing blamed."
printf '%s\n' cat '!slow' '!slow' '!slow' '!slow' > in
for signal in KILL STOP; do
  start_pool --timeout 4s
  kill -"$signal" $(cat pids)
  expect_exit 0
  cut -f1 out | tr '\n' ' ' | grep -qx '1 2 3 4 5 ' || fail "the output is wrong: $(cat out)"
done

echo "A pool that's suspended for longer than the timeout carries on."
start_pool --timeout 4s
kill -STOP "$pool"
sleep 5
kill -CONT "$pool"
expect_exit 0

# The runtime adds a line of its own about killing the workers' leftovers.
[ "$(grep '^tagpool' err)" = "tagpool: 5 tagged, 0 rejected" ] || fail "a worker was replaced"
