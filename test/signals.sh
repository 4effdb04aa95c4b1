#!/bin/sh
# Sends real signals to the built program, $PROGRAM, and to its workers.
set -eu
. "$(dirname "$0")/common.sh"

# Waits up to 20 seconds for a command to succeed.
eventually() {
  for _ in $(seq 200); do
    if "$@"; then return; fi
    sleep 0.1
  done
  fail "timed out waiting for: $*"
}

has_lines() { [ -f "$2" ] && [ "$(wc -l < "$2")" -ge "$1" ]; }

# Starts a pool of two workers, each of which leaves a process in a session of its own.
start_workers() {
  rm -f pids out bad
  start_pool -j 2 --batch 1 "$@" \
    sh -c 'setsid sleep 60 & printf "$!\n$$\n" >> pids; exec "$0" practice' "$PROGRAM"
  eventually has_lines 4 pids
  eventually has_lines 1 out
}

# Checks the pool's exit code, and that all that it started ends too.
await_all() {
  await_pool "$1"
  eventually all_gone
}

echo "No worker outlives a pool that's stopped or killed."
printf '%s\n' cat '!hang' dog > in
start_workers
kill -TERM "$pool_pid"
await_all 143
grep -q 'entries from 2 on are in neither file' err || fail "it didn't say how far it got"

start_workers
kill -KILL "$pool_pid"
await_all 137

echo "Workers that are killed or frozen from outside get nothing blamed."
printf '%s\n' cat '!slow' '!slow' '!slow' '!slow' > in
for signal in KILL STOP; do
  start_workers --timeout 4s
  kill -"$signal" $(cat pids)
  await_all 0
  cut -f1 out | tr '\n' ' ' | grep -qx '1 2 3 4 5 ' || fail "the output is wrong: $(cat out)"
done

echo "A pool that's suspended for longer than the timeout carries on."
start_workers --timeout 4s
kill -STOP "$pool_pid"
sleep 5
kill -CONT "$pool_pid"
await_all 0

# The runtime adds a line of its own about killing the workers' leftovers.
[ "$(grep '^tagpool' err)" = "tagpool: 5 tagged, 0 rejected" ] || fail "a worker was replaced"
