#!/bin/sh
# Feeds the built program, $PROGRAM, through a named pipe that stalls. A simulation has no such pipe.
set -eu
. "$(dirname "$0")/common.sh"

# Starts a run whose entries are written to descriptor 3.
start_on_pipe() {
  rm -f in out bad
  mkfifo in
  start_pool -j 2 "$@" "$PROGRAM" practice
  exec 3> in
}

echo "The memory limit is enforced while the pool waits for entries."
start_on_pipe --batch 1 --memory 100 --timeout 10s
printf '%s\n' '!hog' cat >&3
sleep 4
echo dog >&3
exec 3>&-
await_pool 1
expect_file out '2\tcat/NOUN\n3\tdog/NOUN\n'
grep -q 'a worker used more than 100 MiB of memory at entry 1' err || fail "the hog wasn't noticed"

echo "A stall loses nothing, even within a line, and doesn't count against a worker."
start_on_pipe --timeout 4s
printf '!slow\nca' >&3
sleep 5
for piece in 't\r' '\n' '\nd' 'og\n'; do
  printf "$piece" >&3
  sleep 0.3
done
exec 3>&-
await_pool 0
expect_file out '1\t!slow/NOUN\n2\tcat/NOUN\n3\t\n4\tdog/NOUN\n'
[ "$(cat err)" = "tagpool: 4 tagged, 0 rejected" ] || fail "a worker was replaced"

echo "A signal stops a pool that's waiting for entries."
for start in 'c' 'cat\nd'; do
  start_on_pipe
  printf "$start" >&3
  sleep 2
  kill -TERM "$pool_pid"
  await_pool 143
  exec 3>&-
  grep -q 'tagpool: interrupted' err || fail "it didn't stop cleanly"
done

kib=$(letters 1024)
expect_too_long() {
  await_pool 3
  grep -q "entry $1 .*--max-entry" err || fail "it didn't name entry $1"
}

echo "A long entry stops the run, once those before it are written."
rm -f out bad
printf 'dog\n%s\n%sx\ncat\n' "$kib" "$kib" |
  "$PROGRAM" run -i /dev/stdin -o out -r bad --max-entry 1 cat 2> err &
pool_pid=$!
expect_too_long 3
expect_file out "1\tdog\n2\t$kib\n"
[ ! -s bad ] || fail "an entry was rejected"

echo "That holds if its line never ends, and those before it are slow or need a trial."
start_on_pipe --max-entry 1
printf '!slow\n!crash\ncat\n%sx' "$kib" >&3
expect_too_long 4
exec 3>&-
expect_file out '1\t!slow/NOUN\n3\tcat/NOUN\n'
[ "$(cut -f1,4 bad)" = "$(printf '2\t!crash')" ] || fail "the rejects are: $(cat bad)"

echo "It holds for the first entry too."
start_on_pipe --max-entry 1
printf '%s\r\r' "$kib" >&3
expect_too_long 1
exec 3>&-
expect_file out ''

echo "An entry of the longest length may stall within its byte-order mark or its line end."
start_on_pipe --max-entry 1
for piece in '\357\273' "\277$kib" '\r' "\n$kib\r" '\n'; do
  printf "$piece" >&3
  sleep 0.3
done
exec 3>&-
await_pool 0
expect_file out "1\t$kib/NOUN\n2\t$kib/NOUN\n"
