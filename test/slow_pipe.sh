#!/bin/sh
# Feeds the built program, $PROGRAM, through pipes of various paces.
set -eu

fail() { echo "$1"; cut -c1-200 err; exit 1; }

letters() { head -c "$1" /dev/zero | tr '\0' a; }

# Writes this line this many times, this far apart.
trickle() { for _ in $(seq "$2"); do sleep "$3"; echo "$1"; done; }

echo "A long entry isn't blamed for the slow ones that follow it."
{ letters 4000000; echo; trickle word 60 0.15; } |
  "$PROGRAM" run -i /dev/stdin -o out -r bad -j 4 --timeout 2s stdbuf -oL cut -c1-20 2> err ||
  fail "it gave $?"
[ "$(cat err)" = "tagpool: 61 tagged, 0 rejected" ] || fail "a worker was replaced"
