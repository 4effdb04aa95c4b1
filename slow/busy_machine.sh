#!/bin/sh
# Times the built program, $PROGRAM, beside so many other processes that reading /proc takes longer
# than a tick. That's too heavy for the gate. Run it by hand, in an empty folder.
set -eu

bystanders=
trap 'kill $bystanders' EXIT
for _ in $(seq 10000); do
  sleep 120 &
  bystanders="$bystanders $!"
done

echo "Other users' processes don't cost a measurement for each batch."
seq 300000 > in
timeout 20 "$PROGRAM" run -i in -o out -r bad --overwrite -j 4 cat
cut -f2 out | cmp - in
