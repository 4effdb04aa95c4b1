#!/bin/sh
# Runs the built program, $PROGRAM, on taggers that close their input. A simulated one can't.
set -eu
. "$(dirname "$0")/common.sh"

echo "A tagger that closes its input before it can be sent an entry gets no entry blamed."
echo cat > in
pool 3 -j 1 --timeout 2s --probe "$(letters 100000)" \
  sh -c 'exec 0<&-; sleep 1; printf "0\tok\n0\tok\n"; sleep 60'
expect_file bad ''
expect_text err 'failed to start: it closed its input'

echo "That holds even if its probes and the entries all fit in the pipe."
printf '%s\n' dog cat > in
pool 3 -j 1 --timeout 1s sh -c 'read -r a; read -r b; exec <&-; echo "$a"; sleep 0.3; echo "$b"
  exec sleep 15'
expect_file out ''
expect_file bad ''
expect_text err 'tagpool: 0 tagged, 0 rejected'

answer='printf "0\tok\n";'
close='exec <&-;'

echo "Whenever a tagger closes its input before its last probe is answered, nothing is blamed on it."
for start in "$close $answer $answer" "read -r _; $answer $close $answer" \
  "read -r _; read -r _; $close $answer $answer"; do
  for then in 'exec sleep 15' 'sleep 0.2; exit 1' 'exit 0' 'sleep 15 & exit 0'; do
    for options in '-j 1' '-j 3 --batch 1'; do
      pool 3 --timeout 1s $options sh -c "$start $then"
      expect_file out ''
      expect_file bad ''
      grep -q 'failed to start' err || fail "it didn't say why"
    done
  done
done

echo "An entry isn't blamed if such a tagger is started for its trial."
pool 0 -j 1 --timeout 1s sh -c "if mkdir first; then read -r _; read -r _; $answer $answer read -r _; exit 1; fi
  if mkdir second; then read -r _; read -r _; $close $answer $answer exec sleep 15; fi
  exec cat"
expect_file out '1\tdog\n2\tcat\n'

echo "An entry that makes the tagger close its input is, however much of it was read."
for size in 0 1000000; do
  { echo dog; printf bad; letters "$size"; printf '\ncat\n'; } > in
  pool 1 -j 1 --timeout 1s bash -c 'while IFS= read -r -n 20 line; do
    case $line in *bad*) exec sleep 15 <&-;; esac
    printf "%s\n" "$line"
  done'
  expect_file out '1\tdog\n3\tcat\n'
  [ "$(cut -f1,2 bad)" = "$(printf '2\tgave no answer for 1s')" ] || fail "the rejects are wrong"
done
