#!/bin/sh
# Runs the built program, $PROGRAM, on taggers that close their input. A simulated one can't.
set -eu

fail() { echo "$1"; cat err; exit 1; }

# Tags the file `in`, and checks the exit code. The other arguments are options and the tagger.
pool() {
  expected_code=$1
  shift
  code=0
  "$PROGRAM" run -i in -o out -r bad --overwrite --timeout 1s "$@" 2> err || code=$?
  [ "$code" = "$expected_code" ] || fail "$*: expected exit code $expected_code, but got $code"
}

expect_file() { printf "$2" | cmp -s - "$1" || fail "$1 has: $(cut -c1-200 "$1")"; }

printf '%s\n' dog cat > in
answer='printf "0\tok\n";'
close='exec <&-;'

echo "Whenever a tagger closes its input before its last probe is answered, nothing is blamed on it."
for start in "$close $answer $answer" "read -r _; $answer $close $answer" \
  "read -r _; read -r _; $close $answer $answer"; do
  for then in 'exec sleep 15' 'sleep 0.2; exit 1' 'exit 0' 'sleep 15 & exit 0'; do
    for options in '-j 1' '-j 3 --batch 1'; do
      pool 3 $options sh -c "$start $then"
      expect_file out ''
      expect_file bad ''
      grep -q 'failed to start' err || fail "it didn't say why"
    done
  done
done

echo "An entry isn't blamed if such a tagger is started for its trial."
pool 0 -j 1 sh -c "if mkdir first; then read -r _; read -r _; $answer $answer read -r _; exit 1; fi
  if mkdir second; then read -r _; read -r _; $close $answer $answer exec sleep 15; fi
  exec cat"
expect_file out '1\tdog\n2\tcat\n'

echo "An entry that makes the tagger close its input is, however much of it was read."
for size in 0 1000000; do
  { echo dog; printf bad; head -c "$size" /dev/zero | tr '\0' x; printf '\ncat\n'; } > in
  pool 1 -j 1 bash -c 'while IFS= read -r -n 20 line; do
    case $line in *bad*) exec sleep 15 <&-;; esac
    printf "%s\n" "$line"
  done'
  expect_file out '1\tdog\n3\tcat\n'
  [ "$(cut -f1,2 bad)" = "$(printf '2\tgave no answer for 1s')" ] || fail "the rejects are wrong"
done
