#!/bin/sh
# Gives the built program, $PROGRAM, the prefixes and pipes that a simulation can't.
set -eu
. "$(dirname "$0")/common.sh"

# Tags standard input, and checks the exit code and a part of what the pool says.
tag_input() {
  expected_code=$1
  message=$2
  shift 2
  rm -f out bad
  expect_run "$expected_code" -i /dev/stdin -o out -r bad "$@" cat
  expect_text err "$message"
}

echo "A prefix that's empty, or holds a line end, is refused."
for prefix in '' "$(printf '#\r')" "$(printf '#\n#')"; do
  tag_input 2 --comment --comment "$prefix" --resume night < /dev/null
  [ ! -e out ] && [ ! -e bad ] && [ ! -e night ] || fail "a file was created"
done

echo "A prefix is matched exactly, at the very start of a line."
printf '\357\273\277rem one\r\n rem two\r\nREM three\r\nre\r\n\r\ntheorem\r\nremedy' |
  tag_input 0 'tagpool: 5 tagged, 0 rejected' --comment rem
expect_file out '2\t rem two\n3\tREM three\n4\tre\n5\t\n6\ttheorem\n'

echo "It needn't be UTF-8, and may look like an option."
for prefix in "$(printf '\247')" -- ' '; do
  printf '%s a note\ndog\n' "$prefix" | tag_input 0 '1 tagged' --comment="$prefix"
  expect_file out '2\tdog\n'
done

echo "A pipe may stall within a comment, or within a prefix that's longer than any entry."
long=$(letters 1025)
for piece in '\357\273' "\277$long" '# a' ' note' "\ndog\n$long" '#' 'cat' '\r' '\nx' '\n'; do
  printf "$piece"
  sleep 0.3
done | tag_input 0 '2 tagged' --comment "$long#" --max-entry 1
expect_file out '2\tdog\n4\tx\n'

echo "A pipe's long entry is named by its line."
printf 'dog\n#%s\n%s\n' "$long" "$long" |
  tag_input 3 'entry 3 is longer' --comment '#' --max-entry 1
grep -q 'entries from 3 on' err || fail "it didn't say where it stopped"
expect_file out '1\tdog\n'

echo "A signal stops a pool whose comments never end."
for end in '\n' x; do
  rm -f out bad
  { echo dog; yes '#' | tr '\n' "$end"; } |
    timeout -s KILL 20 "$PROGRAM" run -i /dev/stdin -o out -r bad --comment '#' cat 2> err &
  sleep 2
  kill -TERM $!
  expect_exit 143 wait $!
  expect_text err 'tagpool: interrupted'
done
