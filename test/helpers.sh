#!/bin/sh
# Runs the built program, $PROGRAM, on taggers that leave helpers behind. A simulation has none.
set -eu

fail() { echo "$1"; cat err; exit 1; }

# Tags the file `words`, and checks the exit code. The other arguments are options and the tagger.
pool() {
  expected_code=$1
  shift
  code=0
  "$PROGRAM" run -i words -o out -r bad --overwrite -j 1 --batch 1 "$@" 2> err || code=$?
  [ "$code" = "$expected_code" ] || fail "$*: expected exit code $expected_code, but got $code"
}

expect_file() { printf "$2" | cmp -s - "$1" || fail "$1 has: $(cut -c1-200 "$1")"; }

printf '%s\n' dog 'bad egg' cat > words

# This tagger runs its argument at the bad entry.
cat > tagger.sh <<'END'
while IFS= read -r line; do
  case $line in *bad*) eval "$1";; esac
  printf '%s\n' "$line"
done
END

echo "Last words that pass through a slow logger are kept."
cat > wrapper.sh <<'END'
exec 2> >(while read -r line; do sleep 0.2; echo "log: $line"; done >&2)
sh tagger.sh "$1"
END
pool 1 bash wrapper.sh 'echo "no good" >&2; exit 7'
expect_file out '1\tdog\n3\tcat\n'
expect_file bad '2\texited with code 7\tlog: no good\tbad egg\n'

echo "They can be read back from the reject file."
"$PROGRAM" run -i bad -o out2 -r bad2 -j 1 sh -c 'while IFS= read -r line; do
  case $line in 0*|*"log: no good"*) printf "%s\n" "$line";; *) exit 9;; esac
done' 2> err || fail "the last words weren't found"
