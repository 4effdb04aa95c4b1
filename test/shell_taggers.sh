#!/bin/sh
# Runs the built program, $PROGRAM, as a new user would, with small taggers that are shell scripts.
set -eu
. "$(dirname "$0")/common.sh"

# Writes tagger.sh, which runs this command for each $line, and then answers it with itself.
write_tagger() {
  printf 'while IFS= read -r line; do\n  %s\n  printf "%%s\\n" "$line"\ndone\n' "$1" > tagger.sh
}

echo "An entry that hangs the tagger is rejected with its last words."
printf '%s\n' dog stuck cat > in
write_tagger 'case $line in *stuck) echo thinking >&2; exec sleep 15;; esac'
expect_run 1 -i in -o out -r bad --timeout 1s sh tagger.sh
expect_text err 'entry 2 is rejected: a fresh worker gave no answer for 1s'

echo "A second run leaves those results alone, and so does one with an empty record."
expect_run 2 -i in -o out -r bad cat
expect_text err "the output or the reject file isn't empty (--overwrite replaces them)"
: > night
expect_run 2 -i in -o out -r bad --resume night cat
expect_text err "\"out\" isn't empty, though the record's run never had a result"
expect_file out '1\tdog\n3\tcat\n'
expect_file bad '2\tgave no answer for 1s\tthinking\tstuck\n'

echo "A tagger that survives only one entry still gets them all tagged."
printf '%s\n' dog cat owl > in
write_tagger 'case $line in 0*) ;; *) [ -z "${used-}" ] || exit 5; used=yes;; esac'
pool 0 -j 1 sh tagger.sh
expect_text err 'tagpool: 3 tagged, 0 rejected'
expect_file out '1\tdog\n2\tcat\n3\towl\n'

echo "An answer may fill --max-answer, with its number and tab, but no more."
printf '%s\n' "$(letters 1022)" "$(letters 1023)" > in
pool 1 --max-answer 1 cat
expect_text err 'entry 2 is rejected: a fresh worker wrote too long a line'
expect_file out "1\t$(letters 1022)\n"
[ "$(cut -f1,4 bad)" = "$(printf '2\t%s' "$(letters 1023)")" ] || fail "the rejects are wrong"

echo "With another probe, the usual one is just an entry. Last words are escaped."
printf '%s\n' cat word > in
write_tagger 'case $line in *word) printf "no\tlemma\nsorry\n" >&2; exit 4;; esac'
pool 1 --probe dog sh tagger.sh
expect_text err 'tagpool: 1 tagged, 1 rejected'
expect_file out '1\tcat\n'
expect_file bad '2\texited with code 4\tno\\tlemma\\nsorry\tword\n'

echo "A tagger that drops each line's number never starts."
printf '%s\n' dog cat > in
pool 3 -j 1 sed -u 's/.*/NOUN/'
expect_text err "the tagger won't start"
expect_file out ''
expect_file bad ''
