#!/bin/sh
# Resumes runs of the built program, $PROGRAM, with real files and pipes.
set -eu
. "$(dirname "$0")/common.sh"

list_files() { stat -c '%n %s %y' -- * | grep -v '^err '; }

# Checks that the pool refuses to run, with this in its message, and touches no file.
refused() {
  message=$1
  shift
  before=$(list_files)
  expect_run 2 "$@" touch started
  expect_text err "$message"
  [ "$(list_files)" = "$before" ] || fail "$*: a file was created or changed"
}

cat > tagger.sh <<'END'
while IFS= read -r line; do
  case $line in *bad*) echo "no good" >&2; exit 7;; esac
  printf '%s/%s\n' "$line" "$1"
done
END
files='-o tagged.tsv -r rejects.tsv --resume night'
reject='2\texited with code 7\tno good\tbad egg\n'
long=$(letters 1025)

echo "A run stops at a pipe's long entry."
printf 'dog\nbad egg\n%s\nowl\n' "$long" |
  expect_run 3 -i /dev/stdin $files --max-entry 1 sh tagger.sh A
expect_text err '1 tagged, 1 rejected'
expect_file tagged.tsv '1\tdog/A\n'
expect_file rejects.tsv "$reject"

echo "It carries on from a mended file, with other line ends and another tagger."
printf '\357\273\277dog\r\nbad egg\r\ncat\r\nowl' > words
expect_run 1 -i words $files sh tagger.sh B
expect_text err 'resuming at entry 3'
expect_file tagged.tsv '1\tdog/A\n3\tcat/B\n4\towl/B\n'

echo "With nothing left to do, it gives the same counts."
expect_run 1 -i words $files false
expect_text err '3 tagged, 1 rejected'
expect_file tagged.tsv '1\tdog/A\n3\tcat/B\n4\towl/B\n'

echo "A changed entry is refused, and so is --overwrite."
printf '\357\273\277dog\r\nbad egg\r\ncat\r\nowls\r\nhen\r\n' > edited
refused dictionary -i edited $files
refused --overwrite -i words $files --overwrite

echo "A finished run carries on from a pipe that has more."
printf 'dog\nbad egg\ncat\nowl\nhen\n' |
  expect_run 1 -i /dev/stdin $files -j 1 sh tagger.sh C
expect_text err '4 tagged, 1 rejected'
expect_file tagged.tsv '1\tdog/A\n3\tcat/B\n4\towl/B\n5\then/C\n'
expect_file rejects.tsv "$reject"

echo "An edited answer is refused."
printf 'dog\nbad egg\ncat\nowl\nhen\nfox\n' > longer
sed -i s/cat/cot/ tagged.tsv
refused tagged.tsv -i longer $files

echo "So is a file that isn't a record."
rm tagged.tsv rejects.tsv night
echo 'Check the plurals of loan words.' > notes.txt
refused notes.txt -i words -o tagged.tsv -r rejects.tsv --resume notes.txt

echo "So are pipes and devices, and a record that's another of the files under a second name."
mkfifo pipe
ln words hard
ln -s tagged.tsv dangling
refused pipe -i words -o tagged.tsv -r rejects.tsv --resume pipe
refused pipe -i words -o tagged.tsv -r pipe --resume night
refused /dev/null -i words -o tagged.tsv -r /dev/null --resume night
for name in hard "$PWD/../${PWD##*/}/tagged.tsv" dangling; do
  refused "can't be the record" -i words -o tagged.tsv -r rejects.tsv --resume "$name"
done
refused "can't be the record" -i words -o dangling -r rejects.tsv --resume tagged.tsv

echo "A pipe's done entries are checked as a file's are."
printf 'dog\n%s\n' "$long" | expect_run 0 -i /dev/stdin $files cat
expect_text err '2 tagged'
printf 'dog\n%s\n' "$long" | refused 'entry 2 is longer than' -i /dev/stdin $files --max-entry 1
printf 'dog\ncat\nowl\n' | refused dictionary -i /dev/stdin $files
printf 'dog\n' | refused dictionary -i /dev/stdin $files

echo "The pipe may be a descriptor, as a shell gives for <(...)."
printf 'dog\n%s\nowl\n' "$long" | expect_run 0 -i /dev/fd/3 $files cat 3<&0 < /dev/null
expect_text err '3 tagged'
