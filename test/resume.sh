#!/bin/sh
# Resumes runs of the built program, $PROGRAM, with real files and pipes.
set -eu

fail() { echo "$1"; cat ../err; exit 1; }

mkdir work
cd work

# Runs the pool, and checks its exit code and a part of what it says.
pool() {
  expected_code=$1
  message=$2
  shift 2
  code=0
  "$PROGRAM" run "$@" 2> ../err || code=$?
  [ "$code" = "$expected_code" ] || fail "$*: expected exit code $expected_code, but got $code"
  grep -qF -- "$message" ../err || fail "$*: expected it to say '$message'"
}

list_files() { stat -c '%n %s %y' -- *; }

# Checks that the pool refuses to run, with this in its message, and touches no file.
refused() {
  before=$(list_files)
  pool 2 "$@" touch started
  [ "$(list_files)" = "$before" ] || fail "$*: a file was created or changed"
}

expect_file() { printf "$2" | cmp -s - "$1" || fail "$1 has: $(cut -c1-200 "$1")"; }

cat > tagger.sh <<'END'
while IFS= read -r line; do
  case $line in *bad*) echo "no good" >&2; exit 7;; esac
  printf '%s/%s\n' "$line" "$1"
done
END
files='-o tagged.tsv -r rejects.tsv --resume night'
reject='2\texited with code 7\tno good\tbad egg\n'
long=$(head -c 1025 /dev/zero | tr '\0' x)

echo "A run stops at a pipe's long entry."
printf 'dog\nbad egg\n%s\nowl\n' "$long" |
  pool 3 '1 tagged, 1 rejected' -i /dev/stdin $files --max-entry 1 sh tagger.sh A
expect_file tagged.tsv '1\tdog/A\n'
expect_file rejects.tsv "$reject"

echo "It carries on from a mended file, with other line ends and another tagger."
printf '\357\273\277dog\r\nbad egg\r\ncat\r\nowl' > words
pool 1 'resuming at entry 3' -i words $files sh tagger.sh B
expect_file tagged.tsv '1\tdog/A\n3\tcat/B\n4\towl/B\n'

echo "With nothing left to do, it gives the same counts."
pool 1 '3 tagged, 1 rejected' -i words $files false
expect_file tagged.tsv '1\tdog/A\n3\tcat/B\n4\towl/B\n'

echo "A changed entry is refused, and so is --overwrite."
printf '\357\273\277dog\r\nbad egg\r\ncat\r\nowls\r\nhen\r\n' > edited
refused dictionary -i edited $files
refused --overwrite -i words $files --overwrite

echo "A finished run carries on from a pipe that has more."
printf 'dog\nbad egg\ncat\nowl\nhen\n' |
  pool 1 '4 tagged, 1 rejected' -i /dev/stdin $files -j 1 sh tagger.sh C
expect_file tagged.tsv '1\tdog/A\n3\tcat/B\n4\towl/B\n5\then/C\n'
expect_file rejects.tsv "$reject"

echo "An edited answer is refused."
printf 'dog\nbad egg\ncat\nowl\nhen\nfox\n' > longer
sed -i s/cat/cot/ tagged.tsv
refused tagged.tsv -i longer $files

echo "So is a file that isn't a record."
rm tagged.tsv rejects.tsv night
echo 'Check the plurals of loan words.' > notes.txt
refused notes.txt -i words -o tagged.tsv -r rejects.tsv --resume notes.txt

echo "So are pipes and devices, and a record that's another of the files under a second name."
mkfifo pipe
ln words hard
ln -s tagged.tsv dangling
refused pipe -i words -o tagged.tsv -r rejects.tsv --resume pipe
refused pipe -i words -o tagged.tsv -r pipe --resume night
refused /dev/null -i words -o tagged.tsv -r /dev/null --resume night
for name in hard "$PWD/../work/tagged.tsv" dangling; do
  refused "can't be the record" -i words -o tagged.tsv -r rejects.tsv --resume "$name"
done
refused "can't be the record" -i words -o dangling -r rejects.tsv --resume tagged.tsv

echo "A pipe's done entries are checked as a file's are."
printf 'dog\n%s\n' "$long" | pool 0 '2 tagged' -i /dev/stdin $files cat
printf 'dog\n%s\n' "$long" | refused 'entry 2 is longer than' -i /dev/stdin $files --max-entry 1
printf 'dog\ncat\nowl\n' | refused dictionary -i /dev/stdin $files
printf 'dog\n' | refused dictionary -i /dev/stdin $files

echo "The pipe may be a descriptor, as a shell gives for <(...)."
printf 'dog\n%s\nowl\n' "$long" | pool 0 '3 tagged' -i /dev/fd/3 $files cat 3<&0 < /dev/null
