#!/bin/sh
# Runs the built program, $PROGRAM, on taggers that leave helpers behind. A simulation has none.
set -eu
. "$(dirname "$0")/common.sh"

singly='-j 1 --batch 1'
printf '%s\n' dog 'bad egg' cat > in

# This tagger runs its argument at the bad entry.
cat > tagger.sh <<'END'
while IFS= read -r line; do
  case $line in *bad*) eval "$1";; esac
  printf '%s\n' "$line"
done
END

echo "Last words that pass through a slow logger are kept."
cat > wrapper.sh <<'END'
exec 2> >(while read -r line; do sleep 0.2; echo "log: $line"; done >&2)
sh tagger.sh "$1"
END
pool 1 $singly bash wrapper.sh 'echo "no good" >&2; exit 7'
expect_file out '1\tdog\n3\tcat\n'
expect_file bad '2\texited with code 7\tlog: no good\tbad egg\n'

echo "They can be read back from the reject file."
"$PROGRAM" run -i bad -o out2 -r bad2 -j 1 sh -c 'while IFS= read -r line; do
  case $line in 0*|*"log: no good"*) printf "%s\n" "$line";; *) exit 9;; esac
done' 2> err || fail "the last words weren't found"

# This helper writes to standard error within the second, and again well after it.
cat > helper.sh <<'END'
echo $$ >> pids
sleep 0.3; echo soon >&2
sleep 3; echo late >&2
exec sleep 60
END

# Checks the reject's reason and last words when the tagger does this. It has a folder of its own,
# so that many can be tried at once.
expect_reject() (
  cd "$(mktemp -d -p .)"
  cp ../in ../tagger.sh ../helper.sh .
  pool 1 $singly --timeout 10s sh tagger.sh "$1"
  expect_file out '1\tdog\n3\tcat\n'
  expect_file bad "2\t$2\t$3\tbad egg\n"
  all_gone || fail "a helper outlived the run"
)

echo "However a tagger ends, whatever helper it leaves has a second to speak, and is then ended."
for helper in 'sh helper.sh &' 'setsid sh helper.sh &' '(sh helper.sh > /dev/null &);' \
  'exec 3<&0; sh helper.sh <&3 &'; do
  tries=
  for ending in 'exit 7/exited with code 7' 'exit 0/exited with code 0' \
    'kill -SEGV $$/was killed by SIGSEGV' 'kill -KILL $$/was killed by SIGKILL'; do
    expect_reject "ulimit -c 0; $helper echo first >&2; ${ending%/*}" "${ending#*/}" 'first\\nsoon' &
    tries="$tries $!"
  done
  for try in $tries; do wait "$try"; done
done

echo "Neither the timeout nor a helper's stray output cuts that second short."
pool 1 $singly --timeout 400ms sh tagger.sh '(sleep 0.65; echo soon >&2) & exit 7'
expect_file bad '2\texited with code 7\tsoon\tbad egg\n'
expect_reject '(sleep 0.1; echo stray; sh helper.sh) & exit 7' \
  'wrote something other than the next answer' 'soon\\nstray'

echo "The memory limit does."
pool 1 $singly --memory 100 sh tagger.sh \
  "(printf '1\t!hog\n' | '$PROGRAM' practice) & (sleep 0.9; touch survived) & exit 7"
[ ! -e survived ] || fail "a helper that was too big was left running"

echo "A tagger that's killed for a fault gets no such second, and nor does one with no helper."
pool 1 $singly --timeout 500ms sh tagger.sh 'setsid sh -c "sleep 1.3; touch survived" & sleep 60'
[ ! -e survived ] || fail "a hung tagger's helper was left running"
seq 10 | sed 's/^/bad/' > in
began=$(date +%s)
pool 1 $singly sh tagger.sh 'exit 7'
[ $(($(date +%s) - began)) -lt 10 ] || fail "twenty falls were slow"

echo "A tagger that has exited is given no entry, though its helper could take one."
pool 3 $singly sh -c 'exec 3<&0; (sleep 0.3; exec sh tagger.sh "sleep 60") <&3 & exit 5'
expect_file bad ''
grep -q 'failed to start: it exited with code 5' err || fail "it didn't say why"
