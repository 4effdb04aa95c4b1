#!/bin/sh
# Moves, copies and redirects the files of the built program, $PROGRAM, with real tools.
set -eu
. "$(dirname "$0")/common.sh"

printf '%s\n' dog edit cat > words
all_three='1\tdog\n2\tedit\n3\tcat\n'
cat > tagger.sh <<'END'
while IFS= read -r line; do
  case $line in *edit) eval "$1";; esac
  printf '%s\n' "$line"
done
END

# Checks the exit code of a run in which this command runs at the second entry. Options may follow.
meddle() {
  expected_code=$1
  command=$2
  shift 2
  rm -f tagged.tsv rejects.tsv night
  expect_run "$expected_code" -i words -o tagged.tsv -r rejects.tsv -j 1 --batch 1 "$@" \
    sh tagger.sh "$command"
}

echo "A result file that's moved, removed or replaced fails the run."
for command in 'sed -i.bak s/dog/DOG/ tagged.tsv' 'sed -i s/dog/DOG/ tagged.tsv' 'rm tagged.tsv' \
  'mv tagged.tsv elsewhere; ln -s tagged.tsv tagged.tsv'; do
  meddle 3 "$command"
  expect_text err '"tagged.tsv" was moved, removed or replaced'
done

meddle 3 'mv rejects.tsv elsewhere' --resume night
expect_text err '"rejects.tsv" was moved, removed or replaced'

echo "Copying it or linking to it is harmless."
for command in 'cp tagged.tsv copy; ln tagged.tsv link' 'mv tagged.tsv moved; ln -s moved tagged.tsv'; do
  meddle 0 "$command"
  expect_file err 'tagpool: 3 tagged, 0 rejected\n'
  expect_file tagged.tsv "$all_three"
done

echo "Standard error can't go to the output, where the closing message would overwrite answers."
seq 100 > words
expect_refused() {
  expect_text "$1" 'standard error'
  [ "$(wc -l < "$1")" = 1 ] && [ ! -e bad ] || fail "more than the message was written"
}

expect_exit 2 eval '"$PROGRAM" run -i words -o /dev/stdout -r bad cat > out 2>&1'
expect_refused out
expect_exit 2 "$PROGRAM" run -i words -o out -r bad cat 2> out
expect_refused out

echo "Nor to any file that the run writes, by any name, however it's opened, and nothing changes."
for file in out bad night; do
  for link in 'ln' 'ln -s'; do
    for redirection in '2>' '2>>' '2<>'; do
      for options in '' '--overwrite' '--resume night'; do
        for earlier in '' 'last night'; do
          [ "$file" != night ] || [ "$options" = '--resume night' ] || continue
          rm -f out bad night log
          printf '%s' "$earlier" > "$file"
          $link "$file" log
          expect_exit 2 \
            eval "\"\$PROGRAM\" run -i words -o out -r bad $options touch started $redirection log"
          cp log err
          expect_text err 'standard error'
          [ "$(wc -l < err)" = 1 ] || fail "more than the message was written"
          [ "$redirection" != '2>>' ] || expect_text err "${earlier}tagpool: "
          for other in out bad night started; do
            [ "$other" = "$file" ] || [ ! -e "$other" ] || fail "$other was created"
          done
        done
      done
    done
  done
done

echo "It can go to a device, a pipe or another file, or be closed."
for rest in '-r bad 2> err' '-r /dev/null 2> /dev/null' '-r bad 2>&-'; do
  rm -f out bad
  eval "\"\$PROGRAM\" run -i words -o /dev/stdout $rest cat > out" || fail "$rest: it was refused"
  cut -f2 out | cmp - words
done

"$PROGRAM" run -i words -o out -r bad --overwrite cat 2>&1 | cat > err
expect_file err 'tagpool: 100 tagged, 0 rejected\n'
