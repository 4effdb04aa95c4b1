# The helpers that the scripts here share. It has no #! line, so it isn't run as a test itself.
#
# Each script starts in an empty folder, with the built program's path in $PROGRAM. The pool's
# messages go to the file `err`.

fail() { echo "$1"; cut -c1-200 err; exit 1; }

# Checks a file's contents, which are given as a format for printf.
expect_file() { printf "$2" | cmp -s - "$1" || fail "$1 has: $(cut -c1-200 "$1")"; }

# Checks that a file has this text somewhere.
expect_text() { grep -qF -- "$2" "$1" || fail "expected '$2' in $1: $(cut -c1-200 "$1")"; }

# expect_exit CODE COMMAND...
expect_exit() {
  expected_code=$1
  shift
  code=0
  "$@" || code=$?
  [ "$code" = "$expected_code" ] ||
    fail "expected exit code $expected_code, but got $code: $(printf '%s' "$*" | cut -c1-400)"
}

# expect_run CODE ARGUMENT... gives these arguments to `tagpool run`, and checks the exit code.
expect_run() {
  expected_code=$1
  shift
  expect_exit "$expected_code" "$PROGRAM" run "$@" 2> err
}

# pool CODE [OPTION...] TAGGER... does that with the usual files, which are `in`, `out` and `bad`.
pool() {
  expected_code=$1
  shift
  expect_run "$expected_code" -i in -o out -r bad --overwrite "$@"
}

# start_pool [OPTION...] TAGGER... starts a run with the usual files, and sets $pool_pid.
start_pool() {
  "$PROGRAM" run -i in -o out -r bad "$@" 2> err &
  pool_pid=$!
}

# Waits for that run to end, and checks its exit code.
await_pool() { expect_exit "$1" wait "$pool_pid"; }

# Whether every process that's listed in the file `pids` has exited.
all_gone() {
  for pid in $(cat pids); do
    if grep -qs '^State:.[^Z]' "/proc/$pid/status"; then return 1; fi
  done
}

# Writes this many of the letter x.
letters() { head -c "$1" /dev/zero | tr '\0' x; }
