#!/bin/sh
# Tests the memory limit of the built program, $PROGRAM, on taggers that fork.
set -eu
. "$(dirname "$0")/common.sh"

# This tagger takes its model's size in MiB, and some code to run for a compound word.
cat > tagger.py << 'END'
import os, subprocess, sys, time

def load(mib):
    return b'x' * (mib << 20)

# Forks a helper that takes this much memory of its own, and then does the work.
def fork(work, mib=0):
    pid = os.fork()
    if pid == 0:
        own = load(mib)
        work()
        os._exit(0)
    return pid

def helpers(count, work, mib=0):
    for pid in [fork(work, mib) for _ in range(count)]:
        os.waitpid(pid, 0)

def idle(seconds):
    return lambda: time.sleep(seconds)

# Keeps a dozen brief helpers running.
def churn(seconds):
    for _ in range(12):
        fork(idle(0.03))
    end = time.time() + seconds
    while time.time() < end:
        os.wait()
        fork(idle(0.03))

# Starts a program, which a named pipe holds up between vfork and exec.
def spawn_slowly():
    os.mkfifo('slow_start')
    writer = subprocess.Popen(['sh', '-c', 'sleep 1; : > slow_start'])
    opens_pipe = (os.POSIX_SPAWN_OPEN, 0, 'slow_start', os.O_RDONLY, 0)
    os.waitpid(os.posix_spawnp('true', ['true'], os.environ, file_actions=[opens_pipe]), 0)
    writer.wait()

model = load(int(sys.argv[1]))
for line in sys.stdin:
    if 'compound' in line:
        exec(sys.argv[2])
    print(line, end='', flush=True)
END

printf '%s\n' dog compound cat > in

# These take the memory limit and the model's size, in MiB, and what to do for the compound.
expect_tagged() {
  pool 0 -j 1 --memory "$1" python3 tagger.py "$2" "$3"
  printf '1\tdog\n2\tcompound\n3\tcat\n' | cmp - out
  [ "$(grep '^tagpool' err)" = "tagpool: 3 tagged, 0 rejected" ] || fail "a worker was replaced"
}

expect_rejected() {
  pool 1 -j 1 --memory "$1" python3 tagger.py "$2" "$3"
  printf '1\tdog\n3\tcat\n' | cmp - out
  printf '2\tused more than %s MiB of memory\t\tcompound\n' "$1" | cmp - bad
}

echo "A model that helpers share counts once."
expect_tagged 300 100 'helpers(4, idle(1.5))'

echo "What each of them has of its own counts too."
expect_rejected 300 100 'helpers(4, idle(1.5), mib=100)'

echo "So does what a helper shares with idle helpers of its own."
expect_rejected 280 0 '
for _ in range(3):
    fork(lambda: helpers(3, idle(10)), mib=100)
    time.sleep(0.3)
os.wait()'

echo "A program that a tagger is starting isn't charged for the tagger's model."
expect_tagged 150 100 'spawn_slowly()'

echo "A stream of brief helpers doesn't hide the model that they share."
expect_rejected 220 150 '
churn(0)
for _ in range(2):
    fork(idle(20), mib=40)
churn(10)'

echo "Nor do several streams hide the models of the helpers that fork them."
expect_rejected 200 0 'helpers(2, lambda: churn(20), mib=150)'

echo "If those share one model, it still counts once."
expect_tagged 200 100 'helpers(2, lambda: churn(3))'

echo "So it does if they keep running other programs."
expect_tagged 160 100 'helpers(3, lambda: [subprocess.run(["true"]) for _ in range(1000)])'
