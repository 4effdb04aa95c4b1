#!/bin/sh
# Tests the built program, $PROGRAM, with real processes. It runs in an empty folder.
set -eu

test "$(printf '1\tquickly\n' | "$PROGRAM" practice)" = "$(printf '1\tquickly/ADV')"
