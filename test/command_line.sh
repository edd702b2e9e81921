#!/bin/sh
# Checks how the built program, PROGRAM, answers its command line.
set -eux

"$PROGRAM" --help >out
test "$(head -n 1 out)" = "usage: bones"

status=0
"$PROGRAM" x >out 2>err || status=$?
test "$status" = 2
test ! -s out
test "$(cat err)" = "bones: it doesn't take any operands (see --help)"
