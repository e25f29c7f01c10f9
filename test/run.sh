#!/bin/sh
# Checks that the built program, $PROGRAM, starts and explains itself.
set -eu

"$PROGRAM" --help | grep -q -- --gateway

code=0
"$PROGRAM" missing.json --gateway "$URL" --state state 2> err || code=$?
test "$code" = 2
grep -q 'no such file or folder' err
