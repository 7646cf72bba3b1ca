#!/bin/sh
# Runs README.md's first example as it's written. It begins in an empty folder.
set -eu

mkdir tmp
ln -s "$PROGRAM" tmp/enough
sed -n '/^    mkdir work$/,/^$/p' "$(dirname "$0")/../README.md" > example

# At its time limit, `timeout` ends the watcher and the workers too.
timeout 100 sh -e example > log
grep -q '^# enough relations to stop: files=4 rejected=0 ' work/STOP
test -s core.txt
"$PROGRAM" core work | cmp - core.txt
