#!/bin/sh
# Tests `watch` with real workers, inotify, locks and signals. It runs in an empty folder.
set -eu
. "$(dirname "$0")/helpers.sh"

# Says whether the watcher's latest counts are those of a run from scratch.
is_up_to_date() { test "$(grep files= log | tail -n 1)" = "$("$PROGRAM" count work 2> /dev/null)"; }

# worker FILE: appends relations until it's told to stop. It gives up after thirty seconds.
worker() {
  for _ in $(seq 300); do
    if test -e work/STOP; then return; fi
    # The small writes end in the middle of lines.
    shuf -i 2-1000000000 -n 100 | factor | dd bs=37 status=none
    sleep 0.1
  done >> "$1"
  exit 1
}

# With this interval, only inotify can wake it. It has fewer descriptors than there will be files.
mkdir work
(ulimit -n 64; exec "$PROGRAM" watch work --poll 1h > log 2> err) &
watcher=$!
trap 'kill $watcher 2> /dev/null || true' EXIT
wait_for grep -qs files=0 log

code=0
"$PROGRAM" watch work 2> refusal || code=$?
test $code = 2
grep -q 'another watcher' refusal

mkdir work/node work/small
worker work/a & a=$!
worker work/b & b=$!
worker work/node/c & c=$!
for n in $(seq 2 201); do factor "${n}000003" > "work/small/$n"; done
wait $a; wait $b; wait $c
wait_for is_up_to_date

# A copy stands in for its original, until it's rewritten in place.
cp work/a work/copy
rm -r work/a work/small
mv work/node withdrawn
wait_for is_up_to_date
cp withdrawn/c work/copy
wait_for is_up_to_date
: > work/copy
mv work/b work/.b
wait_for test ! -e work/STOP
wait_for is_up_to_date
test ! -s err

# A pipe doesn't hold up the stop file.
mkfifo work/pipe
seq 2 1000 | factor > work/a
wait_for test -e work/STOP

# A kill leaves no stale lock, and the next run takes back a stop file that's no longer true.
kill -KILL $watcher
wait $watcher 2> /dev/null || true
rm work/a work/pipe
"$PROGRAM" watch work --poll 1s > log 2> err &
watcher=$!
wait_for test ! -e work/STOP
sleep 2
test ! -s err

mv work elsewhere
wait_for grep -q 'work was removed or replaced' err
code=0
wait $watcher || code=$?
test $code = 2
