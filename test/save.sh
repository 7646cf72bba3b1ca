#!/bin/sh
# Tests --save with real folders, links and limits on access. It runs in an empty folder.
set -eu
. "$(dirname "$0")/helpers.sh"

# is_trouble COMMAND...: runs it with its output in log and err, and expects the exit code 2.
is_trouble() {
  code=0
  "$@" > log 2> err || code=$?
  test $code = 2
}

mkdir work out elsewhere
"$PROGRAM" watch work --excess 1 --save out/core.txt > log 2> err &
watcher=$!
trap 'kill $watcher 2> /dev/null || true' EXIT
wait_for grep -qs files=0 log

rmdir out
echo '4: 2 2' > work/a
wait_for test -e work/STOP
grep -q out/core.txt err

# A new folder of the same name will do for the next time.
mkdir out
rm work/STOP
wait_for test -e work/STOP
test "$(cat out/core.txt)" = '4: 2^2'
kill $watcher
rm work/STOP

# Even a broken link can't lead the core in among the workers' files.
ln -s ../work/STOP out/link
for name in missing/core.txt out work/a work/STOP out/link; do
  for command in watch count; do
    is_trouble timeout 30 "$PROGRAM" $command work --excess 1 --save $name
    grep -q "can't save $name: " err
    test ! -s log
  done
done
test "$(ls -A work)" = a
rm out/link

# Nor can a link lead it out of their folder.
ln -s ../out work/.out
is_trouble "$PROGRAM" count work --excess 1 --save work/.out/core.txt
grep -q "can't save work/.out/core.txt: " err
rm work/.out

# A write that fails partway leaves the older file, and no other.
seq 2 5000 | factor > work/a
is_trouble sh -c 'ulimit -f 8; exec "$PROGRAM" count work --save out/core.txt'
grep -q out/core.txt err
grep -q relations=4999 log
test "$(cat out/core.txt)" = '4: 2^2'
test "$(ls -A out)" = core.txt

ln -s ../elsewhere/core.txt out/link
"$PROGRAM" count work --save out/link > log
"$PROGRAM" core work | cmp - elsewhere/core.txt
