#!/bin/sh
# Runs README.md's script for --save again and again. It begins in an empty folder.
set -eu
. "$(dirname "$0")/helpers.sh"

readme=$(dirname "$0")/../README.md

# start_script EXCESS: at its time limit, or if it's killed, `timeout` ends the watcher too.
start_script() {
  sed -n '/^    mkdir -p work out$/,/^$/p' "$readme" | sed "s/--save/--excess $1 --save/" > script
  timeout 60 sh script > log 2> err &
  script=$!
}

# goes_on_with LINES: waits for the script, whose matrix step has to find that many.
goes_on_with() {
  wait $script
  test "$(grep out/core.txt log)" = "$1 out/core.txt"
}

is_still_waiting() { sleep 2; kill -0 $script && ! grep -q out/core.txt log; }

mkdir tmp work
ln -s "$PROGRAM" tmp/enough
trap 'kill ${script-} ${earlier-} 2> /dev/null || true' EXIT

echo '4: 2 2' > work/a
start_script 1
goes_on_with 1
cp work/STOP first_stop

printf '9: 3 3\n25: 5 5\n' >> work/a
start_script 3
goes_on_with 3
cmp work/STOP first_stop

echo '49: 7 7' >> work/a
start_script 5
wait_for test ! -e work/STOP
is_still_waiting
echo '121: 11 11' >> work/a
goes_on_with 5

# It doesn't take the core of a watcher that was left running with a lower goal.
"$PROGRAM" watch work --excess 1 --save out/core.txt > earlier_log &
earlier=$!
wait_for grep -qs files= earlier_log
start_script 6
code=0
wait $script || code=$?
test $code = 2
grep -q 'another watcher' err
kill $earlier
wait $earlier 2> /dev/null || true

# After a failed save it waits, until the cause is mended and STOP is removed.
start_script 6
wait_for test ! -e work/STOP
rm -r out
echo '169: 13 13' >> work/a
wait_for test -e work/STOP
is_still_waiting
grep -q "can't save out/core.txt" err
mkdir out
rm work/STOP
goes_on_with 6
