#!/bin/sh
# Tests `watch --save` with a system call that strace makes fail. It runs in an empty folder.
set -eu
. "$(dirname "$0")/helpers.sh"

# watch_with_fault FAULT: has one system call fail, and waits for STOP.
watch_with_fault() {
  rm -f work/STOP out/core.txt
  timeout 60 strace -f -o /dev/null -e "inject=$1" \
    "$PROGRAM" watch work --excess 1 --poll 1s --save out/core.txt > log 2> err &
  watcher=$!
  wait_for test -e work/STOP
}

end_watcher() {
  kill $watcher
  wait $watcher 2> /dev/null || true
  flock work true
}

if ! strace -o /dev/null true 2> /dev/null; then
  echo 'without strace, failing disks are only simulated' > "$SKIP_FILE"
  exit
fi

mkdir work out
trap 'kill ${watcher-} 2> /dev/null || true' EXIT
echo '4: 2 2' > work/a
for sync in 1 2 3 4 5 6; do
  watch_with_fault fsync:error=ENOSPC:when=$sync
  wait_for grep -qsx '4: 2^2' out/core.txt
  if test $sync = 1; then test "$(cat err)" = 'enough: will try again: work: the disk is full'; fi
  end_watcher
done

# A disk that fills long before the end isn't tried again.
seq 2 100000 | factor > work/a
watch_with_fault pwrite64:error=ENOSPC:when=1
sleep 3
grep -q "can't save out/core.txt: the disk is full" err
test ! -e out/core.txt
end_watcher
