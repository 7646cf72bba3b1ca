#!/bin/sh
# Tests the built program, $PROGRAM, on lines that `factor` wrote. It runs in an empty folder.
set -eu

mkdir work
seq 2 30 | factor > work/a
cp work/a work/copy

# 17, 19, 23 and 29 have no partners.
test "$("$PROGRAM" count work --excess 19)" = \
  'files=2 rejected=0 relations=29 core=25 primes=6 excess=19'
test "$("$PROGRAM" core work | cut -d: -f1)" = "$(seq 2 30 | grep -vxE '17|19|23|29')"

# A named pipe mustn't hang it, and a link isn't followed.
mkfifo work/pipe
seq 31 60 | factor > outside
ln -s ../outside work/link
code=0
"$PROGRAM" count work > out 2> err || code=$?
test $code = 2
grep -q 'relations=29 ' out
grep -q work/pipe err
grep -q work/link err
