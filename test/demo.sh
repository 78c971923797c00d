#!/bin/sh
# The demo's 50 million fine steps converge in few rounds to the serial history, in seconds.
set -e
mkdir -p tmp
stet build demo/main.stet -o tmp/demo
timeout 60 tmp/demo > tmp/demo.txt
cat tmp/demo.txt

grep -q '^50,000,000 fine steps' tmp/demo.txt
grep -Eq '^parareal: [0-9]+ ms, [1-6] rounds?$' tmp/demo.txt
grep -q '^largest difference: 0\.000000000' tmp/demo.txt

status=0
tmp/demo 7 2> /dev/null || status=$?
test "$status" = 2
