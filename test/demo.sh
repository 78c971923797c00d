#!/bin/sh
# The demo's 50 million fine steps converge in few rounds to the serial history, in seconds. It
# then draws its last whole cycle.
. test/support/scripts.sh
stet build demo/main.stet -o tmp/demo
timeout 60 tmp/demo > tmp/demo.txt
cat tmp/demo.txt

grep -q '^50,000,000 fine steps' tmp/demo.txt
grep -Eq '^parareal: [0-9]+ ms, [1-6] rounds?$' tmp/demo.txt
grep -q '^largest difference: 0\.000000000' tmp/demo.txt

grep -Fxq 'period 6.246244, range 0.680781 to 1.294765' tmp/demo.txt
test "$(awk '/\*$/ { printf "%s ", $1 }' tmp/demo.txt)" = \
  '1.000 1.114 1.208 1.270 1.295 1.278 1.223 1.135 1.024 0.905 0.795 0.715 0.681 0.702 0.774 0.880 '
tmp/demo 5 | grep -F 'the last of its 4 whole cycles'

status=0
tmp/demo 7 2> /dev/null || status=$?
test "$status" = 2
