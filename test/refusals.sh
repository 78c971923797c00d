#!/bin/sh
# A bad scale is refused before a step is taken, even with no rounds allowed, and a good one isn't.
# A refusal is a panic, so each takes a run of its own.
set -e
mkdir -p tmp
stet build tools/refusals.stet -o tmp/refusals

# Expects a panic whose message matches the first argument, given the others as scales.
stops_with() {
  message=$1
  shift
  status=0
  tmp/refusals "$@" 2> tmp/refusals.txt || status=$?
  echo "[$*] $(head -n 1 tmp/refusals.txt)"
  test "$status" = 101
  grep -q "$message" tmp/refusals.txt
}

for scale in 0 -0 -1 infinity nan; do
  stops_with 'integrate: require .*is_allowed' "$scale" none
  stops_with 'integrate: require .*is_allowed' 1 "$scale"
done

stops_with 'integrate: require .*scales.size' 1 1 1
stops_with 'integrate: require .*scales.size' 1

stops_with 'a step was taken'
stops_with 'a step was taken' none none
stops_with 'a step was taken' 5e-324 1.7976931348623157e308
