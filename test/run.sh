#!/bin/sh
# Runs the built program, $PROGRAM, and checks the numbers that it prints.
set -eu

# Takes a count of teams and other options. Every team has to get its own number, within the limit.
check_numbers() {
  teams=$1
  shift
  "$PROGRAM" --teams "$teams" "$@" > out
  sed -n '/^Call numbers$/,/^$/p' out | awk -v limit=$((2 * teams)) \
    '$1 ~ /^[0-9]+$/ && $1 >= 1 && $1 < limit { print $1 }' | sort -u > numbers
  if [ "$(wc -l < numbers)" -ne "$teams" ]; then
    echo "--teams $teams $*: expected $teams different numbers below $((2 * teams)), but got:"
    cat out
    exit 1
  fi
}

for seed in $(seq 1 100); do
  check_numbers 7 --standby 2 --absent 6 --loss 50 --restarts 20 --seed "$seed"
  check_numbers 7 --cut-off 3 --reconnect 150 --restarts 10 --seed "$seed"
done
check_numbers 300 --standby 20 --absent 80 --spread 0 --restarts 300

# This is the largest run that's allowed.
check_numbers 500 --standby 0 --absent 0 --restarts 100000

# Takes the limit that has to be named, and options that are over it.
check_refused() {
  limit=$1
  shift
  code=0
  "$PROGRAM" "$@" > out 2> errors || code=$?
  [ "$code" -eq 2 ]
  [ ! -s out ]
  [ "$(wc -l < errors)" -eq 1 ]
  grep -q " $limit " errors
}

check_refused 500 --standby 495
check_refused 500 --teams 99999999999999999999
check_refused 100,000 --restarts 100001
check_refused 100,000 --restarts 99999999999999999999

code=0
"$PROGRAM" --absent 8 > out || code=$?
[ "$code" -eq 1 ]
[ "$(grep -c 'still waiting' out)" -eq 5 ]

if [ -w /dev/full ]; then
  code=0
  "$PROGRAM" > /dev/full 2> errors || code=$?
  [ "$code" -eq 3 ]
  grep -q 'the output is incomplete' errors

  code=0
  "$PROGRAM" --help > /dev/full 2> errors || code=$?
  [ "$code" -eq 101 ]
fi

# This report is larger than a pipe holds, so its reader is gone before it ends.
{ "$PROGRAM" --restarts 100000 2> errors || echo $? > code; } | head -n 1 > out
[ "$(cat code)" -eq 141 ]
[ ! -s errors ]
