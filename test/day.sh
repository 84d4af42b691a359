#!/bin/sh
# Runs the largest days through the built program, $PROGRAM.
set -eu

# Each of 500 radios asks at once. They then switch off and on 100,000 times, up to the last tick.
awk 'BEGIN {
  for (n = 0; n < 500; n++) printf "radio R%d %04X-0000-0000-0000\n", n, n * 131
  for (n = 0; n < 500; n++) printf "0 R%d on\n0 R%d asks\n", n, n
  for (n = 1; n <= 100000; n++) printf "%d R%d off\n%d R%d on\n", 10 * n, n % 500, 10 * n, n % 500
}' > day.txt

"$PROGRAM" --day day.txt --steady > out
sed -n '/^Call numbers$/,/^$/p' out | awk '$1 ~ /^[0-9]+$/ && $1 >= 1 && $1 < 1000 { print $1 }' \
  | sort -u > numbers
[ "$(wc -l < numbers)" -eq 500 ]
[ "$(grep -c 'switches off$' out)" -eq 100000 ]
grep -q '^The run ended at tick 1000000\.$' out
[ "$(tail -n 1 out)" = "Gaps in cover: none." ]

# Each of 500 teams in turn names the highest number that it can have, up to 999, and gets it.
{
  head -n 500 day.txt
  awk 'BEGIN {
    for (n = 0; n < 500; n++) printf "0 R%d on\n", n
    for (n = 0; n < 500; n++) printf "%d R%d asks %d\n", 10 * n, n, 2 * n + 1
  }'
} > named.txt

"$PROGRAM" --day named.txt --steady --loss 0 > out
awk 'BEGIN { for (n = 0; n < 500; n++) printf "%5d  R%d\n", 2 * n + 1, n }' > expected
grep -A 500 '^Call numbers$' out | tail -n +2 | cmp - expected

# Takes a file, and what its one line of refusal has to say.
check_refused() {
  code=0
  "$PROGRAM" --day "$1" > out 2> errors || code=$?
  [ "$code" -eq 2 ]
  [ ! -s out ]
  [ "$(wc -l < errors)" -eq 1 ]
  grep -q "$2" errors
}

{ head -n 500 day.txt; echo 'radio Last FFFF-FFFF-FFFF-FFFF'; } > crowd.txt
check_refused crowd.txt 'line 501: .* 500 '
echo '1000000 R0 off' >> day.txt
check_refused day.txt 'line 201501: .* 100,000 '
tr '\n' '\r' < day.txt > cr.txt
check_refused cr.txt 'line 201501: .* 100,000 '
awk '{ printf "%s\r\n", $0 }' day.txt > crlf.txt
check_refused crlf.txt 'line 201501: .* 100,000 '
check_refused . 'folder'
