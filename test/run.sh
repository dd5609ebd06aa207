#!/bin/sh
# Runs the built program, $PROGRAM, on the example and on a very large block, in an empty folder.
set -eu
example="$(dirname "$0")/../examples/mar-mikhael.csv"
outgrown="$(dirname "$0")/../examples/outgrown.csv"

fail() { echo "$1"; cat account; exit 1; }

expect_line() { grep -qF -- "$1" account || fail "expected '$1' in the account"; }

# The account's rows have to name exactly the buildings in the list.
expect_each_once() {
  tail -n +2 "$1" | cut -d, -f1 | sort > listed
  awk -F '  +' '/^  / { print $2 }' account | sort > printed
  diff listed printed || fail "the account doesn't match $1"
}

code=0
"$PROGRAM" "$example" --limit 160 --imbalance 60 --speed 50 > account 2> progress || code=$?
[ "$code" = 1 ] || fail "the example exited with $code"
expect_each_once "$example"
expect_line 'Has power (33)'
expect_line 'Left off (2)'
expect_line 'check by hand (1)'

# A signal that comes after the first group has closed still leaves a whole account.
: > progress
"$PROGRAM" "$example" --limit 160 --imbalance 60 --speed 2 > account 2> progress &
running=$!
until grep -q Closing progress; do kill -0 "$running"; sleep 0.1; done
kill -TERM "$running"
code=0
wait "$running" || code=$?
[ "$code" = 143 ] || fail "the stopped run exited with $code"
expect_each_once "$example"
expect_line 'the run was stopped'

awk 'BEGIN {
  print "name,phase,amps,surge,kind"
  for (i = 0; i < 3000; i++) print "b" i "," substr("ABC", i % 3 + 1, 1) "," 5 + i % 7 "," 20 + i % 13 ",k" i % 5
}' > large.csv
"$PROGRAM" large.csv --limit 10000 --imbalance 300 --speed 1000 > account 2> progress ||
  fail "the large block exited with $?"
expect_each_once large.csv
expect_line 'Has power (3000)'

# The same block twice with a logbook, which keeps a great many buildings that aren't listed.
awk 'BEGIN { print "name,peak,turn"; for (i = 0; i < 100000; i++) print "gone" i "," i % 99 "," i }' > log.csv
awk -F, 'NR > 1 { print $1 "," $4 ",0" }' large.csv | cat log.csv - > expected.csv
for outage in first second; do
  "$PROGRAM" large.csv --limit 10000 --imbalance 300 --speed 1000 --log log.csv > account 2> progress ||
    fail "the large block's $outage outage exited with $?"
  cmp expected.csv log.csv || fail "the logbook is wrong after the $outage outage"
done

# The last building of the large block starts alone.
"$PROGRAM" large.csv --limit 10000 --imbalance 300 --speed 1000 --first B2999 > account 2> progress ||
  fail "the large block exited with $? for --first"
head -1 progress | grep -q 'Closing b2999 (29 A on C)$' || fail "b2999 didn't start first and alone"
sed -n 2p progress | grep -q 'b2999 settled' || fail "the others didn't wait for b2999"

# A lift that can't be balanced is looked at afresh after every piece of news, named or not.
{ cat large.csv; echo lift,A,30,600,lift; } > lift.csv
for first in "" "--first lift"; do
  "$PROGRAM" lift.csv --limit 10000 --imbalance 300 --speed 1000 $first > account 2> progress || true
  expect_each_once lift.csv
  expect_line 'Has power (3000)'
done

# With room for nobody, the large block's turns all move up by the same amount.
awk 'BEGIN { print "name,peak,turn"; for (i = 0; i < 3000; i++) print "b" i ",0," i * 7 % 3000 }' > dark.csv
awk -F, -v OFS=, 'NR > 1 { $3 += 3000 } 1' dark.csv > expected.csv
"$PROGRAM" large.csv --limit 1 --imbalance 1 --log dark.csv > account 2> progress && fail "somebody had room"
cmp expected.csv dark.csv || fail "those left off lost their order"

outage() { "$PROGRAM" "$outgrown" --limit 80 --imbalance 80 --speed 10 --log "$1"; }

# README.md shows these two outages.
outage two.csv > account 2> progress && fail "the first outage kept within the limits"
expect_line 'Simulated peaks: 110 A on A'
outage two.csv > account 2> progress || fail "the second outage exited with $?"
expect_line 'Simulated peaks: 70 A on A'

# The logbook is written even if nobody is reading the progress or the account.
outage piped.csv 2>&1 | head -1 > account
cmp two.csv piped.csv || fail "a closed pipe lost the logbook"

code=0
outage nowhere/log.csv > account 2> progress || code=$?
[ "$code" = 3 ] && [ ! -e nowhere ] || fail "a missing folder gave $code, or was created"
expect_line 'Has power (2)'
