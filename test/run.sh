#!/bin/sh
# Runs the built program, $PROGRAM, on real cores. It starts in an empty folder.
set -eu

# Runs the program, saves what it prints in the files out and err, and checks its exit code.
expect_exit() {
  expected_code=$1
  shift
  code=0
  "$PROGRAM" "$@" > out 2> err || code=$?
  if [ "$code" != "$expected_code" ]; then
    echo "$*: expected exit code $expected_code, but got $code: $(cat err)"
    exit 1
  fi
}

expect_line() {
  grep -qxF -- "$1" out || { echo "expected '$1', but got: $(tail -n 8 out)"; exit 1; }
}

# Prints a list of $1 queues, each with the packet rate $2 and the target $3.
queues() {
  echo name,packet_rate,target_us
  seq "$1" | sed "s/.*/rx&,$2,$3/"
}

# Each of these needs one vector and 45,969 interrupts a second, so the counts don't depend on
# which queues win the race.
queues 20000 800000 50 > many.csv
expect_exit 0 many.csv --vectors 20000 --ceiling 919380000
expect_line 'Queues: 20,000 planned, 0 unmet'

expect_exit 1 many.csv --vectors 12345 --ceiling 919380000
expect_line 'Queues: 12,345 planned, 7,655 unmet'
expect_line 'Vectors: 12,345 of 12,345 reserved, 0 left'

expect_exit 1 many.csv --vectors 20000 --ceiling 459735968
expect_line 'Queues: 10,000 planned, 10,000 unmet'
expect_line 'Interrupts/s: 459,690,000 of 459,735,968 reserved, 45,968 left'

# In order, the winners are exactly the first queues of the list.
expect_exit 1 many.csv --vectors 12345 --ceiling 919380000 --in-order
seq 12345 | sed 's/^/rx/' > expected
sed -n '2,12346s/ .*//p' out | diff expected -

# Every number at its limit.
most=4294967295
queues 8 $most $most > largest.csv
expect_exit 1 largest.csv --vectors $most --ceiling $most --min-holdoff-us 0 \
  --max-holdoff-us $most --max-batch 65535 --vector-packet-rate 1
expect_line 'Queues: 1 planned, 7 unmet'
expect_exit 1 largest.csv --vectors $most --ceiling $most --min-holdoff-us $most \
  --max-holdoff-us $most --max-batch 65535 --interrupt-us $most --packet-ns $most
expect_line 'Queues: 0 planned, 8 unmet'

# Output that's lost isn't mistaken for a plan.
if [ -w /dev/full ]; then
  code=0
  "$PROGRAM" many.csv --vectors 1 --ceiling 1 > /dev/full 2> err || code=$?
  [ "$code" = 3 ] || { echo "expected exit code 3 on a full disk, but got $code"; exit 1; }
fi
