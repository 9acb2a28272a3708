#!/bin/sh
# Runs the built program, $PROGRAM, on real cores. It starts in an empty folder.
set -eu

# Runs the program, saves what it prints in the files out and err, and checks its exit code.
expect_exit() {
  expected_code=$1
  shift
  code=0
  "$PROGRAM" "$@" > out 2> err || code=$?
  if [ "$code" != "$expected_code" ]; then
    echo "$*: expected exit code $expected_code, but got $code: $(cat err)"
    exit 1
  fi
}

expect_line() {
  grep -qxF -- "$1" out || { echo "expected '$1', but got: $(tail -n 8 out)"; exit 1; }
}

# Plans the list $1 on the default card, with $2 vectors, the ceiling $3 and the option $4. Some
# queue has to miss its target. Whoever wins a race, the printed rows have to keep the rules, by
# README.md's formulas, and add up to what's reserved.
expect_rules() {
  expect_exit 1 "$1" --vectors "$2" --ceiling "$3" "$4"
  tr -d , < out | awk -v supply="$2" -v ceiling="$3" -v option="$4" -v warnings="$(wc -l < err)" '
    function up(amount, by) { return int((amount + by - 1) / by) }
    function check(holds, what) { if (!holds) { print what ": " $0; failed = 1; exit 1 } }

    # The list comes first. Its fourth column, if it has one, is the priority or the vectors.
    NR == 1 { has_vectors = /,vectors$/; next }
    NR == FNR {
      split($0, cell, ",")
      name = cell[1]; packets[name] = cell[2] + 0; target[name] = cell[3] + 0
      asked = has_vectors ? cell[4] + 0 : 0
      needed = up(packets[name], 1000000)
      spread[name] = asked > needed ? asked : needed
      if (0 < asked && asked < needed) too_few++
      queues++
      next
    }

    /^(Planned|Late|Unmet) / {
      table = $1
      check(table != (option == "--fallback" ? "Unmet" : "Late"), "a wrong table")
    }

    /^rx/ {
      rows++
      check(table != "" && !seen[$1]++ && $2 == target[$1], "a wrong or repeated row")
    }

    /^rx/ && table == "Unmet" { check($4 == "none" || $4 > $2, "it could have been planned") }

    /^rx/ && table != "Unmet" {
      latency = $4; holdoff = $6; batch = $8
      check(2 <= holdoff && holdoff <= 1000 && 1 <= batch && batch <= 256, "out of range")
      held = batch == 1 ? 0 : holdoff
      check(latency == held + 5 + up(batch * 250, 1000), "a wrong latency")
      check((latency > $2) == (table == "Late"), "in the wrong table")
      check($9 == spread[$1], "the wrong number of vectors")
      timer = up($9 * 1000000, holdoff)
      if (timer > packets[$1]) timer = packets[$1]
      check($10 == timer + up(packets[$1] - timer, batch), "a wrong rate")
      vectors += $9; rate += $10
    }

    /^Vectors:/ { check($2 == vectors && vectors <= supply, "a wrong total") }
    /^Interrupts/ { check($2 == rate && rate <= ceiling, "a wrong total") }

    END {
      if (failed) exit 1
      check(rows == queues && vectors > 0, "rows are missing")
      check(warnings == too_few + 0, "the wrong number of warnings")
    }
  ' "$1" -
}

# Prints a list of $1 queues, each with the packet rate $2 and the target $3.
equal_queues() {
  echo name,packet_rate,target_us
  seq "$1" | sed "s/.*/rx&,$2,$3/"
}

# Each of these needs one vector and 45,969 interrupts a second, so the counts don't depend on
# which queues win the race.
equal_queues 20000 800000 50 > many.csv
for order in '' --first-come; do
  expect_exit 0 many.csv --vectors 20000 --ceiling 919380000 $order
  expect_line 'Queues: 20,000 planned, 0 unmet'

  expect_exit 1 many.csv --vectors 12345 --ceiling 919380000 $order
  expect_line 'Queues: 12,345 planned, 7,655 unmet'
  expect_line 'Vectors: 12,345 of 12,345 reserved, 0 left'

  expect_exit 1 many.csv --vectors 20000 --ceiling 459735968 $order
  expect_line 'Queues: 10,000 planned, 10,000 unmet'
  expect_line 'Interrupts/s: 459,690,000 of 459,735,968 reserved, 45,968 left'
done

# In order, the winners are exactly the first queues of the list.
expect_exit 1 many.csv --vectors 12345 --ceiling 919380000 --in-order
seq 12345 | sed 's/^/rx/' > expected
sed -n '2,12346s/ .*//p' out | diff expected -

# Queues of many sizes race for each budget in turn.
awk 'BEGIN {
  print "name,packet_rate,target_us"
  for (at = 1; at <= 20000; at++) print "rx" at "," at * 7919 % 3000001 "," at * 31 % 1201
}' > mixed.csv
expect_rules mixed.csv 20000 4294967295 --first-come
expect_rules mixed.csv 60000 200000000 --first-come

# With no option for the order, every run prints what --in-order does.
expect_exit 1 mixed.csv --vectors 20000 --ceiling 200000000 --in-order
mv out expected
for _ in 1 2 3; do
  expect_exit 1 mixed.csv --vectors 20000 --ceiling 200000000
  cmp expected out
done

# Prints a list of $1 queues with tight targets, in $2 priorities.
ranked_queues() {
  awk -v count="$1" -v levels="$2" 'BEGIN {
    print "name,packet_rate,target_us,priority"
    for (at = 1; at <= count; at++) {
      print "rx" at "," at * 7919 % 3000001 "," at * 31 % 40 "," at % levels
    }
  }'
}

# However many priorities 2,048 queues have, planning them takes under a second. That's 0.2 s at worst
# on four cores. A busy machine gets three tries.
for levels in 1 16 1024 2048; do
  ranked_queues 2048 $levels > ranked.csv
  for option in --in-order --first-come --fallback; do
    for _ in 1 2 3; do
      code=0
      timeout 1 "$PROGRAM" ranked.csv --vectors 9000 --ceiling 21000000 $option > out || code=$?
      [ "$code" = 124 ] || break
    done
    [ "$code" = 1 ] || { echo "$levels priorities, $option: it failed, or took too long"; exit 1; }
  done
done

# With one queue in each priority there's nobody to race, so the last queues of this list win.
sed '1s/$/,priority/; 2,$s/^rx\([0-9]*\).*/&,\1/' many.csv > rising.csv
seq 7656 20000 | sed 's/^/rx/' > expected
for order in --in-order --first-come; do
  expect_exit 1 rising.csv --vectors 12345 --ceiling 919380000 $order
  sed -n '2,12346s/ .*//p' out | diff expected -
done

# With --fallback, each queue of a long list has a row, and the rows add up to the totals.
ranked_queues 20000 5000 > ranked.csv
expect_rules ranked.csv 60000 1000000000 --fallback

# Queues ask for no vectors, for too few, and for more than they need.
awk -F , -v OFS=, '
  NR == 1 { print $0, "vectors"; next }
  { print $0, (NR % 7 ? NR % 7 : "") }
' mixed.csv > spread.csv
for option in --in-order --first-come --fallback; do
  expect_rules spread.csv 80000 300000000 $option
done

# Every row of a long list is in the plan. The proofs don't cover reading the file or printing.
equal_queues 100000 100 500 | sed G > spaced.csv
expect_exit 0 spaced.csv --vectors 100000 --ceiling 10000000 --max-batch 1
seq 100000 | sed 's/^/rx/' > expected
sed -n '/^rx/s/ .*//p' out | cmp expected -

# Every number at its limit.
most=4294967295
equal_queues 8 $most $most > largest.csv
expect_exit 1 largest.csv --vectors $most --ceiling $most --min-holdoff-us 0 \
  --max-holdoff-us $most --max-batch 65535 --vector-packet-rate 1
expect_line 'Queues: 1 planned, 7 unmet'
expect_exit 1 largest.csv --vectors $most --ceiling $most --min-holdoff-us $most \
  --max-holdoff-us $most --max-batch 65535 --interrupt-us $most --packet-ns 1000000000
expect_line 'Queues: 0 planned, 8 unmet'
expect_exit 4 largest.csv --vectors $most --ceiling $most --vector-packet-rate 1 --fallback
grep -qF 'at least 34,359,738,360 vectors and 34,359,738,360 interrupts/s' err

# Each queue asks for the most vectors that it can, though its packets need only one.
equal_queues 8 1000000 $most | sed "1s/\$/,vectors/; 2,\$s/\$/,$most/" > widest.csv
expect_exit 1 widest.csv --vectors $most --ceiling $most --min-holdoff-us 0 \
  --max-holdoff-us $most --max-batch 65535
expect_line 'Queues: 1 planned, 7 unmet'
expect_line 'Vectors: 4,294,967,295 of 4,294,967,295 reserved, 0 left'
expect_exit 4 widest.csv --vectors $most --ceiling $most --fallback
grep -qF 'at least 34,359,738,360 vectors and 8,000,000 interrupts/s' err

# On the slowest card, a target of 0 is stretched to hours, and the largest target with it. If the
# card's lowest latency is 0, that's from 1 us.
printf 'name,packet_rate,target_us,priority\na,2147450880,0,%s\nb,0,%s,%s\n' $most $most $most \
  > slowest.csv
expect_exit 1 slowest.csv --vectors $most --ceiling 532754 --min-holdoff-us $most \
  --max-holdoff-us $most --max-batch 65535 --interrupt-us $most --packet-ns 1000000000 --fallback
expect_line 'Priority 4,294,967,295: stretched to 1,726%'
expect_exit 1 slowest.csv --vectors $most --ceiling 532754 --min-holdoff-us $most \
  --max-holdoff-us $most --max-batch 65535 --interrupt-us 0 --packet-ns 0 --vector-packet-rate 1 \
  --fallback
expect_line 'Priority 4,294,967,295: stretched to 429,496,729,500%'

# A long cell changes nothing else in the plan, wherever it is, and isn't paid for again by each
# queue, which would take minutes or gigabytes.
sed '1s/$/,note/; 2,$s/$/,/' many.csv > noted.csv
expect_exit 0 noted.csv --vectors 20000 --ceiling 919380000
tr -s ' ' < out > expected

# Puts $4 of the character $3 in front of the cell on line $1, in column $2.
expect_same_plan() {
  printf "%$4s\n" '' | tr ' ' "$3" > filler
  awk -F , -v OFS=, -v line="$1" -v column="$2" '
    NR == FNR { filler = $0; next }
    FNR == line { $column = filler $column }
    { print }
  ' filler noted.csv > long.csv
  timeout 30 "$PROGRAM" long.csv --vectors 20000 --ceiling 919380000 > out \
    || { echo "line $1, column $2: it failed, or took too long"; exit 1; }
  [ "$(wc -c < out)" -lt 4000000 ] || { echo "line $1, column $2: the plan is too large"; exit 1; }
  tr -d '#' < out | tr -s ' ' | cmp expected -
}

expect_same_plan 2 1 '#' 10000
for line in 1 2; do
  expect_same_plan $line 4 '#' 5000000
  for column in 1 2 3 4; do expect_same_plan $line $column ' ' 5000000; done
done

# Output that's lost isn't mistaken for a plan.
if [ -w /dev/full ]; then
  code=0
  "$PROGRAM" many.csv --vectors 1 --ceiling 1 > /dev/full 2> err || code=$?
  [ "$code" = 3 ] || { echo "expected exit code 3 on a full disk, but got $code"; exit 1; }
fi
