#!/bin/sh
# Carries large books through the built program, $PROGRAM. Each scene starts a book of its own in an
# empty folder. Set ORDERS to try another size.
set -eu

orders=${ORDERS:-200000}
symbols=5000
brokers=200
table=$(cd "$(dirname "$0")/../example" && pwd)/table.json

# Starts a day's files afresh, with just their headers. $1 has any more columns for the orders.
new_day() {
  rm -rf in
  mkdir in
  echo "order,broker,symbol,side,shares,limit,time${1:-}" > in/orders.csv
  echo fill,order,shares,time > in/fills.csv
  echo order,time > in/cancellations.csv
  echo order,time > in/triggers.csv
  echo announcement,revision,kind,symbol,ex_date,cash,shares_after,shares_before > in/announcements.csv
}

# Runs these awk statements for each i from 0 up to $1.
repeat() {
  awk -v count="$1" -v symbols="$symbols" -v brokers="$brokers" \
    "BEGIN { for (i = 0; i < count; i++) { $2 } }"
}

# Sends a row for each symbol. An & in $1 stands for the symbol's number.
announce() { repeat "$symbols" 'print i' | sed "s/.*/$1/" >> in/announcements.csv; }

# Runs the night from 2027-01-$1 to 2027-01-$2, which has to exit with $3.
night() {
  day=$1 opens=$2 expected=$3 status=0
  shift 3
  "$PROGRAM" book in --table "$table" --now 2027-01-09T00:00:00Z --day "2027-01-$day" \
    --opens "2027-01-${opens}T09:30:00-05:00" "$@" 2> errors || status=$?
  if [ "$status" -ne "$expected" ]; then
    echo "the night of 2027-01-$day exited with $status: $(head -c 500 errors)" >&2
    exit 1
  fi
}

# Checks that $1 lines match the pattern $2 in the files that follow.
expect_rows() {
  expected=$1 pattern=$2
  shift 2
  found=$(cat "$@" | grep -c "$pattern" || true)
  if [ "$found" -ne "$expected" ]; then
    echo "$found rows match $pattern, and not $expected, in $1" >&2
    exit 1
  fi
}

# Each order closes with 100 shares, since every other one has 1 of its 101 filled.
plain_friday() {
  new_day
  repeat "$orders" 'printf "%d,B%d,S%d,%s,%d,%d.%02d,2027-01-08T15:00:00.%09dZ\n", i, i % brokers,
    i % symbols, (i % 3 ? "buy" : "sell"), 100 + i % 2, 10 + i % 7, i % 97, count - i' >> in/orders.csv
  repeat "$orders" 'if (i % 2) printf "F%d,%d,1,2027-01-08T16:00:00Z\n", i, i' >> in/fills.csv
}

# Each order is for 100 shares at 20.00, with a stop, an expiry date and both marks. A quarter of
# them expire on Sunday, and another quarter are triggered. Every symbol splits on Monday.
instructed_friday() {
  new_day ,stop,expires,do_not_reduce,do_not_increase
  repeat "$orders" 'printf "%d,B%d,S%d,%s,100,20.00,2027-01-08T15:00:00.%09dZ,%d.%02d,2027-01-%d,yes,yes\n",
    i, i % brokers, i % symbols, (i % 3 ? "buy" : "sell"), count - i, 10 + i % 7, i % 97,
    (i % 4 ? 12 : 10)' >> in/orders.csv
  repeat "$orders" 'if (i % 4 == 1) printf "%d,2027-01-08T16:00:00Z\n", i' >> in/triggers.csv
  announce 'A&,1,split,S&,2027-01-11,,2,1'
}

# Every order is split, and the ratio is corrected. The next night hears the correction again, and
# leaves the book as it was.
corrected_split() {
  plain_friday
  announce 'A&,1,split,S&,2027-01-11,,2,1'
  night 08 11 0 --first

  plain_friday
  announce 'A&,2,split,S&,2027-01-11,,3,1'
  night 08 11 0 --first
  expect_rows "$orders" ',adjusted,' book/2027-01-08/notices/*.csv

  new_day
  rm in/triggers.csv  # No stop is waiting, so it isn't needed.
  announce 'A&,2,split,S&,2027-01-11,,3,1'
  night 11 12 0
  cmp book/2027-01-08/opening-book.csv book/2027-01-11/opening-book.csv
  expect_rows "$orders" '^[^,]*,[^,]*,[^,]*,300,' book/2027-01-11/opening-book.csv
}

# A night cancels every order, and the next day their brokers do too. That day, a symbol with no
# orders has many announcements on one date, none of which repeats another.
cancelled_twice() {
  plain_friday
  night 08 11 0 --first

  new_day
  announce 'R&,1,reverse_split,S&,2027-01-12,,1,10'
  night 11 12 0
  expect_rows "$orders" ',cancelled,' book/2027-01-11/notices/*.csv

  new_day
  repeat "$orders" 'printf "%d,2027-01-12T13:00:00Z\n", i' >> in/cancellations.csv
  repeat $((orders / 4)) 'printf "N%d,1,split,NONE,2027-01-13,,%d,1\n", i, i + 2' >> in/announcements.csv
  night 12 13 0
  test "$(wc -l < book/2027-01-12/opening-book.csv)" -eq 1
  test ! -e book/2027-01-12/notices
}

# The split halves each limit, and the marks hold each size.
instructions() {
  instructed_friday
  night 08 11 0 --first
  expect_rows $((orders / 4)) ',expired,' book/2027-01-08/notices/*.csv
  expect_rows $((orders / 4)) ',10.00,100,' book/2027-01-08/opening-book.csv
  expect_rows $((orders / 2)) ',10.00,100,' book/2027-01-08/stop-book.csv
}

# Monday's night hears of late splits, and is run twice more as they're withdrawn.
late_splits() {
  instructed_friday
  night 08 11 0 --first
  unexpired=$((orders * 3 / 4))
  other_ratios='03 04 05 06 07 08 09 10 11 12'

  # Each symbol's split comes again as L02, which is only reported, and with ten other ratios.
  new_day
  announce 'A&,1,split,S&,2027-01-11,,2,1'
  for after in 02 $other_ratios; do announce "L$after-&,1,split,S&,2027-01-11,,${after#0},1"; done
  night 11 12 4
  expect_rows "$unexpired" ',cancelled,L03-.*too late' book/2027-01-11/notices/*.csv

  # Withdrawing all but L02 brings the orders back, since it has the terms that they met.
  announce 'A&,2,withdrawn,,,,,'
  for after in $other_ratios; do announce "L$after-&,2,withdrawn,,,,,"; done
  night 11 12 4
  expect_rows "$unexpired" ',restored,' book/2027-01-11/notices/*.csv

  # Without L02, the split that they met has gone.
  announce 'L02-&,2,withdrawn,,,,,'
  night 11 12 4
  expect_rows "$unexpired" ',cancelled,A.*,2,withdrawn,' book/2027-01-11/notices/*.csv
}

for scene in corrected_split cancelled_twice instructions late_splits; do
  echo "$scene"
  mkdir "$scene"
  (cd "$scene"; "$scene")
  rm -r "$scene"
done
