#!/bin/sh
# Carries a large book, all of which is adjusted, through a night, a correction and the next night.
# Then a night cancels every order, and their brokers do too. Last comes a book of stop orders,
# which late splits cancel, and then late withdrawals.
set -eu

orders=${ORDERS:-200000}
cp "$(dirname "$0")/../example/table.json" .
mkdir in

# There are 5,000 symbols and 200 brokers. Every other order has 1 of its 101 shares filled.
awk -v count="$orders" 'BEGIN {
  print "order,broker,symbol,side,shares,limit,time" > "in/orders.csv"
  print "fill,order,shares,time" > "in/fills.csv"
  for (i = 0; i < count; i++) {
    printf "%d,B%d,S%d,%s,%d,%d.%02d,2027-01-08T15:00:00.%09dZ\n", i, i % 200, i % 5000,
      (i % 3 ? "buy" : "sell"), 100 + i % 2, 10 + i % 7, i % 97, count - i > "in/orders.csv"
    if (i % 2) printf "F%d,%d,1,2027-01-08T16:00:00Z\n", i, i > "in/fills.csv"
  }
}'
echo order,time > in/cancellations.csv

# Announces a split of every symbol, with this revision and this many shares for each one.
announce() {
  awk -v revision="$1" -v after="$2" 'BEGIN {
    print "announcement,revision,kind,symbol,ex_date,cash,shares_after,shares_before"
    for (i = 0; i < 5000; i++) printf "A%d,%d,split,S%d,2027-01-11,,%d,1\n", i, revision, i, after
  }' > in/announcements.csv
}

carry() { "$PROGRAM" book in --table table.json --now 2027-01-09T00:00:00Z "$@"; }

announce 1 2
carry --first --day 2027-01-08 --opens 2027-01-11T09:30:00-05:00
announce 2 3
carry --first --day 2027-01-08 --opens 2027-01-11T09:30:00-05:00
test "$(cat book/2027-01-08/notices/*.csv | grep -c ',adjusted,')" = "$orders"

echo order,broker,symbol,side,shares,limit,time > in/orders.csv
echo fill,order,shares,time > in/fills.csv
carry --day 2027-01-11 --opens 2027-01-12T09:30:00-05:00
cmp book/2027-01-08/opening-book.csv book/2027-01-11/opening-book.csv
test "$(awk -F, '$4 == 300' book/2027-01-11/opening-book.csv | wc -l)" -eq "$orders"

awk 'BEGIN {
  for (i = 0; i < 5000; i++) printf "R%d,1,reverse_split,S%d,2027-01-13,,1,10\n", i, i
}' >> in/announcements.csv
carry --day 2027-01-12 --opens 2027-01-13T09:30:00-05:00
test "$(cat book/2027-01-12/notices/*.csv | grep -c ',cancelled,')" = "$orders"

# The symbol with no orders has many announcements on one date, none of which repeats another.
awk -v count="$orders" 'BEGIN {
  for (i = 0; i < count; i++) printf "%d,2027-01-13T13:00:00Z\n", i >> "in/cancellations.csv"
  for (i = 0; i < count / 4; i++) printf "N%d,1,split,NONE,2027-01-14,,%d,1\n", i, i + 2
}' >> in/announcements.csv
carry --day 2027-01-13 --opens 2027-01-14T09:30:00-05:00
test "$(wc -l < book/2027-01-13/opening-book.csv)" -eq 1
test ! -e book/2027-01-13/notices

# A new book has every instruction. A quarter of its orders expire, and a quarter are triggered.
awk -v count="$orders" 'BEGIN {
  print "order,broker,symbol,side,shares,limit,time,stop,expires,do_not_reduce,do_not_increase"
  print "order,time" > "in/triggers.csv"
  for (i = 0; i < count; i++) {
    printf "%d,B%d,S%d,%s,100,20.00,2027-01-08T15:00:00.%09dZ,%d.%02d,2027-01-%s,yes,yes\n", i,
      i % 200, i % 5000, (i % 3 ? "buy" : "sell"), count - i, 10 + i % 7, i % 97, (i % 4 ? 12 : 10)
    if (i % 4 == 1) printf "%d,2027-01-08T16:00:00Z\n", i > "in/triggers.csv"
  }
}' > in/orders.csv
echo order,time > in/cancellations.csv
rm -r book
announce 1 2
carry --first --day 2027-01-08 --opens 2027-01-11T09:30:00-05:00
test "$(cat book/2027-01-08/notices/*.csv | grep -c ',expired,')" -eq $((orders / 4))
test "$(grep -c ',10.00,100,' book/2027-01-08/opening-book.csv)" -eq $((orders / 4))
test "$(grep -c ',10.00,100,' book/2027-01-08/stop-book.csv)" -eq $((orders / 2))

# Each symbol's split comes again under a new id, which is only reported, and with ten other ratios.
echo order,broker,symbol,side,shares,limit,time > in/orders.csv
echo order,time > in/triggers.csv
awk 'BEGIN {
  for (i = 0; i < 5000; i++) for (after = 2; after <= 12; after++) {
    printf "L%02d-%d,1,split,S%d,2027-01-11,,%d,1\n", after, i, i, after
  }
}' >> in/announcements.csv
status=0
carry --day 2027-01-11 --opens 2027-01-12T09:30:00-05:00 2> reported || status=$?
test "$status" -eq 4
test "$(cat book/2027-01-11/notices/*.csv | grep -c ',cancelled,L03-.*too late')" -eq $((orders * 3 / 4))

# A rerun withdraws all but the repeats, which brings the orders back. The next withdraws those too.
withdraw() {
  awk -F, -v ids="$1" 'NR > 1 && $1 ~ ids { print $1 "," $2 + 1 ",withdrawn,,,,," }' \
    in/announcements.csv > withdrawals
  cat withdrawals >> in/announcements.csv
  status=0
  carry --day 2027-01-11 --opens 2027-01-12T09:30:00-05:00 2> reported || status=$?
  test "$status" -eq 4
}

withdraw '^(A|L0[3-9]|L1)'
test "$(cat book/2027-01-11/notices/*.csv | grep -c ',restored,')" -eq $((orders * 3 / 4))
withdraw '^L02'
test "$(cat book/2027-01-11/notices/*.csv | grep -c ',cancelled,A.*,2,withdrawn,')" -eq $((orders * 3 / 4))
