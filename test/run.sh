#!/bin/sh
# Runs README.md's example through the built program, $PROGRAM, in an empty folder.
set -eu

cp -R "$(dirname "$0")/../example/." .

friday() {
  "$PROGRAM" book friday --table table.json --first \
    --day 2027-01-08 --opens 2027-01-11T09:30:00-05:00 "$@"
}

friday > printed
diff - printed <<END
Opening on 2027-01-11, edition 1: 2 announcements applied, 4 orders open, 4 adjusted, 0 cancelled
END
diff - book/2027-01-08/opening-book.csv <<END
symbol,side,limit,shares,order,broker,entered
ACME,buy,20.00,250,101,ALFA,2027-01-08T14:31:00Z
ACME,buy,20.00,187,102,BRAVO,2027-01-08T15:15:00Z
ACME,sell,20.80,300,103,ALFA,2027-01-08T16:00:00Z
BOLT,buy,18.27,300,104,BRAVO,2027-01-08T16:20:00Z
END
diff - book/2027-01-08/notices/BRAVO.csv <<END
opens,edition,order,symbol,side,status,announcement,revision,kind,old_shares,old_limit,new_shares,new_limit,leftover,reason,old_stop,new_stop
2027-01-11,1,102,ACME,buy,adjusted,ACME-SPLIT,1,split,75,50.01,187,20.00,1/2,,,
2027-01-11,1,104,BOLT,buy,adjusted,BOLT-Q4,1,cash_dividend,300,18.40,300,18.27,0,,,
END

echo 'BOLT-Q4,2,withdrawn,,,,,' >> friday/announcements.csv
friday --now 2027-01-11T07:00:00-05:00 > printed
diff - printed <<END
Opening on 2027-01-11, edition 2: 1 announcement applied, 4 orders open, 3 adjusted, 0 cancelled
END
tail -n +2 book/2027-01-08/notices/BRAVO.csv > rows
diff - rows <<END
2027-01-11,2,102,ACME,buy,adjusted,ACME-SPLIT,1,split,75,50.01,187,20.00,1/2,,,
2027-01-11,2,104,BOLT,buy,restored,,,,,,300,18.40,,,,
END

# A correction after the opening is refused, and leaves the night as it was.
cp -R book published
echo 'ACME-SPLIT,2,withdrawn,,,,,' >> friday/announcements.csv
code=0
friday --now 2027-01-11T09:30:00-05:00 2> err || code=$?
test "$code" = 1
grep -q 'trading resumed' err
diff -r published book
