# Orders Carried Overnight

Some orders on a stock exchange stay open for months, during which a company may split its shares or
pay a dividend. The exchange runs this command each night to carry its unfilled limit orders to the
next trading day. It reads the day's activity and the companies' announcements, and adjusts the orders
by the exchange's own table. It then writes the morning's book, and a notice to each broker whose
orders have changed.

## An example

These commands build the program, and run a Friday's night on a copy of [the example](example).

    stet build
    cp -R example tmp/example && cd tmp/example
    ../main book friday --table table.json --first \
      --day 2027-01-08 --opens 2027-01-11T09:30:00-05:00

It prints this summary:

    Opening on 2027-01-11, edition 1: 2 announcements applied, 4 orders open, 4 adjusted, 0 cancelled

These are three of the orders in `friday/orders.csv`:

    order,broker,symbol,side,shares,limit,time
    101,ALFA,ACME,buy,100,50.00,2027-01-08T09:31:00-05:00
    102,BRAVO,ACME,buy,75,50.01,2027-01-08T10:15:00-05:00
    104,BRAVO,BOLT,buy,300,18.40,2027-01-08T11:20:00-05:00

`friday/announcements.csv` has a 5-for-2 split and a dividend. Both *go ex* on Monday, which means
that Monday is the first day on which the shares trade on the new terms.

    announcement,revision,kind,symbol,ex_date,cash,shares_after,shares_before
    ACME-SPLIT,1,split,ACME,2027-01-11,,5,2
    BOLT-Q4,1,cash_dividend,BOLT,2027-01-11,0.125,,

The morning's book is `book/2027-01-08/opening-book.csv`. Orders 101 and 102 have landed on the same
price, so the older one is ahead.

    symbol,side,limit,shares,order,broker,entered
    ACME,buy,20.00,250,101,ALFA,2027-01-08T14:31:00Z
    ACME,buy,20.00,187,102,BRAVO,2027-01-08T15:15:00Z
    ACME,sell,20.80,300,103,ALFA,2027-01-08T16:00:00Z
    BOLT,buy,18.27,300,104,BRAVO,2027-01-08T16:20:00Z

`book/2027-01-08/notices/BRAVO.csv` tells that broker of its two orders, and of half a share left over.

    opens,edition,order,symbol,side,status,announcement,revision,kind,old_shares,old_limit,new_shares,new_limit,leftover,reason,old_stop,new_stop
    2027-01-11,1,102,ACME,buy,adjusted,ACME-SPLIT,1,split,75,50.01,187,20.00,1/2,,,
    2027-01-11,1,104,BOLT,buy,adjusted,BOLT-Q4,1,cash_dividend,300,18.40,300,18.27,0,,,

To correct an announcement, add a row with a higher revision, and run the night again before trading
resumes. This withdraws the dividend. `--now` stands in for the clock, so that it works on any day.

    echo 'BOLT-Q4,2,withdrawn,,,,,' >> friday/announcements.csv
    ../main book friday --table table.json --first \
      --day 2027-01-08 --opens 2027-01-11T09:30:00-05:00 --now 2027-01-11T07:00:00-05:00

The night's folder is replaced by a second edition. It prints a new summary, and BRAVO's last row now
says that order 104 opens as it closed.

    Opening on 2027-01-11, edition 2: 1 announcement applied, 4 orders open, 3 adjusted, 0 cancelled

    2027-01-11,2,104,BOLT,buy,restored,,,,,,300,18.40,,,,

## Running it each night

The first argument is the folder that keeps the book, and the second has the day's files. `--first`
starts a book, so leave it out on later nights, whose `--day` is the date on which the last one
opened. Give `--opens` in the exchange's own offset from UTC, since its date decides which
announcements are due. The summary counts stop orders that are still waiting as open, and ends with
how many are waiting and how many expired, if any.

Each night gets a folder in the book, which is named by its `--day`.

- `opening-book.csv` has the orders that can trade, in line.
- `stop-book.csv` has those that wait for a stop, with the lowest buy stop or highest sell stop first.
- `notices/BROKER.csv` is there for each broker who has something to be told.
- `night.saved` is what the next night starts from. Keep the folders of the last two nights.

A notice has a row for each change, and an order's last row says how it opens. Its status is
`adjusted` (with the `leftover` shares), `cancelled` (with a `reason`) or `expired`. The stops are
filled in for a waiting order. After a correction, the status may also be `restored` or `not_open`.

A rerun also mends a mistake in the table or in the day's other files, and with nothing new it changes
nothing. If the opening is delayed, rerun with the new `--opens` before the old one passes. A night is
saved even with `--now`, so rehearse on a copy of the book.

| Exit code | Meaning |
|-|-|
| 0 | The night is saved. |
| 1 | The input was refused, and no night was saved. |
| 2 | The command line is wrong. |
| 3 | A file couldn't be read or written. Mend that, and run the night again. |
| 4 | The night is saved, but an announcement came too late to follow, and needs a look. It may have cancelled orders. |

If a run is interrupted, run the night again. On a network disk it may say that the night was set
aside, as when the book has been copied meanwhile. Then look in the book's `.partial-tree-of-DATE`
for a hidden folder whose name ends in `-old`, and move it back to `DATE`.

## The input

Each of the day's files has to be there, even if it has only a header, though `triggers.csv` may be
left out on a day when no stop was waiting. Times are in RFC 3339. `cancellations.csv` and
`triggers.csv` are refused if they have a `shares` column, as a copy of the fills or the orders would.

| File | Columns |
|-|-|
| `orders.csv` | `order,broker,symbol,side,shares,limit,time`, where the side is `buy` or `sell` |
| `fills.csv` | `fill,order,shares,time` |
| `cancellations.csv` | `order,time` |
| `triggers.csv` | `order,time` |
| `announcements.csv` | `announcement,revision,kind,symbol,ex_date,cash,shares_after,shares_before` |

`orders.csv` may also have four columns of instructions, in any mix. `stop` is a price, and `expires`
is the order's last date, such as `2027-01-11`. The two *marks*, `do_not_reduce` and `do_not_increase`,
are `yes` or `no`. An empty cell means no instruction, and any other value is refused.

A `cash_dividend` or a `special_dividend` gives `cash` for each share. A `split`, a `reverse_split` or
a `stock_dividend` gives the shares after and before, so a 5% stock dividend is `105,100`. The kind
`withdrawn` calls an announcement off. An announcement can be sent any time before its ex-date. To put
off a split that an earlier night applied, withdraw it and send a new id.

[The table](example/table.json) says, for each kind and side, whether to `adjust`, `keep` or `cancel`
an order. It also has the price steps, and the number of shares in a `lot`.

## The rules that are proved

The compiler proves the rules in this section for every table, day and announcement. The proofs are
about values in memory, and runs that don't crash. Those about a whole night are in
[src/claims](src/claims), by subject.

**The day's activity**

- A night starts from the book that the day opened with, and so does a rerun. It carries just the
  orders that weren't used up or cancelled, each with its shares less its fills.
- No fill, trigger or cancellation takes an order that was entered after it.
- A stop order waits until a trigger names it, and can't be filled before then. Only waiting orders
  are picked for the stop book, and none of them for the opening book.
- An order keeps its expiry date and its marks. It expires just if the night opens after that date,
  and then meets no announcement.

**Adjusting orders**

- A night applies just the announcements that go ex after the close and by the opening, unless an
  earlier night applied them. It takes the highest revision of each, and goes by ex-date, cash first.
- Unless it has expired or a late split cancels it, an order meets each of those for its symbol that
  goes ex after the date of its entry, until one cancels it. None changes it twice.
- The table says whether the order is adjusted, kept or cancelled, and a waiting order takes the other
  side's cell. The marks only limit an adjustment. With `do_not_reduce`, a `cash_dividend` doesn't
  adjust the order. With `do_not_increase`, an announcement that adds shares leaves its size alone.
- An adjusted limit is the nearest allowed price that's no worse for its owner than the exact one. An
  adjusted stop is the nearest that triggers no sooner. A changed size is rounded down to whole lots,
  and with its leftover adds up to the exact size. Several roundings in a night never add up to a worse
  limit, a larger size or a stop that triggers sooner.
- An adjustment cancels an order only if it would leave no allowed limit or stop, less than a lot, or
  a number too large to record.
- An order keeps its time of entry. Lining up loses no order, and puts none ahead of a better limit,
  or of an older order at the same limit. The same goes for the stop book, by stops.

**Late news** (here a `reverse_split` and a `stock_dividend` are splits too)

- An announcement is reported as too late if it's new or has new terms, and its ex-date has passed.
- After a book's first night, each night compares the splits that go ex by `--day` with those that the
  night before knew. Two with the same symbol, ex-date and ratio are one, whatever their ids. A split
  that has appeared or gone is *late*, and its ids are reported.
- A late split cancels its symbol's orders from before its ex-date, whatever the table or their marks
  say, unless they've expired. Nothing else happens to them that night. If there are several, the
  notice names the earliest, by ex-date and then by id, and gives that id's latest revision.
- No other late news changes an order, so a late dividend or a split that's only sent again cancels
  nothing.

**Notices and reruns**

- Every altered order gets a notice of the terms that it opens with, or that it was cancelled or
  expired. A notice that it was cancelled has the old terms, the announcement and the reason.
- A rerun replaces or takes back each notice of the last edition, so a broker needs only the latest.
  It says `restored` only of an order that opens as it closed, and `not_open` only of one that its
  broker didn't have at the close.
- Once a saved night's opening time has come, no series of reruns changes its book or that time.
- A run takes a lock before it reads the day's files or the book, and the night that it goes on to
  save is the one worked out from them.

**Refusals**

No night is worked out from a day's file that doesn't end in a newline, or if `triggers.csv` is found
to be missing on a day when a stop was waiting. Once the files and the book have been read, and apart
from a rerun that comes too late, a night is refused for each of these reasons and for no other.

- Its dates are out of turn, or it opens more than seven days after `--day` without `--long-closure`.
- A row of activity is from the date on which trading resumes, or later.
- After a book's first night, an order, a fill or a trigger is from before `--day`, or is no later
  than a row that an earlier night read.
- The activity contradicts the book, as an overfill does. A cancellation may come any number of days
  late, if its order was open that day, or the night before cancelled or expired it.
- A revision differs from another with the same id and number.
- A new revision is lower than a saved one, and the file has none for its id above all the saved ones.
- An announcement that an earlier night applied has become a split that goes ex after `--day`.
- The night would apply a split or a dividend that another id has too, with the same symbol, ex-date
  and terms. Withdraw one of them.

## What is only tested

- Tests cover reading the command line and the files, refusing one file under another's name, the
  summary, the exit codes, and the edition numbers.
- They cover writing the lined-up books and each broker's notices, the order of rows that tie, and the
  reason given for an order that can't be adjusted.
- They cover finding the night before and the last edition, reading what they saved (also from before
  orders had instructions), and remembering which revisions were heard.
- They cover looking up a cell of the table, taking the time from the clock or `--now`, and working
  out an opening's date and midnight from its offset.
- They check that a late withdrawal or postponement of an applied announcement is reported, and that
  over many nights an order that opens has met each split that stands since its entry, and no other.
- They check that the lock is the book's and lasts until the save, and that a night is saved whole or
  not at all. Saving is tried against kills, power cuts, failing disks, disks that can't swap two
  folders, and a second run at the same time.

Generated days mix every kind of order, announcement and correction, and each edition's books and
notices are compared with a plain model's. Each of the day's files is also cut at every byte.

Three things are checked on every run: a saved night's checksum, that the table's price steps fit
together, and that the book still has the id of a split that has gone.

## Limits

These mistakes pass unnoticed.

- A file that's cut exactly at the end of a line loses its later rows.
- An announcement with a mistyped symbol misses the orders that it was meant for.
- A withdrawal with a mistyped id leaves the announcement that it was meant for standing.
- A mistyped revision that's first heard along with its correction wins, if its number is higher.
- A wrong opening within seven days of `--day` is believed.
- Swapped `cancellations.csv` and `triggers.csv` are each taken for the other.
- One event under two ids whose ratios, dates or cash kinds differ adjusts orders twice.
- A misspelled column is ignored, so an order under `Stop` or `expiry` has no such instruction.

Late splits have three limits.

- A late split's ex-date begins at midnight in the last night's offset. If the clocks have changed
  since, an order from within an hour of that midnight may be wrongly kept or cancelled.
- A first night's orders are taken to be adjusted already. But if a later night is the first to hear
  of a split from before the book began, it still cancels those that were entered before the ex-date.
- Only what has changed since the night before is acted on. If an earlier version of this program just
  reported a late change to a split, check that symbol's orders by hand.

Running it has these limits.

- Only the account that owns a night's folder can run that night again. Any other exits with 3.
- A saved night exits with 101 if its summary can't be written. Running it again does no harm.
- The clock is read just before the save, so a rerun that starts saving in time may finish a moment
  after the opening. `--now` is believed, so it can change a book on which trading has resumed.
- A night that adjusts a million orders takes a few seconds and 1.5 GB, and its correction 1.9 GB.
