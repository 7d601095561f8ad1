# Orders Carried Overnight

Carries a stock exchange's unfilled limit orders from one trading day to the next. Each night it
reads the day's orders, fills, cancellations, triggers and announcements, removes expired orders,
adjusts the rest for splits and dividends by the exchange's table, and writes the morning's books and
each broker's notices.

## Running it

    stet build
    cp -R example tmp/example && cd tmp/example

    ../main book friday --table table.json --first \
      --day 2027-01-08 --opens 2027-01-11T09:30:00-05:00

`book` is the folder that keeps the book, and `friday` has the day's files. `--first` starts a book,
so leave it out on later nights, whose `--day` is the date on which the last one opened. Give
`--opens` in the exchange's own offset, since its date decides which announcements are due. A
date more than seven days after `--day` is refused, unless you add `--long-closure`. The night goes
into `book/2027-01-08/`:

- `opening-book.csv` has the orders that can trade, in line.
- `stop-book.csv` has those that wait for a stop, with the lowest buy stop or highest sell stop first.
- `notices/BROKER.csv` is there for each broker who has something to be told.
- `night.saved` is what the next night starts from. Keep the folders of the last two nights.

The summary counts waiting orders as open. It ends with how many wait and how many expired, if any.

**To correct an announcement,** add a row with a higher revision, and run the night again before
trading resumes. That also works for a mistake in the table or in the day's other files. `--now`
stands in for the clock, so that this example works on any day. The night is still saved, so rehearse
on a copy of the book.

    echo 'BOLT-Q4,2,withdrawn,,,,,' >> friday/announcements.csv
    ../main book friday --table table.json --first \
      --day 2027-01-08 --opens 2027-01-11T09:30:00-05:00 --now 2027-01-11T07:00:00-05:00

The night's folder is replaced by a new edition. Running it again with nothing new changes nothing.
If the opening is delayed, run the night again with the new `--opens` before the old one passes.
A new revision that's lower than a saved one is refused, unless the file also has one that's higher
than all those saved for its id.

| Exit code | Meaning |
|-|-|
| 0 | The night is saved. |
| 1 | The input was refused, and no night was saved. |
| 2 | The command line is wrong. |
| 3 | A file couldn't be read or written. Mend that, and run the night again. |
| 4 | The night is saved, but an announcement came too late to follow, and needs a look. It may have cancelled orders. |

**If a run is interrupted,** run the night again. On a network disk it may say that the night was set
aside, as when the book has been copied meanwhile. Then look in the book's `.partial-tree-of-DATE`
for a hidden folder whose name ends in `-old`, and move it back to `DATE`.

## The files

The day's files have to be there and end in a newline, even if they have only a header. Only
`triggers.csv` may be left out, and only if no stop was waiting at any time that day. Times are
RFC 3339. After a book's first night, an order, a fill or a trigger from before `--day` is refused.
A cancellation may come late if its order is still open, or if the night before cancelled or
expired it. `cancellations.csv` and `triggers.csv` are refused if they have a `shares` column, as a
copy of the fills or the orders would.

| File | Columns |
|-|-|
| `orders.csv` | `order,broker,symbol,side,shares,limit,time`, where the side is `buy` or `sell` |
| `fills.csv` | `fill,order,shares,time` |
| `cancellations.csv` | `order,time` |
| `triggers.csv` | `order,time` |
| `announcements.csv` | `announcement,revision,kind,symbol,ex_date,cash,shares_after,shares_before` |

`orders.csv` may also have any of these instructions, which combine and last across nights. An empty
cell means none, and any other value is refused.

| Column | Value | What it does |
|-|-|-|
| `stop` | a price | The order waits, and can't be filled, until `triggers.csv` names it. It's then an ordinary order, in line by its original entry. |
| `expires` | a date, as `2027-01-11` | It's the order's last day. A night that opens later removes it, before any announcement. |
| `do_not_reduce` | `yes` or `no` | A `cash_dividend` doesn't adjust the order. |
| `do_not_increase` | `yes` or `no` | A `split` or a `stock_dividend` adjusts its prices, but leaves its size. |

A `cash_dividend` or a `special_dividend` gives `cash` for each share. A `split`, a `reverse_split`
or a `stock_dividend` gives the shares after and before, so a 5% stock dividend is `105,100`. The
kind `withdrawn` calls an announcement off. One can be sent any time before its ex-date, and waits. It
leaves alone an order that was entered on or after that date. If one split or dividend comes under
two ids, its night is refused until one of them is withdrawn.

[The table](example/table.json) says, for each kind and side, whether to `adjust`, `keep` or
`cancel` an order. It also has the price steps, and the `lot` that a changed size is rounded down to.
A waiting order takes the other side's treatment. Its stop is adjusted with its limit, and rounded
down for a seller and up for a buyer. Triggers come before the night's announcements. A mark never
overrides a `cancel`.

**A split that comes or changes too late** cancels orders. Here a `reverse_split` and a
`stock_dividend` are splits too. Each night compares the splits that go ex by `--day`, by the night
before's latest revisions and by its own. Those with the same symbol, ex-date and ratio are one,
whatever their ids. Each that has appeared or gone cancels its symbol's orders that were entered before
its ex-date, whatever the table or their marks say, and its ids are reported. That comes after the day's
activity and expiry, and before the night's own announcements.

The notice names the earliest since the order's entry, by ex-date and then by id. It gives that id's
latest revision and that revision's kind, even `withdrawn`, with the reason `the announcement came too
late to follow`. The summary counts the orders as cancelled, but not the announcement as applied. These
are only reported:

- a late cash or special dividend, or a correction or a withdrawal of one that a night applied
- a split that's sent again on the same terms under another id, even if the first is withdrawn that night
- anything on a book's first night, whose orders come already adjusted

**To put off a split that an earlier night applied,** withdraw it and send a new id. A night is refused
if it turns any applied announcement into a split that goes ex after `--day`.

A notice has a row for each change, and an order's last row says how it opens. Its status is
`adjusted` (with the `leftover` shares, such as `1/2`), `cancelled` (with a `reason`) or `expired`.
`old_stop` and `new_stop` are filled like the limits, for a waiting order. After a correction,
`restored` and `not_open` take back an earlier edition's notice, so a broker needs only the latest
edition.

## Limits

These mistakes pass unnoticed:

- A file that's cut exactly at the end of a line loses its later rows.
- An announcement with a mistyped symbol misses the orders that it was meant for.
- A withdrawal with a mistyped id leaves the announcement that it was meant for standing.
- A mistyped revision that's first heard along with its correction wins, if its number is higher.
- A wrong opening within seven days of `--day` is believed.
- Swapped `cancellations.csv` and `triggers.csv` are each taken for the other.
- One event under two ids whose ratios, dates or cash kinds differ adjusts orders twice.
- A misspelled column is ignored, so an order under `Stop` or `expiry` has no such instruction.

A split from before the book began cancels too, if it's first heard on a later night. It takes the
orders that were entered before its ex-date, even though they came already adjusted for it.

Only what has changed since the night before is acted on. If an earlier version of this program just
reported a late change to a split, check that symbol's orders by hand.

## What's proved, and what's tested

These are proved for every table, day and announcement.

**The day's activity**

- A night starts from the book that the day opened with, and so does a rerun. It carries just the
  orders that weren't used up or cancelled, each with its shares less its fills.
- An order keeps its expiry date and its marks. It expires just if the night opens after that date,
  and then meets no announcement and doesn't open.
- A stop order waits until a trigger names it, and no longer. No fill is taken from it before then.
  Only waiting orders are picked for the stop book, and none of them for the opening book.
- No order, fill or trigger is taken from before the day that closed, except on a first night. No row
  of activity is taken from the date on which trading resumes, or later.
- No fill, trigger or cancellation takes an order that was entered after it.
- A day's file is only believed if it ends in a newline. If `triggers.csv` is found to be missing on a
  day when a stop was waiting, no night is worked out.

**Announcements**

- A night applies just the announcements that go ex after the close and by the opening, unless an
  earlier night applied them. Each is at the highest revision heard, and they go by ex-date, with cash
  first.
- A night never applies a split or a dividend while another id has the same symbol, ex-date and terms.
- A revision that's new to the book never loses to one that an earlier run saved.
- An announcement is listed as too late if it's new or has new terms, and its ex-date has passed. So is
  each id of a split that has appeared or gone.
- After a book's first night, each past split that has appeared or gone since the night before cancels
  its symbol's orders from before its ex-date, unless they've expired. Nothing else happens to them that
  night. If there are several, the earliest is named, by its id's latest revision.
- So an order opens only if the past splits since its entry are the ones that the night before knew. If
  they are, under whatever ids, it isn't cancelled as too late.
- A night that hears of a split that's still to go ex, and isn't refused, applies it or leaves it waiting.
- Every other order that hasn't expired meets each of the night's announcements for its symbol that
  goes ex after the date of its entry, until one cancels it. It's adjusted, kept or cancelled as the
  table and its marks say, by the other side's cell if it's waiting. No announcement changes it twice,
  and no other announcement changes it at all.
- No ordinary dividend changes a do-not-reduce order, unless the table cancels it, or it's a late
  correction of a split. A do-not-increase order never opens with more shares than it closed with.

**Prices, sizes and places in line**

- An adjusted limit is the nearest allowed price that's no worse for its owner than the exact one.
  An adjusted stop is the nearest that triggers no sooner than the exact one. A changed size is
  rounded down to whole lots, and with its leftover adds up to the exact size.
- Several announcements in a night never add up to a worse limit, a larger size or a stop that
  triggers sooner than the exact ones.
- An order is cancelled overnight only by a late split as above, by the table, or because adjusting it
  would leave no allowed limit or stop, less than a lot, or a number too large to record. A late split
  goes by the time of entry, so it can cancel an order that was already adjusted for it.
- Adjusting an order keeps its time of entry. Lining up loses no order, and puts none ahead of a
  better limit, or of an older order at the same limit. The same goes for the stop book, by stops.

**Notices, reruns and refusals**

- Every altered order gets a notice of the terms that it opens with, or that it was cancelled or
  expired. A notice that it was cancelled has the old terms, the announcement and the reason.
- A rerun replaces or takes back each notice of the last edition. `restored` is said only of an order
  that opens as it closed, and `not_open` only of one that its broker didn't have at the close.
- Once a saved night's opening time has come, no series of reruns changes its book or that time. The
  clock is read just before the save, so a save that starts in time may finish a moment late. `--now`
  is believed in place of the clock.
- A run takes a lock before it reads the day's files or the book, and the night that it goes on to
  save is the one worked out from them.
- Once its files and the book have been read, a night is refused only for dates out of turn, a distant
  opening, a row from another day, activity that contradicts the book, an edited revision, a new one
  that's too low, an applied announcement that becomes a later split, one split or dividend under two
  ids, a late rerun or missing triggers.
- Without `--long-closure`, no night opens, applies an announcement or expires an order more than seven
  days ahead.
- A cancellation may be timed on any day since its order's entry, if the order was open on the day that
  closed, or the night before cancelled or expired it. If the order had gone in any other way, as by a
  fill on an earlier day, the night is refused.

Those proofs are about values in memory, and runs that don't crash. These are only tested:

- reading the command line and the files, refusing one file under another's name, writing the books,
  writing each notice to its broker's file in the right order, the summary and the exit codes
- finding the night before and the last edition, reading back what they saved (also from before
  orders had instructions), and taking the time from the clock or `--now`
- that the lock is the book's and is kept until the night is saved, and clearing up after an
  interrupted save
- looking up a cell of the table, and working out an opening's date and midnight from its offset
- that the written books are the lined-up ones, and the order of entries or announcements that tie
- edition numbers, the reason given for an order that can't be adjusted, remembering which revisions
  were saved, and reporting the late withdrawal or postponement of a repeat or a cash dividend
- that over many nights, an order that opens has met each split that stands since its entry, and no other

Generated days have all five kinds of announcement, in time and late, repeats under other ids, orders
from days off, reused order ids, late cancellations, stops, expiry dates and marks, and reruns with
changed announcements, tables, orders, fills, triggers and cancellations. Each edition's books and every
cell of its notices are compared with a plain model's. Each of the day's files is cut at every byte.
Saving is tried against kills, power cuts and failing disks, including disks that can't swap two
folders, and against a second run at the same time with corrected files.

Checked on every run: a saved night's checksum, that the table's price steps fit together, and that
the book still has the id of a split that has gone.

A night that adjusts a million orders took about 3 seconds and 1.5 GB, and its correction 4 seconds
and 1.9 GB.
