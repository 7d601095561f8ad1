# Reviews

## 2027-01-09, at bd7d8c0 (late splits)

**No bug was found.** These were tried on the built program:

- The 23 given cases, and 1,500 random books of seven nights against a model written for this review.
  That's 20,860 editions, with 7,612 cancellations by late splits, mixed with corrections, repeats,
  stops, marks, expiry, lots and three offsets. Books, notices' terms, counts and exit codes agreed.
- The edges of midnight, the opening time and a change of the clocks, and extreme dates and amounts.
- Odd CSV and JSON: a byte-order mark, CR LF, quotes, repeated headers and columns, a cut inside
  quotes, and codes such as `NULL` and `CON`.
- The same files twice, the opening book as input, links, a pipe, a book inside a book, and a cut
  `night.saved`. 100 corrections were each sent a kill, which stopped 32, and then run three times at
  once. The book and the notices always agreed.
- 3,000,000 orders in one symbol, from 5,000 brokers. Adjusting them, restoring them and cancelling
  them by 50 late stock dividends each took under 12 seconds, and at most 6 GB.

### For the owner to decide

Each of these follows a ticket, README.md or NOTES.md, but could hurt someone. The worst come first.
Unless it says otherwise, the order is a buy of 100 ACME at 50.00 from Friday 8 January, and S1 is a
2-for-1 split that goes ex on Monday 11.

1. **A split that's called off or put off too late leaves a seller at half price.** S1 is applied to a
   sell, and withdrawn on Monday night. The sell stays as 200 at 25.00, though the shares never split.
   The night exits with 4, and no broker is told. Should such orders be cancelled too?
2. **The new date of a split that was put off too late passes in silence.** S1 is applied, and on
   Monday night moved to Wednesday. A buy that was entered on Monday at 50.00 opens on Wednesday at
   50.00, and that night exits with 0. If S1 is withdrawn and sent under a new id instead, Friday's
   order is split twice, to 400 at 12.50.
3. **A corrected symbol leaves orders on their old terms** (the second open question). S1 is applied as
   ACMF, and corrected to ACME on Monday night. The buy opens at 50.00, with exit code 4 and no notice.
   Withdrawing S1 and sending a new id on one night cancels it. But if the new id comes a night before
   the withdrawal, neither night does.
4. **A late split spares an order from its ex-date, even one at the old price** (the first open
   question). S1 is first heard on Monday night. Friday's buy is cancelled, but one that was entered on
   Monday at 50.00 opens at 50.00, with no notice. The ticket says to cancel the symbol's open orders,
   and an earlier one says never to change this one.
5. **Withdrawing the wrong one of two ids cancels orders that were rightly adjusted.** S1 is applied,
   and its repeat S2 is reported on Monday night. A rerun that withdraws S1 cancels the order, by then
   200 at 25.00, because S2 "came too late to follow". An order that came adjusted for a split from
   before the book began is cancelled too, when a later revision just restates `2,1` as `4,2`.
6. **A late dividend leaves the buyer at the old price, however large it is.** After a late special
   dividend of 20.00, the buy opens at 50.00, with exit code 4 and no notice.
7. **The wrong file under the right name can remove orders.** With a copy of `fills.csv` as
   `cancellations.csv`, an order with 10 shares filled is gone, with exit code 0 and no notice. The
   extra columns are ignored, as NOTES.md says, but README.md's limits don't give this case.
8. **A harmless late cancellation can stop the whole night.** The order is filled at 15:58, and
   cancelled at 15:59. That row is accepted in Friday's file, but gets the night refused in Monday's. So
   does a cancellation of an order that a late split took two nights before.
9. **The limits that were already settled still hold.** A mistyped symbol or withdrawal, a file cut at
   the end of a line, and a column named `Stop` all exit with 0, and the last puts a stop order in the
   opening book. `--now` still changes a book on which trading has resumed.

## 2027-01-09, at 218fa94 (what the last review left out)

**No bug was found.** These were tried on the built program:

- Books that four earlier versions of the program began, handed over between nights or between
  editions. In 800 random books, all 2,915 editions from the handover on matched a book that only
  today's program had kept. A rerun after the opening accepted each old night as unchanged.
- A correction that was killed, or given a disk error, at each of its file calls in turn, with and
  without a disk that can swap two folders. After a kill, the book was also copied or opened to a group.
  None of the 4,560 runs left a mixed night, and a rerun or README.md's recipe mended each one.
- A correction that waited for the lock until the real clock had passed the opening. It was refused.
- About 90 spellings of prices, sizes, dates, times and rows, such as `1,000`, `1.000`, `5e1`, a leap
  second and bare CRs. None was misread, apart from a misspelled column, which is a known limit.
- Options in other orders, relative paths, the input as the book, stray names in the book, a link in a
  night's folder, changed permissions, and full or closed output.
- A million orders that tie on price and time, which kept their listed order. A million announcements,
  a million cancellations of one order, and 30,000 brokers each took under 3 seconds. 100,000 late
  announcements were all named, and a book ran for 750 nights with its old folders deleted.

### For the owner to decide

These are in addition to the nine above, and use the same order and split. The worst come first.

1. **A correction with too low a revision is ignored in silence.** S1 is sent as revision 11 instead of
   1, with the ratio `20,1`. A rerun with revision 2 and `2,1` exits with 0, and a sell opens as 2,000
   at 2.50. Only the unchanged edition number shows it. Should a new revision that loses be reported?
2. **Two ids that nearly agree are both applied.** S1 is "corrected" by sending S2 with `3,1` for the
   same date, and a sell opens as 600 at 8.34. With `2,1` and Sunday's date, it opens as 400 at 12.50.
   One dividend of 5.00, sent as both a cash and a special dividend, takes the buy to 40.00. Each exits
   with 0, as the ticket allows. README.md's limits give only a split that's resent under a new date.
3. **Any later date is believed as `--opens`.** With `2027-11-01` for `2027-01-11`, Friday's night
   applies February's split, expires an order that's good until 20 January, and exits with 0. By Monday
   night, both the corrected rerun and Monday's own night are refused. Only a false `--now` gets past
   that. Should a gap of more than a few days need confirming?
4. **A late split that was reported before the last ticket never cancels.** The old program reports S1
   on Monday night. Today's runs Tuesday's night with the same row, and the buy opens at 50.00 with exit
   code 0. The ticket says "from now on", so a book that's in use needs one look for such orders.
5. **Only the account that owns a night's folder can correct it.** If the folder belongs to another
   account, such as a scheduler's, even root's rerun exits with 3: "it belongs to another user". The
   wrong edition stands until that's mended, and README.md doesn't mention it.
6. **A saved night can exit with 101,** which isn't in README.md's table. That happens when the summary
   can't be written, as to a log on a full disk. Running the night again does no harm.
