# Notes

## Rules that must always hold
1. A split or a dividend adjusts my order at most once, however often it's corrected, sent again or
   sent under another id with the same terms, and however often the night is run.
2. Rounding never has me pay more or sell for less than my exact adjusted limit, or trade more shares
   than I asked for. It never lets my stop trigger sooner than its exact stop would.
3. At my price, nobody who entered an order after me is ahead of me.
4. My order never changes or disappears overnight without a notice that tells my broker why.
5. After a correction, the book opens as if the announcement had been right from the start.
6. A night is saved whole or not at all, so the book and the notices always agree.
7. Once trading has resumed, no rerun or series of reruns changes the book that it resumed on.
8. If I entered my order before an ex-date, and the announcement came in time, my order meets it,
   unless it has expired by the opening or the night has already cancelled it. An announcement never
   changes an order that I entered on or after its ex-date.
9. After a book's first night, my order doesn't open once you've heard that it missed a split, or was
   adjusted for one that no longer stands. Sending a split again on the same terms never cancels it.
10. A cancellation never takes an order that was entered after it.
11. My stop order never reaches the opening book untriggered.
12. My order never opens after its expiry date, and never expires early.
13. No ordinary dividend reduces my do-not-reduce order, and my do-not-increase order never grows.
14. A new revision never loses in silence to one that an earlier run saved.

For a late split, rules 8 and 9 go by the midnight that begins its ex-date in the last night's offset.

## Other rules
**Orders and activity**
- Amounts have at most eight decimal places. Ids and symbols are ASCII with no spaces, and their case
  matters. A broker's code has only capitals, digits, `-` and `_`. Times are written in UTC.
- Orders with the same limit and time of entry line up as `orders.csv` listed them.
- A date begins at midnight in the offset of the `--opens` that named it. An ex-date on a day off goes
  by the night that spans it.
- Activity contradicts the book if it has a fill twice, a fill of an order that wasn't open that day,
  a new order with the id of one that was, a second trigger of one order, or a trigger of an order that
  wasn't waiting. Times are compared exactly, so the files need one clock and one precision.
- An order, a fill or a trigger that's reported a day late can go into a rerun of its own night, until
  trading resumes. After that it has to be restated with the new day's terms and time.
- All of a night's fills and triggers come before its announcements, even those timed on or after an
  ex-date.
- A cancellation takes all that the day's fills leave of an order, even if they're timed after it or
  leave nothing.
- A cancellation of an order that the night before cancelled or expired gets no notice. If a new order
  has that id, a cancellation is for the old one only if it's timed before the new one's entry.
- A triggered order loses its stop and gets no notice for that. It's then an ordinary order.
- A stop counts as waiting that day if the day opened with it or `orders.csv` has it, even if it was
  cancelled before its trigger. `triggers.csv` is read whenever it's there, even if it isn't needed.
- An order that comes in already expired is accepted, and expires. A fill or a trigger that's timed
  after its order's expiry date is taken as what happened, and the night removes what's left.

**Adjustments**
- Each announcement is rounded by itself, and those that tie go by id. A dividend that shares an
  ex-date with a split is an amount for each old share.
- Only an adjusted limit or stop is put on a price step. Any other is carried as the exchange
  accepted it. A stop is rounded away from the market even if that takes it past the limit.
- A dividend that's at least as large as a limit or a stop that it adjusts leaves no price, on either
  side. If the limit or the size fails as well as the stop, the notice gives that reason.
- Leftover shares are dropped from the order. No cash is paid for them.

**Announcements**
- An announcement's id is never reused. Once a night has saved an announcement, deleting its row does
  nothing: it has to be withdrawn. Any revision that has been saved may be sent again, even one that lost.
- Two ids have the same terms if they have an equal ratio, whatever their kinds, or the same kind and
  cash. That goes by their latest revisions, even if the symbol has no orders or an earlier night
  applied the other.
- A cash or special dividend that's put off after it was applied is reported once, and nothing is
  adjusted or reported on its new date. If it's then sent under a new id, that adjusts again, unless
  both ids give the new ex-date, which is refused.
- A late split that no night applied may be put off, and is then applied on its new date.
- A split that has gone cancels by the symbol and the ex-date that it had, even if no night applied it
  or the table kept its orders. A late split never cancels an order in that day's `orders.csv`.
- A late split's notice gives the kind of the revision that it names, even `withdrawn`, and the reason
  `the announcement came too late to follow`. The summary counts its orders as cancelled, but doesn't
  count it as applied.
- Withdrawing a repeat that no night applied isn't reported, so long as another id has its split.

**Reruns**
- From the opening time that a night last saved, a rerun is also refused if it would change the
  announcements that the night applied, or just the offset of `--opens`. One that would change the book
  is refused from its own `--opens` too. A night's first run is allowed at any time.
- Neither `--long-closure` nor `--now` is saved, so each rerun of a long closure needs the flag too.
- A rerun removes anything else that was put in the night's folder. On NFS, SMB or exFAT the folder is
  missing for a moment, or until the next run if that one is interrupted.
