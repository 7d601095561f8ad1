# Notes

## Rules that must always hold
1. A split or a dividend adjusts my order at most once, however often it's corrected, sent again or
   sent under another id with the same terms, and however often the night is run.
2. Rounding never has me pay more or sell for less than my exact adjusted limit, or trade more shares
   than I asked for. It never lets my stop trigger sooner than its exact stop would.
3. At my price, nobody who entered an order after me is ahead of me.
4. My order never changes or disappears overnight without a notice that tells my broker why.
5. After a correction, the book opens as if the announcement had been right from the start.
6. A night is saved whole or not at all, so the book and the notices always agree.
7. Once trading has resumed, no rerun or series of reruns changes the book that it resumed on.
8. If I entered my order before an ex-date, and the announcement came in time, my order meets it,
   unless it has expired by the opening or the night has already cancelled it. An announcement never
   changes an order that I entered on or after its ex-date.
9. After a book's first night, my order doesn't open once you've heard that it missed a split, or was
   adjusted for one that no longer stands. Sending a split again on the same terms never cancels it.
10. A cancellation never takes an order that was entered after it.
11. My stop order never reaches the opening book untriggered.
12. My order never opens after its expiry date, and never expires early.
13. No ordinary dividend reduces my do-not-reduce order, and my do-not-increase order never grows.
14. A new revision never loses in silence to one that an earlier run saved.

For a late split, rules 8 and 9 go by the midnight that begins its ex-date in the last night's offset.

## Other rules
- Each announcement is rounded by itself. A night's go by ex-date, then cash first, then by id. So
  a dividend that shares an ex-date with a split is an amount for each old share.
- An ex-date on a day off is applied on the night that spans it. It begins at midnight in the offset
  of that night's `--opens`, and an order from then on meets only the announcements that go ex later.
  All of a night's fills come off before its announcements, even those timed on or after an ex-date.
- An order that's left with no price or less than a lot is cancelled, as is one too large to record.
  That includes a seller whose limit the table adjusts by a dividend that's at least as large.
- Leftover shares are dropped from the order and reported to the broker. No cash is paid for them.
- Every order has a limit, and may have any mix of a stop, an expiry date and the two marks. They last
  across nights. Columns that the program doesn't know are ignored, but for `shares` in
  `cancellations.csv` or `triggers.csv`.
- Only an adjusted limit or stop is put on a price step. Any other is carried as the exchange
  accepted it.
- A waiting order takes the table's treatment for the other side. Its limit is still rounded for its
  own side, and its stop the other way, even past the limit. It's cancelled if its stop is left with
  no price, as a buyer's is by a dividend that's at least as large. If its limit or size fails too,
  the notice gives that reason.
- A triggered order loses its stop and gets no notice for that. It meets all of that night's
  announcements as an ordinary order, even if its trigger is timed on or after an ex-date.
- A stop counts as waiting that day if the day opened with it or `orders.csv` has it, even if it was
  cancelled before its trigger. `triggers.csv` is read whenever it's there, even if it isn't needed.
- A mark never overrides the table's `cancel`. `do_not_reduce` keeps the stop as well as the limit.
- An order expires on the first night whose `--opens` has a later date, in its own offset, and meets
  none of that night's announcements. One that comes in already expired is accepted, and expires.
- A fill or a trigger that's timed after its order's expiry date is taken as what happened, and the
  night removes what's left of the order.
- Orders with the same limit and time of entry line up as `orders.csv` listed them.
- A cancellation takes all that the day's fills leave of an order, even if they're timed after it or
  leave nothing.
- A cancellation of an order that the night before cancelled or expired is passed over, with no
  notice. If a new order has that id, a cancellation is for the old one only if it's timed before the
  new one's entry.
- A night is refused for an overfill, a fill listed twice, a fill or any other cancellation of an
  order that wasn't open that day, or a new order with the id of one that was. It's also refused for
  a fill or a cancellation that's timed before its order's entry, so the files need one clock and one
  precision.
- A night is refused for a second trigger of one order, a trigger of an order that wasn't waiting that
  day or yet entered, or a fill of a stop order that wasn't triggered by the fill's time.
- An order, a fill or a trigger has to be timed on or after the day that closed, and after every row
  of earlier nights. A cancellation may be from any earlier day. All four have to be from before the
  date on which trading resumes. A date begins at midnight in the offset of the `--opens` that named
  it. A first night's orders may be of any age, and are taken to be adjusted already for earlier
  ex-dates.
- An order, a fill or a trigger that's reported a day late can go into a rerun of its own night, until
  trading resumes. After that it has to be restated with the new day's terms and time.
- An announcement or a correction that comes after its ex-date has opened is reported, and adjusts no
  order. A cash or special dividend that's put off after it was applied is reported once, and nothing
  is adjusted or reported on its new date. A late split that no night applied may be put off, and is
  then applied on its new date.
- A late split cancels orders only on the night when it appears or goes. One that has gone goes by the
  symbol and the ex-date that it had, even if no night applied it or the table kept its orders.
- Withdrawing a repeat that no night applied isn't reported, so long as another id has its split.
- A late split's ex-date begins at midnight in the offset of the last night's `--opens`, even if the
  clocks have changed since an older ex-date. So it never cancels an order in that day's `orders.csv`.
- An announcement's id is never reused, and a revision is never edited. Once a night has saved an
  announcement, deleting its row does nothing: it has to be withdrawn. Any revision that has been saved
  may be sent again, even one that lost.
- A night is refused if an announcement that it would apply has the same symbol and ex-date as
  another, and either an equal ratio, whatever their kinds, or the same kind and cash. That goes by
  their latest revisions, even if the symbol has no orders or an earlier night applied the other.
- So if a cash dividend is put off after it was applied, and then sent under a new id, the night is
  refused only if both ids now give the new ex-date. Otherwise the new id adjusts again.
- From the opening time that a night last saved, a rerun is refused if it would change the book, the
  announcements that the night applied, or `--opens`, even just its offset. One that would change the
  book is also refused from its own `--opens`. A night's first run is allowed at any time.
- `--long-closure` isn't saved, so each rerun of such a night needs it too.
- `--now` is believed, so it can change a book on which trading has resumed. Its use isn't recorded.
- A rerun replaces the night's whole folder, along with anything else that was put there. On NFS, SMB
  or exFAT the folder is missing for a moment, or until the next run if that one is interrupted.
- Amounts have at most eight decimal places. Ids and symbols are ASCII with no spaces, and their case
  matters. A broker's code has only capitals, digits, `-` and `_`. Times are written in UTC.
