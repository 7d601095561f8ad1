# Notes

## Open questions
- **What if an announcement or a correction comes after its ex-date has opened?** The spec covers
  only corrections that come before. Such a one is reported and changes no order, since a second
  adjustment would break rule 1, and the day's fills were made on the old terms.
- **Is a leftover fraction owed to anyone?** An order isn't a holding, so the fraction is dropped
  from the order and reported to the broker. No cash is paid for it.
- **Which comes first when a dividend and a split share an ex-date?** The dividend, which is taken
  to be an amount for each old share.
- **Are there stop orders, expiry dates or "do not reduce" marks?** The spec names none. Every order
  is a limit order that stays open until it's filled or cancelled.

## Rules that must always hold
1. An announcement adjusts my order at most once, however often it's sent or corrected, and however
   often the night is run.
2. Rounding never has me pay more, or sell for less, than my exact adjusted limit.
3. Rounding never has me buy or sell more shares than I asked for.
4. At my price, nobody who entered an order after me is ahead of me.
5. My order never changes or disappears overnight without a notice to my broker.
6. After a correction, the book opens as if the announcement had been right from the start.
7. A night is saved whole or not at all, so the book and the notices always agree.
