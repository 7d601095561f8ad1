// What companies announce.
import time
import ./orders { Code, Price, Shares }

pub type Kind = cash_dividend | special_dividend | stock_dividend | split | reverse_split

// Someone who held `before` shares will hold `after`.
pub data Ratio { after: Shares, before: Shares }

// A payment for each share, or a change in the number of shares.
pub type Effect = cash(Price) | shares(Ratio)

// That's true of a split and a stock dividend, and of no other kind.
pub fn Effect.adds_shares(self) -> Bool { self is :shares(ratio) and ratio.after > ratio.before }

// `ex_date` is the first day on which the shares trade on the new terms.
pub data Action { symbol: Code, ex_date: time.Date, kind: Kind, effect: Effect }

// A reverse split and a stock dividend count too.
pub fn Action.is_split(self) -> Bool { @kind is not :cash_dividend | :special_dividend }

// One revision of an announcement. With no action, it withdraws the earlier ones.
pub data Announcement { revision: Int, action: Action? }
