// What companies announce.
import time
import ./orders { Code, Price, Shares }

pub type Kind = cash_dividend | special_dividend | stock_dividend | split | reverse_split

// Someone who held `before` shares will hold `after`.
pub data Ratio { after: Shares, before: Shares }

// A payment for each share, or a change in the number of shares.
pub type Effect = cash(Price) | shares(Ratio)

// `ex_date` is the first day on which the shares trade on the new terms.
pub data Action { symbol: Code, ex_date: time.Date, kind: Kind, effect: Effect }

// One revision of an announcement. With no action, it withdraws the earlier ones.
pub data Announcement { revision: Int, action: Action? }
