// An order, and the values that it's made of.
import time

// Eight places, since dividends are often declared in small fractions of a cent.
pub type Money = Decimal(8)
pub type Price = Money where it > 0, "must be above zero"
pub type Shares = Int where it >= 1, "must be at least 1"

// An id or a symbol. Its first character keeps a spreadsheet from running it as a formula.
pub type Code = Text
  where is_code(it), "must start with a letter or a digit, and be ASCII with no spaces"

// A broker's code names its file of notices, so it has to be safe and distinct on any disk.
pub type Broker = Text where is_broker(it), "must be 1 to 64 capital letters, digits, - or _"

pub type Side = buy | sell

pub fn Side.other(self) -> Side {
  if self == :buy { :sell } else { :buy }
}

// The part of an order that an announcement can alter. It has a stop only until it's triggered.
pub data Terms { shares: Shares, limit: Price, stop: Price? = none }

// What a broker has asked announcements to leave alone.
pub data Marks { do_not_reduce: Bool = false, do_not_increase: Bool = false }

pub data Order {
  id: Code,
  broker: Broker,
  symbol: Code,
  side: Side,
  terms: Terms,
  entered: time.Timestamp,
  marks: Marks = Marks {},
  // The last date on which the order may trade.
  expires: time.Date? = none,
}

// A waiting order can't trade until its stop is triggered.
pub fn Order.is_waiting(self) -> Bool { @terms.stop is not none }

fn is_code(text: Str) -> Bool {
  first = text.get(0) else return false
  (first.is_letter() or first.is_digit()) and text.bytes.all(byte => byte is '!'..='~')
}

fn is_broker(text: Str) -> Bool {
  text.size <= 64
    and is_code(text)
    and text.bytes.all(byte => byte is 'A'..='Z' | '0'..='9' | '-' | '_')
}

// Writes an amount exactly, with two places or as many more as it needs.
pub fn money_text(amount: Money) -> Text {
  (whole, fraction) = amount.text().without_trailing_zeros().cut('.')
  "{whole}.{(fraction else "").pad_end(2, '0')}"
}

expect money_text(100) == "100.00"
expect money_text(12.5) == "12.50"
expect money_text(0.0001) == "0.0001"
expect is_code("BRK.A") and not is_code("") and not is_code("=1+1") and not is_code("ACME ")
expect is_broker("GS-1") and not is_broker("gs") and not is_broker("A/B")
