// The exchange's own rules for adjusting orders.
import json { Json }
import ./announcements { Kind }
import ./orders { Shares, Side }
import ./price_steps { PriceSteps }

pub type Treatment = adjust | keep | cancel

pub data BySide { buy: Treatment, sell: Treatment }

// Nothing has a default, since each of these is the exchange's to decide.
pub data AdjustmentTable {
  // After a change in the number of shares, an order is rounded down to a multiple of this.
  lot: Shares,
  price_steps: PriceSteps,
  cash_dividend: BySide,
  special_dividend: BySide,
  stock_dividend: BySide,
  split: BySide,
  reverse_split: BySide,
}

pub AdjustmentTable is Json

pub fn AdjustmentTable.treatment(self, kind: Kind, side: Side) -> Treatment {
  row = match kind {
    :cash_dividend => @cash_dividend
    :special_dividend => @special_dividend
    :stock_dividend => @stock_dividend
    :split => @split
    :reverse_split => @reverse_split
  }

  match side {
    :buy => row.buy
    :sell => row.sell
  }
}
