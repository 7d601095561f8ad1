// The prices that the exchange allows, and rounding to them.
import ./orders { Money, Price }

// From this price up to the next band's, a price has to be a multiple of `step`.
pub data Band { from: Money, step: Price }

// Since a band's edge fits the steps on both sides, rounding never has to look past an edge.
pub type PriceSteps = List<Band>
  where it.size > 0 and it[0].from == 0, "must begin with a band from 0",
    every j in 0..it.size {
      every i in 0..j { it[i].from < it[j].from }
    }, "must be in rising order",
    every i in 1..it.size {
      is_multiple(it[i].from, it[i].step) and is_multiple(it[i].from, it[i - 1].step)
    }, "each band must start at a multiple of its own step and of the one before"

fn is_multiple(amount: Money, step: Price) -> Bool { amount.units % step.units == 0 }

pub spec fn is_allowed(steps: PriceSteps, price: Price) -> Bool {
  any at in 0..steps.size {
    is_in_band(steps, at, price) and price.units % steps[at].step.units == 0
  }
}

spec fn is_in_band(steps: PriceSteps, at: Int, price: Price) -> Bool {
  0 <= at < steps.size
    and steps[at].from <= price
    and (at + 1 == steps.size or price < steps[at + 1].from)
}

// Returns the highest allowed price that isn't above `price`, if there is one.
pub fn round_down(steps: PriceSteps, price: Price) -> Price? {
  claim if result is some(rounded) { rounded <= price and is_allowed(steps, rounded) }
  claim every other: Price {
    if other <= price and is_allowed(steps, other) { result is some(rounded) and other <= rounded }
  }

  step = steps[band_of(steps, price)].step.units
  Price.of(Money.units(price.units / step * step))
}

// Returns the lowest allowed price that isn't below `price`, unless it's too large to hold.
pub fn round_up(steps: PriceSteps, price: Price) -> Price? {
  claim if result is some(rounded) { rounded >= price and is_allowed(steps, rounded) }
  claim every other: Price {
    if other >= price and is_allowed(steps, other) { result is some(rounded) and other >= rounded }
  }

  step = steps[band_of(steps, price)].step.units
  Price.of(Money.units(try price.units.ceil_div(step).checked_mul(step)))
}

fn band_of(steps: PriceSteps, price: Price) -> Int {
  claim is_in_band(steps, result, price)

  steps.find_last_where(band => band.from <= price) else panic("the first band is from 0")
}
