// What an option is worth with no volatility. A search for a volatility measures from there.

import ./contracts { Contract }
import ./grids { TreeSteps }
import ./schedules { Schedule }
import ./trees { Put, as_put }

// Returns the contract's value if the share were sure to follow its drift. No volatility gives
// less.
pub fn value(contract: Contract, steps: TreeSteps) -> F64 {
  claim not (result < 0.0)

  schedule = Schedule.of(contract, steps)
  put = as_put(contract, schedule.worth())
  at_expiry = max(0.0, gain_at(put, put.years))
  if put.style is :european { return at_expiry }

  // Between dividends, the gain has at most one turning point. So the best step is beside it, or
  // beside a drop, or at either end.
  var best = max(at_expiry, contract.exercise_value())
  step_years = put.years / F64(steps)
  sign = if contract.right is :call { 1.0 } else { -1.0 }
  for drop in schedule.drops {
    for step in drop.step - 1..=drop.step {
      due = schedule.worth_after(step)
      best = max(best, gain_at(put, F64(step) * step_years) + sign * due)
    }
  }

  turn =
    (put.rate * put.strike / (put.dividend_yield * put.spot)).ln() / (put.rate - put.dividend_yield)
  if not (0.0 < turn < put.years) { return best }

  step = (turn / step_years).to_int_clamped(0, steps)
  before = F64(step) * step_years
  after = min(before + step_years, put.years)
  best = max(best, gain_at(put, before) + sign * schedule.worth_after(step))
  max(best, gain_at(put, after) + sign * schedule.worth_after(step + 1))
}

// Returns about how much more exercising now pays than being sure to exercise a step later.
pub fn step_gain(contract: Contract, steps: Size) -> F64 {
  put = as_put(contract)
  (put.rate * put.strike - put.dividend_yield * put.spot) * put.years / F64(steps)
}

// What it's worth now to be sure of exercising a put after some years.
fn gain_at(put: Put, years: F64) -> F64 {
  put.strike * (-put.rate * years).exp() - put.spot * (-put.dividend_yield * years).exp()
}
