// What callers pass in, and the reasons why it may be rejected.

import ./grids { TreeSteps }
import ./schedules { Schedule }

pub type Right = call | put

// An American option may be exercised at any time, and a European one only when it expires.
pub type Style = american | european

// Rates and yields are yearly and continuously compounded, so 0.05 is 5%. They may be negative.
pub data Contract {
  right: Right,
  style: Style,
  spot: F64,  // The share's price now.
  strike: F64,
  years: F64,  // The time until expiry.
  rate: F64,
  dividend_yield: F64 = 0.0,

  // These may be in any order. Those that have gone already, or go after expiry, are ignored.
  dividends: List<Dividend> = [],
}

// Cash that's paid for each share, which goes ex-dividend `years` from now.
pub data Dividend { years: F64, amount: F64 }

// A contract, and the yearly volatility to value it at. 0.2 is 20%.
pub data Option { contract: Contract, volatility: F64 }

// A contract, and the price that the market puts on it.
pub data Quote { contract: Contract, price: F64 }

// A range of volatilities, with both ends included.
pub data Volatilities { lowest: F64 = 0.0001, highest: F64 = 5.0 }
  where 0.0 < lowest <= highest and highest.is_finite()

pub fn Volatilities.has(self, volatility: F64) -> Bool { @lowest <= volatility <= @highest }

// The number of steps in a tree. Gamma needs two. Each step adds rounding error, which would
// outgrow the package's tolerance in a much larger tree.
pub type Steps = Int where 2 <= it <= 100_000

// A length of time from now, in years.
pub type TimeSpan = F64 where 0.0 <= it and it.is_finite()

// One contract's result. A rejection doesn't affect the rest of its batch.
pub type Outcome<T> = ok(T) | rejected(Reason)

pub type Reason =
  | bad_spot
  | bad_strike
  | bad_years
  | bad_rate
  | bad_dividend_yield
  | bad_dividend
  | dividends_too_large
  | bad_volatility
  | too_few_steps
  | too_extreme
  // The rest are only for quotes.
  | bad_price
  | below_exercise_value
  | no_time_value
  | below_lowest_value(F64)  // It holds the option's value at the lowest allowed volatility.
  | above_highest_value(F64)

Reason is Shown {
  fn text(self) -> Text {
    match self {
      :bad_spot => "the spot has to be finite and above zero"
      :bad_strike => "the strike has to be finite and above zero"
      :bad_years => "the time to expiry has to be finite and above zero"
      :bad_rate => "the rate has to be finite"
      :bad_dividend_yield => "the dividend yield has to be finite"
      :bad_dividend => "a dividend's time and amount have to be finite, and it can't be negative"
      :dividends_too_large => "the dividends until expiry are worth the spot or more"
      :bad_volatility => "the volatility has to be finite and above zero"
      :too_few_steps => "the share's drift outruns so low a volatility, unless there are more steps"
      :too_extreme => "the numbers are too large or too small for 64-bit floats"
      :bad_price => "the price has to be finite, and can't be negative"
      :below_exercise_value => "the price is less than exercising now pays"
      :no_time_value => "the price is the value with no volatility, so it doesn't single one out"
      :below_lowest_value(value) => "the price is below {value}, the value at the lowest volatility"
      :above_highest_value(value) =>
        "the price is above {value}, the value at the highest volatility"
    }
  }
}

// What exercising now would pay, which is zero if nobody would.
pub fn Contract.exercise_value(self) -> F64 {
  gain = match @right {
    :call => @spot - @strike
    :put => @strike - @spot
  }

  if gain > 0.0 { gain } else { 0.0 }
}

// What exercising now would gain, or lose. Claims use this, so a slip in `exercise_value` shows.
pub spec fn gain_now(contract: Contract) -> F64 {
  Contract { right, spot, strike, .. } = contract
  if right is :call { spot - strike } else { strike - spot }
}

// Returns the first field that's out of range.
pub fn Contract.flaw(self) -> Reason? {
  claim match result {
    none => [@spot, @strike, @years].all(x => 0.0 < x < F64.infinity())
      and @rate.is_finite()
      and @dividend_yield.is_finite()
      and every it in @dividends { it.years.is_finite() and 0.0 <= it.amount < F64.infinity() }
    some(:bad_spot) => not (0.0 < @spot < F64.infinity())
    some(:bad_strike) => not (0.0 < @strike < F64.infinity())
    some(:bad_years) => not (0.0 < @years < F64.infinity())
    some(:bad_rate) => not @rate.is_finite()
    some(:bad_dividend_yield) => not @dividend_yield.is_finite()
    some(:bad_dividend) => any it in @dividends {
      not (it.years.is_finite() and 0.0 <= it.amount < F64.infinity())
    }
    else => false
  }

  if not is_positive(@spot) { return :bad_spot }
  if not is_positive(@strike) { return :bad_strike }
  if not is_positive(@years) { return :bad_years }
  if not @rate.is_finite() { return :bad_rate }
  if not @dividend_yield.is_finite() { return :bad_dividend_yield }
  if not @dividends.all(is_sound) { return :bad_dividend }
  none
}

fn is_sound(dividend: Dividend) -> Bool {
  dividend.years.is_finite() and dividend.amount >= 0.0 and dividend.amount.is_finite()
}

// Returns a contract's first fault. Which of its dividends count depends on the steps.
pub fn fault(contract: Contract, steps: TreeSteps) -> Reason? {
  claim if contract.flaw() is not none { identical(result, contract.flaw()) }
  claim if contract.flaw() is none {
    if outweighs_spot(contract, steps) {
      result is some(:dividends_too_large)
    } else {
      result is none
    }
  }

  if contract.flaw() is some(reason) { return reason }
  if outweighs_spot(contract, steps) { :dividends_too_large } else { none }
}

fn outweighs_spot(contract: Contract, steps: TreeSteps) -> Bool {
  claim if contract.dividends.is_empty() { not result }

  not contract.dividends.is_empty() and Schedule.of(contract, steps).worth() >= contract.spot
}

pub fn is_positive(x: F64) -> Bool { x > 0.0 and x.is_finite() }

pub spec fn rejection_in<T>(outcome: Outcome<T>) -> Reason? {
  if outcome is :rejected(reason) { reason } else { none }
}

// Says that a flawed option is rejected for its flaw, and that no other is accused of one.
pub spec fn is_screened(option: Option, steps: TreeSteps, rejection: Reason?) -> Bool {
  if fault(option.contract, steps) is some(reason) { return identical(rejection, some(reason)) }
  if not (0.0 < option.volatility < F64.infinity()) { return rejection is some(:bad_volatility) }
  rejection is none | some(:too_few_steps) | some(:too_extreme)
}
