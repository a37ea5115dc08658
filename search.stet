// The search for one quote's volatility. It proposes a volatility and is told the tree's value
// there, so that the searches of a whole batch can share each round of trees.
//
// A tree's value never falls as the volatility rises. The part of it that's due to volatility is
// close to a power of it, so the search draws secants through the logarithms of the two.

import ./contracts { Contract, Outcome, Quote, Steps, Volatilities, is_positive }
import ./estimates { Estimate }
import ./trees

// The first guess, if there's no estimate.
const typical_volatility = 0.3

// No guess is further than this factor from the one before it.
const longest_stride = 4.0

pub type Search {
  pub readonly guess: F64,  // The volatility to value next.
  price: F64,
  tolerance: F64,
  riskless_value: F64,
  first_slope: F64,
  range: Volatilities,
  too_low: F64? = none,  // The nearest guesses so far on each side of the answer.
  too_high: F64? = none,
  last: Point? = none,
  smallest_miss: F64 = F64.infinity(),
}

// The logarithms of a guess, and of its time value over the quote's.
type Point { guess: F64, miss: F64 }

pub type Progress = searching(Search) | done(Outcome<F64>)

// Says that an answer is allowed, or that a search can only go on to one that is.
pub spec fn stays_within(progress: Progress, allowed: Volatilities) -> Bool {
  match progress {
    :searching(each) =>
      allowed.lowest <= each.range.lowest <= each.guess <= each.range.highest <= allowed.highest
    :done(:ok(volatility)) => allowed.lowest <= volatility <= allowed.highest
    :done(:rejected(_)) => true
  }
}

pub fn start(quote: Quote, allowed: Volatilities, steps: Steps, estimate: Estimate) -> Progress {
  claim stays_within(result, allowed)

  Quote { contract, price } = quote
  if contract.flaw() is some(reason) { return :done(:rejected(reason)) }
  if not (price >= 0.0 and price.is_finite()) { return :done(:rejected(:bad_price)) }

  tolerance = 1e-10 * max(trees.unit(contract), price)
  if contract.style is :american and price < contract.exercise_value() - tolerance {
    return :done(:rejected(:below_exercise_value))
  }

  riskless_value = trees.riskless_value(contract, steps)
  if not riskless_value.is_finite() { return :done(:rejected(:too_extreme)) }
  if price.is_near(riskless_value, tolerance) { return :done(:rejected(:no_time_value)) }

  lowest = max(allowed.lowest, trees.lowest_volatility(contract, steps))
  if not (lowest <= allowed.highest) { return :done(:rejected(:too_few_steps)) }

  // A price that's out of these bounds is sure to be rejected, but the reason has to say by how
  // much.
  range = Volatilities { lowest, highest: allowed.highest }
  guess = if price < riskless_value {
    lowest
  } else if trees.exceeds_any_value(contract, price) {
    allowed.highest
  } else {
    first_guess(range, estimate.volatility)
  }

  slope = estimate.vega * guess / (price - riskless_value)
  :searching(Search {
    guess,
    price,
    tolerance,
    riskless_value,
    first_slope: if is_positive(slope) { slope } else { 1.0 },
    range,
  })
}

// An end of the range is tried first if it's close, so that it's found exactly if it's the answer.
fn first_guess(range: Volatilities, estimate: F64) -> F64 {
  claim range.has(result)

  guess = if is_positive(estimate) { estimate } else { typical_volatility }
  if not (guess >= range.lowest and guess / range.lowest > 1.05) { return range.lowest }
  if not (guess <= range.highest and range.highest / guess > 1.05) { return range.highest }
  guess
}

// Takes in the tree's value at `guess`.
pub fn Search.after(self, value: F64) -> Progress {
  claim if result is :done(:ok(volatility)) { identical(volatility, @guess) }
  claim if result is :searching(next) { identical(next.range, @range) and @range.has(next.guess) }

  if value.is_near(@price, @tolerance) { return :done(:ok(@guess)) }

  is_too_high = value > @price
  if is_too_high and @guess == @range.lowest { return :done(:rejected(:below_lowest_value(value))) }
  if not is_too_high and @guess == @range.highest {
    return :done(:rejected(:above_highest_value(value)))
  }

  // Where a tree has no time value, the miss isn't finite, and no secant can go through it.
  point = Point {
    guess: @guess.ln(),
    miss: ((value - @riskless_value) / (@price - @riskless_value)).ln(),
  }

  var next = if is_too_high {
    Search { ..self, too_high: @guess }
  } else {
    Search { ..self, too_low: @guess }
  }

  next.smallest_miss = @smallest_miss.min_ignoring_nan(point.miss.abs())
  if point.miss.is_finite() { next.last = point }

  // Either the miss or the bracket keeps shrinking by half, so the search ends.
  is_converging = point.miss.abs() < @smallest_miss / 2.0
  secant = @secant(point)
  guess = if is_converging and next.is_untried(secant) { secant } else { next.cautious_guess() }

  // The value jumps over the price between two neighboring floats.
  if not next.is_untried(guess) { return :done(:rejected(:too_extreme)) }
  next.guess = guess
  :searching(next)
}

fn Search.secant(self, point: Point) -> F64 {
  slope = if @last is some(last) {
    (point.miss - last.miss) / (point.guess - last.guess)
  } else {
    @first_slope
  }

  @stride((-point.miss / slope).exp())
}

// Halves the bracket, or strides toward the side that has no guess yet.
fn Search.cautious_guess(self) -> F64 {
  match (@too_low, @too_high) {
    (some(low), some(high)) => low.sqrt() * high.sqrt()
    (some(_), none) => @stride(longest_stride)
    (none, _) => @stride(1.0 / longest_stride)
  }
}

fn Search.stride(self, factor: F64) -> F64 {
  (@guess * factor.clamp(1.0 / longest_stride, longest_stride)).clamp(@range.lowest, @range.highest)
}

// Returns true if the volatility is in range, and no guess so far has ruled it out.
fn Search.is_untried(self, volatility: F64) -> Bool {
  @range.has(volatility) and (@too_low else 0.0) < volatility < (@too_high else F64.infinity())
}
