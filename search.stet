// The search for one quote's volatility. It proposes a volatility and is told the tree's value
// there, so that the searches of a whole batch can share each round of trees.
//
// A tree's value never falls as the volatility rises. The search draws secants through its *time
// value*, the part that's due to volatility, on whichever scale makes that closest to a line.

import ./contracts { Contract, Outcome, Quote, Reason, Steps, Volatilities, is_positive }
import ./estimates { Estimate }
import ./riskless
import ./trees

// The first guess, if there's no estimate.
const typical_volatility = 0.3

// No guess is further than this factor from the one before it.
const longest_stride = 4.0

// With nothing to go on, strides start at this factor, and each is the square of the last.
const shortest_stride = 1.03

pub type Search {
  pub readonly guess: F64,  // The volatility to value next.
  price: F64,
  tolerance: F64,
  riskless_value: F64,
  step_gain: F64,  // It's zero unless a low enough volatility would have the option exercised now.
  estimated_vega: F64,
  blind_stride: F64 = shortest_stride,
  range: Volatilities,
  too_low: F64? = none,  // The nearest guesses so far on each side of the answer.
  too_high: F64? = none,
  last: Point? = none,
  smallest_miss: F64 = F64.infinity(),
}

type Point { guess: F64, time_value: F64 }

pub type Progress = searching(Search) | done(Outcome<F64>)

// Says that an answer is allowed, or that a search can only go on to one that is.
pub spec fn stays_within(progress: Progress, allowed: Volatilities) -> Bool {
  match progress {
    :searching(each) =>
      allowed.lowest <= each.range.lowest <= each.guess <= each.range.highest <= allowed.highest
    :done(:ok(volatility)) => allowed.lowest <= volatility <= allowed.highest
    :done(:rejected(_)) => true
  }
}

pub spec fn tolerance_for(quote: Quote) -> F64 {
  contract = quote.contract
  1e-10 * max(if contract.right is :put { contract.strike } else { contract.spot }, quote.price)
}

// The lowest allowed volatility at which the contract has a tree.
pub spec fn lowest_usable(contract: Contract, allowed: Volatilities, steps: Steps) -> F64 {
  max(allowed.lowest, trees.lowest_volatility(contract, steps))
}

// Says that a search aims at the quote's price, and may try every volatility that could explain it.
pub spec fn Search.is_for(self, quote: Quote, allowed: Volatilities, steps: Steps) -> Bool {
  contracts.fault(quote.contract, steps) is none
    and 0.0 <= quote.price < F64.infinity()
    and @is_untried(@guess)
    and identical(@price, quote.price)
    and identical(@tolerance, tolerance_for(quote))
    and identical(@range.lowest, lowest_usable(quote.contract, allowed, steps))
    and identical(@range.highest, allowed.highest)
}

// About how many floats a search has yet to rule out. Positive floats are in the order of their
// bits.
pub spec fn untried_count(progress: Progress) -> Int {
  claim 0 <= result <= 1 << 64

  :searching(each) = progress else return 0
  low = if each.too_low is some(guess) and guess > 0.0 { guess.bits() } else { 0 }
  max((each.too_high else F64.infinity()).bits() - low, 0) + 1
}

// Says that this is a true reason to reject a quote without valuing a tree.
pub spec fn rules_out(reason: Reason, quote: Quote, steps: Steps) -> Bool {
  Quote { contract, price } = quote
  if contracts.fault(contract, steps) is some(fault) { return identical(reason, fault) }
  if not (0.0 <= price < F64.infinity()) { return reason is :bad_price }
  match reason {
    :below_exercise_value =>
      contract.style is :american and price < contracts.gain_now(contract) - tolerance_for(quote)
    :no_time_value => price.is_near(riskless.value(contract, steps), tolerance_for(quote))
    else => reason is :too_few_steps | :too_extreme
  }
}

pub fn start(quote: Quote, allowed: Volatilities, steps: Steps, estimate: Estimate) -> Progress {
  claim stays_within(result, allowed)
  claim match result {
    :searching(each) => each.is_for(quote, allowed, steps)
    :done(outcome) => outcome is :rejected(reason) and rules_out(reason, quote, steps)
  }

  Quote { contract, price } = quote
  if contracts.fault(contract, steps) is some(reason) { return :done(:rejected(reason)) }
  if not (price >= 0.0 and price.is_finite()) { return :done(:rejected(:bad_price)) }

  tolerance = 1e-10 * max(trees.unit(contract), price)
  if contract.style is :american and price < contract.exercise_value() - tolerance {
    return :done(:rejected(:below_exercise_value))
  }

  riskless_value = riskless.value(contract, steps)
  if not riskless_value.is_finite() { return :done(:rejected(:too_extreme)) }
  if price.is_near(riskless_value, tolerance) { return :done(:rejected(:no_time_value)) }

  lowest = max(allowed.lowest, trees.lowest_volatility(contract, steps))
  if not (lowest <= allowed.highest) { return :done(:rejected(:too_few_steps)) }

  // A price that's out of these bounds is sure to be rejected, but the reason has to say by how
  // much.
  range = Volatilities { lowest, highest: allowed.highest }
  guess = if price < riskless_value {
    lowest
  } else if exceeds_any_value(contract, price - 2.0 * tolerance) {
    allowed.highest
  } else {
    first_guess(range, estimate.volatility)
  }

  gain = contract.exercise_value()
  can_be_due = contract.style is :american and gain > 0.0 and gain == riskless_value
  :searching(Search {
    guess,
    price,
    tolerance,
    riskless_value,
    step_gain: if can_be_due { max(riskless.step_gain(contract, steps), 0.0) } else { 0.0 },
    estimated_vega: estimate.vega,
    range,
  })
}

// Returns true if the price is above what a put could pay, however far the share falls.
fn exceeds_any_value(contract: Contract, price: F64) -> Bool {
  put = trees.as_put(contract)
  price > put.strike and price > put.strike * (-put.rate * put.years).exp()
}

// An end of the range is tried first if it's close, so that it's found exactly if it's the answer.
fn first_guess(range: Volatilities, estimate: F64) -> F64 {
  claim range.has(result)

  guess = if is_positive(estimate) { estimate } else { typical_volatility }
  if not (guess >= range.lowest and guess / range.lowest > 1.05) { return range.lowest }
  if not (guess <= range.highest and range.highest / guess > 1.05) { return range.highest }
  guess
}

// Takes in the tree's value at `guess`.
pub fn Search.after(self, value: F64) -> Progress {
  claim if result is :done(:ok(volatility)) { identical(volatility, @guess) }
  claim if result is :searching(next) { identical(next.range, @range) and @range.has(next.guess) }
  claim match result {
    :searching(next) => identical(next.price, @price) and identical(next.tolerance, @tolerance)
    :done(:ok(_)) => value.is_near(@price, @tolerance)
    :done(:rejected(:below_lowest_value(bound))) =>
      identical(bound, value) and identical(@guess, @range.lowest) and value > @price
    :done(:rejected(:above_highest_value(bound))) =>
      identical(bound, value) and identical(@guess, @range.highest) and not (value > @price)
    :done(:rejected(reason)) => reason is :too_extreme
  }

  claim if value.is_near(@price, @tolerance) { result is :done(:ok(_)) }
  claim if result is :searching(next) { next.is_untried(next.guess) }
  claim if @is_untried(@guess) { untried_count(result) < untried_count(:searching(self)) }

  if value.is_near(@price, @tolerance) { return :done(:ok(@guess)) }

  is_too_high = value > @price
  if is_too_high and @guess == @range.lowest { return :done(:rejected(:below_lowest_value(value))) }
  if not is_too_high and @guess == @range.highest {
    return :done(:rejected(:above_highest_value(value)))
  }

  point = Point { guess: @guess, time_value: value - @riskless_value }
  var next = if is_too_high {
    Search { ..self, too_high: @guess }
  } else {
    Search { ..self, too_low: @guess }
  }

  // Where a tree has no time value, no secant can go through it.
  has_time_value = point.time_value > @tolerance
  if has_time_value { next.last = point }

  // Either the miss or the bracket keeps shrinking by a third, so the search ends soon.
  miss = @far_miss(point.time_value).abs()
  is_converging = has_time_value and miss < @smallest_miss / 1.5
  if has_time_value { next.smallest_miss = @smallest_miss.min_ignoring_nan(miss) }
  secant = @secant(point)
  guess = if is_converging and next.is_untried(secant) { secant } else { next.cautious_guess() }

  // The value jumps over the price between two neighboring floats.
  if not next.is_untried(guess) { return :done(:rejected(:too_extreme)) }
  next.guess = guess
  :searching(next)
}

fn Search.secant(self, point: Point) -> F64 {
  // Between its kinks, a tree's value is very nearly linear in the volatility.
  wanted = @price - @riskless_value
  is_close = ((@last else point).time_value - wanted).abs() < 0.1 * wanted + @step_gain
  miss = if is_close { point.time_value - wanted } else { @far_miss(point.time_value) }
  slope = if @last is some(last) {
    last_miss = if is_close { last.time_value - wanted } else { @far_miss(last.time_value) }
    (miss - last_miss) / (point.guess - last.guess)
  } else {
    @estimated_vega
  }

  @stride(1.0 - miss / (slope * point.guess))
}

// Returns a time value less the quote's, on a scale that has a slope of 1 there, and is straighter
// further away. Time value grows as a square from where the option is exercised now, and otherwise
// about exponentially.
fn Search.far_miss(self, time_value: F64) -> F64 {
  wanted = @price - @riskless_value
  if @step_gain == 0.0 { return wanted * (time_value / wanted).ln() }

  // The tree draws that square as a chain of lines, which starts with a slope.
  lift = 0.25 * @step_gain
  2.0 * wanted.sqrt() * ((time_value + lift).sqrt() - (wanted + lift).sqrt())
}

// Halves the bracket, or strides toward the side that has no guess yet.
fn Search.cautious_guess(edit self) -> F64 {
  if @too_low is some(low) and @too_high is some(high) { return low.sqrt() * high.sqrt() }
  factor = @blind_stride
  @blind_stride = min(factor * factor, longest_stride)
  @stride(if @too_low is not none { factor } else { 1.0 / factor })
}

fn Search.stride(self, factor: F64) -> F64 {
  (@guess * factor.clamp(1.0 / longest_stride, longest_stride)).clamp(@range.lowest, @range.highest)
}

// Returns true if the volatility is in range, and no guess so far has ruled it out.
fn Search.is_untried(self, volatility: F64) -> Bool {
  @range.has(volatility) and (@too_low else 0.0) < volatility < (@too_high else F64.infinity())
}
