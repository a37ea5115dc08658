// Turns options into the few numbers that describe their Cox-Ross-Rubinstein trees.
//
// Every tree here is that of a put with a strike of 1. A call is the right to give up cash for a
// share, so counted in shares it's a put on the cash, with the rate and the yield swapped. That
// holds exactly at each node. So calls and puts can share a vector, and a call's values don't
// overflow where the share's price does.
//
// With cash dividends, a share's price is what they're worth plus a *moving part*. The prices here
// are those of the moving part, which is the whole price if no dividend counts.
//
// A node's *level* is its number of up moves less its number of down moves.

import ./contracts { Contract, Option, Reason, Right, Style, is_positive }
import ./grids { TreeSteps }
import ./rows { Lane, Row, lanes, larger, per_lane, row_of, smaller }
import ./schedules { Schedule }

// A worthless node holds at most this in place of 0. Otherwise the values beside it would fade into
// subnormal floats, on which a processor is many times slower.
const floor = 1e-30

// Rounding can carry a worthless node a little past the floor, so the cutoff has to be above it.
// The million is only room to spare. It still leaves what's cut off far below any tolerance.
const cutoff = 1e6 * floor

// Returns a node's value, or exactly zero if it's worthless.
pub inline fn without_floor(value: F64) -> F64 {
  if value < cutoff { 0.0 } else { value }
}

// Exercising has to win by this much. With no interest or yield it ties with holding on deep in
// the money, and rounding errors would pick winners there at random.
pub const winning_margin = 1e-13

pub type Group = [Option; lanes]

// Where in a tree exercising early may win, leaving cash dividends aside.
pub type Region =
  | empty      // Nowhere, as for a European option.
  | one_sided  // At each step, at all the levels up to some point, and at no others.
  | two_sided  // Between two levels, as it may with a negative rate or next to no interest.

// A group's trees, with one in each lane.
pub data Trees {
  rejections: [Reason?; lanes],  // A rejected option's lane has a stand-in's tree.
  schedules: [Schedule; lanes],
  unit: Row,       // The amount of money that 1 stands for at the root.
  start: Row,      // The price at level 0.
  move: Row,       // The logarithm of the ratio between one level's price and the next one down.
  rise: Row,       // That ratio.
  up_weight: Row,  // The chance of an up move, discounted by one step.
  down_weight: Row,
  bias: Row,    // The level's mean change in one step.
  strike: Row,  // The level at which the price is 1.
  band: Row,    // A path that's more than this many deviations from the mean can be ignored.
  region: [Region; lanes],

  // The top of the region, as a level. It's infinitely low for an empty one, and infinitely high
  // for a two-sided one, so it's always a true bound. To tell them apart, read `region`.
  edge: Row,

  // What a worthless node holds at expiry. A negative rate makes it grow, but only up to `floor`.
  least_payoff: Row,

  // The values stay in range when each is divided by down_weight^level.
  can_tilt: [Bool; lanes],
}

// It has a tree with any number of steps, and that tree takes no work.
const stand_in = Option {
  contract: Contract {
    right: :put,
    style: :european,
    spot: 1e9,
    strike: 1.0,
    years: 1.0,
    rate: 0.0,
  },
  volatility: 0.1,
}

pub fn Trees.of(group: Group, steps: TreeSteps) -> Trees {
  claim every lane in 0..lanes {
    contracts.is_screened(group[lane], steps, result.rejections[lane])
  }

  trees = Trees.unchecked(group, steps)
  rejections = per_lane(lane => trees.rejection(lane, group[lane], steps))
  if rejections.all(reason => reason is none) { return trees }

  accepted = per_lane(lane => if rejections[lane] is none { group[lane] } else { stand_in })
  Trees { ..Trees.unchecked(accepted, steps), rejections }
}

simd fn Trees.unchecked(group: Group, steps: TreeSteps) -> Trees {
  schedules = per_lane(lane => Schedule.of(group[lane].contract, steps))
  puts = Puts.of(group, per_lane(lane => schedules[lane].worth()))
  step_years = row_of(lane => puts.years[lane] / F64(steps))
  move = row_of(lane => puts.volatility[lane] * step_years[lane].sqrt())
  drift = row_of(lane => (puts.rate[lane] - puts.dividend_yield[lane]) * step_years[lane])

  // These are (e^drift - e^-move) / (e^move - e^-move) and its complement, arranged so that they
  // keep their precision when the move is small, and are never negative.
  spread = row_of(lane => (-2.0 * move[lane]).expm1())
  up_chance = row_of(lane => {
    (drift[lane] - move[lane]).exp() * (-drift[lane] - move[lane]).expm1() / spread[lane]
  })

  down_chance = row_of(lane => (drift[lane] - move[lane]).expm1() / spread[lane])
  discount = row_of(lane => (-puts.rate[lane] * step_years[lane]).exp())
  interest = row_of(lane => -(-puts.rate[lane] * step_years[lane]).expm1())
  step_yield = row_of(lane => -(-puts.dividend_yield[lane] * step_years[lane]).expm1())
  start = row_of(lane => puts.spot[lane] / puts.strike[lane])
  strike = row_of(lane => -start[lane].ln() / move[lane])
  bias = row_of(lane => up_chance[lane] - down_chance[lane])
  shrinkage = row_of(lane => smaller(puts.rate[lane] * puts.years[lane], 0.0).exp())
  band = bands_for(puts, start, move, shrinkage, steps)
  down_weight = row_of(lane => discount[lane] * down_chance[lane])
  levels = row_of(lane => (band[lane] + 2.0) * F64(steps).sqrt() + bias[lane].abs() * F64(steps))
  scale = row_of(lane => {
    largest_scale(down_weight[lane], puts.rate[lane] * puts.years[lane], levels[lane], steps)
  })

  region = per_lane(lane => {
    region_for(puts.is_american[lane] > 0.0, interest[lane], step_yield[lane], move[lane])
  })

  last_gain =
    row_of(lane => last_gain_for(interest[lane], step_yield[lane], strike[lane], move[lane]))
  Trees {
    rejections: [none; lanes],
    schedules,
    unit: puts.strike,
    start,
    move,
    rise: row_of(lane => move[lane].exp()),
    up_weight: row_of(lane => discount[lane] * up_chance[lane]),
    down_weight,
    bias,
    strike,
    band,
    region,
    edge: row_of(lane => match region[lane] {
      :empty => -F64.infinity()
      :one_sided => last_gain[lane]
      :two_sided => F64.infinity()
    }),
    least_payoff: row_of(lane => floor * shrinkage[lane]),
    can_tilt: per_lane(lane => scale[lane] <= 600.0),
  }
}

fn Trees.rejection(self, lane: Lane, option: Option, steps: TreeSteps) -> Reason? {
  claim contracts.is_screened(option, steps, result)

  contract = option.contract
  if contracts.fault(contract, steps) is some(reason) { return reason }
  if not is_positive(option.volatility) { return :bad_volatility }

  step_years = contract.years / F64(steps)
  drift = (contract.rate - contract.dividend_yield) * step_years
  if drift.abs() > @move[lane] { return :too_few_steps }

  // No node is worth more than the grown strike, so none can overflow unless that does.
  put = as_put(contract, @schedules[lane].worth())
  fits = -put.rate * put.years < 709.0
    and [put.spot, put.strike, @start[lane], step_years].all(has_all_digits)
    and is_positive(@rise[lane])
    and is_positive(@up_weight[lane] + @down_weight[lane])
  if fits and dividends_fit(contract, @schedules[lane]) { none } else { :too_extreme }
}

// Dividends are discounted to now and grown again, as a share of the strike. That mustn't lose
// their digits, or make a price that's too small for a float matter beside them.
fn dividends_fit(contract: Contract, schedule: Schedule) -> Bool {
  if schedule.is_empty() { return true }
  swing = (contract.rate * contract.years).abs().exp()
  has_all_digits(contract.strike / swing) and schedule.worth() / contract.strike * swing < 1e290
}

// Returns `paying`'s answer for each lane that has dividends, and `bare`'s for the others. Few
// groups need both.
pub inline fn Trees.by_kind<T: Plain>(
  self,
  bare: fn() -> [T; lanes],
  paying: fn() -> [T; lanes],
) -> [T; lanes] {
  if @schedules.all(it => it.is_empty()) { return bare() }
  if not @schedules.any(it => it.is_empty()) { return paying() }

  (without, with_cash) = (bare(), paying())
  per_lane(lane => if @schedules[lane].is_empty() { without[lane] } else { with_cash[lane] })
}

// Returns true if no path that matters is exercised early, in this tree or in another that has the
// same prices. It doesn't allow for cash dividends.
pub fn Trees.is_never_exercised(self, other: Trees, lane: Lane, steps: Size) -> Bool {
  total = F64(steps)
  lowest = smaller(@bias[lane], 0.0) * total - @band[lane] * total.sqrt()
  @edge[lane] < lowest and other.edge[lane] < lowest
}

inline fn has_all_digits(x: F64) -> Bool { F64.smallest_normal() <= x < F64.infinity() }

// The puts that have the same values as a group's options.
pub data Puts {
  spot: Row,
  strike: Row,
  years: Row,
  rate: Row,
  dividend_yield: Row,
  volatility: Row,
  is_american: Row,  // 1 or 0.
}

// `dividends` is what each one's cash dividends are worth now.
pub inline fn Puts.of(group: Group, dividends: Row) -> Puts {
  puts = per_lane(lane => as_put(group[lane].contract, dividends[lane]))
  Puts {
    spot: per_lane(lane => puts[lane].spot),
    strike: per_lane(lane => puts[lane].strike),
    years: per_lane(lane => puts[lane].years),
    rate: per_lane(lane => puts[lane].rate),
    dividend_yield: per_lane(lane => puts[lane].dividend_yield),
    volatility: per_lane(lane => group[lane].volatility),
    is_american: per_lane(lane => if puts[lane].style is :american { 1.0 } else { 0.0 }),
  }
}

pub fn move_of(option: Option, steps: Size) -> F64 {
  option.volatility * (option.contract.years / F64(steps)).sqrt()
}

// Returns a volatility that's just high enough for the contract to have a tree, despite rounding.
pub fn lowest_volatility(contract: Contract, steps: Size) -> F64 {
  (contract.rate - contract.dividend_yield).abs() * (contract.years / F64(steps)).sqrt()
    * (1.0 + 1e-14)
}

// Exercising one step sooner earns the interest on the strike, and gives up the yield on the price.
// It can only win where that's a gain.
inline fn region_for(is_american: Bool, interest: F64, step_yield: F64, move: F64) -> Region {
  if not is_american { return :empty }

  // With interest to earn, the gain is above zero all the way down from the edge. It has to be well
  // above rounding error too, from one level below the edge.
  if interest * smaller(move, 1.0) > 1e-12 { return :one_sided }
  if interest > 0.0 or step_yield < interest { :two_sided } else { :empty }
}

// Returns the highest level that's in the money, and where the interest is more than the yield.
inline fn last_gain_for(interest: F64, step_yield: F64, strike: F64, move: F64) -> F64 {
  strike + (interest / larger(step_yield, interest)).ln() / move
}

// Returns how many deviations from the mean a path has to stray before it can be ignored.
//
// The chance of straying z of them at some step is about ln(steps) × e^(-z² / 2). The error is that
// times how stale the nodes out there are, which depends on how much the payoff changes across a
// deviation and over time. The constants are measured, and keep it near a tenth of the tolerance.
//
// Gamma divides that error by the price and the square of a move, and theta by a step's time. Where
// those are small, the band widens until the error is lost in rounding. It does for a value too, so
// that both calls agree.
inline fn bands_for(puts: Puts, start: Row, move: Row, shrinkage: Row, steps: Size) -> Row {
  exposure = F64(steps).ln()
  magnification = row_of(lane => {
    // Counted in a tree's units, the share's price is `start` for a put, and 1 for a call. A
    // negative rate makes the unit grow, and the error with it.
    price = smaller(start[lane], 1.0) * shrinkage[lane]
    by_move = larger(3e-6 / (move[lane] * move[lane]), 0.5)
    by_time = 7e-7 * F64(steps) / puts.years[lane]
    smaller(larger(larger(by_move / price, by_time), 1.0), 1e5)
  })

  row_of(lane => {
    (years, rate) = (puts.years[lane], puts.rate[lane])
    growth = 16.0 * (rate - puts.dividend_yield[lane]).abs() + 4.0 * rate.abs()
    staleness = smaller(larger(puts.volatility[lane] * years.sqrt() + growth * years, 0.03), 16.0)
    (41.0 + 2.0 * (staleness * exposure * magnification[lane]).ln()).sqrt()
  })
}

// Returns the logarithm of the most that tilting and discounting scale a value by. Floats reach
// from e^-708 to e^709, so up to 600 leaves room for the smallest values that matter. Ordinary
// options pass up to about 10,000 steps.
inline fn largest_scale(down_weight: F64, discount: F64, levels: F64, steps: Size) -> F64 {
  spare_levels = 40.0
  (smaller(levels, F64(steps)) + spare_levels) * down_weight.ln().abs() + discount.abs()
}

// The most that exercising could pay now: a put's strike, or a call's whole spot.
pub fn unit(contract: Contract) -> F64 { as_put(contract).strike }

// Returns the same contract on just the moving part of its share.
pub fn on_moving_part(contract: Contract, schedule: Schedule) -> Contract {
  Contract { ..contract, spot: contract.spot - schedule.worth(), dividends: [] }
}

// A call's tree follows the price of cash in shares, so its levels rise as the share falls.
pub fn share_move(right: Right, move: F64) -> F64 {
  if right is :call { -move } else { move }
}

pub data Put { style: Style, spot: F64, strike: F64, years: F64, rate: F64, dividend_yield: F64 }

// Returns the put that has the same value as the contract, once some cash is taken out of its spot.
pub inline fn as_put(contract: Contract, cash: F64 = 0.0) -> Put {
  Contract { style, strike, years, rate, dividend_yield, .. } = contract
  spot = contract.spot - cash
  match contract.right {
    :put => Put { style, spot, strike, years, rate, dividend_yield }
    :call => Put {
      style,
      spot: strike,
      strike: spot,
      years,
      rate: dividend_yield,
      dividend_yield: rate,
    }
  }
}
