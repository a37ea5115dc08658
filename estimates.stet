// Guesses the volatility that explains each quote, so that its search needs few trees. Only the
// speed depends on a guess, since the search values a tree before it accepts one.
//
// The model is Black and Scholes's, with Barone-Adesi and Whaley's premium for early exercise. Its
// last steps use the chances of the tree's own final nodes, which a smooth model is 1e-4 away from.
//
// As in trees.stet, each contract is a put with a strike of 1. A *deviation* is volatility ×
// √years. Cash dividends only come out of the spot, so the guess is rougher for an American option.

import math
import ./contracts { Option, Quote, Steps }
import ./rows { Lane, Row, lanes, larger, per_lane, row_of, smaller }
import ./schedules { Schedule }
import ./trees { Puts }

// Where the model fails, either may be any float.
pub data Estimate { volatility: F64, vega: F64 }

const smooth_rounds = 5
const lattice_rounds = 2

type Market {
  spot: Row,
  log_spot: Row,
  interest: Row,     // The rate × years.
  total_yield: Row,  // The steady yield × years.
  cash: Row,         // What 1 at expiry is worth now.
  share: Row,        // What a share at expiry is worth now, in shares.
}

// A value, and its derivative by the deviation.
type Curve { value: Row, slope: Row }

pub simd fn of(quotes: [Quote; lanes], steps: Steps) -> [Estimate; lanes] {
  cash = per_lane(lane => Schedule.of(quotes[lane].contract, steps).worth())
  puts =
    Puts.of(per_lane(lane => Option { contract: quotes[lane].contract, volatility: 1.0 }), cash)
  quoted = per_lane(lane => quotes[lane].price)
  price = row_of(lane => quoted[lane] / puts.strike[lane])
  market = Market.of(puts)
  can_earn = row_of(lane => if market.interest[lane] > 0.0 { puts.is_american[lane] } else { 0.0 })
  riskless = row_of(lane => {
    forward = market.cash[lane] - market.spot[lane] * market.share[lane]
    larger(larger(forward, puts.is_american[lane] * (1.0 - market.spot[lane])), 0.0)
  })

  time_value = row_of(lane => price[lane] - riskless[lane])
  var deviation = market.first_deviation(price)
  edge = row_of(lane => {
    (market.interest[lane] / larger(market.total_yield[lane], market.interest[lane])).ln()
  })

  // The boundary is kept in deviations below where it starts, which changes little between rounds.
  var depth = [1.0; lanes]
  var premium = Curve { value: [0.0; lanes], slope: [0.0; lanes] }, premium_at = deviation
  for _ in 0..smooth_rounds {
    var boundary = row_of(lane => edge[lane] - depth[lane] * deviation[lane])
    found = market.premium(deviation, edit boundary)
    depth = row_of(lane => (edge[lane] - boundary[lane]) / deviation[lane])
    premium = Curve {
      value: row_of(lane => if can_earn[lane] > 0.0 { found.value[lane] } else { 0.0 }),
      slope: row_of(lane => if can_earn[lane] > 0.0 { found.slope[lane] } else { 0.0 }),
    }

    premium_at = deviation
    european = market.european(deviation)
    deviation = row_of(lane => {
      value = european.value[lane] + premium.value[lane] - riskless[lane]

      // Newton's step is on a square root from above and a logarithm from below, which both keep it
      // from overshooting.
      ratio = time_value[lane] / value
      miss = if ratio < 1.0 { 2.0 * (ratio.sqrt() - 1.0) } else { ratio.ln() }
      stride = 1.0 + miss * value / ((european.slope[lane] + premium.slope[lane]) * deviation[lane])

      // Where the put is exercised there's no slope, so the boundary is moved to just past the
      // spot.
      is_exercised = (can_earn[lane] > 0.0) & (market.log_spot[lane] < boundary[lane])
      escape = 1.02 * (edge[lane] - market.log_spot[lane]) / (edge[lane] - boundary[lane])
      factor = if is_exercised { escape } else if value > 0.0 { stride } else { 1.05 }
      deviation[lane] * smaller(larger(factor, 0.4), 2.0)
    })
  }

  var slope = [0.0; lanes]
  for _ in 0..lattice_rounds {
    european = market.european_on_lattice(deviation, steps)
    slope = row_of(lane => european.slope[lane] + premium.slope[lane])
    deviation = row_of(lane => {
      extra = premium.value[lane] + premium.slope[lane] * (deviation[lane] - premium_at[lane])
      step = (price[lane] - european.value[lane] - extra) / slope[lane]
      deviation[lane] + if step.abs() < 0.03 * deviation[lane] { step } else { 0.0 }
    })
  }

  root = row_of(lane => puts.years[lane].sqrt())
  volatility = row_of(lane => {
    // A call that can capture its dividends may be worth more than this model ever gives. The
    // deviation then runs off to where a tree overflows.
    has_run_off = (cash[lane] > 0.0) & (deviation[lane] > 10.0)
    if has_run_off { F64.nan() } else { deviation[lane] / root[lane] }
  })

  vega = row_of(lane => slope[lane] * root[lane] * puts.strike[lane])
  per_lane(lane => Estimate { volatility: volatility[lane], vega: vega[lane] })
}

inline fn Market.of(puts: Puts) -> Market {
  spot = row_of(lane => puts.spot[lane] / puts.strike[lane])
  interest = row_of(lane => puts.rate[lane] * puts.years[lane])
  total_yield = row_of(lane => puts.dividend_yield[lane] * puts.years[lane])
  Market {
    spot,
    log_spot: row_of(lane => spot[lane].ln()),
    interest,
    total_yield,
    cash: row_of(lane => (-interest[lane]).exp()),
    share: row_of(lane => (-total_yield[lane]).exp()),
  }
}

// Adds the deviation that would give this time value at the money to the one that would far from
// it.
inline fn Market.first_deviation(self, price: Row) -> Row {
  row_of(lane => {
    shares = @spot[lane] * @share[lane]
    time_value = price[lane] - larger(@cash[lane] - shares, 0.0)
    scaled = smaller(time_value / (@cash[lane] * shares).sqrt(), 0.9)
    distance = (@log_spot[lane] + @interest[lane] - @total_yield[lane]).abs()
    2.5 * scaled + 1.2 * distance / (-2.0 * scaled.ln()).sqrt()
  })
}

inline fn density(x: F64) -> F64 { (-0.5 * x * x).exp() * (1.0 / math.tau.sqrt()) }

// Returns the chance that a normal variable is below x, given its density there. This is formula
// 26.2.17 of Abramowitz and Stegun, which is good to 1e-7, and unlike `erfc` can be vectorized.
inline fn chance_below(x: F64, density_there: F64) -> F64 {
  t = 1.0 / x.abs().mul_add(0.2316419, 1.0)
  series = t.mul_add(1.330274429, -1.821255978).mul_add(t, 1.781477937).mul_add(t, -0.356563782)
  tail = density_there * t * series.mul_add(t, 0.319381530)
  if x < 0.0 { tail } else { 1.0 - tail }
}

inline fn Market.european(self, deviation: Row) -> Curve {
  d2 = row_of(lane => @d2(lane, @log_spot[lane], deviation[lane]))
  cash_density = row_of(lane => density(d2[lane]))
  slope = row_of(lane => @cash[lane] * cash_density[lane])
  value = row_of(lane => {
    shares = @spot[lane] * @share[lane]
    @cash[lane] * chance_below(-d2[lane], cash_density[lane])
      - shares * chance_below(-d2[lane] - deviation[lane], slope[lane] / shares)
  })

  Curve { value, slope }
}

inline fn Market.d2(self, lane: Lane, log_price: F64, deviation: F64) -> F64 {
  (log_price + @interest[lane] - @total_yield[lane]) / deviation - 0.5 * deviation
}

// Returns the premium for early exercise, which is taken to fall as a power of the price above the
// boundary. It also moves the logarithm of the boundary by one of Newton's steps.
inline fn Market.premium(self, deviation: Row, edit boundary: Row) -> Curve {
  variance = row_of(lane => deviation[lane] * deviation[lane])
  drift = row_of(lane => @interest[lane] - @total_yield[lane] - 0.5 * variance[lane])
  root = row_of(lane => {
    (
      drift[lane] * drift[lane] + 2.0 * variance[lane] * @interest[lane] / (1.0 - @cash[lane])
    ).sqrt()
  })

  power = row_of(lane => -(drift[lane] + root[lane]) / variance[lane])

  // At the boundary, exercising beats a European put by cash_part - share_part.
  price = row_of(lane => boundary[lane].exp())
  d2 = row_of(lane => @d2(lane, boundary[lane], deviation[lane]))
  vega = row_of(lane => @cash[lane] * density(d2[lane]))
  cash_part = row_of(lane => {
    1.0 - @cash[lane] + @cash[lane] * chance_below(d2[lane], vega[lane] / @cash[lane])
  })

  share_part = row_of(lane => {
    shares = price[lane] * @share[lane]
    price[lane] - shares + shares * chance_below(d2[lane] + deviation[lane], vega[lane] / shares)
  })

  distance = row_of(lane => @log_spot[lane] - boundary[lane])
  decay = row_of(lane => (power[lane] * distance[lane]).exp())
  value = row_of(lane => (cash_part[lane] - share_part[lane]) * decay[lane])
  slope = row_of(lane => {
    power_slope = deviation[lane] * power[lane] * (power[lane] - 1.0) / root[lane]
    value[lane] * distance[lane] * power_slope - vega[lane] * decay[lane]
  })

  boundary = row_of(lane => {
    miss = (share_part[lane] * (power[lane] - 1.0) / (cash_part[lane] * power[lane])).ln()
    rate = 1.0 + vega[lane] / deviation[lane] * (1.0 / share_part[lane] - 1.0 / cash_part[lane])
    boundary[lane] - smaller(larger(miss / rate, -deviation[lane]), deviation[lane])
  })

  Curve { value, slope }
}

// Adds up the binomial chances of the final nodes, outward from the strike on the less likely side.
inline fn Market.european_on_lattice(self, deviation: Row, steps: Steps) -> Curve {
  total = F64(steps)
  move = row_of(lane => deviation[lane] / total.sqrt())
  drift = row_of(lane => (@interest[lane] - @total_yield[lane]) / total)

  // `side` is 1 if that's the put's, and -1 if it's the call's. `count` is the number of moves
  // toward the strike on a path to that side's first node, and `chance` is the chance of each.
  side = row_of(lane => if @spot[lane] * @share[lane] >= @cash[lane] { 1.0 } else { -1.0 })
  toward = row_of(lane => side[lane] * move[lane])
  count = row_of(lane => (0.5 * (total - @log_spot[lane] / toward[lane])).floor())
  rest = row_of(lane => total - count[lane])
  spread = row_of(lane => (2.0 * toward[lane]).expm1())
  chance = row_of(lane => (drift[lane] + toward[lane]).expm1() / spread[lane])
  odds = row_of(lane => (1.0 - chance[lane]) / chance[lane])
  first_price = row_of(lane => (@log_spot[lane] + (count[lane] - rest[lane]) * toward[lane]).exp())

  // This is Stirling's formula for the first node's chance.
  first_chance = row_of(lane => {
    (a, b) = (count[lane], rest[lane])
    surprise = a * (a / (total * chance[lane])).ln() + b * (b / (total * (1.0 - chance[lane]))).ln()
    correction = stirling_error(1.0 / total) - stirling_error(1.0 / a) - stirling_error(1.0 / b)
    (correction - surprise).exp() * (total / (math.tau * a * b)).sqrt()
  })

  // Horner's rule adds up the others from the far end, with one division for them all.
  terms = (3.4 * total.sqrt()).to_int_clamped(1, steps)
  unit = 2.0 / total
  share_odds = row_of(lane => odds[lane] / (1.0 + spread[lane]))
  var cash_sum = [1.0; lanes], share_sum = [1.0; lanes], divisor = [1.0; lanes]
  var above = row_of(lane => count[lane] - F64(terms))
  var below = row_of(lane => rest[lane] + F64(terms + 1))
  for _ in 0..terms {
    for lane in 0..lanes {
      above[lane] += 1.0
      below[lane] -= 1.0
      divisor[lane] *= unit * below[lane]
      factor = unit * above[lane]
      cash_sum[lane] = (factor * odds[lane]).mul_add(cash_sum[lane], divisor[lane])
      share_sum[lane] = (factor * share_odds[lane]).mul_add(share_sum[lane], divisor[lane])
    }
  }

  weight = row_of(lane => @cash[lane] * first_chance[lane])
  Curve {
    value: row_of(lane => {
      gain = (cash_sum[lane] - first_price[lane] * share_sum[lane]) / divisor[lane]
      forward = @cash[lane] - @spot[lane] * @share[lane]
      side[lane] * weight[lane] * gain + larger(forward, 0.0)
    }),

    // Both sums change only by what crosses the strike, as the chance of a move changes.
    slope: row_of(lane => {
      (p, rise) = (chance[lane], 1.0 + spread[lane])
      change = (1.0 + p * (spread[lane] - 2.0 * rise)) / spread[lane]
      share_p = p * rise / (1.0 + p * spread[lane])
      share_change = share_p * (change / p + 1.0)
      crossing = first_price[lane] * share_change / (1.0 - share_p) - change / (1.0 - p)
      weight[lane] * rest[lane] * crossing / total.sqrt()
    }),
  }
}

inline fn stirling_error(inverse: F64) -> F64 { inverse * (1.0 / 12.0 - inverse * inverse / 360.0) }
