// Ranks options so that those which need much the same nodes share a vector. Only the speed depends
// on it, so rough numbers will do.

import ./batches { Place }
import ./rows { lanes, larger, per_lane, row_of, smaller }
import ./trees { Group, Puts }

// The nodes depend on the strike, the drift and the exercise boundary, each in deviations from the
// spot. A rank interleaves their bits, so that neighbors are close in all three.
pub simd fn places(group: Group) -> [Place; lanes] {
  puts = Puts.of(group)
  deviation = row_of(lane => puts.volatility[lane] * puts.years[lane].sqrt())
  interest = row_of(lane => puts.rate[lane] * puts.years[lane] / deviation[lane])
  dividend = row_of(lane => puts.dividend_yield[lane] * puts.years[lane] / deviation[lane])
  strike = row_of(lane => (puts.strike[lane] / puts.spot[lane]).ln() / deviation[lane])
  boundary = row_of(lane => {
    level = strike[lane] - depth(interest[lane], dividend[lane], deviation[lane])
    if (puts.is_american[lane] > 0.0) & (interest[lane] > 0.0) & (level > -7.0) {
      level
    } else {
      -8.0
    }
  })

  var ranks = [u32(0); lanes]
  for lane in 0..lanes {
    drift = interest[lane] - dividend[lane] - 0.5 * deviation[lane]
    ranks[lane] =
      spread(64.0 * boundary[lane]) << 2 | spread(16.0 * strike[lane]) << 1 | spread(16.0 * drift)
  }

  per_lane(lane => Place { rank: ranks[lane] })
}

// Returns about how far the boundary is below the strike, halfway to expiry. Everything is in
// deviations. It starts where interest outweighs dividends, and sinks more if the gain is small.
inline fn depth(interest: F64, dividend: F64, deviation: F64) -> F64 {
  ratio = interest / larger(dividend, interest)
  gain = interest - dividend * ratio / (1.0 + deviation)
  larger(0.45 - ratio.ln() / deviation, 0.55 * (1.0 + 0.16 / (gain * gain)).ln().sqrt())
}

// Turns a number from -512 to 512 into ten bits, with two zeros between each and the next.
inline fn spread(x: F64) -> u32 {
  var bits = u64((x + 512.0).to_int_clamped(0, 1023))
  bits = (bits | bits << 16) & 0x0300_00ff
  bits = (bits | bits << 8) & 0x0300_f00f
  bits = (bits | bits << 4) & 0x030c_30c3
  u32((bits | bits << 2) & 0x0924_9249)
}
