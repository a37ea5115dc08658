// The words that a caller shows for a rejection.

import pricer { Contract, Quote, Reason }
import ./helpers { at, one_year_put }

test "a rejected option or quote shows what's wrong with it" {
  option = at(Contract { ..one_year_put, strike: -5.0 }, 0.2)
  expect pricer.values([option])[0] is :rejected(reason)
    and "{reason}" == "the strike has to be finite and above zero"

  quote = Quote { contract: Contract { ..one_year_put, strike: 120.0 }, price: 19.0 }
  expect pricer.implied_volatilities([quote])[0] is :rejected(reason)
    and "{reason}" == "the price is less than exercising now pays"
}

test "each reason keeps its words" {
  wordings: List<(Reason, Text)> = [
    (:bad_spot, "the spot has to be finite and above zero"),
    (:bad_strike, "the strike has to be finite and above zero"),
    (:bad_years, "the time to expiry has to be finite and above zero"),
    (:bad_rate, "the rate has to be finite"),
    (:bad_dividend_yield, "the dividend yield has to be finite"),
    (:bad_dividend, "a dividend's time and amount have to be finite, and it can't be negative"),
    (:dividends_too_large, "the dividends until expiry are worth the spot or more"),
    (:bad_volatility, "the volatility has to be finite and above zero"),
    (:too_few_steps, "the share's drift outruns so low a volatility, unless there are more steps"),
    (:too_extreme, "the numbers are too large or too small for 64-bit floats"),
    (:bad_price, "the price has to be finite, and can't be negative"),
    (:below_exercise_value, "the price is less than exercising now pays"),
    (:no_time_value, "the price is the value with no volatility, so it doesn't single one out"),
    (:below_lowest_value(4.5), "the price is below 4.5, the value at the lowest volatility"),
    (:above_highest_value(20.5), "the price is above 20.5, the value at the highest volatility"),
  ]

  for (reason, words) in wordings { expect "{reason}" == words }
}
