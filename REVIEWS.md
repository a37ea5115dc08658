# Reviews

## 2027-01-07, of b0c230d

Unless a case says otherwise, it has 500 steps, a rate of 5%, a volatility of 20% and no yield. A day
is 1/365 of a year.

### Bug: a dividend shows up in the decay of an American call that's better held

**Input.** A call with spot 110, strike 100, 1 year left and a dividend of 2 at 0.25 years, and its
European twin. The span is 1 year.

**The right answer** is -8.119309 for both. The dividend is less than the interest on the strike, so
exercising early never pays: the American call's boundary has no windows, and the two have the same
value, 16.119309, to the last bit. The share falls to 108, and by the ticket and NOTES.md, an option
that expires at the end of the span "ends up worth what it pays at expiry", which is 8. With no
dividend, and its worth taken out of the spot, the decay is -8.09.

**The program gave** -6.119309 for the American call, and -8.119309 for the European. The American
call gains the whole dividend, which breaks rule 9, and the loss is understated.

It also happens over a weekend, and to a call that doesn't expire. In each row the boundary says to
hold at this spot, and the results are much the same with 100,000 steps.

| Spot | Strike | Time left | Volatility | Dividend | Span | Right | Given |
|-:|-:|-|-:|-|-|-:|-:|
| 100 | 99 | 3 days | 40% | 0.5 in 1 day | 3 days | -1.278365 | -0.778365 |
| 100 | 98 | 30 days | 40% | 1 in 1 day | 30 days | -4.228303 | -3.228303 |
| 130 | 100 | 1 year | 20% | 3 at 0.1 years | 0.75 years | -4.355049 | -2.618559 |

README.md and NOTES.md's second open question do say that an American option ends up worth at least
what exercising now pays. But their reason is a call that should be exercised before the drop, and
README.md sends its holder to `exercise_boundaries`, which here says to hold. Nor does the first
open question excuse it: whether or not the share falls, one of these twins is out by the dividend.

### For the owner to decide

README.md or NOTES.md names each of these, but they could hurt a user.

- **The share falls by a dividend within the span,** though the ticket says that the market stands
  still (the first open question). An American put with spot and strike 100, 3 days left and a
  dividend of 1 tomorrow decays by -0.30 over 3 days. At a spot that stood still, it would be -1.30.
- **Decay assumes that a call is exercised in time** (the second). An American call with spot 150,
  strike 100, 2 years left and a dividend of 15 tomorrow has a decay of 0 over 3 days. Someone who
  just waits loses 4.43.
- **A day's decay can be almost all error.** An American call has spot 100, strike 70, 2 years left,
  a volatility of 24%, and 1.5 each quarter from 0.035 years. Its decay is -0.0007, against -0.0106
  with 100,000 steps and -0.0104 from theta. README.md warns of this, but its example is only 14% out.
- **An American call's vega and rho can be well over README.md's "few percent" out.** With spot 100,
  strike 86, 1 year left, a volatility of 15% and 1.5 each quarter from day 7, they're 13.37 and
  25.21. Nudging a tree of 100,000 steps gives 11.73 and 21.60. About one such call in a hundred is
  over 3.5% out.
- **One ordinary boundary can take a minute.** With 100,000 steps, an American put with spot and
  strike 100 takes 0.03 s with 8 days left, and 59 s with 7 (README.md's "steps of a few seconds").
  With a year left and a dividend of 1 at 0.5 years, it takes 21 s.
- **A call's boundary can be refused for prices that nobody needs.** With 100,000 steps, an American
  call with spot and strike 100, 3 years left, a yield of 2% and a volatility of 150% is `too_extreme`.

### What I tried

I called an optimized build from outside the project, and judged it by a tree of my own in 80-bit
floats. Nothing else went wrong.

- Values, delta, gamma, theta, boundaries and decays for 330,000 options with 2 to 1,000 steps, and
  1,600 with up to 12,000, and four values with 100,000. They had rates that were zero, negative or
  equal to the yield, strikes on the spot, and dividends now, on a step, at expiry and at the span's
  end. 7,000 more had a dividend in the first two steps. Taking NOTES.md's rule for the end of a
  span as given, the worst error was under a seventh of its tolerance.
- Six of those boundaries missed NOTES.md's margin for a tie, at rates near zero or very high
  volatilities. Each was at a price a billion times the spot or more, or about a millionth of it,
  which looks like rounding and harms nobody.
- Volatilities for 280,000 quotes that were built from a known one, in narrow and wide ranges.
- Each call on 40,000 options with NaNs, infinities and the largest and smallest floats among them.
  None panicked. Shuffling the batch, reversing the dividends and adding spare ones changed no bit.
- Vega and rho against nudged trees, each call's time for 1,000 single options with 20,000 steps, and
  README.md's three examples in a new project.
