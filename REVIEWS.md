# Reviews

## 2027-01-07, of b0c230d

Unless a case says otherwise, it has 500 steps, a rate of 5%, a volatility of 20% and no yield. A day
is 1/365 of a year.

### Bug: a dividend shows up in the decay of an American call that's better held

**Input.** A call with spot 110, strike 100, 1 year left and a dividend of 2 at 0.25 years, and its
European twin. The span is 1 year.

**The right answer** is -8.119309 for both. The dividend is less than the interest on the strike, so
exercising early never pays: the American call's boundary has no windows, and the two have the same
value, 16.119309, to the last bit. The share falls to 108, and by the ticket and NOTES.md, an option
that expires at the end of the span "ends up worth what it pays at expiry", which is 8. With no
dividend, and its worth taken out of the spot, the decay is -8.09.

**The program gave** -6.119309 for the American call, and -8.119309 for the European. The American
call gains the whole dividend, which breaks rule 9, and the loss is understated.

It also happens over a weekend, and to a call that doesn't expire. In each row the boundary says to
hold at this spot, and the results are much the same with 100,000 steps.

| Spot | Strike | Time left | Volatility | Dividend | Span | Right | Given |
|-:|-:|-|-:|-|-|-:|-:|
| 100 | 99 | 3 days | 40% | 0.5 in 1 day | 3 days | -1.278365 | -0.778365 |
| 100 | 98 | 30 days | 40% | 1 in 1 day | 30 days | -4.228303 | -3.228303 |
| 130 | 100 | 1 year | 20% | 3 at 0.1 years | 0.75 years | -4.355049 | -2.618559 |

README.md and NOTES.md's second open question do say that an American option ends up worth at least
what exercising now pays. But their reason is a call that should be exercised before the drop, and
README.md sends its holder to `exercise_boundaries`, which here says to hold. Nor does the first
open question excuse it: whether or not the share falls, one of these twins is out by the dividend.

### For the owner to decide

README.md or NOTES.md names each of these, but they could hurt a user.

- **The share falls by a dividend within the span,** though the ticket says that the market stands
  still (the first open question). An American put with spot and strike 100, 3 days left and a
  dividend of 1 tomorrow decays by -0.30 over 3 days. At a spot that stood still, it would be -1.30.
- **Decay assumes that a call is exercised in time** (the second). An American call with spot 150,
  strike 100, 2 years left and a dividend of 15 tomorrow has a decay of 0 over 3 days. Someone who
  just waits loses 4.43.
- **A day's decay can be almost all error.** An American call has spot 100, strike 70, 2 years left,
  a volatility of 24%, and 1.5 each quarter from 0.035 years. Its decay is -0.0007, against -0.0106
  with 100,000 steps and -0.0104 from theta. README.md warns of this, but its example is only 14% out.
- **An American call's vega and rho can be well over README.md's "few percent" out.** With spot 100,
  strike 86, 1 year left, a volatility of 15% and 1.5 each quarter from day 7, they're 13.37 and
  25.21. Nudging a tree of 100,000 steps gives 11.73 and 21.60. About one such call in a hundred is
  over 3.5% out.
- **One ordinary boundary can take a minute.** With 100,000 steps, an American put with spot and
  strike 100 takes 0.03 s with 8 days left, and 59 s with 7 (README.md's "steps of a few seconds").
  With a year left and a dividend of 1 at 0.5 years, it takes 21 s.
- **A call's boundary can be refused for prices that nobody needs.** With 100,000 steps, an American
  call with spot and strike 100, 3 years left, a yield of 2% and a volatility of 150% is `too_extreme`.

### What I tried

I called an optimized build from outside the project, and judged it by a tree of my own in 80-bit
floats. Nothing else went wrong.

- Values, delta, gamma, theta, boundaries and decays for 330,000 options with 2 to 1,000 steps, and
  1,600 with up to 12,000, and four values with 100,000. They had rates that were zero, negative or
  equal to the yield, strikes on the spot, and dividends now, on a step, at expiry and at the span's
  end. 7,000 more had a dividend in the first two steps. Taking NOTES.md's rule for the end of a
  span as given, the worst error was under a seventh of its tolerance.
- Six of those boundaries missed NOTES.md's margin for a tie, at rates near zero or very high
  volatilities. Each was at a price a billion times the spot or more, or about a millionth of it,
  which looks like rounding and harms nobody.
- Volatilities for 280,000 quotes that were built from a known one, in narrow and wide ranges.
- Each call on 40,000 options with NaNs, infinities and the largest and smallest floats among them.
  None panicked. Shuffling the batch, reversing the dividends and adding spare ones changed no bit.
- Vega and rho against nudged trees, each call's time for 1,000 single options with 20,000 steps, and
  README.md's three examples in a new project.

## 2027-01-07, of 693721e

This one looked where the review above didn't, and has the same defaults. That review's bug is still
open, since no code has changed.

### Bug: a program that calls `implied_volatilities` can't be released

**Input.** README.md's first example, unchanged, as the src/main.stet of a new project. That project
comes from `stet new DIR tool`, less the starter's sample rules and tests, and has the package from
`stet add PATH quant/pricer`. Then run `stet release`.

**The right answer** is a released program. SPEC.md asks for "a package that other programs import",
and a release is how they ship. README.md's other two examples are released this way.

**It gave** no program, with Stet 20270105-b000e3838:

```
deps/quant.pricer/implied.stet:145: not proved: its proof doesn't get past `solved`, and Stet can't say why.
release: FAILED: the claim at deps/quant.pricer/implied.stet:145 isn't proved.
```

It fails the same way with `--fresh` and with `--fresh --thorough`, after about a minute each, and
`stet prove` fails there too. So does a program whose only call is `implied_volatilities`. One that
only calls `values`, `sensitivities`, `exercise_boundaries` or `decays` is released.

Nothing warns of it here: `stet prove --thorough` and `stet release` pass in the package itself, and
so does `stet prove deps` in the caller's project. `stet build` works, and the example then prints
what README.md says. Stet adds that this "may be a gap in Stet", so the claim may well be true.

### Bug: two stale quotes make a batch many times slower than its quotes are apart

**Input.** Three quotes for American options with spot 100, 1 year left, and dividends of 1 at 0.125,
0.375, 0.625 and 0.875 years. They're a put with strike 100 at 7, a put with strike 130 at 30, and a
call with strike 70 at 30.10. The last two are `below_lowest_value`, as a few quotes in any real
book are.

**The right time** is no more than the three take apart. README.md says to "pass whole batches, since
one contract takes as long as eight", and that time grows as steps^1.5, with two exceptions that are
both boundaries.

**The program took** 18 times that with the most steps, and its time grew faster than steps². The
answers were right.

| Steps | Three calls, in all | One batch |
|-:|-:|-:|
| 10,000 | 0.07 s | 0.2 s |
| 100,000 | 2.1 s | 39 s |

It doesn't need dividends. With none, and the second put European and quoted at 20, the three take
0.16 s apart and 5.2 s together at 100,000 steps. Nor does it need so many steps: 50 listed quotes
with no dividends took 0.21 s at 5,000 steps, and 0.005 s without their one stale quote. It matters
little at 500 steps, or in a book of thousands.

### For the owner to decide

- **On the day before a dividend, a long call's vega and rho can be zero when they're far from it.**
  README.md says "a few percent", and the review above found 17%. An American call has spot 100,
  strike 77.5, 2 years left, and 1.5 each quarter from tomorrow. A step is longer than a day, so it's
  to be exercised now, for 22.50, and its vega and rho are 0. With 100,000 steps it's worth 22.53,
  and they're 6.15 and 13.44. With a strike of 78, they're 36% and 39% too high.

### What I tried

I called the package from other projects, in optimized builds. Nothing else went wrong.

- 173,000 quotes that weren't built from a known volatility: rounded to the cent, stale, zero, at what
  exercising pays, a hair above the lowest value, and at the spot or the strike. I judged each by
  `values` at its volatility, or at both ends of ranges from a single volatility up to 1e-300 to 1e300.
  None that an allowed volatility explains was rejected, unless it had no time value.
- `at`, `windows` and `should_exercise_now` agreed with each other for 117,000 boundaries, and an
  option that's to be exercised now was worth what that pays.
- No bit changed on one core, in a development build, in batches that reuse a grid at up to 30,000
  steps, or beside options that drift straight up or down. Eight tasks that called at the same time
  got the same totals as one did.
- Sensitivities of 6,000 listed options against 8,000 steps, many with a dividend in the next five
  days, and the signs of gamma, vega and rho.
- Lists of up to 2,000 dividends, for time, and spans that are a rounding error away from expiry or
  from a dividend. Those moved a decay by at most 1.1e-7.
