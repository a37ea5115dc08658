# Notes

## Open questions
- Is a call "never worth exercising early" (rule 12) just because its boundary has no windows? I
  took it to mean never, even at the instant before a drop. A tree can only exercise at a step, so
  it can miss a gain that's smaller than a step's interest or decay. A call with spot 105, strike
  100, a year left and a dividend of 0.005 at expiry has no windows at 500 steps. A decay over that
  year still exercises it just before the drop, and so is 0.005 above its European twin's.

## Rules that must always hold
1. Each value is a plain tree's value, within the tolerance, with cash dividends or without. So are
   delta, gamma and theta, read as README.md says. A decay is within twice a value's tolerance.
2. I get exactly one result for each contract, in the order that I gave them.
3. No contract's result depends on what else is in the batch, even if something there is rejected
   or has bad dividends.
4. An option that I can exercise early is never worth less than exercising it now.
5. A volatility that's found for my quote is one that I allowed, and gives my price back.
6. A quote that no allowed volatility explains is rejected, with the reason.
7. I'm told to exercise early at just those prices where that beats holding on.
8. A dividend counts exactly once or not at all. Reordering my list, or adding dividends that are
   ignored or zero, changes no result by a single bit.
9. A dividend's drop never shows up as decay or spoils delta, even in the first two steps.
10. A span of zero gives a decay of exactly zero for every option that can be valued.
11. A program that imports the package can be released, whichever calls it makes.
12. An American call that's never worth exercising early has its European twin's decay, within the
    tolerance.

## Other rules
- The tree is Cox, Ross and Rubinstein's. It has no valid probabilities when the volatility is below
  |rate - dividend yield| × √(years / steps), so such an option is rejected.
- Every value comes from working back through a tree, even a European option's. Formulas only guess
  where a search for a volatility should start, and give the rho of an option that's sure to be
  exercised at expiry.
- A value's tolerance is 1e-10 of the strike for a put, and of the whole spot for a call. Where a
  negative rate or yield makes that amount grow by expiry, it's of the grown one. Very negative
  rates are accepted, though below a rate × years of -23 the tolerance is more than the strike.
- The tolerance for delta, gamma and theta is a millionth, plus an allowance for rounding that
  README.md gives. Vega and rho have none, where they're differences between two trees.
- A `steps` or an `allowed` that's out of range is the caller's mistake, and panics in their code.
  So is a `span` that's negative or isn't finite.
- The caller chooses which volatilities are allowed, and the default is 0.01% to 500%.
- A quote that has no time value is rejected with a reason of its own, since a whole range of
  volatilities explains it. The value with no volatility includes the dividends.
- A boundary is rejected as too extreme if a window's price overflows. That happens to a call that
  may be exercised early once volatility × √(years × steps) nears 700.
- A dividend has gone at the first step that's at or after its time, give or take a millionth of a
  step. It counts if it hasn't gone now and has gone at expiry. Dividends at the same time add up.
- A dividend is discounted from its own time, even if it's within a millionth of a step of a step.
- The share's price is the counted dividends that haven't gone, discounted at the rate, plus a part
  that moves with the volatility and the yield. Exercising, windows and ties go by the whole price.
- `bad_dividend` and then `dividends_too_large` come after a contract's other faults, and before a
  bad volatility or price. A bad dividend is rejected even if it wouldn't count.
- Theta is at an unchanged spot, with the dividends drawing nearer. Rho includes the change in what
  they're worth now.
- Vega with dividends keeps the tree's dates, and spreads two more steps' variance over its steps.
- A decay is the value at the end of the span less the value now, both from trees with the given
  steps. The market stands still, while expiry and the dividends draw nearer. An option that expires
  within the span, or just at its end, ends up worth what it pays at expiry.
- The share falls by each dividend that goes within the span, and by nothing else.
- Just before each such drop, in order of time, an American call is exercised if that pays more than
  the call is worth just after the drop. That worth comes from a tree with the given steps, or is
  what the call pays if the drop is at expiry. Dividends at the same time are one drop.
- A call that's exercised ends up worth what that paid, with no interest. One that isn't ends up
  like any other option. Either may be less than exercising now pays.
- A decay is rejected for the same reason as the value now, or else as the value at the end of the
  span, even if the call is exercised before then. That's `dividends_too_large` if the dividends
  that go within it add up to the spot or more. A call's decay is also rejected if its value just
  after a drop is, unless it has been exercised already.
- The tree for now decides which dividends count in a decay. Each of those has either gone by the
  end of the span, give or take a millionth of the later tree's step, or counts in that tree too.
- A contract with no time left is rejected, and so is a volatility of zero.
- An option that's so far out of the money that it's worth under a tenth of the tolerance may be
  valued at exactly zero, with sensitivities of zero.
- Sensitivities are rejected as too extreme if the tree's prices are so close together that gamma
  would be rounding error. The option can still be valued.
- Exercising only wins if it beats holding on by more than 1e-13 of the strike, or for a call, of the
  share's price then. A tie goes to holding on, in a boundary and in a decay.
- A window's `low` is zero if the share's price there is too small for a float. A boundary is
  rejected as too extreme if the tree's prices beside the strike are about e^680 from the spot.
- An option is rejected as too extreme if its spot, its strike, their ratio or one step's time is
  under 2.2e-308, or if a negative rate or yield grows its strike or share by e^709 or more.
- An option whose dividends count is also too extreme if |rate × years| is about 710 or more, if its
  strike is under 2.2e-308 once it's discounted by that, or if its dividends are 1e290 times its
  strike once they're grown by that.
- Rho is the slope over a small nudge of the rate, which never passes the yield. If the two are
  equal, the nudge is upward. Where an American option's value bends within the nudge, rho is an
  average across the bend. The nudge is smaller where dividends are over 99% of the spot.
