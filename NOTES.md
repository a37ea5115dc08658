# Notes

## Open questions
- SPEC.md doesn't name a tree. This is Cox, Ross and Rubinstein's, the one that textbooks call
  plain. It has no valid probabilities when the volatility is below
  |rate - dividend yield| × √(years / steps), so such an option is rejected.
- SPEC.md says that the package works backward through a tree. That's taken to hold for every value,
  even a European option's, which a sum over the tree's last nodes would give far sooner. Formulas
  only guess where a search for a volatility should start.
- SPEC.md doesn't give the tolerance. It's taken as 1e-10 of the strike for a put, and of the spot
  for a call. Where a negative rate or yield makes that amount grow by expiry, it's of the grown one.
  So once rate × years is below -23, the tolerance is more than the strike itself. The alternative
  is to reject such contracts.
- SPEC.md gives no tolerance for sensitivities either. For delta, gamma and theta it's taken as a
  millionth, plus the rounding error that a plain tree has too. README.md has the details. Vega and
  rho have none, since they're differences between two trees.
- SPEC.md doesn't say what to do with a `steps` or an `allowed` that's out of range. It's taken as
  the caller's mistake, and panics in their code. The alternative is for each call to fail.
- SPEC.md doesn't say which volatilities are allowed. The caller chooses, and the default is 0.01% to
  500%.
- SPEC.md doesn't say what to do with a quote that has no time value, such as an American put that's
  quoted at just what exercising pays. A whole range of volatilities explains it, and any one of
  them would be a guess, so it's rejected with a reason of its own.
- SPEC.md doesn't say what a boundary is if a window's price overflows. It's rejected as too extreme.
  That happens to a call that may be exercised early once volatility × √(years × steps) nears 700,
  as with 160%, two years and 100,000 steps. The alternative is a `high` of infinity, which would
  keep the critical price.

## Rules that must always hold
1. Each value is a plain tree's value, within the tolerance. So are delta, gamma and theta.
2. I get exactly one result for each contract, in the order that I gave them.
3. No contract's result depends on what else is in the batch, even if something there is rejected.
4. An option that I can exercise early is never worth less than exercising it now.
5. A volatility that's found for my quote is one that I allowed, and gives my price back.
6. A quote that no allowed volatility explains is rejected, with the reason.
7. I'm told to exercise early at just those prices where that beats holding on.

## Other rules
- A contract with no time left is rejected, and so is a volatility of zero.
- An option that's so far out of the money that it's worth under a tenth of the tolerance may be
  valued at exactly zero, with sensitivities of zero.
- Sensitivities are rejected as too extreme if the tree's prices are so close together that gamma
  would be rounding error. The option can still be valued.
- Exercising only wins if it beats holding on by more than 1e-13 of the strike, or for a call, of the
  share's price then. A tie goes to holding on.
- A window's `low` is zero if the share's price there is too small for a float. A boundary is
  rejected as too extreme if the tree's prices beside the strike are about e^680 from the spot.
- An option is rejected as too extreme if its spot, its strike, their ratio or one step's time is
  under 2.2e-308, or if a negative rate or yield grows its strike or share by e^709 or more.
- Rho is the slope over a small nudge of the rate, which never passes the yield. If the two are
  equal, the nudge is upward. Where an American option's value bends within the nudge, rho is an
  average across the bend.
