# Notes

There are no open questions about the spec.

## Rules that must always hold
1. Each value is a plain tree's value, with cash dividends or without. So are delta, gamma, theta and
   a decay, read as README.md says. Each is within the tolerance that it gives.
2. I get exactly one result for each contract, in the order that I gave them. None depends on what
   else is in the batch, even if something there is rejected or has bad dividends.
3. An option that I can exercise early is never worth less than exercising it now.
4. A volatility that's found for my quote is one that I allowed, and gives my price back. A quote
   that no allowed volatility explains is rejected, with the reason.
5. I'm told to exercise early at just those prices where that beats holding on.
6. A dividend counts exactly once or not at all. Reordering my list, or adding dividends that are
   ignored or zero, changes no result by a single bit.
7. A dividend's drop never shows up as decay or spoils delta, even in the first two steps.
8. A span of zero gives a decay of exactly zero for every option that can be valued.
9. An American call that's never worth exercising early, not even at the instant before a drop, has
   its European twin's decay, within the tolerance. Having no windows isn't enough, since a tree can
   only exercise at a step.
10. A program that imports the package can be released, whichever calls it makes.

## Other rules

### Values and sensitivities
- Every value comes from working back through a tree, even a European option's.
- An option that's so far out of the money that it's worth under a tenth of the tolerance may be
  valued at exactly zero, with sensitivities of zero.
- Very negative rates are accepted, though below a rate × years of -23 the tolerance is more than
  the strike.
- Vega and rho have no tolerance, where they're differences between two trees.
- Rho is the slope over a small nudge of the rate, which never passes the yield. If the two are
  equal, the nudge is upward. Where an American option's value bends within the nudge, rho is an
  average across the bend. The nudge is smaller where dividends are over 99% of the spot.
- A dividend is discounted from its own time, even if it's within a millionth of a step of a step.

### Exercising and decay
- Exercising only wins if it beats holding on by more than 1e-13 of the strike, or for a call, of the
  share's whole price then. A tie goes to holding on, in a boundary and in a decay.
- A window's `low` is zero if the share's price there is too small for a float.
- The tree for now decides which dividends count in a decay. Each of those has either gone by the
  end of the span, give or take a millionth of the later tree's step, or counts in that tree too.
  The share falls by each that has gone, and by nothing else.
- An American call meets the drops within a span in order of time, and dividends at the same time
  are one drop. Its value just after one comes from a tree with the given steps, or is what it pays
  if the drop is at expiry.

### Rejections
- `bad_dividend` and then `dividends_too_large` come after a contract's other faults, and before a
  bad volatility or price.
- The value with no volatility, which makes a quote `no_time_value`, includes the dividends.
- A decay is rejected for the same reason as the value now, or else as the value at the end of the
  span, even if the call is exercised before then. That's `dividends_too_large` if the dividends
  that go within it add up to the spot or more. A call's decay is also rejected if its value just
  after a drop is, unless it has been exercised already.
- An option is `too_extreme` if its spot, its strike, their ratio or one step's time is under
  2.2e-308, or if a negative rate or yield grows its strike or share by e^709 or more. If any
  dividends count, it's also so if |rate × years| is about 710 or more, if its strike is under
  2.2e-308 once it's discounted by that, or if its dividends are 1e290 times its strike once they're
  grown by that.
- Sensitivities are `too_extreme` if the tree's prices are so close together that gamma would be
  rounding error. The option can still be valued.
- A boundary is `too_extreme` if the tree's prices beside the strike are about e^680 from the spot,
  or if a window's price overflows. That happens to a call that may be exercised early once
  volatility × √(years × steps) nears 700.
