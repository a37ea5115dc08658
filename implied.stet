// Works back from quoted prices to volatilities.

part of pricer

// Returns an allowed volatility for each quote, at which `values` gives its price. The two differ
// by at most 1e-10 of a put's strike or a call's spot, or of the price if that's larger.
pub fn implied_volatilities(
  quotes: [Quote],
  steps: Steps = default_steps,
  allowed: Volatilities = Volatilities {},
) -> List<Outcome<F64>> {
  claim result.size == quotes.size
  claim every outcome in result {
    if outcome is :ok(volatility) { allowed.lowest <= volatility <= allowed.highest }
  }

  var progress = parallel.map(quotes, quote => search.start(quote, allowed, steps))

  // Each round packs the searches that are still open into full vectors.
  loop {
    invariant every state in progress { search.stays_within(state, allowed) }

    var open = List<(Size, Search)>()
    for i, state in progress {
      invariant every entry in open { search.stays_within(:searching(entry.1), allowed) }

      if state is :searching(each) { open.push((i, each)) }
    }

    if open.is_empty() { break }
    guesses =
      open.map(((i, each)) => Option { contract: quotes[i].contract, volatility: each.guess })
    found = values(guesses, steps)
    for index, (i, each) in open {
      progress[i] = match found[index] {
        :ok(value) => each.after(value)
        :rejected(reason) => :done(:rejected(reason))
      }
    }
  }

  progress.map(state => match state {
    :done(outcome) => outcome
    :searching(_) => panic("the rounds go on until no search is open")
  })
}
