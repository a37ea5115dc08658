// Works back from quoted prices to volatilities.

part of pricer

// Returns an allowed volatility for each quote, at which `values` gives its price. The two differ
// by at most 1e-10 of a put's strike or a call's spot, or of the price if that's larger.
pub fn implied_volatilities(
  quotes: [Quote],
  steps: Steps = default_steps,
  allowed: Volatilities = Volatilities {},
) -> List<Outcome<F64>> {
  claim result.size == quotes.size
  tested claim every outcome in result {
    if outcome is :ok(volatility) { allowed.lowest <= volatility <= allowed.highest }
  }

  guesses = batches.map_groups(quotes, Guess {}, group => guesses_for(group, steps))
  var outcomes = List<Outcome<F64>>.filled(quotes.size, :rejected(:too_extreme))
  for wave in batches
      .order_by(quotes.size, position => guesses[position].rank)
      .chunks(batches.wave_size) {
    var open = parallel.map(wave, position => Inquiry {
      position,
      contract: quotes[position].contract,
      progress: search.start(quotes[position], allowed, steps, guesses[position].estimate()),
    })

    // Each round packs the searches that are still open into full vectors.
    loop {
      for inquiry in open {
        if inquiry.progress is :done(outcome) { outcomes[inquiry.position] = outcome }
      }

      open.retain(inquiry => inquiry.progress is :searching(_))
      if open.is_empty() { break }
      open.parallel_chunks(batches.job_size(open.size), (_, edit job) => advance(edit job, steps))
    }
  }

  outcomes
}

// There's one of these for each quote, so it's kept small. Vega is only good to a percent anyway.
type Guess { volatility: F64 = 0.0, vega: F32 = 0.0, rank: u32 = 0 }

fn Guess.estimate(self) -> Estimate { Estimate { volatility: @volatility, vega: F64(@vega) } }

fn guesses_for(quotes: [Quote; lanes], steps: Steps) -> [Guess; lanes] {
  found = estimates.of(quotes, steps)
  ranks = likeness.ranks(per_lane(lane => Option {
    contract: quotes[lane].contract,
    volatility: found[lane].volatility,
  }))

  per_lane(lane => Guess {
    volatility: found[lane].volatility,
    vega: F32(found[lane].vega),
    rank: ranks[lane],
  })
}

type Inquiry { position: Int, contract: Contract, progress: search.Progress }

// Values each search's guess.
fn advance(edit job: [Inquiry], steps: Steps) {
  var grid = Grid.new()
  for start in 0..job.size by lanes {
    edit members = job[start..min(start + lanes, job.size)]
    group = per_lane(lane => {
      inquiry = members[min(lane, members.size - 1)]
      :searching(each) = inquiry.progress else panic("only open searches are advanced")
      Option { contract: inquiry.contract, volatility: each.guess }
    })

    found = values_of(edit grid, group, steps)
    for lane, edit inquiry in members {
      :searching(each) = inquiry.progress else panic("only open searches are advanced")
      inquiry.progress = match found[lane] {
        :ok(value) => each.after(value)
        :rejected(reason) => :done(:rejected(reason))
      }
    }
  }
}
