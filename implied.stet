// Works back from quoted prices to volatilities.

part of pricer

// Returns an allowed volatility for each quote, at which `values` gives its price. The two differ
// by at most 1e-10 of a put's strike or a call's spot, or of the price if that's larger.
pub fn implied_volatilities(
  quotes: [Quote],
  steps: Steps = default_steps,
  allowed: Volatilities = Volatilities {},
) -> List<Outcome<F64>> {
  claim terminates

  claim result.size == quotes.size
  claim every outcome in result {
    if outcome is :ok(volatility) { allowed.lowest <= volatility <= allowed.highest }
  }

  claim every i in 0..quotes.size { is_justified(result[i], quotes[i], allowed, steps) }

  guesses = batches.map_groups(quotes, Guess {}, group => guesses_for(group, steps))
  order = batches.order_by(quotes.size, position => guesses[position].rank)
  request = Request { quotes, allowed, steps }
  var outcomes = batches.unanswered<F64>(quotes.size)
  batches.each_wave(order, (done, wave) => {
    invariant every k in 0..done { is_answered(outcomes[order[k]]) }
    invariant request.has_no_wrong(outcomes)

    request.search_wave(edit outcomes, wave, guesses)
  })

  // The order holds every position, so each quote was in some wave.
  prove every i in 0..quotes.size { is_answered(outcomes[i]) } by { prove order.has(i) }
  outcomes
}

// Says that a volatility gives the quote's price back, or that the reason for a rejection is true.
// It takes `too_few_steps` and `too_extreme` on trust, if the quote has no flaw.
spec fn is_justified(
  outcome: Outcome<F64>,
  quote: Quote,
  allowed: Volatilities,
  steps: Steps,
) -> Bool {
  Quote { contract, price } = quote
  tolerance = search.tolerance_for(quote)
  if outcome is :rejected(reason) and search.rules_out(reason, quote, steps) { return true }
  contracts.fault(contract, steps) is none and 0.0 <= price < F64.infinity() and match outcome {
    :ok(volatility) =>
      allowed.lowest <= volatility <= allowed.highest and gives_price_back(volatility, quote, steps)
    :rejected(:below_lowest_value(value)) => is_value_at(
      value,
      contract,
      search.lowest_usable(contract, allowed, steps),
      steps,
    )
      and price < value
      and not value.is_near(price, tolerance)
    :rejected(:above_highest_value(value)) => is_value_at(value, contract, allowed.highest, steps)
      and price >= value
      and not value.is_near(price, tolerance)
    :rejected(_) => false
  }
}

spec fn gives_price_back(volatility: F64, quote: Quote, steps: Steps) -> Bool {
  opaque

  any value: F64 {
    is_value_at(value, quote.contract, volatility, steps)
      and value.is_near(quote.price, search.tolerance_for(quote))
  }
}

spec fn is_value_at(value: F64, contract: Contract, volatility: F64, steps: Steps) -> Bool {
  opaque

  batches.is_answer_for(Outcome<F64>.ok(value), Option { contract, volatility }, steps, values_of)
}

type Request { quotes: [Quote], allowed: Volatilities, steps: Steps }

// Answers the quotes at the wave's positions, and spoils no other answer.
fn Request.search_wave(self, edit outcomes: [Outcome<F64>], wave: [Int], guesses: [Guess]) {
  proved require outcomes.size == @quotes.size and guesses.size == @quotes.size
  proved require every position in wave { 0 <= position < @quotes.size }
  claim every position in wave { is_answered(outcomes[position]) }
  claim stays_answered(old outcomes, outcomes)
  claim if @has_no_wrong(old outcomes) { @has_no_wrong(outcomes) }

  var open = @inquiries(wave, guesses)

  // No search has more volatilities left than this, and a round takes at least one from each.
  spec var most_untried = 1 << 64

  // Each round packs the searches that are still open into full vectors.
  loop {
    decreases most_untried
    invariant every inquiry in open { search.untried_count(inquiry.progress) <= most_untried }
    invariant most_untried >= 0
    invariant @are_sound(open)
    invariant every position in wave { is_answered(outcomes[position]) or is_among(open, position) }

    @record(open, edit outcomes)
    open.retain(inquiry => inquiry.progress is :searching(_))
    prove every position in wave { is_answered(outcomes[position]) or is_among(open, position) }
    if open.is_empty() { break }

    @advance_all(edit open)
    spec most_untried -= 1
  }
}

fn Request.inquiries(self, wave: [Int], guesses: [Guess]) -> List<Inquiry> {
  proved require guesses.size == @quotes.size
  proved require every position in wave { 0 <= position < @quotes.size }
  claim result.size == wave.size
  claim every k in 0..wave.size { result[k].position == wave[k] and @is_sound(result[k]) }

  parallel.filled_by(wave.size, k => @inquiry(wave[k], guesses[wave[k]]))
}

fn Request.inquiry(self, position: Int, guess: Guess) -> Inquiry {
  require 0 <= position < @quotes.size
  claim result.position == position and @is_sound(result)

  quote = @quotes[position]
  Inquiry {
    position,
    contract: quote.contract,
    progress: search.start(quote, @allowed, @steps, guess.estimate()),
  }
}

// Copies the outcomes of the searches that have ended.
fn Request.record(self, inquiries: [Inquiry], edit outcomes: [Outcome<F64>]) {
  proved require every inquiry in inquiries { 0 <= inquiry.position < outcomes.size }
  spec all_sound = @are_sound(inquiries)
  claim if all_sound { stays_answered(old outcomes, outcomes) }
  claim if all_sound and @has_no_wrong(old outcomes) { @has_no_wrong(outcomes) }
  claim if all_sound {
    every inquiry in inquiries {
      inquiry.progress is :searching(_) or is_answered(outcomes[inquiry.position])
    }
  }

  for inquiry in inquiries {
    invariant if all_sound and @has_no_wrong(old outcomes) { @has_no_wrong(outcomes) }

    if inquiry.progress is :done(outcome) { @settle(edit outcomes, inquiry.position, outcome) }
  }
}

fn Request.settle(self, edit outcomes: [Outcome<F64>], position: Int, outcome: Outcome<F64>) {
  proved require 0 <= position < outcomes.size
  claim if @has_no_wrong(old outcomes) and @is_right(outcome, position) { @has_no_wrong(outcomes) }

  outcomes[position] = outcome
}

// There's one of these for each quote, so it's kept small. Vega is only good to a percent anyway.
type Guess { volatility: F64 = 0.0, vega: F32 = 0.0, rank: u32 = 0 }

fn Guess.estimate(self) -> Estimate { Estimate { volatility: @volatility, vega: F64(@vega) } }

fn guesses_for(quotes: [Quote; lanes], steps: Steps) -> [Guess; lanes] {
  found = estimates.of(quotes, steps)
  guessed =
    per_lane(lane => Option { contract: quotes[lane].contract, volatility: found[lane].volatility })
  ranks = Goal.value.ranks(guessed, steps)
  per_lane(lane => Guess {
    volatility: found[lane].volatility,
    vega: F32(found[lane].vega),
    rank: ranks[lane],
  })
}

type Inquiry { position: Int, contract: Contract, progress: search.Progress }

fn Request.advance_all(self, edit open: [Inquiry]) {
  claim every i in 0..open.size { @follows(open[i], (old open)[i]) }

  open.parallel_chunks(batches.job_size(open.size), (_, edit job) => @advance(edit job))
}

// Values each search's guess.
fn Request.advance(self, edit job: [Inquiry]) {
  claim every i in 0..job.size { @follows(job[i], (old job)[i]) }

  var grid = Grid.new()
  for start in 0..job.size by lanes {
    invariant every i in 0..start { @follows(job[i], (old job)[i]) }

    @advance_group(edit grid, edit job[start..min(start + lanes, job.size)])
  }
}

fn Request.advance_group(self, edit grid: Grid, edit members: [Inquiry]) {
  require 1 <= members.size <= lanes
  claim every i in 0..members.size { @follows(members[i], (old members)[i]) }

  group = per_lane(lane => members[min(lane, members.size - 1)].trial())
  found = batches.solve_group(edit grid, group, :value, @steps, values_of)
  for lane, edit inquiry in members { inquiry.progress = inquiry.progress_after(found[lane]) }
  prove every i in 0..members.size { @follows(members[i], (old members)[i]) } by {
    round_follows(self, members[i], (old members)[i], found[i])
  }
}

// The option that a search wants valued. If it has ended, that's one which takes no work.
fn Inquiry.trial(self) -> Option {
  volatility = if @progress is :searching(each) { each.guess } else { 0.0 }
  Option { contract: @contract, volatility }
}

// Returns how far a search has got, once it's told what its guess is worth.
fn Inquiry.progress_after(self, found: Outcome<F64>) -> search.Progress {
  :searching(each) = @progress else return @progress
  match found {
    :ok(value) => each.after(value)
    :rejected(reason) => :done(:rejected(reason))
  }
}
