// The terms for following each quote through the rounds of its search.

part of pricer

// Says that an outcome isn't the one that `batches.unanswered` starts with.
spec fn is_answered(outcome: Outcome<F64>) -> Bool {
  opaque

  outcome is not :rejected(:bad_volatility)
}

spec fn Request.is_right(self, outcome: Outcome<F64>, position: Int) -> Bool {
  opaque

  0 <= position < @quotes.size and is_justified(outcome, @quotes[position], @allowed, @steps)
}

spec fn Request.has_no_wrong(self, outcomes: [Outcome<F64>]) -> Bool {
  every i, outcome in outcomes {
    if is_answered(outcome) { @is_right(outcome, i) }
  }
}

spec fn stays_answered(before: [Outcome<F64>], after: [Outcome<F64>]) -> Bool {
  after.size == before.size and every i in 0..before.size {
    if is_answered(before[i]) { is_answered(after[i]) }
  }
}

spec fn is_among(inquiries: [Inquiry], position: Int) -> Bool {
  any inquiry in inquiries { inquiry.position == position }
}

// Says that an inquiry is searching for its own quote's volatility, or has a justified outcome.
spec fn Request.is_sound(self, inquiry: Inquiry) -> Bool {
  if not (0 <= inquiry.position < @quotes.size) { return false }
  quote = @quotes[inquiry.position]
  identical(inquiry.contract, quote.contract) and match inquiry.progress {
    :searching(each) =>
      each.is_for(quote, @allowed, @steps) and search.stays_within(inquiry.progress, @allowed)
    :done(outcome) => is_answered(outcome) and @is_right(outcome, inquiry.position)
  }
}

spec fn Request.are_sound(self, inquiries: [Inquiry]) -> Bool {
  every i in 0..inquiries.size { @is_sound(inquiries[i]) }
}

// Says what one round does to an inquiry.
spec fn Request.follows(self, after: Inquiry, before: Inquiry) -> Bool {
  after.position == before.position
    and if before.progress is :searching(_) and @is_sound(before) {
      @is_sound(after)
        and search.untried_count(after.progress) < search.untried_count(before.progress)
    }
}

proof fn answers_are_sound(found: Outcome<F64>, option: Option, steps: Steps) {
  require batches.is_answer_for(found, option, steps, values_of)
  claim is_screened(option, steps, rejection_in(found))
  claim if found is :ok(value) { value.is_finite() }
}

proof fn round_follows(request: Request, after: Inquiry, before: Inquiry, found: Outcome<F64>) {
  require batches.is_answer_for(found, before.trial(), request.steps, values_of)
  require after.position == before.position, identical(after.contract, before.contract)
  require identical(after.progress, before.progress_after(found))
  claim request.follows(after, before)

  if request.is_sound(before) and before.progress is :searching(each) {
    answers_are_sound(found, before.trial(), request.steps)
    if found is :ok(value) and after.progress is :done(outcome) {
      quote = request.quotes[before.position]
      ending_is_justified(outcome, each, value, quote, request.allowed, request.steps)
    }
  }
}

proof fn ending_is_justified(
  outcome: Outcome<F64>,
  last: Search,
  value: F64,
  quote: Quote,
  allowed: Volatilities,
  steps: Steps,
) {
  require last.is_for(quote, allowed, steps), search.stays_within(:searching(last), allowed)
  require is_value_at(value, quote.contract, last.guess, steps), value.is_finite()
  require identical(last.after(value), :done(outcome))
  claim is_justified(outcome, quote, allowed, steps)

  if outcome is :ok(volatility) { value_gives_price_back(value, volatility, quote, steps) }
}

proof fn value_gives_price_back(value: F64, volatility: F64, quote: Quote, steps: Steps) {
  require is_value_at(value, quote.contract, volatility, steps)
  require value.is_near(quote.price, search.tolerance_for(quote))
  claim gives_price_back(volatility, quote, steps)
}
