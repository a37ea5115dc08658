// What time alone does to an option's value.

part of pricer

// Returns each option's value at the end of a span of years, less its value now, so a loss is
// negative. The market stands still, while expiry and the dividends draw nearer. The share only
// falls by a dividend that goes within the span, so that the drop isn't counted as decay.
pub fn decays(
  options: [Option],
  span: TimeSpan,
  steps: Steps = default_steps,
) -> List<Outcome<F64>> {
  claim terminates

  // Each outcome follows from the two values of the option in the same position.
  claim result.size == options.size
  claim every i in 0..options.size {
    is_sound_decay(result[i], options[i].contract, values(options, steps)[i])
  }

  claim every i in 0..options.size {
    if span > 0.0 and values(options, steps)[i] is :ok(value) {
      aged = all_aged(options, span, steps)
      is_difference(result[i], options[i].contract, value, aged[i].contract, values(aged, steps)[i])
    }
  }

  claim every i in 0..options.size {
    if span == 0.0 and values(options, steps)[i] is :ok(_) {
      result[i] is :ok(decay) and decay == 0.0
    }
  }

  now = values(options, steps)
  if span == 0.0 {
    return now.map(outcome => if outcome is :ok(_) { :ok(0.0) } else { outcome })
  }

  aged = all_aged(options, span, steps)
  later = values(aged, steps)
  List.filled_by(
    options.size,
    i => decay_of(options[i].contract, now[i], aged[i].contract, later[i]),
  )
}

// An option with no value now is rejected for the same reason. Waiting never loses more than its
// value, and an American option keeps what exercising now pays.
spec fn is_sound_decay(outcome: Outcome<F64>, contract: Contract, now: Outcome<F64>) -> Bool {
  :ok(value) = now else return identical(outcome, now)
  :ok(decay) = outcome else return true
  gain = contracts.gain_now(contract)
  decay.is_finite() and decay >= -value and (contract.style is :european or decay >= gain - value)
}

// Says that a decay is the aged contract's value, or what it pays if it has expired, less `value`.
spec fn is_difference(
  outcome: Outcome<F64>,
  contract: Contract,
  value: F64,
  aged: Contract,
  later: Outcome<F64>,
) -> Bool {
  if aged.spot <= 0.0 { return outcome is :rejected(:dividends_too_large) }
  if aged.years > 0.0 and later is :rejected(_) { return identical(outcome, later) }

  held = if aged.years > 0.0 and later is :ok(found) { found } else { contracts.gain_now(aged) }
  kept = if contract.style is :american { contracts.gain_now(contract) } else { 0.0 }
  not held.is_finite()
    or (outcome is :ok(decay) and decay == larger(held, larger(kept, 0.0)) - value)
}

fn all_aged(options: [Option], span: TimeSpan, steps: Steps) -> List<Option> {
  claim result.size == options.size
  claim every i in 0..options.size {
    identical(result[i].contract, schedules.aged(options[i].contract, span, steps))
      and identical(result[i].volatility, options[i].volatility)
  }

  parallel.filled_by(options.size, i => Option {
    ..options[i],
    contract: schedules.aged(options[i].contract, span, steps),
  })
}

// Takes a contract now and at the end of the span, each with what `values` gave for it.
fn decay_of(
  contract: Contract,
  now: Outcome<F64>,
  aged: Contract,
  later: Outcome<F64>,
) -> Outcome<F64> {
  proved require if now is :ok(value) {
    contract.flaw() is none and is_sound_value(contract, value)
  }

  claim is_sound_decay(result, contract, now)
  claim if now is :ok(value) { is_difference(result, contract, value, aged, later) }

  :ok(before) = now else return now
  if aged.spot <= 0.0 { return :rejected(:dividends_too_large) }

  held: Outcome<F64> = if aged.years > 0.0 { later } else { :ok(aged.exercise_value()) }
  :ok(if_held) = held else return held

  // This is at least what exercising now pays, since a call could be exercised before a dividend
  // goes. Otherwise the drop would show as decay.
  at_end = value_of(contract, if_held)
  :ok(after) = at_end else return at_end
  :ok(after - before)
}
