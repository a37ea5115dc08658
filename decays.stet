// What time alone does to an option's value.

part of pricer

// Returns each option's value at the end of a span of years, less its value now, so a loss is
// negative. The market stands still, while expiry and the dividends draw nearer. The share only
// falls by a dividend that goes within the span, so that the drop isn't counted as decay. An
// American call is exercised just before such a drop, if that pays more than holding on.
pub fn decays(
  options: [Option],
  span: TimeSpan,
  steps: Steps = default_steps,
) -> List<Outcome<F64>> {
  claim terminates

  // Each outcome follows from the two values of the option in the same position.
  claim result.size == options.size
  claim every i in 0..options.size {
    contract = options[i].contract
    aged = schedules.aged(contract, span, steps)
    is_sound_decay(result[i], contract, values(options, steps)[i], aged)
  }

  claim every i in 0..options.size {
    if span > 0.0 and values(options, steps)[i] is :ok(value) {
      aged = all_aged(options, span, steps)
      is_difference(result[i], options[i].contract, value, aged[i].contract, values(aged, steps)[i])
    }
  }

  claim every i in 0..options.size {
    if span == 0.0 and values(options, steps)[i] is :ok(_) {
      result[i] is :ok(decay) and decay == 0.0
    }
  }

  now = values(options, steps)
  if span == 0.0 {
    return now.map(outcome => if outcome is :ok(_) { :ok(0.0) } else { outcome })
  }

  aged = all_aged(options, span, steps)
  later = values(aged, steps)
  choices = choices_within(options, aged, span, steps)
  List.filled_by(
    options.size,
    i => decay_of(options[i].contract, now[i], aged[i].contract, later[i], choices[i]),
  )
}

// An option with no value now is rejected for the same reason. Waiting never loses more than its
// value. An American option keeps what exercising now pays, unless it's a call whose share falls.
spec fn is_sound_decay(
  outcome: Outcome<F64>,
  contract: Contract,
  now: Outcome<F64>,
  aged: Contract,
) -> Bool {
  :ok(value) = now else return identical(outcome, now)
  :ok(decay) = outcome else return true
  keeps_gain = contract.style is :american and not is_falling_call(contract, aged)
  decay.is_finite()
    and decay >= -value
    and if keeps_gain { decay >= contracts.gain_now(contract) - value }
}

// Says that a decay is the aged contract's value, or what it pays if it has expired, less `value`.
// An American call whose share falls may instead have been exercised, at the spot or below it, or
// have had no value after a drop.
spec fn is_difference(
  outcome: Outcome<F64>,
  contract: Contract,
  value: F64,
  aged: Contract,
  later: Outcome<F64>,
) -> Bool {
  if aged.spot <= 0.0 { return outcome is :rejected(:dividends_too_large) }
  if aged.years > 0.0 and later is :rejected(_) { return identical(outcome, later) }

  held = if aged.years > 0.0 and later is :ok(found) { found } else { contracts.gain_now(aged) }
  may_exercise = is_falling_call(contract, aged)
  :ok(decay) = outcome else return may_exercise
  decay == larger(held, 0.0) - value
    or (may_exercise and decay <= contracts.gain_now(contract) - value)
}

spec fn is_falling_call(contract: Contract, aged: Contract) -> Bool {
  contract.style is :american and contract.right is :call and aged.spot < contract.spot
}

fn all_aged(options: [Option], span: TimeSpan, steps: Steps) -> List<Option> {
  claim result.size == options.size
  claim every i in 0..options.size {
    identical(result[i].contract, schedules.aged(options[i].contract, span, steps))
      and identical(result[i].volatility, options[i].volatility)
  }

  parallel.filled_by(options.size, i => aged_by(options[i], span, steps))
}

fn aged_by(option: Option, years: F64, steps: Steps) -> Option {
  Option { ..option, contract: schedules.aged(option.contract, years, steps) }
}

// Takes a contract now and at the end of the span, each with what `values` gave for it.
fn decay_of(
  contract: Contract,
  now: Outcome<F64>,
  aged: Contract,
  later: Outcome<F64>,
  choice: Choice,
) -> Outcome<F64> {
  proved require are_one_option(contract, now, aged, later) and is_open_to(choice, contract, aged)
  claim is_sound_decay(result, contract, now, aged)
  claim if now is :ok(value) { is_difference(result, contract, value, aged, later) }

  :ok(before) = now else return now
  at_end = aged_value(aged, later)
  :ok(if_held) = at_end else return at_end
  proof holding_keeps_gain(contract, aged, if_held)

  match choice {
    :held => :ok(if_held - before)
    :exercised(paid) => :ok(paid - before)
    :unknown(reason) => :rejected(reason)
  }
}

// Returns an aged contract's value. It takes what `values` gave, which means nothing if the
// contract has expired or its dividends have used up the spot.
fn aged_value(aged: Contract, value: Outcome<F64>) -> Outcome<F64> {
  if aged.spot <= 0.0 { return :rejected(:dividends_too_large) }
  if aged.years > 0.0 { value } else { :ok(aged.exercise_value()) }
}

// What an option's holder does within a span. It's unknown if a value that decides it is rejected.
type Choice = held | exercised(F64) | unknown(Reason)

// An American call that hasn't been exercised.
type Holding {
  position: Size,
  drop_times: List<F64>,  // The times at which its share falls.
  price: F64,             // The share's price before the next of those.
}

// Returns each holder's choice. A round values all the calls that are still held, just after their
// next drops.
fn choices_within(options: [Option], aged: [Option], span: TimeSpan, steps: Steps) -> List<Choice> {
  require aged.size == options.size
  claim result.size == options.size
  claim are_open_to(result, options, aged)

  var holdings = List<Holding>()
  for position, Option { contract, .. } in options {
    is_american_call = contract.style is :american and contract.right is :call
    if is_american_call and aged[position].contract.spot < contract.spot {
      drop_times = schedules.drop_times(contract, span, steps)
      holdings.push(Holding { position, drop_times, price: contract.spot })
    }
  }

  var choices = List<Choice>.filled(options.size, :held)
  rounds = holdings.map(it => it.drop_times.size).max() else 0
  for round in 0..rounds {
    invariant are_falling_calls(holdings, options, aged)

    holdings.retain(it => round < it.drop_times.size and choices[it.position] is :held)
    dropped = parallel.filled_by(holdings.size, k => {
      aged_by(options[holdings[k].position], holdings[k].drop_times[round], steps)
    })

    found = values(dropped, steps)
    for k, edit holding in holdings {
      // Each price stays at or under its spot, so exercising never pays more than it would now.
      invariant are_falling_calls(holdings, options, aged) and are_open_to(choices, options, aged)

      (call, after) = (options[holding.position].contract, dropped[k].contract)
      choices[holding.position] = choice_at(call, holding.price, aged_value(after, found[k]))
      holding.price = after.spot
    }
  }

  choices
}

// Decides whether to exercise a call just before a drop, given the share's price then and the
// call's value just after it.
fn choice_at(call: Contract, price: F64, if_held: Outcome<F64>) -> Choice {
  claim if call.flaw() is none and price <= call.spot and result is :exercised(paid) {
    0.0 <= paid <= call.spot - call.strike
  }

  paid = price - call.strike
  match if_held {
    :ok(held) if paid > 0.0 and paid - held > trees.winning_margin * price => :exercised(paid)
    :ok(_) => :held
    :rejected(reason) => :unknown(reason)
  }
}
