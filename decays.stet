// What time alone does to an option's value.

part of pricer

// Returns each option's value at the end of a span of years, less its value now, so a loss is
// negative. The market stands still, while expiry and the dividends draw nearer. The share only
// falls by a dividend that goes within the span, so that the drop isn't counted as decay.
pub fn decays(
  options: [Option],
  span: TimeSpan,
  steps: Steps = default_steps,
) -> List<Outcome<F64>> {
  now = values(options, steps)
  if span == 0.0 { return now.map(value => change(value, value)) }

  aged = parallel.filled_by(options.size, i => Option {
    ..options[i],
    contract: schedules.aged(options[i].contract, span, steps),
  })

  later = values(aged, steps)
  List.filled_by(
    options.size,
    i => change(now[i], value_at_end(options[i].contract, aged[i].contract, later[i])),
  )
}

// Takes a contract, the same one at the end of the span, and what `values` gave for that.
fn value_at_end(contract: Contract, aged: Contract, outcome: Outcome<F64>) -> Outcome<F64> {
  if aged.spot <= 0.0 { return :rejected(:dividends_too_large) }

  held: Outcome<F64> = if aged.years > 0.0 { outcome } else { :ok(aged.exercise_value()) }
  :ok(value) = held else return held

  // A call could be exercised before a dividend goes. Without that, the drop would show as decay.
  :ok(if contract.style is :american { larger(value, contract.exercise_value()) } else { value })
}

fn change(now: Outcome<F64>, later: Outcome<F64>) -> Outcome<F64> {
  :ok(before) = now else return now
  :ok(after) = later else return later
  :ok(after - before)
}
