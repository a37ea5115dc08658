// What time alone does to an option's value.

part of pricer

// Returns each option's value at the end of a span of years, less its value now, so a loss is
// negative. The market stands still, while expiry and the dividends draw nearer.
pub fn decays(
  options: [Option],
  span: TimeSpan,
  steps: Steps = default_steps,
) -> List<Outcome<F64>> {
  now = values(options, steps)
  aged = parallel.filled_by(options.size, i => aged_by(options[i], span))
  later = values(aged, steps)
  List.filled_by(options.size, i => change(now[i], value_at_end(aged[i].contract, later[i])))
}

// Returns the option as it will be at the end of a span. It has no time left if it has expired.
fn aged_by(option: Option, span: TimeSpan) -> Option {
  contract = option.contract
  dividends = contract.dividends.map(it => Dividend { ..it, years: it.years - span })
  Option { ..option, contract: Contract { ..contract, years: contract.years - span, dividends } }
}

// Takes what `values` gave for an aged contract.
fn value_at_end(aged: Contract, outcome: Outcome<F64>) -> Outcome<F64> {
  if aged.years > 0.0 { outcome } else { :ok(aged.exercise_value()) }
}

fn change(now: Outcome<F64>, later: Outcome<F64>) -> Outcome<F64> {
  :ok(before) = now else return now
  :ok(after) = later else return later
  :ok(after - before)
}
