// Measures README.md's table of how far out an American call's vega and rho are, by how many steps
// away its next dividend is. It compares them with those at 100,000 steps, which takes minutes.

import pricer { Contract, Dividend, Option }
import random
import ../tests/helpers { accepted }

// A miss is a share of the vega or rho of the same call at the money.
type Miss { steps_away: F64, vega: F64, rho: F64 }

fn main() {
  calls = drawn_calls(2000)
  exact = pricer.sensitivities(calls, 100_000)
  scales = pricer.sensitivities(calls.map(call => with_strike(call, call.contract.spot)))
  var misses = List<Miss>()
  for steps in [500, 2000, 8000] {
    for i, outcome in pricer.sensitivities(calls, steps) {
      (found, right, scale) = (accepted(outcome), accepted(exact[i]), accepted(scales[i]))
      contract = calls[i].contract
      misses.push(Miss {
        steps_away: contract.dividends[0].years / contract.years * F64(steps),
        vega: (found.vega - right.vega).abs() / scale.vega,
        rho: (found.rho - right.rho).abs() / scale.rho,
      })
    }
  }

  for (from, to) in [(0.0, 2.0), (2.0, 10.0), (10.0, 100.0), (100.0, 1000.0), (1000.0, 8000.0)] {
    these = misses.filter(it => from <= it.steps_away < to)
    Console.print("{from} to {to} steps away, {these.size} times")
    show("vega", these.map(it => it.vega).sorted())
    show("rho", these.map(it => it.rho).sorted())
  }
}

fn show(name: Str, sorted: [F64]) {
  shares = [50, 100].map(percent => sorted[(sorted.size - 1) * percent / 100])
  percents = shares.map(share => "{(100.0 * share).to_fixed(1)}%").join(", ")
  Console.print("  {name}'s median and worst: {percents}")
}

// Calls on a share at 100, which pays each quarter from between a day and 90 days away. Each is
// within a deviation of being exercised before the first dividend, where the misses are largest.
fn drawn_calls(count: Size) -> List<Option> {
  var rng = random.new(1), calls = List<Option>()
  while calls.size < count {
    (first, amount) = (90.0.pow(rng.float()) / 365.0, 0.5 + 1.5 * rng.float())
    contract = Contract {
      right: :call,
      style: :american,
      spot: 100.0,
      strike: 100.0,
      years: 0.25 + 1.75 * rng.float(),
      rate: 0.02 + 0.04 * rng.float(),
      dividends: List.filled_by(8, i => Dividend { years: first + 0.25 * F64(i), amount }),
    }

    call = Option { contract, volatility: 0.15 + 0.25 * rng.float() }
    critical = critical_strike(call) else continue
    away = (2.0 * rng.float() - 1.0) * call.volatility * first.sqrt()
    calls.push(with_strike(call, critical * away.exp()))
  }

  calls
}

// Returns the highest strike from 50 up at which the call is exercised, if its first dividend is
// about to go.
fn critical_strike(call: Option) -> F64? {
  first = call.contract.dividends[0].years
  contract = Contract {
    ..call.contract,
    years: call.contract.years - first,
    dividends: call.contract.dividends.map(it => Dividend { ..it, years: it.years - first + 1e-6 }),
  }

  due = Option { ..call, contract }
  calls = List.filled_by(200, i => with_strike(due, 50.0 + 0.25 * F64(i)))
  boundaries = pricer.exercise_boundaries(calls, 200)
  calls[try boundaries.find_last_where(it => accepted(it).should_exercise_now())].contract.strike
}

fn with_strike(option: Option, strike: F64) -> Option {
  Option { ..option, contract: Contract { ..option.contract, strike } }
}
