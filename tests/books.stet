// Makes up books of options for the tests and the benchmark.

import pricer { Contract, Option }
import random

// Options such as an exchange lists. They all have a tree, with any number of steps.
pub fn listed(seed: Int, count: Size) -> List<Option> {
  var rng = random.new(seed)
  List.filled_by(count, _ => {
    spot = between(edit rng, 20.0, 500.0)
    contract = Contract {
      right: if rng.below(2) == 0 { :call } else { :put },
      style: if rng.below(4) == 0 { :european } else { :american },
      spot,
      strike: spot * between(edit rng, 0.7, 1.3),
      years: between(edit rng, 0.02, 2.0),
      rate: between(edit rng, 0.0, 0.08),
      dividend_yield: between(edit rng, 0.0, 0.05),
    }

    Option { contract, volatility: between(edit rng, 0.1, 0.8) }
  })
}

// Options with far strikes, negative rates, lives from an hour to 30 years, and volatilities down
// to almost the lowest that a tree of this many steps can have.
pub fn wild(seed: Int, count: Size, steps: Int) -> List<Option> {
  var rng = random.new(seed)
  List.filled_by(count, _ => {
    spot = between(edit rng, -5.0, 12.0).exp()
    contract = Contract {
      right: if rng.below(2) == 0 { :call } else { :put },
      style: if rng.below(3) == 0 { :european } else { :american },
      spot,
      strike: spot * (3.0 * between(edit rng, -1.0, 1.0).powi(3)).exp(),
      years: between(edit rng, -9.0, 3.4).exp(),
      rate: if rng.below(5) == 0 { 0.0 } else { between(edit rng, -0.1, 0.3) },
      dividend_yield: if rng.below(5) == 0 { 0.0 } else { between(edit rng, -0.1, 0.3) },
    }

    lowest = (contract.rate - contract.dividend_yield).abs() * (contract.years / F64(steps)).sqrt()
    Option { contract, volatility: lowest + between(edit rng, -7.0, 1.0).exp() }
  })
}

fn between(edit rng: random.Rng, low: F64, high: F64) -> F64 { low + (high - low) * rng.float() }
