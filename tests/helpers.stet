// Contracts and helpers that the tests share with the programs that check an optimized build.

import pricer { Contract, Dividend, Option, Outcome }
import ./plain

// The American put that Hull's "Options, Futures, and Other Derivatives" works through.
pub const hull_put = Contract {
  right: :put,
  style: :american,
  spot: 50.0,
  strike: 50.0,
  years: 5.0 / 12.0,
  rate: 0.1,
}

// Many tests of known answers start from this put, at a volatility of 20%.
pub const one_year_put = Contract {
  right: :put,
  style: :american,
  spot: 100.0,
  strike: 100.0,
  years: 1.0,
  rate: 0.05,
}

// The call that most tests of cash dividends start from, at a volatility of 20%.
pub const bare_call = Contract {
  right: :call,
  style: :american,
  spot: 100.0,
  strike: 90.0,
  years: 1.0,
  rate: 0.05,
}

pub const twice_yearly_call = paying(bare_call, [(4.0, 0.25), (4.0, 0.75)])

// The book's put on a share that pays a dividend. Its volatility is 40% too.
pub const hull_paying_put = paying(Contract { ..hull_put, spot: 52.0 }, [(2.06, 3.5 / 12.0)])

pub const twice_yearly_put = Contract {
  ..twice_yearly_call,
  right: :put,
  strike: 110.0,
  dividend_yield: 0.01,
}

// The same contract with other dividends, which are each an amount and a time.
pub fn paying(contract: Contract, dividends: [(F64, F64)]) -> Contract {
  Contract { ..contract, dividends: dividends.map(((amount, years)) => Dividend { years, amount }) }
}

pub fn european(contract: Contract) -> Contract { Contract { ..contract, style: :european } }

pub fn european_twin(option: Option) -> Option { at(european(option.contract), option.volatility) }

pub fn at(contract: Contract, volatility: F64) -> Option { Option { contract, volatility } }

pub fn accepted<T: Owned + Copy>(outcome: Outcome<T>) -> T {
  match outcome {
    :ok(answer) => answer
    :rejected(reason) => panic("rejected: {reason}")
  }
}

pub fn value(option: Option, steps: pricer.Steps) -> F64 {
  accepted(pricer.values([option], steps)[0])
}

// The amount of money that a tree's numbers are shares of: a put's strike, or a call's spot.
pub fn unit(contract: Contract) -> F64 {
  if contract.right is :put { contract.strike } else { contract.spot }
}

// Returns how far an amount is below what exercising now pays, in epsilons of that unit.
pub fn shortfall(contract: Contract, amount: F64) -> F64 {
  (plain.payoff(contract, contract.spot) - amount) / (unit(contract) * F64.epsilon())
}

// The same option, counted in a currency that's `factor` times smaller.
pub fn scaled(option: Option, factor: F64) -> Option {
  Contract { spot, strike, .. } = option.contract
  dividends = option.contract.dividends.map(it => Dividend { ..it, amount: factor * it.amount })
  at(
    Contract { ..option.contract, spot: factor * spot, strike: factor * strike, dividends },
    option.volatility,
  )
}

// A listed option's spot and strike can be scaled by this, but not much more. It's exact.
pub const huge = 2.0.powi(1014)

// Tests aren't optimized, so generated trees are kept small.
pub type FewSteps = Int where 2 <= it <= 40
pub type SomeSteps = Int where 2 <= it <= 130
pub type ManySteps = Int where 60 <= it <= 200
pub type Count = Int where 0 <= it <= 20
