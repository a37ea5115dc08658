import pricer { Contract, Option, Outcome }

// The American put that Hull's "Options, Futures, and Other Derivatives" works through.
pub const hull_put = Contract {
  right: :put,
  style: :american,
  spot: 50.0,
  strike: 50.0,
  years: 5.0 / 12.0,
  rate: 0.1,
}

pub fn at(contract: Contract, volatility: F64) -> Option { Option { contract, volatility } }

pub fn accepted<T: Owned + Copy>(outcome: Outcome<T>) -> T {
  match outcome {
    :ok(answer) => answer
    :rejected(reason) => panic("rejected: {reason}")
  }
}

pub fn value(option: Option, steps: pricer.Steps) -> F64 {
  accepted(pricer.values([option], steps)[0])
}

// Tests aren't optimized, so generated trees are kept small.
pub type FewSteps = Int where 2 <= it <= 40
pub type ManySteps = Int where 60 <= it <= 200
pub type Count = Int where 0 <= it <= 20
