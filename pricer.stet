// Values batches of stock options on binomial trees, with one contract in each SIMD lane.
//
// Each call returns one outcome for each item that it's given, in the same order.

pub module

part boundaries, implied, sensitivities

import parallel
import ./batches
import ./contracts
import ./rollback { Top }
import ./spans { Span }
import ./search { Search }
import ./trees { Node, Tree }

pub type Right = contracts.Right
pub type Style = contracts.Style
pub type Contract = contracts.Contract
pub type Option = contracts.Option
pub type Quote = contracts.Quote
pub type Volatilities = contracts.Volatilities
pub type Steps = contracts.Steps
pub type Outcome<T> = contracts.Outcome<T>
pub type Reason = contracts.Reason

pub const default_steps = 500

// Returns what each option is worth, in the currency of its spot and strike.
pub fn values(options: [Option], steps: Steps = default_steps) -> List<Outcome<F64>> {
  claim result.size == options.size
  claim every i in 0..options.size {
    if options[i].contract.flaw() is some(reason) { identical(result[i], :rejected(reason)) }
  }

  claim every i in 0..options.size {
    if result[i] is :ok(value) { is_sound_value(options[i], value) }
  }

  values_of(options, steps)
}

// A value is a real amount that isn't negative. An American option's is at least what exercising
// now pays.
spec fn is_sound_value(option: Option, value: F64) -> Bool {
  contract = option.contract
  gain = if contract.right is :call {
    contract.spot - contract.strike
  } else {
    contract.strike - contract.spot
  }

  value.is_finite() and value >= 0.0 and (contract.style is :european or value >= gain)
}

fn values_of(options: [Option], steps: Size) -> List<Outcome<F64>> {
  tops = tops_of(options, steps)
  List.filled_by(options.size, i => match tops[i] {
    :ok(top) => value_of(options[i].contract, top.root)
    :rejected(reason) => :rejected(reason)
  })
}

fn tops_of(options: [Option], steps: Size) -> List<Outcome<Top>> {
  batches.side_by_side(trees_of(options, steps), group => rollback.tops(group, steps))
}

fn trees_of(options: [Option], steps: Size) -> List<Outcome<Tree>> {
  parallel.map(options, option => Tree.of(option, steps))
}

// Turns the number at a tree's root into money.
fn value_of(contract: Contract, root: F64) -> Outcome<F64> {
  value = trees.unit(contract) * root
  if not value.is_finite() { return :rejected(:too_extreme) }

  // The tree also tries exercising at its root, but in its own units, so it may come out a rounding
  // error short.
  least = if contract.style is :american { contract.exercise_value() } else { 0.0 }
  :ok(if value > least { value } else { least })
}
