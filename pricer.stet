// Values batches of stock options on binomial trees, with one contract in each SIMD lane.
//
// Each call returns one outcome for each item that it's given, in the same order.

pub module

must not panic

part boundaries, decays, implied, sensitivities, proofs/decays, proofs/implied

import parallel
import ./batches
import ./contracts { is_screened, rejection_in }
import ./estimates { Estimate }
import ./grids { Grid, Tops }
import ./ladders { DatedOpening, Tips }
import ./likeness { Goal }
import ./nudges { Nudge, Nudged }
import ./openings { Opening }
import ./reweighting
import ./rollback
import ./rows { Lane, Row, lanes, larger, per_lane, smaller }
import ./scans
import ./schedules { Schedule }
import ./search { Search }
import ./tips { Slopes, Tip }
import ./trails { Trail }
import ./trees { Group, Trees }

pub type Right = contracts.Right
pub type Style = contracts.Style
pub type Contract = contracts.Contract
pub type Dividend = contracts.Dividend
pub type Option = contracts.Option
pub type Quote = contracts.Quote
pub type Volatilities = contracts.Volatilities
pub type Steps = contracts.Steps
pub type TimeSpan = contracts.TimeSpan
pub type Outcome<T> = contracts.Outcome<T>
pub type Reason = contracts.Reason

pub const default_steps = 500

// Returns what each option is worth, in the currency of its spot and strike.
pub fn values(options: [Option], steps: Steps = default_steps) -> List<Outcome<F64>> {
  claim terminates

  // Each outcome was worked out for the option in the same position.
  claim result.size == options.size
  claim every i in 0..options.size {
    batches.is_answer_for(result[i], options[i], steps, values_of)
  }

  claim every i in 0..options.size { is_screened(options[i], steps, rejection_in(result[i])) }
  claim every i in 0..options.size {
    if options[i].contract.flaw() is some(reason) { identical(result[i], :rejected(reason)) }
  }

  claim every i in 0..options.size {
    if result[i] is :ok(value) { is_sound_value(options[i].contract, value) }
  }

  batches.solve_in_order(options, :value, steps, values_of)
}

// A value is a real amount that isn't negative. An American option's is at least what exercising
// now pays.
spec fn is_sound_value(contract: Contract, value: F64) -> Bool {
  gain = contracts.gain_now(contract)
  value.is_finite() and value >= 0.0 and (contract.style is :european or value >= gain)
}

fn values_of(edit grid: Grid, group: Group, steps: Steps) -> [Outcome<F64>; lanes] {
  claim every lane in 0..lanes { is_screened(group[lane], steps, rejection_in(result[lane])) }
  claim every lane in 0..lanes {
    if result[lane] is :ok(value) { is_sound_value(group[lane].contract, value) }
  }

  found = Trees.of(group, steps)
  roots = found.by_kind(
    () => rollback.roots(edit grid, found, steps),
    () => ladders.roots(group, found, steps),
  )

  per_lane(lane => value_in(found, lane, group[lane].contract, roots))
}

fn value_in(found: Trees, lane: Lane, contract: Contract, roots: Row) -> Outcome<F64> {
  match found.rejections[lane] {
    some(reason) => :rejected(reason)
    none => value_of(contract, found.unit[lane] * roots[lane])
  }
}

// Takes the money that a tree's root stands for.
fn value_of(contract: Contract, value: F64) -> Outcome<F64> {
  claim if contract.flaw() is none and result is :ok(found) { is_sound_value(contract, found) }

  if not value.is_finite() { return :rejected(:too_extreme) }

  // A root may come out short by its rounding errors, and rollback.tests checks that it's no more.
  least = if contract.style is :american { contract.exercise_value() } else { 0.0 }
  :ok(if value > least { value } else { least })
}
