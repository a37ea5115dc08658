// What the programs that test an optimized build have in common.

import parallel
import pricer { Option }
import ./helpers { accepted }
import ./plain

pub type Mismatch { what: Text }

Mismatch is Shown {
  fn text(self) -> Text { "wrong: {@what}" }
}

pub fn check(is_right: Bool, what: Str) {
  if not is_right { fail Mismatch { what } }
}

// Each error is a share of its tolerance.
pub fn check_errors(name: Str, options: [Option], errors: [F64]) {
  for i, error in errors {
    check(error <= 1.0, "{name}: off by {error} for {options[i]}")
  }

  Console.print("{name}: the worst error is {(errors.max() else 0.0).to_fixed(4)} of the tolerance")
}

// Compares each option's boundary with every node of the plain tree.
pub fn check_windows(options: [Option], steps: pricer.Steps) {
  boundaries = pricer.exercise_boundaries(options, steps)
  parallel.each_index(options.size, i => {
    is_right = plain.agrees_with(accepted(boundaries[i]), options[i], steps)
    check(is_right, "the boundary of {options[i]}, with {steps} steps")
  })
}
