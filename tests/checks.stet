// What the programs that test an optimized build have in common.

import pricer { Option, Outcome }

pub type Mismatch { what: Text }

Mismatch is Shown {
  fn text(self) -> Text { "wrong: {@what}" }
}

pub fn check(is_right: Bool, what: Str) {
  if not is_right { fail Mismatch { what } }
}

// Each error is a share of its tolerance.
pub fn check_errors(name: Str, options: [Option], errors: [F64]) {
  for i, error in errors {
    check(error <= 1.0, "{name}: off by {error} for {options[i]}")
  }

  Console.print("{name}: the worst error is {(errors.max() else 0.0).to_fixed(4)} of the tolerance")
}

pub fn accepted<T: Owned + Copy>(outcome: Outcome<T>) -> T {
  match outcome {
    :ok(answer) => answer
    :rejected(reason) => panic("rejected: {reason}")
  }
}
