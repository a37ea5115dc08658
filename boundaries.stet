// When, and at what share prices, exercising early beats holding on.

part of pricer

// Says where exercising wins at each step of one option's tree. It keeps levels and not prices,
// since a batch has millions of steps.
pub type Boundary { contract: Contract, move: F64, spans: List<Span?> }

// At `years` from now, exercising wins at each of the tree's share prices from `low` to `high`.
//
// A put's critical price is `high`, and a call's is `low`. The other end is usually just the
// furthest that the share can have moved by then. But where the rate and the yield are both
// negative, holding on can win again beyond it.
pub data Window { years: F64, low: F64, high: F64 }

// Returns each option's exercise boundary. A European option's has no windows.
pub fn exercise_boundaries(
  options: [Option],
  steps: Steps = default_steps,
) -> List<Outcome<Boundary>> {
  claim result.size == options.size

  batches.solve_in_order(List.filled(options.size, Place {}), positions => {
    batches.side_by_side(options, positions, group => {
      found = Trees.of(group, steps)
      all = spans.of(found, steps)
      per_lane(lane => match found.rejections[lane] {
        some(reason) => :rejected(reason)
        none => boundary_of(group[lane], steps, all[lane])
      })
    })
  })
}

fn boundary_of(option: Option, steps: Steps, found: [Span?]) -> Outcome<Boundary> {
  move = trees.move_of(option, steps)
  highest_price = option.contract.spot * (F64(steps) * move).exp()
  if not highest_price.is_finite() { return :rejected(:too_extreme) }
  :ok(Boundary { contract: option.contract, move, spans: found })
}

// Returns the window at a step, where 0 is now. It's none if holding on is at least as good at each
// price that the share can have reached by then, or if the step isn't before expiry.
pub fn Boundary.at(self, step: Int) -> Window? {
  span = try try @spans.get(step)
  first = trees.share_price(@contract, @move, span.lowest)
  last = trees.share_price(@contract, @move, span.highest)
  years = @contract.years * F64(step) / F64(@spans.size)
  Window { years, low: min(first, last), high: max(first, last) }
}

// Returns all the windows, earliest first.
pub fn Boundary.windows(self) -> List<Window> {
  var windows = List<Window>()
  for step in 0..@spans.size {
    if @at(step) is some(window) { windows.push(window) }
  }

  windows
}

pub fn Boundary.should_exercise_now(self) -> Bool { @at(0) is not none }
