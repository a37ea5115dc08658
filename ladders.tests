// As in rollback.tests, these look at the roots before `values` raises them to what exercising
// pays.

import ./tests/books
import ./tests/helpers { SomeSteps, shortfall }

test "a root with dividends is at most a rounding error short of what exercising pays" (
  seed: u32,
  steps: SomeSteps,
) {
  bare = books.listed(seed, 3) + books.wild(seed, 3, steps) + books.tied(seed, lanes - 6)
  book = books.irregular(seed, bare, steps)
  group = per_lane(lane => book[lane])
  found = Trees.of(group, steps)
  for lane, root in roots(group, found, steps) {
    contract = group[lane].contract
    if contract.style is :european or found.schedules[lane].is_empty() { continue }

    // Splitting the spot in two costs one more epsilon than a tree with no dividends loses.
    each_step = if contract.rate == 0.0 and contract.dividend_yield == 0.0 { 1.5 } else { 0.0 }
    expect shortfall(contract, found.unit[lane] * root) <= 2.0 + F64(steps) * each_step
  }
}
