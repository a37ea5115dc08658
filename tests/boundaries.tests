import pricer { Boundary, Contract, Option, Window }
import ./books
import ./helpers { FewSteps, ManySteps, accepted, at, huge, hull_put, scaled }
import ./plain

fn boundary(option: Option, steps: pricer.Steps) -> Boundary {
  accepted(pricer.exercise_boundaries([option], steps)[0])
}

test "Hull's five-step put is exercised at the nodes that the book marks" {
  windows = boundary(at(hull_put, 0.4), 5).windows().map(window => {
    "{(12.0 * window.years).to_fixed(1)} months: {window.low.to_fixed(2)} to {window.high.to_fixed(2)}"
  })

  expect windows == ["3.0 months: 35.36 to 35.36", "4.0 months: 31.50 to 39.69"]
}

test "the windows hold just the nodes where exercising wins" (seed: u32, steps: FewSteps) {
  options = books.listed(seed, 5) + books.wild(seed, 6, steps)
  found = pricer.exercise_boundaries(options, steps)
  expect found.size == options.size
  for i, option in options { expect plain.agrees_with(accepted(found[i]), option, steps) }
}

test "so do those of trees that take many leaps" (seed: u32, steps: ManySteps) {
  option = (books.listed(seed, 1) + books.far_reaching(seed, 1, steps))[Int(seed) % 2]
  expect plain.agrees_with(boundary(option, steps), option, steps)
}

test "the three ways of reading a boundary agree" (seed: u32, steps: FewSteps) {
  options = books.listed(seed, 5) + books.wild(seed, 6, steps)
  for outcome in pricer.exercise_boundaries(options, steps) {
    found = accepted(outcome)
    expect found.windows() == List.filled_by(steps, step => found.at(step)).filter_map(it => it)
    expect found.should_exercise_now() == (found.at(0) is not none)
  }
}

test "a boundary doesn't depend on the rest of its batch" (seed: u32, junk: List<Option>) {
  options = junk.first_items(6) + books.wild(seed, 10, 12)
  windows_of = pricer.exercise_boundaries(options, 12).map(shown)
  expect windows_of == options.map(option => shown(pricer.exercise_boundaries([option], 12)[0]))
}

fn shown(outcome: pricer.Outcome<Boundary>) -> Text {
  match outcome {
    :ok(found) => "{found.windows()}"
    :rejected(reason) => "{reason}"
  }
}

test "exercising never wins for a call with no dividends, or a put with no interest" {
  contract = each(
    Contract { ..hull_put, right: :call },
    Contract { ..hull_put, right: :call, rate: 0.0 },
    Contract { ..hull_put, rate: 0.0 },
  )

  expect boundary(at(contract, 0.4), 200).windows().is_empty()
}

test "a put is exercised now only if it's far enough in the money" {
  expect boundary(at(Contract { ..hull_put, spot: 30.0 }, 0.4), 50).should_exercise_now()
  expect not boundary(at(Contract { ..hull_put, spot: 45.0 }, 0.4), 50).should_exercise_now()
}

test "with negative rates, a put can be too far in the money to exercise" {
  option = at(Contract { ..hull_put, years: 1.0, rate: -0.02, dividend_yield: -0.04 }, 0.15)
  found = boundary(option, 100)
  expect plain.agrees_with(found, option, 100)

  // Near expiry the lower edge is strike × rate / yield, though the tree goes down to 11.
  expect found.at(99) is some(window) and window.low.is_near(25.0, 1.0)
}

test "there's no window outside the option's life" {
  found = boundary(at(Contract { ..hull_put, spot: 30.0 }, 0.4), 5)
  expect found.at(4) is not none and found.at(5) is none and found.at(-1) is none
}

test "a put has a boundary even if its tree's top prices overflow" {
  option = at(Contract { ..hull_put, years: 100.0 }, 10.0)
  expect plain.agrees_with(boundary(option, 100), option, 100)
}

test "a window's time doesn't overflow" {
  put = Contract { ..hull_put, spot: 1.0, years: 1e308, rate: 1e-307 }
  expect boundary(at(put, 1e-153), 5).at(4) is some(window) and window.years.is_near(8e307, 1e295)
}

test "a boundary is rejected if the prices beside its strike underflow" {
  put = Contract { ..hull_put, strike: 25.0, years: 21.0 }
  expect plain.agrees_with(boundary(at(put, 200.0), 21), at(put, 200.0), 21)
  expect pricer.exercise_boundaries([at(put, 400.0)], 21)[0] is :rejected(:too_extreme)
}

test "a boundary is only rejected if floats can't hold its windows" (seed: u32, steps: FewSteps) {
  for option in books.listed(seed, 6) {
    windows = boundary(option, steps)
      .windows()
      .map(window => Window { ..window, low: huge * window.low, high: huge * window.high })
    match pricer.exercise_boundaries([scaled(option, huge)], steps)[0] {
      :ok(found) => expect found.windows() == windows and windows.all(it => it.high.is_finite())
      :rejected(reason) =>
        expect reason is :too_extreme and windows.any(it => not it.high.is_finite())
    }
  }
}

test "a boundary whose prices would overflow is rejected" {
  call = Contract { ..hull_put, right: :call, years: 100.0, dividend_yield: 0.1 }
  expect pricer.exercise_boundaries([at(call, 10.0)], 100)[0] is :rejected(:too_extreme)
}
