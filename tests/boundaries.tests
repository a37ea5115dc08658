import pricer { Boundary, Contract, Option, Window }
import ./books
import ./helpers {
  FewSteps, ManySteps, accepted, at, bare_call, european, huge, hull_paying_put, hull_put,
  one_year_put, paying, scaled, twice_yearly_call, twice_yearly_put, value,
}
import ./plain

fn boundary(option: Option, steps: pricer.Steps) -> Boundary {
  accepted(pricer.exercise_boundaries([option], steps)[0])
}

test "Hull's five-step put is exercised at the nodes that the book marks" {
  windows = boundary(at(hull_put, 0.4), 5).windows().map(window => {
    "{(12.0 * window.years).to_fixed(1)} months: {window.low.to_fixed(2)} to {window.high.to_fixed(2)}"
  })

  expect windows == ["3.0 months: 35.36 to 35.36", "4.0 months: 31.50 to 39.69"]
}

test "the windows hold just the nodes where exercising wins" (seed: u32, steps: FewSteps) {
  book = books.listed(seed, 5) + books.wild(seed, 6, steps)
  options = book + books.irregular(seed, book, steps)
  found = pricer.exercise_boundaries(options, steps)
  expect found.size == options.size
  for i, option in options { expect plain.agrees_with(accepted(found[i]), option, steps) }
}

test "a large tree's windows hold just the nodes where exercising wins" (
  seed: u32,
  steps: ManySteps,
) {
  option = (books.listed(seed, 1) + books.far_reaching(seed, 1, steps))[Int(seed) % 2]
  for it in books.irregular(seed, [option], steps) + [option] {
    expect plain.agrees_with(boundary(it, steps), it, steps)
  }
}

test "the three ways of reading a boundary agree" (seed: u32, steps: FewSteps) {
  book = books.listed(seed, 5) + books.wild(seed, 6, steps)
  options = book + books.irregular(seed, book, steps)
  for outcome in pricer.exercise_boundaries(options, steps) {
    found = accepted(outcome)
    expect found.windows() == List.filled_by(steps, step => found.at(step)).filter_map(it => it)
    expect found.should_exercise_now() == (found.at(0) is not none)
  }
}

test "a boundary doesn't depend on the rest of its batch" (seed: u32, junk: List<Option>) {
  book = books.wild(seed, 10, 12)
  options = junk.first_items(6) + book + books.irregular(seed, book[..6], 12)
  windows_of = pricer.exercise_boundaries(options, 12).map(shown)
  expect windows_of == options.map(option => shown(pricer.exercise_boundaries([option], 12)[0]))
}

fn shown(outcome: pricer.Outcome<Boundary>) -> Text {
  match outcome {
    :ok(found) => "{found.windows()}"
    :rejected(reason) => "{reason}"
  }
}

test "exercising never wins for a call with no dividends, or a put with no interest" {
  contract = each(
    Contract { ..hull_put, right: :call },
    Contract { ..hull_put, right: :call, rate: 0.0 },
    Contract { ..hull_put, rate: 0.0 },
  )

  expect boundary(at(contract, 0.4), 200).windows().is_empty()
}

test "a put is exercised now only if it's far enough in the money" {
  expect boundary(at(Contract { ..hull_put, spot: 30.0 }, 0.4), 50).should_exercise_now()
  expect not boundary(at(Contract { ..hull_put, spot: 45.0 }, 0.4), 50).should_exercise_now()
}

test "with negative rates, a put can be too far in the money to exercise" {
  option = at(Contract { ..hull_put, years: 1.0, rate: -0.02, dividend_yield: -0.04 }, 0.15)
  found = boundary(option, 100)
  expect plain.agrees_with(found, option, 100)

  // Near expiry the lower edge is strike × rate / yield, though the tree goes down to 11.
  expect found.at(99) is some(window) and window.low.is_near(25.0, 1.0)
}

test "there's no window outside the option's life" {
  found = boundary(at(Contract { ..hull_put, spot: 30.0 }, 0.4), 5)
  expect found.at(4) is not none and found.at(5) is none and found.at(-1) is none
}

test "a put has a boundary even if its tree's top prices overflow" {
  option = at(Contract { ..hull_put, years: 100.0 }, 10.0)
  expect plain.agrees_with(boundary(option, 100), option, 100)
}

test "a window's time doesn't overflow" {
  put = Contract { ..hull_put, spot: 1.0, years: 1e308, rate: 1e-307 }
  expect boundary(at(put, 1e-153), 5).at(4) is some(window) and window.years.is_near(8e307, 1e295)
}

test "a boundary is rejected if the prices beside its strike underflow" {
  put = Contract { ..hull_put, strike: 25.0, years: 21.0 }
  expect plain.agrees_with(boundary(at(put, 200.0), 21), at(put, 200.0), 21)
  expect pricer.exercise_boundaries([at(put, 400.0)], 21)[0] is :rejected(:too_extreme)
}

test "a boundary is only rejected if floats can't hold its windows" (seed: u32, steps: FewSteps) {
  for option in books.listed(seed, 6) {
    windows = boundary(option, steps)
      .windows()
      .map(window => Window { ..window, low: huge * window.low, high: huge * window.high })
    match pricer.exercise_boundaries([scaled(option, huge)], steps)[0] {
      :ok(found) => expect found.windows() == windows and windows.all(it => it.high.is_finite())
      :rejected(reason) =>
        expect reason is :too_extreme and windows.any(it => not it.high.is_finite())
    }
  }
}

test "a boundary whose prices would overflow is rejected" {
  call = Contract { ..hull_put, right: :call, years: 100.0, dividend_yield: 0.1 }
  expect pricer.exercise_boundaries([at(call, 10.0)], 100)[0] is :rejected(:too_extreme)
}

fn steps_with_windows(found: Boundary, steps: Size) -> List<Int> {
  List.filled_by(steps, step => step).filter(step => found.at(step) is not none)
}

test "a put with two steps has one window, at its lower node" {
  option = at(one_year_put, 0.2)
  expect not boundary(option, 2).should_exercise_now()
  [window] = boundary(option, 2).windows() else panic("there's one window")
  expect window.years == 0.5 and window.low.is_near(86.812345, 5e-7) and window.high == window.low
}

test "a call with a high yield has a window at each step once the share can reach one" {
  option = at(Contract { ..one_year_put, right: :call, dividend_yield: 0.08 }, 0.2)
  expect value(option, 500).is_near(6.540259, 5e-7)

  found = boundary(option, 500)
  expect found.windows().size == 474
  expect steps_with_windows(found, 500) == List.filled_by(474, i => 26 + i)
  for (step, critical) in [(26, 126.181489), (250, 121.746884), (499, 100.898439)] {
    expect found.at(step) is some(window) and window.low.is_near(critical, 5e-7)
  }
}

test "Hull's put with a dividend is only exercised after it" {
  found = boundary(at(hull_paying_put, 0.4), 5)
  expect steps_with_windows(found, 5) == [4]
  expect found.at(4) is some(it)
    and it.low.is_near(31.5044, 5e-5)
    and it.high.is_near(39.6887, 5e-5)
}

test "a call is only exercised on the step before each dividend, at whole prices" {
  found = boundary(at(twice_yearly_call, 0.2), 500)
  expect steps_with_windows(found, 500) == [124, 374]
  expect found.windows().map(window => window.low.to_fixed(4)) == ["103.4556", "94.5619"]
  expect boundary(at(european(twice_yearly_call), 0.2), 500).windows().is_empty()
}

test "a put waits for its last large dividend" {
  found = boundary(at(twice_yearly_put, 0.25), 500)
  expect steps_with_windows(found, 500) == List.filled_by(125, i => 375 + i)
  expect found.at(375) is some(window) and window.high.is_near(89.1558, 5e-5)
}

test "a put's windows stop before a small dividend, and start again after it" {
  option = at(paying(Contract { ..hull_put, spot: 30.0 }, [(0.3, 0.21)]), 0.4)
  found = boundary(option, 50)
  expect plain.agrees_with(found, option, 50)
  expect [5, 25, 26].map(step => found.at(step) is not none) == [true, false, true]
}

test "a dividend that lands a hair after a step goes on that step" {
  call = paying(Contract { ..bare_call, years: 100.0 / 365.0 }, [(4.0, 43.0 / 365.0)])
  expect steps_with_windows(boundary(at(call, 0.2), 500), 500) == [214]
}

test "a call should be exercised now, at just its spot, before tomorrow's large dividend" {
  call = Contract { ..bare_call, spot: 150.0, strike: 100.0, years: 2.0 }
  found = boundary(at(paying(call, [(15.0, 1.0 / 365.0)]), 0.2), 500)
  expect found.should_exercise_now()
  expect found.windows() == [Window { years: 0.0, low: 150.0, high: 150.0 }]
}

test "a call's tie is judged by its whole price" {
  // Exercising now gains the first dividend, and the second is nine tenths of the price.
  (first, wins) = each((0.5e-11, false), (2e-11, true))
  call = paying(Contract { ..bare_call, strike: 1.0, rate: 0.0 }, [(first, 0.05), (90.0, 0.5)])
  expect boundary(at(call, 0.2), 10).should_exercise_now() == wins
}

test "a boundary is rejected if only its dividends make a window overflow" {
  call = Contract { ..bare_call, spot: 1.79e308, strike: 1e307 }
  option = at(paying(call, [(1.7e308, 0.9)]), 0.2)
  expect pricer.exercise_boundaries([option], 10)[0] is :rejected(:too_extreme)
}
