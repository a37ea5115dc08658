// Runs the built package, with its vector code and its threads, at sizes that are too slow for the
// ordinary tests.

import parallel
import pricer { Option, Quote }
import ./books
import ./checks { check, check_errors, check_windows }
import ./helpers { accepted, european_twin }
import ./plain

fn main() {
  book = books.listed(1, 10_000)
  check_values("a full book", book, 500)
  check_quotes(book, 500)
  check_boundaries(book, 500)
  check_boundaries(books.chains(10, 6) + books.far_reaching(11, 3000, 777), 777)
  check_boundaries(books.listed(18, 400) + books.wild(19, 400, 2001), 2001)
  check_sensitivities(book, 500)
  check_decays(book, 3.0 / 365.0, 500)
  check_decays(books.expiring(25, 1000) + books.wild(26, 1000, 500), 1e-4, 500)
  for (steps, count) in [(150, 3000), (500, 1000), (2001, 150)] {
    extreme = books.wild(14, count, steps) + books.far_reaching(15, count, steps)
    check_slopes(books.chains(16, 6).first_items(count) + extreme, steps)
    check_slopes(books.growing(20, count, steps), steps)
    check_slopes(books.expiring(21, count) + books.tied(22, count), steps)
    check_slopes(books.rounded(23, count, steps) + books.balanced(24, count, steps), steps)
    check_sure_rhos(books.expiring(27, count) + books.rounded(28, count, steps) + extreme, steps)
  }

  check_order(books.chains(12, 70), 20)
  check_values("wild options", books.wild(2, 2000, 1001), 1001)
  check_values("far-reaching options", books.far_reaching(5, 2000, 1001), 1001)
  check_neighbors(
    books.chains(6, 4) + books.wild(7, 1000, 501) + books.far_reaching(8, 1000, 501),
    501,
  )

  check_drifting(books.drifting(17, 200, 700), 700)

  // The levels of ordinary trees can be rescaled at the first of these sizes, but not the second.
  check_values("large trees", books.listed(3, 16), 9500)
  check_values("larger trees", books.listed(9, 8) + books.far_reaching(9, 8, 20_000), 20_000)
  check_dividends()
}

fn check_dividends() {
  book = books.quarterly(30, books.listed(31, 3000))
  check_values("quarterly dividends", book, 500)
  check_quotes(book, 500)
  check_boundaries(book, 500)
  check_sensitivities(book[..1000], 500)
  check_decays(book, 0.1, 500)
  check_decays(book[..500] + books.held_calls(45, 500), 1.0, 500)
  check_order(books.quarterly(32, books.chains(33, 35)), 20)

  for (steps, count) in [(17, 1000), (150, 300), (777, 30)] {
    bare = books.listed(34, count)
      + books.wild(35, count, steps)
      + books.far_reaching(36, count, steps)
      + books.drifting(37, count, steps)
      + books.expiring(38, count)
      + books.tied(39, count)
    options = books.irregular(40, bare, steps)
    check_values("any dividends, {steps} steps", options, steps)
    check_boundaries(options, steps)
    for span in [1e-6, 0.3] { check_decays(options, span, steps) }
    check_neighbors(options + bare.first_items(count), steps)

    extreme = books.growing(41, count, steps)
      + books.rounded(42, count, steps)
      + books.balanced(43, count, steps)
    check_slopes(options + books.irregular(44, extreme, steps), steps)
  }
}

fn check_values(name: Str, options: [Option], steps: pricer.Steps) {
  values = pricer.values(options, steps)
  check(values.size == options.size, "the number of values")

  errors = parallel.filled_by(options.size, i => {
    error = accepted(values[i]) - plain.value(options[i], steps)
    error.abs() / plain.tolerance(options[i].contract)
  })

  check_errors(name, options, errors)
}

fn check_drifting(options: [Option], steps: pricer.Steps) {
  check_values("drifting options", options, steps)
  check_slopes(options, steps)
  check_neighbors(options, steps)
  check_windows(options, steps)
}

// Trees skip different nodes, so these are the rules that sharing a vector could break.
fn check_neighbors(options: [Option], steps: pricer.Steps) {
  twins = pricer.values(options.map(european_twin), steps)
  for i, outcome in pricer.values(options, steps) {
    check(outcome == pricer.values([options[i]], steps)[0], "value {i}, alone")
    least = accepted(twins[i]) - plain.twin_rounding(options[i].contract, steps)
    check(accepted(outcome) >= least, "value {i}, beside its European twin")
  }
}

// A batch this large is answered in several waves.
fn check_order(options: [Option], steps: pricer.Steps) {
  quotes = books.quoted(13, options)
  values = pricer.values(options, steps)
  volatilities = pricer.implied_volatilities(quotes, steps)
  for i, option in options {
    check(values[i] == pricer.values([option], steps)[0], "the order of value {i}")
    alone = pricer.implied_volatilities([quotes[i]], steps)[0]
    check(volatilities[i] == alone, "the order of volatility {i}")
  }
}

fn check_quotes(options: [Option], steps: pricer.Steps) {
  quotes =
    options.map(option => Quote { contract: option.contract, price: plain.value(option, steps) })
  for i, outcome in pricer.implied_volatilities(quotes, steps) {
    contract = quotes[i].contract
    value = match outcome {
      :rejected(:no_time_value) => plain.riskless_value(contract, steps)
      else => plain.value(Option { contract, volatility: accepted(outcome) }, steps)
    }

    // One tolerance is the search's, and one is between the two trees.
    check(value.is_near(quotes[i].price, 2.0 * plain.tolerance(contract)), "quote {i}")
  }
}

fn check_boundaries(options: [Option], steps: pricer.Steps) {
  check_windows(options, steps)
  for i, outcome in pricer.exercise_boundaries(options, steps) {
    alone = accepted(pricer.exercise_boundaries([options[i]], steps)[0])
    check(accepted(outcome).windows() == alone.windows(), "boundary {i}, alone")
  }
}

fn check_sensitivities(options: [Option], steps: pricer.Steps) {
  for i, outcome in pricer.sensitivities(options, steps) {
    check(outcome is :ok(_), "sensitivities {i}")
    if i % 11 == 0 {
      check(plain.agrees_on_vega_and_rho(accepted(outcome), options[i], steps), "vega and rho {i}")
    }

    check(outcome == pricer.sensitivities([options[i]], steps)[0], "sensitivities {i}, alone")
  }
}

fn check_sure_rhos(book: [Option], steps: pricer.Steps) {
  // No float is beyond the reach of the other trees.
  near = book.filter(it => it.volatility * (it.contract.years * F64(steps)).sqrt() < 500.0)
  options = books.sure(29, near + books.irregular(29, near, steps), steps)
  for i, outcome in pricer.sensitivities(options, steps) {
    check(plain.has_sure_rho(outcome, options[i], steps), "the rho of {options[i]}")
  }
}

fn check_decays(options: [Option], span: pricer.TimeSpan, steps: pricer.Steps) {
  decays = pricer.decays(options, span, steps)
  errors = parallel.filled_by(options.size, i => {
    check(decays[i] == pricer.decays([options[i]], span, steps)[0], "decay {i}, alone")
    plain.decay_error(decays[i], options[i], span, steps)
  })

  check_errors("decays over {span} years, {steps} steps", options, errors)
}

fn check_slopes(options: [Option], steps: pricer.Steps) {
  outcomes = pricer.sensitivities(options, steps)
  errors = parallel.filled_by(options.size, i => {
    :ok(found) = outcomes[i] else {
      check(plain.loses_gamma(options[i], steps), "the rejection of {options[i]}")
      return 0.0
    }

    check(plain.agrees_on_vega_and_rho(found, options[i], steps), "vega or rho of {options[i]}")
    plain.errors_in(found, options[i], steps).worst()
  })

  check_errors("sensitivities, {steps} steps", options, errors)
}
