// Times an analyst's end-of-day run: 100,000 listed options at 500 steps, and then 10,000 of them
// at 2,000. Each line ends with a total of the answers, for comparing two builds.

import pricer { Option, Outcome, Quote }
import ../tests/books

fn main() {
  book = books.chains(1, 200)
  quotes = books.quoted(2, book)

  start = Clock.monotonic()
  run(book, quotes, pricer.default_steps)
  run(book[..10_000], quotes[..10_000], 2000)
  Console.print("in all {milliseconds(Clock.monotonic() - start)}")
}

fn run(book: [Option], quotes: [Quote], steps: pricer.Steps) {
  Console.print("{book.size.with_commas()} options, {steps} steps")
  time("implied volatilities", () => total(pricer.implied_volatilities(quotes, steps), x => x))
  time("values", () => total(pricer.values(book, steps), x => x))
  time("sensitivities", () => total(pricer.sensitivities(book, steps), all => {
    all.delta + all.gamma + all.theta + all.vega + all.rho
  }))

  time("exercise boundaries", () => read_boundaries(book, steps))
}

// Reads whether to exercise now for every option, and all the windows for one in ten.
fn read_boundaries(book: [Option], steps: pricer.Steps) -> F64 {
  var sum = 0.0
  for i, outcome in pricer.exercise_boundaries(book, steps) {
    :ok(boundary) = outcome else continue
    if boundary.should_exercise_now() { sum += 1.0 }
    if i % 10 == 0 {
      for window in boundary.windows() { sum += window.years * window.low / window.high }
    }
  }

  sum
}

fn total<T>(outcomes: [Outcome<T>], number: fn(T) -> F64) -> F64 {
  var sum = 0.0
  for outcome in outcomes {
    if outcome is :ok(answer) { sum += number(answer) }
  }

  sum
}

fn time(name: Str, work: fn() -> F64) {
  start = Clock.monotonic()
  sum = work()
  taken = milliseconds(Clock.monotonic() - start)
  Console.print("  {name.pad_end(22)}{taken.pad_start(10)}{sum.to_fixed(4).pad_start(18)}")
}

fn milliseconds(taken: Duration) -> Text { "{(1000.0 * taken.float_seconds()).to_fixed(1)} ms" }
