// Times the package on a book of 10,000 options, beside a plain tree. Its one optional argument is
// the number of steps.

import pricer
import ../tests/books
import ../tests/plain

const book_size = 10_000

// The plain tree is slow, so it only gets the start of the book.
const plain_size = 100

fn main() -> u8 {
  steps = steps_argument() else {
    Log.line("usage: bench [STEPS], with 2 to 100,000 steps")
    return 2
  }

  book = books.listed(1, book_size)
  Console.print("{book_size.with_commas()} options, {steps} steps")
  time_all(book, steps)
  Console.print("The same, with quarterly dividends")
  time_all(books.quarterly(2, book), steps)
  0
}

fn time_all(book: [pricer.Option], steps: pricer.Steps) {
  time("plain tree", () => book[..plain_size].count(option => plain.value(option, steps) >= 0.0))
  time("values", () => pricer.values(book, steps).size)
  time("sensitivities", () => pricer.sensitivities(book, steps).size)
  time("exercise boundaries", () => pricer.exercise_boundaries(book, steps).size)
  time("decays", () => pricer.decays(book, 3.0 / 365.0, steps).size)

  quotes = quotes_for(book, steps)
  time("implied volatilities", () => pricer.implied_volatilities(quotes, steps).size)
}

fn quotes_for(book: [pricer.Option], steps: pricer.Steps) -> List<pricer.Quote> {
  values = pricer.values(book, steps)
  List.filled_by(book.size, i => {
    :ok(price) = values[i] else panic("a listed option has a value")
    pricer.Quote { contract: book[i].contract, price }
  })
}

fn steps_argument() -> pricer.Steps? {
  match Env.args() {
    [] => pricer.default_steps
    [steps] => pricer.Steps.of(try steps.to_int())
    else => none
  }
}

// Prints the best of three runs. `work` returns the number of options that it did.
fn time(name: Str, work: fn() -> Int) {
  var best = F64.infinity()
  for _ in 0..3 {
    start = Clock.monotonic()
    count = work()
    best = min(best, (Clock.monotonic() - start).float_seconds() / F64(count))
  }

  Console.print("{name.pad_end(22)}{(best * 1e6).to_fixed(2).pad_start(10)} us an option")
}
