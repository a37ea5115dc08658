// No book is known to make a watched grid grow downward, so this test makes it.

import ./rows { per_lane }
import ./tests/books

// Returns all that the grid holds for a node.
fn Grid.held_at(self, node: Int) -> List<Row> {
  at = @middle + node
  [@values[at], @exercise[2 * at], @exercise[2 * at + 1], @margins[2 * at], @margins[2 * at + 1]]
}

test "a grid that grows keeps what each node holds" (seed: u32) {
  book = books.listed(seed, lanes)
  var grid = Grid.new()
  grid.start(Trees.of(per_lane(lane => book[lane]), 100), 100, true)
  grid.cover(-20, 20)
  before = List.filled_by(41, i => grid.held_at(i - 20))

  grid.cover(each(-20, -200), each(20, 150))
  expect List.filled_by(41, i => grid.held_at(i - 20)) == before
}
