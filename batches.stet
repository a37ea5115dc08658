// Deals a batch into groups that fill a vector, spreads them over the processor's cores, and puts
// their answers back in order.

part proofs/batches

import parallel
import sorted/numbers
import ./contracts { Option, Outcome, Steps }
import ./grids { Grid }
import ./likeness { Course, Goal }
import ./rows { Lane, lanes, per_lane }
import ./trees { Group }

// Answers are put back after this many items, so that few of them are ever held twice.
const wave_size = 16_384

// Returns the outcomes that a batch starts with. This reason is never justified for a quote, nor
// for an option that could be valued, so each call's claims show that it leaves no item unanswered.
pub inline fn unanswered<T: Owned + Copy>(count: Size) -> List<Outcome<T>> {
  List<Outcome<T>>.filled(count, :rejected(:bad_volatility))
}

// Shows `visit` each wave of an order in turn, with the number of positions that came before it.
pub inline fn each_wave(order: [Int], visit: fn(Int, [Int])) {
  var start: Size = 0
  while start < order.size {
    end = min(start + wave_size, order.size)
    visit(start, order[start..end])
    start = end
  }
}

// Returns the positions of `count` items, from the lowest rank to the highest.
pub inline fn order_by(count: Size, rank: pure fn(Size) -> u32) -> List<Int> {
  // No position is lost or made up.
  claim result.size == count
  claim every position in result { 0 <= position < count }
  claim every position in 0..count { result.has(position) }

  width = width_of(count)
  var keys = List.filled_by(count, position => key_for(rank(position), position, width))
  spec unsorted = keys
  prove every position in 0..count { position_in(unsorted[position], width) == position }
  numbers.sort_ints(edit keys)
  spec sorted = keys
  proof permutation_has_same_items(sorted, unsorted)
  for edit key in keys { key = position_in(key, width) }

  keys
}

// The number of bits that a batch's positions take.
type Width = Int where 1 <= it <= 57

fn width_of(count: Size) -> Width {
  claim count < 1 << result

  64 - Int(max(count, 1).leading_zeros())
}

// A key has a position in its low bits and as much of a rank as fits above them, so that it can be
// sorted in place.
inline fn key_for(rank: u32, position: Size, width: Width) -> Int {
  claim if position < 1 << width { position_in(result, width) == position } by bits

  ((Int(rank) << 31) & ~((1 << width) - 1)) | position
}

inline fn position_in(key: Int, width: Width) -> Int { key & ((1 << width) - 1) }

// A job is large enough to be worth setting up, unless that would leave cores idle.
pub fn job_size(count: Size) -> Size {
  claim result > 0

  lanes * (count / (64 * lanes)).clamp(1, 8)
}

// Returns `f`'s answer for each item, where `f` takes them a group at a time, as they come.
pub fn map_groups<T: Owned + Copy, U: Plain>(
  items: [T],
  blank: U,
  f: pure fn([T; lanes]) -> [U; lanes],
) -> List<U> {
  claim result.size == items.size

  var answers = List<U>.filled(items.size, blank)
  answers.parallel_chunks(64 * lanes, (start, edit chunk) => {
    for at in 0..chunk.size by lanes {
      found = f(per_lane(lane => items[start + min(at + lane, chunk.size - 1)]))
      for lane in 0..min(lanes, chunk.size - at) { chunk[at + lane] = found[lane] }
    }
  })

  answers
}

// One lane of one call of a solver.
pub spec data Seat { grid: Grid, group: Group, lane: Lane }

// A claim can't make a call that edits its argument, so it makes this one.
pub fn solved<T>(
  scratch: Grid,
  group: Group,
  steps: Steps,
  solve: pure fn(edit Grid, Group, Steps) -> [T; lanes],
) -> [T; lanes]? {
  var grid = copy scratch
  solve(edit grid, group, steps)
}

// Says that `solve` gives this answer in a lane that holds this option. That the other lanes and
// the grid make no difference to it is only tested. It says that the call returns, or else each
// proof that uses this would have to show that again, which fails in a caller's project.
pub spec fn is_answer_for<T>(
  answer: T,
  option: Option,
  steps: Steps,
  solve: pure fn(edit Grid, Group, Steps) -> [T; lanes],
) -> Bool {
  opaque

  any seat: Seat {
    identical(seat.group[seat.lane], option)
      and solved(seat.grid, seat.group, steps, solve) returns _
      and solved(seat.grid, seat.group, steps, solve) is some(answers)
      and identical(answers[seat.lane], answer)
  }
}

// Returns each option's outcome. `solve` is given groups of options whose ranks are close, and
// whose courses are the same.
pub inline fn solve_in_order<T: Owned + Copy>(
  options: [Option],
  goal: Goal,
  steps: Steps,
  solve: pure fn(edit Grid, Group, Steps) -> [Outcome<T>; lanes],
) -> List<Outcome<T>> {
  claim result.size == options.size
  claim every i in 0..options.size { is_answer_for(result[i], options[i], steps, solve) }

  ranks = map_groups(options, u32(0), group => goal.ranks(group, steps))
  order = order_by(ranks.size, position => ranks[position])
  var outcomes = unanswered<T>(ranks.size)
  each_wave(order, (done, wave) => {
    invariant every k in 0..done {
      is_answer_for(outcomes[order[k]], options[order[k]], steps, solve)
    }

    solve_wave(edit outcomes, options, wave, goal, steps, solve)
  })

  outcomes
}

// Answers the options at the wave's positions, and spoils no other answer.
inline fn solve_wave<T: Owned + Copy>(
  edit answers: [T],
  options: [Option],
  wave: [Int],
  goal: Goal,
  steps: Steps,
  solve: pure fn(edit Grid, Group, Steps) -> [T; lanes],
) {
  proved require answers.size == options.size
  proved require every position in wave { 0 <= position < options.size }
  claim every i in wave { is_answer_for(answers[i], options[i], steps, solve) }
  claim every i in 0..options.size {
    identical(answers[i], (old answers)[i]) or is_answer_for(answers[i], options[i], steps, solve)
  }

  size = job_size(wave.size)
  jobs = parallel.filled_by(
    wave.size.ceil_div(size),
    job => side_by_side(options, share_of(wave, job, size), goal, steps, solve),
  )
  spec all = jobs
  for job, found in take jobs {
    // The jobs so far are answered, and no other answer is spoiled.
    invariant every k in 0..min(job * size, wave.size) {
      is_answer_for(answers[wave[k]], options[wave[k]], steps, solve)
    }

    invariant every i in 0..options.size {
      identical(answers[i], (old answers)[i]) or is_answer_for(answers[i], options[i], steps, solve)
    }

    for position in share_of(wave, job + 1, size) { answers.prefetch(position) }
    positions = share_of(wave, job, size)
    for index, answer in take found { answers[positions[index]] = answer }
  }
}

// Returns one job's positions, where each job has up to `size`.
inline fn share_of(wave: [Int], job: Size, size: Size) -> [Int] {
  wave[min(job * size, wave.size)..min(job * size + size, wave.size)]
}

// Returns the answers for the options at some positions.
inline fn side_by_side<T: Owned + Copy>(
  options: [Option],
  positions: [Int],
  goal: Goal,
  steps: Steps,
  solve: pure fn(edit Grid, Group, Steps) -> [T; lanes],
) -> List<T> {
  proved require every position in positions { 0 <= position < options.size }
  claim result.size == positions.size
  claim every i in 0..positions.size {
    is_answer_for(result[i], options[positions[i]], steps, solve)
  }

  var grid = Grid.new(), answers = List<T>()
  answers.reserve(positions.size + lanes)
  for position in positions { options.prefetch(position) }
  while answers.size < positions.size {
    invariant every i in 0..min(answers.size, positions.size) {
      is_answer_for(answers[i], options[positions[i]], steps, solve)
    }

    // Spare lanes repeat the last option, so that they compute with ordinary numbers.
    var group = [options[positions[positions.size - 1]]; lanes]
    for lane in 0..min(lanes, positions.size - answers.size) {
      group[lane] = options[positions[answers.size + lane]]
    }

    answers.extend(solve_group(edit grid, group, goal, steps, solve))
  }

  answers.truncate(positions.size)
  answers
}

// Returns each lane's answer, from one call of `solve` for each course that the group's trees take.
pub inline fn solve_group<T: Owned + Copy>(
  edit grid: Grid,
  group: Group,
  goal: Goal,
  steps: Steps,
  solve: pure fn(edit Grid, Group, Steps) -> [T; lanes],
) -> [T; lanes] {
  claim every lane in 0..lanes { is_answer_for(result[lane], group[lane], steps, solve) }

  courses = goal.courses(group, steps)
  if courses.all(it => it == courses[0]) { return solve_together(edit grid, group, steps, solve) }

  var answers = solve_together(edit grid, on_course(group, courses, 0), steps, solve)
  for leader in 1..lanes {
    invariant every lane in 0..lanes {
      if any earlier in 0..leader { courses[earlier] == courses[lane] } {
        is_answer_for(answers[lane], group[lane], steps, solve)
      }
    }

    if any earlier in 0..leader { courses[earlier] == courses[leader] } { continue }
    found = solve_together(edit grid, on_course(group, courses, leader), steps, solve)
    answers =
      per_lane(lane => if courses[lane] == courses[leader] { found[lane] } else { answers[lane] })
  }

  answers
}

// Returns the group with the leader's option in place of each that takes another course.
fn on_course(group: Group, courses: [Course; lanes], leader: Lane) -> Group {
  claim every lane in 0..lanes {
    if courses[lane] == courses[leader] { identical(result[lane], group[lane]) }
  }

  per_lane(lane => group[if courses[lane] == courses[leader] { lane } else { leader }])
}

// Calls `solve`, and gives proofs the fact that it did.
inline fn solve_together<T: Owned + Copy>(
  edit grid: Grid,
  group: Group,
  steps: Steps,
  solve: pure fn(edit Grid, Group, Steps) -> [T; lanes],
) -> [T; lanes] {
  claim every lane in 0..lanes { is_answer_for(result[lane], group[lane], steps, solve) }

  spec before = grid
  found = solve(edit grid, group, steps)
  prove solved(before, group, steps, solve) is some(same) and identical(same, found)
  prove every lane in 0..lanes { is_answer_for(found[lane], group[lane], steps, solve) } by {
    seat_has_answer(Seat { grid: before, group, lane }, found, steps, solve)
  }

  found
}
