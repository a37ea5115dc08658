// Deals a batch into groups that fill a vector, spreads them over the processor's cores, and puts
// their answers back in order.

import parallel
import sorted/numbers
import ./contracts { Outcome }
import ./rows { lanes, per_lane }

// Answers are put back after this many items, so that few of them are ever held twice.
pub const wave_size = 16_384

// Returns the positions of `count` items, from the lowest rank to the highest.
pub inline fn order_by(count: Size, rank: pure fn(Size) -> u32) -> List<Int> {
  // No position is lost or made up.
  claim result.size == count
  claim every position in result { 0 <= position < count }
  claim every position in 0..count { result.has(position) }

  width = width_of(count)
  var keys = List.filled_by(count, position => key_for(rank(position), position, width))
  spec unsorted = keys
  prove every position in 0..count { position_in(unsorted[position], width) == position }
  numbers.sort_ints(edit keys)
  spec sorted = keys
  proof permutation_has_same_items(sorted, unsorted)
  for edit key in keys { key = position_in(key, width) }
  prove every i in 0..count { keys[i] == position_in(sorted[i], width) }
  prove every position in 0..count { keys.has(position) } by {
    prove sorted.has(unsorted[position])
  }

  keys
}

// The number of bits that a batch's positions take.
type Width = Int where 1 <= it <= 57

fn width_of(count: Size) -> Width {
  claim count < 1 << result

  64 - Int(max(count, 1).leading_zeros())
}

// A key has a position in its low bits and as much of a rank as fits above them, so that it can be
// sorted in place.
inline fn key_for(rank: u32, position: Size, width: Width) -> Int {
  claim if position < 1 << width { position_in(result, width) == position } by bits

  ((Int(rank) << 31) & ~((1 << width) - 1)) | position
}

inline fn position_in(key: Int, width: Width) -> Int { key & ((1 << width) - 1) }

// A job is large enough to be worth setting up, unless that would leave cores idle.
pub fn job_size(count: Size) -> Size {
  claim result > 0

  lanes * (count / (64 * lanes)).clamp(1, 8)
}

// Returns the outcomes of the items at some positions, where `solve` takes a group at a time.
pub inline fn side_by_side<T: Plain, U: Owned + Copy>(
  items: [T],
  positions: [Int],
  solve: fn([T; lanes]) -> [U; lanes],
) -> List<U> {
  var outcomes = List<U>()
  outcomes.reserve(positions.size + lanes)
  for position in positions { items.prefetch(position) }
  for members in positions.chunks(lanes) {
    // Spare lanes repeat the last item, so that they compute with ordinary numbers.
    outcomes.extend(solve(per_lane(lane => items[members[min(lane, members.size - 1)]])))
  }

  outcomes.truncate(positions.size)
  outcomes
}

// Returns `f`'s answer for each item, where `f` takes them a group at a time, as they come.
pub fn map_groups<T: Plain, U: Plain>(
  items: [T],
  blank: U,
  f: pure fn([T; lanes]) -> [U; lanes],
) -> List<U> {
  var answers = List<U>.filled(items.size, blank)
  answers.parallel_chunks(64 * lanes, (start, edit chunk) => {
    for at in 0..chunk.size by lanes {
      found = f(per_lane(lane => items[start + min(at + lane, chunk.size - 1)]))
      for lane in 0..min(lanes, chunk.size - at) { chunk[at + lane] = found[lane] }
    }
  })

  answers
}

// Returns an outcome for each item, given their ranks. `solve` is given the positions of some items
// whose ranks are close, and returns their outcomes in that order.
pub fn solve_in_order<T: Owned + Copy>(
  ranks: [u32],
  solve: pure fn([Int]) -> List<Outcome<T>>,
) -> List<Outcome<T>> {
  claim result.size == ranks.size

  order = order_by(ranks.size, position => ranks[position])
  var outcomes = List<Outcome<T>>.filled(ranks.size, :rejected(:too_extreme))
  for wave in order.chunks(wave_size) {
    jobs = wave.chunks(job_size(wave.size)).list()
    for job, found in take parallel.map(jobs, solve) {
      if jobs.get(job + 1) is some(next) {
        for position in next { outcomes.prefetch(position) }
      }

      for index, outcome in take found { outcomes[jobs[job][index]] = outcome }
    }
  }

  outcomes
}
