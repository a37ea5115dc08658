// Where exercising wins at one step, for the trees whose boundaries are looked for node by node.

import ./rows { Lane, Marks, lanes }

// The lowest and highest levels of one step at which exercising wins. It wins between them too,
// since what it pays is linear in the price, and the value of holding on is convex.
pub data Opening { lowest: i32, highest: i32 }

// The same for each lane, while a step is gone through from its lowest level up.
pub type Winners {
  lowest: Marks = [i32.max_value(); lanes],
  highest: Marks = [i32.min_value(); lanes],
}

pub fn Winners.new() -> Winners { Winners {} }

// Takes in a level that's above all those so far, in the lanes where exercising wins at it.
pub inline fn Winners.add(edit self, level: i32, wins: fn(Lane) -> Bool) {
  for lane in 0..lanes {
    is_won = wins(lane)
    @lowest[lane] = if is_won { min(@lowest[lane], level) } else { @lowest[lane] }
    @highest[lane] = if is_won { level } else { @highest[lane] }
  }
}

pub inline fn Winners.opening(self, lane: Lane) -> Opening? {
  if @lowest[lane] > @highest[lane] { return none }
  Opening { lowest: @lowest[lane], highest: @highest[lane] }
}
