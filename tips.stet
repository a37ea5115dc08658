// The first few nodes of a tree, which delta, gamma and theta are read from.

import ./rows { Lane, Row }

// A node at level 0, and the nodes that it leads to.
pub data Tip<T: Plain> {
  start: T,
  down: T,  // These two are a step later, at levels -1 and 1.
  up: T,
  low: T,  // These three are two steps later, at levels -2, 0 and 2.
  middle: T,
  high: T,
}

pub inline fn Tip.filled(node: T) -> Tip<T> {
  Tip { start: node, down: node, up: node, low: node, middle: node, high: node }
}

pub inline fn in_lane(tip: Tip<Row>, lane: Lane) -> Tip<F64> { tip.map((_, row) => row[lane]) }

// `f` takes each node's level, and what it holds.
pub inline fn Tip.map<T: Plain, U: Plain>(self, f: fn(Int, T) -> U) -> Tip<U> {
  Tip {
    start: f(0, @start),
    down: f(-1, @down),
    up: f(1, @up),
    low: f(-2, @low),
    middle: f(0, @middle),
    high: f(2, @high),
  }
}
