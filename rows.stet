// Arithmetic on one number from each tree of a group. In a `simd fn`, each is a vector instruction.

// Eight F64s are one AVX-512 vector, or two of AVX2's.
pub const lanes = 8

pub type Row = [F64; lanes]

pub type Lane = Int where 0 <= it < lanes

pub inline fn row_of(f: fn(Lane) -> F64) -> Row {
  var out = [0.0; lanes]
  for lane in 0..lanes { out[lane] = f(lane) }
  out
}

pub inline fn per_lane<T>(f: fn(Lane) -> T) -> [T; lanes] {
  [f(0), f(1), f(2), f(3), f(4), f(5), f(6), f(7)]
}

pub inline fn times(a: Row, b: Row) -> Row { row_of(lane => a[lane] * b[lane]) }

pub inline fn times_plus(a: Row, b: Row, c: Row) -> Row {
  row_of(lane => a[lane].mul_add(b[lane], c[lane]))
}

// These take one instruction. `max` and `min` would take several, to order zeros and pass on NaNs.
pub inline fn larger(a: F64, b: F64) -> F64 {
  if a > b { a } else { b }
}

pub inline fn smaller(a: F64, b: F64) -> F64 {
  if a < b { a } else { b }
}

// Whole numbers, such as positions in a grid.
pub type Marks = [i32; lanes]

pub inline fn marks_of(f: fn(Lane) -> i32) -> Marks {
  var out = [i32(0); lanes]
  for lane in 0..lanes { out[lane] = f(lane) }
  out
}

pub inline fn least(marks: Marks) -> Int {
  var found = i32.max_value()
  for lane in 0..lanes { found = min(found, marks[lane]) }
  found
}

pub inline fn greatest(marks: Marks) -> Int {
  var found = i32.min_value()
  for lane in 0..lanes { found = max(found, marks[lane]) }
  found
}
