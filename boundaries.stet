// When, and at what share prices, exercising early beats holding on.

part of pricer

// Says where exercising wins at each step of one option's tree. It keeps levels and not prices,
// since a batch has millions of steps.
pub type Boundary {
  spot: F64,  // Of the share's moving part.
  move: F64,  // The change in the logarithm of the share's price from one level to the next.
  years: F64,
  steps: Steps,
  levels: Levels,
}
  claim @levels.covers(@steps)

// The levels at which exercising wins, in the form that each method finds them.
type Levels =
  | no_windows
  | one_sided(Trail)
  | two_sided(List<Opening?>)  // There's one for each step.
  | paying(Box<Openings>)

// With cash dividends, windows come and go, so only the steps that have one are kept.
type Openings { latest_first: List<DatedOpening>, schedule: Schedule, whole_spot: F64 }

spec fn Levels.covers(self, steps: Steps) -> Bool {
  if self is :two_sided(all) { all.size == steps } else { true }
}

// At `years` from now, exercising wins at each of the tree's share prices from `low` to `high`.
//
// A put's critical price is `high`, and a call's is `low`. The other end is usually just the
// furthest that the share can have moved by then. But where the yield is negative, and either
// the rate is too or there are cash dividends to come, holding on can win again beyond it.
pub data Window { years: F64, low: F64, high: F64 }

// Returns each option's exercise boundary. A European option's has no windows.
pub fn exercise_boundaries(
  options: [Option],
  steps: Steps = default_steps,
) -> List<Outcome<Boundary>> {
  claim terminates

  // Each outcome was worked out for the option in the same position.
  claim result.size == options.size
  claim every i in 0..options.size {
    batches.is_answer_for(result[i], options[i], steps, boundaries_of)
  }

  claim every i in 0..options.size { is_screened(options[i], steps, rejection_in(result[i])) }

  batches.solve_in_order(options, :boundary, steps, boundaries_of)
}

fn boundaries_of(edit grid: Grid, group: Group, steps: Steps) -> [Outcome<Boundary>; lanes] {
  claim every lane in 0..lanes { is_screened(group[lane], steps, rejection_in(result[lane])) }

  found = Trees.of(group, steps)
  methods = per_lane(lane => method_for(group[lane].contract, found, lane))
  var followed = found_by(:trail, methods, () => trails.of(edit grid, found, steps))
  var scanned = found_by(:scan, methods, () => scans.of(found, steps))
  var dated = found_by(:ladder, methods, () => ladders.dated_openings(group, found, steps))

  per_lane(lane => {
    if found.rejections[lane] is some(reason) { return :rejected(reason) }
    if not trails.can_start(found, lane, steps) { return :rejected(:too_extreme) }

    Contract { right, spot, years, .. } = group[lane].contract
    schedule = found.schedules[lane]
    levels: Levels = if followed[lane].take() is some(trail) {
      :one_sided(trail)
    } else if scanned[lane].take() is some(all) {
      :two_sided(all)
    } else if dated[lane].take() is some(latest_first) {
      :paying(Box.of(Openings { latest_first, schedule, whole_spot: spot }))
    } else {
      :no_windows
    }

    move = trees.share_move(right, found.move[lane])
    boundary = Boundary { spot: spot - schedule.worth(), move, years, steps, levels }
    if boundary.overflows() { :rejected(:too_extreme) } else { :ok(boundary) }
  })
}

// The ways to find a boundary, which are in trails.stet, scans.stet and ladders.stet.
type Method = trail | scan | ladder

// Returns none if exercising early can't win, so that there's nothing to find.
fn method_for(contract: Contract, found: Trees, lane: Lane) -> Method? {
  if contract.style is :european { return none }
  if not found.schedules[lane].is_empty() { return :ladder }
  match found.region[lane] {
    :empty => none
    :one_sided => :trail
    :two_sided => :scan
  }
}

// Returns `find`'s answer in each lane that takes this method. It isn't called if none does.
inline fn found_by<T: Owned>(
  method: Method,
  methods: [Method?; lanes],
  find: fn() -> [T; lanes],
) -> [T?; lanes] {
  var answers: [T?; lanes] = per_lane(_ => none)
  if methods.has(method) {
    for lane, answer in take find() {
      if methods[lane] == method { answers[lane] = answer }
    }
  }

  answers
}

// The windows are only looked at if the tree's highest price overflows, which is rare.
fn Boundary.overflows(self) -> Bool {
  cash = if @levels is :paying(all) { all.schedule.most_due(@steps) } else { 0.0 }
  highest_price = @spot * (F64(@steps) * @move.abs()).exp() + cash
  not highest_price.is_finite() and @windows().any(window => not window.high.is_finite())
}

// Returns the window at a step, where 0 is now. It's none if holding on is at least as good at each
// price that the share can have reached by then, or if the step isn't before expiry.
pub fn Boundary.at(self, step: Int) -> Window? {
  if not (0 <= step < @steps) { return none }
  (lowest, highest) = match @levels {
    :no_windows => return none
    :one_sided(trail) => (-step, min(trail.level(@steps - step), step))
    :two_sided(all) => {
      opening = try all[step]
      (Int(opening.lowest), Int(opening.highest))
    }
    :paying(all) => return @whole_window(all, step)
  }

  if lowest > highest { return none }
  @window(step, @price(lowest), @price(highest))
}

// Returns all the windows, earliest first.
pub fn Boundary.windows(self) -> List<Window> {
  if @levels is :no_windows { return [] }
  if @levels is :one_sided(trail) { return @windows_up_to(trail.levels_in_reach(@steps)) }

  var windows = List<Window>()
  for step in 0..@steps {
    if @at(step) is some(window) { windows.push(window) }
  }

  windows
}

// Returns the windows of the last steps, given the highest level of each, latest first.
simd fn Boundary.windows_up_to(self, highest: [i32]) -> List<Window> {
  proved require trails.are_in_reach(highest, @steps)

  top = highest.max() else return []

  // Each level's price is only worked out once, in a loop that's vectorized.
  bottom = 1 - @steps
  var prices = List<F64>.filled(Int(top) - bottom + 1, 0.0)
  for i in 0..prices.size { prices[i] = @price(bottom + i) }

  first = @steps - highest.size
  List.filled_by(highest.size, i => {
    back = highest.size - 1 - i
    @window(first + i, prices[back], prices[Int(highest[back]) - bottom])
  })
}

// Returns the window at a step of a tree with dividends, in whole prices.
fn Boundary.whole_window(self, all: Openings, step: Size) -> Window? {
  found = try all.latest_first.get(all.latest_first.partition_point(it => it.step > step))
  if found.step != step { return none }

  // The two parts might not add up to the spot's last digit.
  if step == 0 { return @window(0, all.whole_spot, all.whole_spot) }
  cash = all.schedule.due_at(step)
  @window(step, @price(found.opening.lowest) + cash, @price(found.opening.highest) + cash)
}

inline fn Boundary.price(self, level: Int) -> F64 { @spot * (F64(level) * @move).exp() }

inline fn Boundary.window(self, step: Int, first: F64, last: F64) -> Window {
  years = @years * (F64(step) / F64(@steps))
  Window { years, low: smaller(first, last), high: larger(first, last) }
}

pub fn Boundary.should_exercise_now(self) -> Bool {
  match @levels {
    :no_windows => false
    :one_sided(trail) => trail.is_due_now()
    :two_sided(all) => all[0] is not none
    :paying(all) => all.latest_first.last() is some(earliest) and earliest.step == 0
  }
}
