part of batches

proof fn seat_has_answer<T>(
  seat: Seat,
  answers: [T; lanes],
  steps: Steps,
  solve: pure fn(edit Grid, Group, Steps) -> [T; lanes],
) {
  require solved(seat.grid, seat.group, steps, solve) returns _
  require solved(seat.grid, seat.group, steps, solve) is some(same) and identical(same, answers)
  claim is_answer_for(answers[seat.lane], seat.group[seat.lane], steps, solve)
}
