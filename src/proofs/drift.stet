part of drift

// No multiple of `incoming` is moved further to that side than `move`.
spec fn is_furthest(incoming: Step, stage: Grid, side: Side, move: Int) -> Bool {
  every x: Whole {
    if is_multiple(x.n, incoming.value()) { side.toward(stage.rounded(x.n) - x.n - move) <= 0 }
  }
}

proof fn one_move(incoming: Int, stage: Grid, side: Side, common: Int, most: Int, x: Int) {
  require is_multiple(x, incoming),
    is_multiple(incoming, common),
    is_multiple(stage.step.value(), common)
  require most
    == if side is :above {
      stage.step.value() - stage.earliest_turn()
    } else {
      stage.latest_turn() - 1
    }

  claim side.toward(stage.rounded(x) - x) <= most - most.floor_mod(common)
}

// These are the stops as far as some stage.
spec fn are_stops(stops: [Stop], grids: Grids, side: Side) -> Bool {
  2 <= stops.size <= grids.stages.size + 2
    and stops[0].step == grids.once.step
    and is_furthest(grids.input_step, grids.once, side.other(), stops[0].offset.value())
    and stops[1].step == grids.input_step
    and stops[1].offset.value() == 0
    and every at in 2..stops.size {
      is_next_stop(stops[at - 1], stops[at], grids.stages[at - 2], side)
    }
}

spec fn is_next_stop(before: Stop, stop: Stop, stage: Grid, side: Side) -> Bool {
  stop.step == stage.step
    and is_furthest(before.step, stage, side, stop.offset.value() - before.offset.value())
}

spec fn number_at(grids: Grids, at: Int, x: Int) -> Int {
  if 1 <= at <= grids.stages.size + 1 {
    through(grids.stages[..at - 1], x)
  } else {
    grids.once.rounded(x)
  }
}

proof fn is_on_grid(stops: [Stop], grids: Grids, side: Side, at: Int, x: Int) {
  require are_stops(stops, grids, side),
    0 <= at < stops.size,
    is_multiple(x, grids.input_step.value())
  claim is_multiple(number_at(grids, at, x), stops[at].step.value())
}

// Between two stops, a number moves no further than their offsets are apart.
proof fn falls_short(stops: [Stop], grids: Grids, side: Side, first: Int, last: Int, x: Int) {
  require are_stops(stops, grids, side), 0 <= first <= last < stops.size
  require is_multiple(x, grids.input_step.value())
  decreases last - first
  claim side.toward(number_at(grids, last, x) - number_at(grids, first, x))
    <= side.toward(stops[last].offset.value() - stops[first].offset.value())

  if first < last {
    falls_short(stops, grids, side, first, last - 1, x)
    is_on_grid(stops, grids, side, last - 1, x)
    if last > 1 {
      prove is_next_stop(stops[last - 1], stops[last], grids.stages[last - 2], side)
    }
  }
}

// The input ends on this side, and in all its roundings fall short by no more than `room`.
spec fn is_close(stops: [Stop], grids: Grids, side: Side, room: Int, x: Int) -> Bool {
  stops.size == grids.stages.size + 2
    and is_multiple(x, grids.input_step.value())
    and side.toward(through(grids.stages, x) - grids.once.rounded(x)) + room
      >= side.toward(stops[stops.size - 1].offset.value() - stops[0].offset.value())
}

proof fn needs_whole_steps(stops: [Stop], grids: Grids, side: Side, common: Int, x: Int) {
  spec last = grids.stages.size + 1
  spec gap = side.toward(through(grids.stages, x) - grids.once.rounded(x))

  require are_stops(stops, grids, side), stops.size == last + 1, side.has(grids, x)
  require is_multiple(stops[0].step.value(), common), is_multiple(stops[last].step.value(), common)

  claim gap >= grids.slack.value() - grids.slack.value().floor_mod(common) + common
  claim gap <= side.toward(stops[last].offset.value() - stops[0].offset.value())

  is_on_grid(stops, grids, side, last, x)
  falls_short(stops, grids, side, 0, last, x)
}

proof fn near_miss(meeting: Meeting, room: Int, high: Int, low: Int, x: Int) {
  spec apart = (high - meeting.high.offset.value()) - (low - meeting.low.offset.value())

  require is_multiple(high, meeting.high.step.value()), is_multiple(low, meeting.low.step.value())
  require 0 <= apart <= room, (high - meeting.high.offset.value() - x).abs() <= room

  claim meeting.has(room, x)
}

proof fn stops_meet(
  stops: [Stop],
  grids: Grids,
  side: Side,
  room: Int,
  earlier: Int,
  later: Int,
  x: Int,
) {
  require are_stops(stops, grids, side),
    is_close(stops, grids, side, room, x),
    0 <= earlier < later < stops.size
  claim Meeting.of(stops[earlier], stops[later], side).has(room, x)

  spec last = stops.size - 1
  spec (a, b) = (number_at(grids, earlier, x), number_at(grids, later, x))
  is_on_grid(stops, grids, side, earlier, x)
  falls_short(stops, grids, side, 0, earlier, x)
  falls_short(stops, grids, side, earlier, later, x)
  falls_short(stops, grids, side, later, last, x)
  falls_short(stops, grids, side, 0, 1, x)
  falls_short(stops, grids, side, 1, last, x)
  if side is :above {
    near_miss(Meeting.of(stops[earlier], stops[later], side), room, a, b, x)
  } else {
    near_miss(Meeting.of(stops[earlier], stops[later], side), room, b, a, x)
  }
}

// A point that's no lower than `first` is some whole number of steps after it.
proof fn steps_after(first: Int, point: Int, step: Int) {
  require is_multiple(first, step), is_multiple(point, step), point > first - step
  claim point == first + (point - first).floor_div(step) * step
    and (point - first).floor_div(step) >= 0
}
