// Narrows the suspects further when there's a tolerance. A margin lies beside a final boundary, so
// it says little of a stage that's far coarser than the last. But each rounding moves a number only
// so far, and to pass a tolerance near the sum of those limits, all of them have to go nearly the
// whole way. That takes a near miss between every two grids, which a continued fraction can find.
part proofs/drift

import big { Integer }
import ./conditions
import ./grid { Grid, Grids, Step, Whole, divide, is_multiple, through }
import ./residue

// Which way from rounding once the chain ends up.
type Side = above | below

fn Side.other(self) -> Side {
  if self is :above { :below } else { :above }
}

spec fn Side.toward(self, amount: Int) -> Int {
  if self is :above { amount } else { -amount }
}

spec fn Side.has(self, grids: Grids, x: Int) -> Bool {
  is_multiple(x, grids.input_step.value())
    and @toward(through(grids.stages, x) - grids.once.rounded(x)) > grids.slack.value()
}

// The way from one result to the other stops at rounding once, the input, and then each stage. The
// number at a stop is a multiple of `step`, and is `offset` from the input if every rounding goes
// as far as it can.
data Stop { step: Step, offset: Integer }

fn stops(grids: Grids, side: Side) -> List<Stop> {
  claim result.size == grids.stages.size + 2 and are_stops(result, grids, side)

  var found: List<Stop> = [
    Stop {
      step: grids.once.step,
      offset: furthest_move(grids.input_step, grids.once, side.other()),
    },
    Stop { step: grids.input_step, offset: Integer.from_int(0) },
  ]

  for done, stage in grids.stages {
    invariant found.size == done + 2 and are_stops(found, grids, side)

    before = found[found.size - 1]
    offset = before.offset.add(furthest_move(before.step, stage, side))
    found.push(Stop { step: stage.step, offset })
  }

  found
}

// How far a grid can move a multiple of `incoming` to one side. It's negative for a move down.
fn furthest_move(incoming: Step, stage: Grid, side: Side) -> Integer {
  claim is_furthest(incoming, stage, side, result.value())

  (earliest, latest) = stage.turning_points()
  most = if side is :above { stage.step.sub(earliest) } else { latest.sub_int(1) }
  common = grid.gcd(incoming, stage.step)
  size = most.sub(divide(most, common).remainder)
  prove every x: Whole {
    if is_multiple(x.n, incoming.value()) { side.toward(stage.rounded(x.n) - x.n) <= size.value() }
  } by {
    if is_multiple(x.n, incoming.value()) {
      one_move(incoming.value(), stage, side, common.value(), most.value(), x.n)
    }
  }

  if side is :above { size } else { size.neg() }
}

// With their offsets taken off, two stops' numbers are at most some `room` from each other and from
// the input, and `high`'s isn't the lower.
data Meeting { high: Stop, low: Stop }

fn Meeting.of(earlier: Stop, later: Stop, side: Side) -> Meeting {
  if side is :above {
    Meeting { high: earlier, low: later }
  } else {
    Meeting { high: later, low: earlier }
  }
}

spec fn Meeting.has(self, room: Int, x: Int) -> Bool {
  any point: Whole { @is_at(room, point.n, x) }
}

spec fn Meeting.is_at(self, room: Int, point: Int, x: Int) -> Bool {
  high = point - @high.offset.value()
  is_multiple(point, @high.step.value())
    and (high - x).abs() <= room
    and (high + @low.offset.value()).floor_mod(@low.step.value()) <= room
}

// What an input needs in order to differ on one side. `room` is how much the roundings may fall
// short in all.
pub type Drift { room: Integer, meetings: List<Meeting> } where not room.negative

pub spec fn Drift.has(self, x: Int) -> Bool {
  every meeting in @meetings { meeting.has(@room.value(), x) }
}

// Returns one for each side on which the roundings can add up to a mismatch.
pub fn drifts(grids: Grids) -> List<Drift> {
  claim every x: Whole {
    if grids.differs_at(x.n) {
      any drift in result { drift.has(x.n) }
    }
  }

  var found = List<Drift>()
  if Drift.of(grids, :above) is some(drift) { found.push(drift) }
  if Drift.of(grids, :below) is some(drift) { found.push(drift) }
  found
}

fn Drift.of(grids: Grids, side: Side) -> Drift? {
  claim every x: Whole {
    if side.has(grids, x.n) { result is some(drift) and drift.has(x.n) }
  }

  all = stops(grids, side)
  (first, last) = (all[0], all[all.size - 1])
  common = grid.gcd(first.step, last.step)
  needed = grids.slack.sub(divide(grids.slack, common).remainder).add(common)
  room = last.offset.sub(first.offset).abs().sub(needed)
  prove every x: Whole {
    if side.has(grids, x.n) {
      room.value() >= 0 and is_close(all, grids, side, room.value(), x.n)
    }
  } by {
    if side.has(grids, x.n) { needs_whole_steps(all, grids, side, common.value(), x.n) }
  }

  prove room.negative == (room.value() < 0) by {
    room.magnitude.equals_by_value(big.Nat { limbs: [] })
  }

  if room.negative { return none }

  // A grid that's finer than the room meets any other, wherever that has a point.
  var meetings = List<Meeting>()
  for later in 1..all.size {
    for earlier in 0..later {
      if all[earlier].step.compare(room) <= 0 or all[later].step.compare(room) <= 0 { continue }
      meeting = Meeting.of(all[earlier], all[later], side)
      prove every x: Whole {
        if side.has(grids, x.n) { meeting.has(room.value(), x.n) }
      } by {
        if side.has(grids, x.n) {
          stops_meet(all, grids, side, room.value(), earlier, later, x.n)
        }
      }

      meetings.push(meeting)
    }
  }

  Drift { room, meetings }
}

// How many continued fractions `next` may take for this drift.
pub fn Drift.searches(self) -> Size { @meetings.size }

// Skips ahead from `from`, but not past a number that any of the drifts has. Returns none if
// there's no such number up to `last`.
pub fn next(drifts: [Drift], from: Integer, last: Integer) -> Integer? {
  claim every x in from.value()..=last.value() {
    every drift in drifts {
      if drift.has(x) { result is some(first) and first.value() <= x }
    }
  }

  var first: Integer? = none
  for drift in drifts {
    reached = drift.next(from, last) else continue
    if first is not some(least) or reached.compare(least) < 0 { first = reached }
  }

  first
}

fn Drift.next(self, from: Integer, last: Integer) -> Integer? {
  claim every x in from.value()..=last.value() {
    if @has(x) { result is some(first) and first.value() <= x }
  }

  var reached = from
  for meeting in @meetings {
    invariant every x in from.value()..=last.value() {
      if @has(x) { reached.value() <= x }
    }

    reached = try meeting.next(@room, reached, last)
  }

  reached
}

fn Meeting.next(self, room: Integer, from: Integer, last: Integer) -> Integer? {
  require not room.negative
  claim every x in from.value()..=last.value() {
    every point: Whole {
      if @is_at(room.value(), point.n, x) { result is some(first) and first.value() <= x }
    }
  } by {
    spec lowest = from.value() - room.value() + @high.offset.value()
    spec first = lowest + (-lowest).floor_mod(@high.step.value())
    spec n = (point.n - first).floor_div(@high.step.value())
    spec terms = residue.Terms {
      start: first - @high.offset.value() + @low.offset.value(),
      step: @high.step.value(),
      modulus: @low.step.value(),
      width: room.value() + 1,
    }

    if @is_at(room.value(), point.n, x) {
      steps_after(first, point.n, @high.step.value())
      prove terms.is_hit(n)
        and 0 <= n
        and n * terms.step <= last.value() + room.value() + @high.offset.value() - first
    }
  }

  step = @high.step
  lowest = from.sub(room)
  start = lowest.add(divide(lowest.add(@high.offset).neg(), step).remainder)
  limit = divide(last.add(room).sub(start), step).quotient
  count = try residue.first_hit(start.add(@low.offset), step, @low.step, room.add_int(1), limit)
  earliest = start.add(count.mul(step)).sub(room)
  if earliest.compare(from) > 0 { earliest } else { from }
}
