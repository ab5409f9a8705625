// Narrows the suspects further when there's a tolerance. A margin lies beside a final boundary, so
// it says little of a stage that's far coarser than the last. But each rounding moves a number only
// so far, and to pass a tolerance near the sum of those limits, all of them have to go nearly the
// whole way. That takes a near miss between every two grids, which a continued fraction can find.
import big { Integer }
import ./grid { Grid, Grids, Step, Whole, divide, is_multiple, through }
import ./residue

// Which way from rounding once the chain ends up.
pub type Side = above | below

spec fn Side.toward(self, amount: Int) -> Int {
  if self is :above { amount } else { -amount }
}

pub spec fn Side.has(self, grids: Grids, x: Int) -> Bool {
  is_multiple(x, grids.input_step.value())
    and @toward(through(grids.stages, x) - grids.once.rounded(x)) > grids.slack.value()
}

// The way from one result to the other stops at rounding once, the input, and then each stage. The
// number at a stop is a multiple of `step`, and is `offset` from the input if every rounding goes
// as far as it can.
data Stop { step: Step, offset: Integer }

fn stops(grids: Grids, side: Side) -> List<Stop> {
  other: Side = if side is :above { :below } else { :above }
  var found: List<Stop> = [
    Stop { step: grids.once.step, offset: furthest_move(grids.input_step, grids.once, other) },
    Stop { step: grids.input_step, offset: Integer.from_int(0) },
  ]

  for stage in grids.stages {
    before = found[found.size - 1]
    offset = before.offset.add(furthest_move(before.step, stage, side))
    found.push(Stop { step: stage.step, offset })
  }

  found
}

// How far a grid can move a multiple of `incoming` to one side. It's negative for a move down.
fn furthest_move(incoming: Step, stage: Grid, side: Side) -> Integer {
  (earliest, latest) = stage.turning_points()
  most = if side is :above { stage.step.sub(earliest) } else { latest.sub_int(1) }
  size = most.sub(divide(most, grid.gcd(incoming, stage.step)).remainder)
  if side is :above { size } else { size.neg() }
}

// With their offsets taken off, two stops' numbers are at most `room` from each other and from the
// input, and `high`'s isn't the lower.
data Meeting { high: Stop, low: Stop }

// What an input needs in order to differ on one side. `room` is how much the roundings may fall
// short in all.
pub type Drift { room: Integer, meetings: List<Meeting> }

// Returns none if the roundings can't add up to a mismatch on this side.
pub fn Drift.of(grids: Grids, side: Side) -> Drift? {
  all = stops(grids, side)
  (first, last) = (all[0], all[all.size - 1])
  common = grid.gcd(first.step, last.step)
  needed = grids.slack.sub(divide(grids.slack, common).remainder).add(common)
  room = last.offset.sub(first.offset).abs().sub(needed)
  if room.negative { return none }

  // A grid that's finer than the room meets any other, wherever that has a point.
  var meetings = List<Meeting>()
  for at, later in all {
    for earlier in all[..at] {
      if earlier.step.compare(room) <= 0 or later.step.compare(room) <= 0 { continue }
      meetings.push(
        if side is :above {
          Meeting { high: earlier, low: later }
        } else {
          Meeting { high: later, low: earlier }
        }
      )
    }
  }

  Drift { room, meetings }
}

// How many continued fractions `next` may take.
pub fn Drift.searches(self) -> Size { @meetings.size }

// Skips ahead from `from`, but not past an input that differs on this side. Returns none if there's
// no such input up to `last`.
pub fn Drift.next(self, from: Integer, last: Integer) -> Integer? {
  var reached = from
  for meeting in @meetings { reached = try meeting.next(@room, reached, last) }
  reached
}

fn Meeting.next(self, room: Integer, from: Integer, last: Integer) -> Integer? {
  step = @high.step
  lowest = from.sub(room)
  start = lowest.add(divide(lowest.add(@high.offset).neg(), step).remainder)
  limit = divide(last.add(room).sub(start), step).quotient
  count = try residue.first_hit(start.add(@low.offset), step, @low.step, room.add_int(1), limit)
  earliest = start.add(count.mul(step)).sub(room)
  if earliest.compare(from) > 0 { earliest } else { from }
}
