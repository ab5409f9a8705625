// Finds where an arithmetic progression first lands in a window, modulo some number. It follows the
// continued fraction of step / modulus, so it takes about as many rounds as the answer has digits.
import big { Integer }
import ./grid { Step, divide }

// Taking `count` more terms moves the remainder by `distance`, up or down.
data Move { count: Integer, distance: Integer }

// Adds a move in the opposite direction to this one, some number of times.
fn Move.shorten(edit self, other: Move, times: Integer) {
  @count = @count.add(other.count.mul(times))
  @distance = @distance.sub(other.distance.mul(times))
}

// Returns the least n from 0 to `limit` for which (start + n * step) mod `modulus` is below
// `width`.
pub fn first_hit(
  start: Integer,
  step: Integer,
  modulus: Step,
  width: Step,
  limit: Integer,
) -> Integer? {
  // Every hit that's left is some number of ups and downs away from `here`. The remainder has to
  // fall to reach one, so that takes at least one down.
  var here = Move { count: Integer.from_int(0), distance: divide(start, modulus).remainder }
  var up = Move { count: Integer.from_int(1), distance: divide(step, modulus).remainder }
  var down = Move { count: Integer.from_int(0), distance: modulus }
  while here.distance.compare(width) >= 0 {
    if here.count.add(down.count).compare(limit) > 0 { return none }

    if down.distance.compare(here.distance) <= 0 {
      // Go down until the window is reached, or another move would pass zero.
      here.shorten(down, moves_to_get_under(width, here.distance, down.distance))
    } else if up.distance.is_zero() {
      return none
    } else if up.distance.compare(down.distance) < 0 {
      // Shorten the way down until it fits, but leave it a distance of at least 1.
      down.shorten(up, moves_to_get_under(here.distance, down.distance.sub_int(1), up.distance))
    } else {
      up.shorten(down, divide(up.distance, down.distance).quotient)
    }
  }

  if here.count.compare(limit) <= 0 { here.count } else { none }
}

// How many strides take `from` below `goal`, or as near as it gets without going below zero.
fn moves_to_get_under(goal: Integer, from: Integer, stride: Integer) -> Integer {
  room = if stride.compare(goal) < 0 { from.sub(goal).add(stride) } else { from }
  divide(room, stride).quotient
}
