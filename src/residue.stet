// Finds where an arithmetic progression first lands in a window, modulo some number. It follows the
// continued fraction of step / modulus, so it takes about as many rounds as the answer has digits.
part proofs/residue

import big { Integer }
import ./grid { Step, divide }

// Taking `count` more terms moves the remainder by `distance`, up or down.
data Move { count: Integer, distance: Integer }

// Adds a move in the opposite direction to this one, some number of times.
fn Move.shorten(edit self, other: Move, times: Integer) {
  claim @count.value() == (old @count).value() + other.count.value() * times.value()
  claim @distance.value() == (old @distance).value() - other.distance.value() * times.value()

  @count = @count.add(other.count.mul(times))
  @distance = @distance.sub(other.distance.mul(times))
}

pub spec data Terms { start: Int, step: Int, modulus: Int, width: Int }

spec fn Terms.remainder(self, n: Int) -> Int {
  if @modulus > 0 { (@start + n * @step).floor_mod(@modulus) } else { 0 }
}

pub spec fn Terms.is_hit(self, n: Int) -> Bool { @remainder(n) < @width }

// Returns the least n from 0 to `limit` for which (start + n * step) mod `modulus` is below
// `width`.
pub fn first_hit(
  start: Integer,
  step: Integer,
  modulus: Step,
  width: Step,
  limit: Integer,
) -> Integer? {
  spec terms = Terms {
    start: start.value(),
    step: step.value(),
    modulus: modulus.value(),
    width: width.value(),
  }

  claim if result is some(n) { 0 <= n.value() <= limit.value() and terms.is_hit(n.value()) }

  // No hit is passed over.
  claim if result is some(first) {
    every n in 0..first.value() { not terms.is_hit(n) }
  } else {
    every n in 0..=limit.value() { not terms.is_hit(n) }
  }

  var here = Move { count: Integer.from_int(0), distance: divide(start, modulus).remainder }
  var up = Move { count: Integer.from_int(1), distance: divide(step, modulus).remainder }
  var down = Move { count: Integer.from_int(0), distance: modulus }

  // The first hit is always some number of ups and downs away from `here`. The remainder has to
  // fall to reach it, so that takes at least one down.
  spec hit = terms.least_hit(limit.value() + 1)
  spec var ups = hit
  spec var downs = (here.distance.value() + hit * up.distance.value()).floor_div(terms.modulus)
  proof first_route(terms, hit)
  prove here.distance.value() == terms.start.floor_mod(terms.modulus)
  prove up.distance.value() == terms.step.floor_mod(terms.modulus)

  while here.distance.compare(width) >= 0 {
    invariant terms.has_moves(here, up, down)
    invariant if hit <= limit.value() { terms.has_route(hit, here, up, down, ups, downs) }

    proof route_goes_down(terms, hit, here, up, down, ups, downs)
    if here.count.add(down.count).compare(limit) > 0 { return none }

    if down.distance.compare(here.distance) <= 0 {
      // Go down until the window is reached, or another move would pass zero.
      times = moves_to_get_under(width, here.distance, down.distance)
      proof moves_combine(terms, here, up, down, times.value())
      proof routes_combine(terms, hit, here, up, down, ups, downs, times.value())
      spec downs -= times.value()
      here.shorten(down, times)
    } else if up.distance.is_zero() {
      return none
    } else if up.distance.compare(down.distance) < 0 {
      // Shorten the way down until it fits, but leave it a distance of at least 1.
      times = moves_to_get_under(here.distance, down.distance.sub_int(1), up.distance)
      proof moves_combine(terms, here, up, down, times.value())
      proof routes_combine(terms, hit, here, up, down, ups, downs, times.value())
      spec ups -= times.value() * downs
      down.shorten(up, times)
      prove terms.has_moves(here, up, down)
    } else {
      times = divide(up.distance, down.distance).quotient
      proof moves_combine(terms, here, up, down, times.value())
      proof routes_combine(terms, hit, here, up, down, ups, downs, times.value())
      spec downs -= times.value() * ups
      up.shorten(down, times)
    }
  }

  prove hit > limit.value() or hit >= here.count.value()
  if here.count.compare(limit) <= 0 { here.count } else { none }
}

// How many strides take `from` below `goal`, or as near as it gets without going below zero.
fn moves_to_get_under(goal: Integer, from: Integer, stride: Integer) -> Integer {
  require not stride.negative and not stride.is_zero()
  claim if from.value() >= 0 and from.value() >= goal.value() {
    result.value() >= 0
      and result.value() * stride.value() <= from.value()
      and from.value() - (result.value() - 1) * stride.value() >= goal.value()
  }

  room = if stride.compare(goal) < 0 { from.sub(goal).add(stride) } else { from }
  divide(room, stride).quotient
}
