// How far apart two results are, in steps along their format's values.
part proofs/distance

import big { Integer }
import ./cut { Cut, atoms_of }
import ./format { Format, Value, ranks_rise }
import ./number { Number, infinity }

pub type Ulps = Integer where not it.negative

pub type Distance = ulps(Ulps) | infinity

// The distance between two results of either sign. `infinity()` is above every count of steps.
pub spec fn steps_between(format: Format, a: Int, b: Int) -> Int {
  opaque

  claim result >= 0

  if a == b { return 0 }
  if a.abs() >= infinity() or b.abs() >= infinity() { return infinity() }
  (a.sign() * format.rank(a.abs()) - b.sign() * format.rank(b.abs())).abs()
}

pub spec fn Distance.steps(self) -> Int {
  if self is :ulps(count) { count.value() } else { infinity() }
}

// A magnitude that rounding to the format can give.
pub spec fn is_result(format: Format, size: Int) -> Bool {
  size == infinity() or (0 <= size < infinity() and format.has(size))
}

pub fn Distance.between(format: Format, a: Value, b: Value) -> Distance {
  proved require is_result(format, a.atoms()), is_result(format, b.atoms())
  claim result.steps() == steps_between(format, a.atoms(), b.atoms())

  match (a, b) {
    (:finite(x), :finite(y)) => :ulps(format.rank_of(x).sub(format.rank_of(y)).abs())
    (:infinity, :infinity) => :ulps(Integer.from_int(0))
    (:finite(_), :infinity) | (:infinity, :finite(_)) => :infinity
  }
}

pub fn Distance.compare(self, other: Distance) -> Int {
  claim result == (@steps() - other.steps()).sign()

  proof if self is :ulps(count) { count_is_finite(count) }
  match (self, other) {
    (:ulps(a), :ulps(b)) => a.compare(b)
    (:ulps(_), :infinity) => -1
    (:infinity, :ulps(_)) => 1
    (:infinity, :infinity) => 0
  }
}

// Whether two results are more than `tolerance` apart. Like the two functions below, it counts no
// steps if that's 0, as it usually is.
pub fn are_apart(format: Format, a: Value, b: Value, tolerance: Ulps) -> Bool {
  proved require is_result(format, a.atoms()), is_result(format, b.atoms())
  claim result == (steps_between(format, a.atoms(), b.atoms()) > tolerance.value())

  proof count_is_finite(tolerance)
  proof steps_up(format, min(a.atoms(), b.atoms()), max(a.atoms(), b.atoms()))
  if tolerance.is_zero() { return a.compare(b) != 0 }
  Distance.between(format, a, b) is not :ulps(count) or count.compare(tolerance) > 0
}

// The results above this cut are just those that are too far above `value`.
pub fn upper_reach(format: Format, take value: Number, tolerance: Ulps) -> Cut {
  spec size = (old value).atoms()

  proved require value.atoms() >= 0, format.has(value.atoms())
  claim result.atoms() > size
  claim every other in size..=infinity() {
    if is_result(format, other) {
      (other >= result.atoms()) == (steps_between(format, size, other) > tolerance.value())
    }
  } by {
    if is_result(format, other) {
      steps_up(format, size, other)
      steps_up(format, min(other, result.value.atoms()), max(other, result.value.atoms()))
    }
  }

  proof count_is_finite(tolerance)
  if tolerance.is_zero() { return Cut.after(value) }
  Cut.after(format.value_at(format.rank_of(value).add(tolerance)) else format.largest())
}

// The results below this cut are just those that are too far below `value`. None is the cut between
// the finite numbers and infinity.
pub fn lower_reach(format: Format, take value: Value, tolerance: Ulps) -> Cut? {
  spec size = (old value).atoms()

  proved require is_result(format, value.atoms())
  claim 0 <= atoms_of(result) <= size
  claim every other in 0..=size {
    if is_result(format, other) {
      (other < atoms_of(result)) == (steps_between(format, size, other) > tolerance.value())
    }
  } by {
    if is_result(format, other) {
      steps_up(format, other, size)
      ranks_rise(format, min(other, atoms_of(result)), max(other, atoms_of(result)))
    }
  }

  proof count_is_finite(tolerance)
  :finite(x) = take value else return none
  if tolerance.is_zero() { return Cut.before(x) }

  rank = format.rank_of(x).sub(tolerance)
  if rank.negative { return Cut.before(Number.of(0)) }
  Cut.before(format.value_at(rank) else panic("a lower rank than a value's has a value too"))
}
