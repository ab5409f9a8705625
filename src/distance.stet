// How far apart two results are, in steps along their format's values.
import big { Integer }
import ./format { Format, Value }
import ./number { infinity }

pub type Ulps = Integer where not it.negative

pub type Distance = ulps(Ulps) | infinity

// The distance between two results of either sign. `infinity()` is above every count of steps.
pub spec fn steps_between(format: Format, a: Int, b: Int) -> Int {
  opaque

  if a == b { return 0 }
  if a.abs() >= infinity() or b.abs() >= infinity() { return infinity() }
  (a.sign() * format.rank(a.abs()) - b.sign() * format.rank(b.abs())).abs()
}

pub spec fn Distance.steps(self) -> Int {
  if self is :ulps(count) { count.value() } else { infinity() }
}

// A magnitude that rounding to the format can give.
pub spec fn is_result(format: Format, size: Int) -> Bool {
  size == infinity() or (0 <= size < infinity() and format.has(size))
}

pub fn Distance.between(format: Format, a: Value, b: Value) -> Distance {
  proved require is_result(format, a.atoms()), is_result(format, b.atoms())
  claim result.steps() == steps_between(format, a.atoms(), b.atoms())

  match (a, b) {
    (:finite(x), :finite(y)) => :ulps(format.rank_of(x).sub(format.rank_of(y)).abs())
    (:infinity, :infinity) => :ulps(Integer.from_int(0))
    (:finite(_), :infinity) | (:infinity, :finite(_)) => :infinity
  }
}
