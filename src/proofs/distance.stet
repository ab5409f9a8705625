part of distance

pub proof fn count_is_finite(count: Ulps) {
  claim 0 <= count.value() < infinity()

  spec x = Number { count, unit: number.Unit { twos: 0, fives: 0 } }
  prove count.value() <= x.atoms()
}

// What the distance is from one result up to another.
pub proof fn steps_up(format: Format, low: Int, high: Int) {
  spec steps = steps_between(format, low, high)

  require is_result(format, low), is_result(format, high), low <= high

  claim steps == steps_between(format, high, low) and (steps == 0) == (low == high)
  claim if low < high {
    steps == if high == infinity() { infinity() } else { format.rank(high) - format.rank(low) }
  }
}

pub proof fn same_when_negated(format: Format, a: Int, b: Int) {
  claim steps_between(format, -a, -b) == steps_between(format, a, b)
}

// Results are at least as far apart as any two between them.
pub proof fn wider_apart(format: Format, lowest: Int, low: Int, high: Int, highest: Int) {
  require is_result(format, lowest), is_result(format, low)
  require is_result(format, high), is_result(format, highest), lowest <= low <= high <= highest
  claim steps_between(format, low, high) <= steps_between(format, lowest, highest)
  claim steps_between(format, low, high) == steps_between(format, high, low)
  claim steps_between(format, lowest, highest) == steps_between(format, highest, lowest)
}
