part of chain

pub spec fn is_mirror(chain: Chain, mirror: Chain) -> Bool {
  mirror.source == chain.source
    and mirror.tolerance == chain.tolerance
    and mirror.stages.size == chain.stages.size
    and every at, stage in chain.stages {
      mirror.stages[at].format == stage.format and mirror.stages[at].mode == stage.mode.mirrored()
    }
}

proof fn stages_mirror(chain: Chain, mirror: Chain, count: Int, x: Int) {
  require is_mirror(chain, mirror), 0 <= count <= chain.stages.size
  claim through(chain.stages[..count], -x) == -through(mirror.stages[..count], x)

  if count > 0 { stages_mirror(chain, mirror, count - 1, x) }
}

pub proof fn mirroring(chain: Chain, mirror: Chain, x: Int) {
  require is_mirror(chain, mirror)
  claim chain.distance_at(-x) == mirror.distance_at(x)
  claim chain.differs_at(-x) == mirror.differs_at(x) and chain.has_input(-x) == mirror.has_input(x)

  stages_mirror(chain, mirror, chain.stages.size, x)
  format.mirroring(chain.last(), mirror.last(), x)
  distance.same_when_negated(
    chain.last().format,
    through(mirror.stages, x),
    mirror.last().rounded(x),
  )
}

pub proof fn stages_keep_order(stages: [Stage], x: Int, y: Int) {
  require 0 <= x <= y <= infinity()
  claim 0 <= through(stages, x) <= through(stages, y) <= infinity()

  if stages.size > 0 {
    spec front = stages[..stages.size - 1]
    stages_keep_order(front, x, y)
    format.rounding_keeps_order(stages[stages.size - 1], through(front, x), through(front, y))
  }
}

pub proof fn chain_keeps_order(chain: Chain, x: Int, y: Int) {
  require 0 <= x <= y <= infinity()
  claim through(chain.stages, x) <= through(chain.stages, y) <= infinity()
  claim chain.last().rounded(x) <= chain.last().rounded(y) <= infinity()
  claim is_result(chain.last().format, through(chain.stages, y))
  claim is_result(chain.last().format, chain.last().rounded(y))
  claim chain.differs_at(y)
    == (steps_between(chain.last().format, through(chain.stages, y), chain.last().rounded(y))
      > chain.tolerance.value())

  format.rounding_gives_a_neighbor(chain.last(), y, 0)
  format.rounding_gives_a_neighbor(
    chain.last(),
    through(chain.stages[..chain.stages.size - 1], y),
    0,
  )
  stages_keep_order(chain.stages, x, y)
  format.rounding_keeps_order(chain.last(), x, y)
}

// Both results stay where `run_from` has bounded them, so `x` has the answer that `start` has.
proof fn same_answer(chain: Chain, start: Int, x: Int) {
  spec last = chain.last().format
  spec (chained, once) = (through(chain.stages, start), chain.last().rounded(start))
  spec (later_chained, later_once) = (through(chain.stages, x), chain.last().rounded(x))
  spec tolerance = chain.tolerance.value()

  require 0 <= start <= x <= infinity()

  claim chained <= later_chained and once <= later_once
  claim is_result(last, later_chained) and is_result(last, later_once)
  claim if later_chained <= once and steps_between(last, once, later_chained) > tolerance {
    chain.differs_at(x)
  }

  claim if later_once <= chained and steps_between(last, chained, later_once) > tolerance {
    chain.differs_at(x)
  }

  claim if (later_chained < once or steps_between(last, once, later_chained) <= tolerance)
      and (later_once < chained or steps_between(last, chained, later_once) <= tolerance) {
    not chain.differs_at(x)
  }

  chain_keeps_order(chain, start, start)
  chain_keeps_order(chain, start, x)
  if later_chained <= once {
    distance.wider_apart(last, later_chained, later_chained, once, later_once)
  }

  if later_once <= chained {
    distance.wider_apart(last, later_once, later_once, chained, later_chained)
  }

  if later_once <= later_chained {
    distance.wider_apart(last, once, later_once, later_chained, later_chained)
  }
}

// A trace's magnitudes are as far apart as the numbers that they stand for.
proof fn traced_distance(chain: Chain, trace: Trace) {
  require chain.has_trace(trace)

  spec (last, x) = (chain.last().format, trace.input.atoms())
  spec (chained, once) = (trace.values[trace.values.size - 1].atoms(), trace.once.atoms())

  claim is_result(last, chained) and is_result(last, once)
  claim chain.distance_at(x) == steps_between(last, chained, once)

  prove trace.signed(trace.values[trace.values.size - 1]) == through(chain.stages, x)
  format.rounding_gives_a_neighbor(chain.last(), x, 0)
  format.rounding_gives_a_neighbor(
    chain.last(),
    through(chain.stages[..chain.stages.size - 1], x),
    0,
  )
  distance.same_when_negated(last, chained, once)
}

pub proof fn zero_is_safe(chain: Chain) {
  claim chain.has_input(0) and not chain.differs_at(0)

  zero_stays(chain.stages)
  if chain.source is some(source) {
    format.values_are_short_numbers(source, 0, 0, source.min_unit)
  }
}

// No distance is greater than the infinite one.
pub proof fn at_most_infinite(chain: Chain, x: Int) {
  claim chain.distance_at(x) <= infinity()

  keeps_sign(chain.stages, x)
}

proof fn keeps_sign(stages: [Stage], x: Int) {
  claim (x < 0 or through(stages, x) >= 0) and (x > 0 or through(stages, x) <= 0)

  if stages.size > 0 {
    spec (front, last) = (stages[..stages.size - 1], stages[stages.size - 1])
    keeps_sign(front, x)
    format.rounding_gives_a_neighbor(last, through(front, x), 0)
  }
}

proof fn zero_stays(stages: [Stage]) {
  claim through(stages, 0) == 0

  if stages.size > 0 { zero_stays(stages[..stages.size - 1]) }
}
