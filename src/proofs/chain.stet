part of chain

pub spec fn is_mirror(chain: Chain, mirror: Chain) -> Bool {
  mirror.source == chain.source
    and mirror.tolerance == chain.tolerance
    and mirror.stages.size == chain.stages.size
    and every at, stage in chain.stages {
      mirror.stages[at].format == stage.format and mirror.stages[at].mode == stage.mode.mirrored()
    }
}

proof fn stages_mirror(chain: Chain, mirror: Chain, count: Int, x: Int) {
  require is_mirror(chain, mirror), 0 <= count <= chain.stages.size
  claim through(chain.stages[..count], -x) == -through(mirror.stages[..count], x)

  if count > 0 { stages_mirror(chain, mirror, count - 1, x) }
}

pub proof fn mirroring(chain: Chain, mirror: Chain, x: Int) {
  require is_mirror(chain, mirror)
  claim chain.differs_at(-x) == mirror.differs_at(x) and chain.has_input(-x) == mirror.has_input(x)

  stages_mirror(chain, mirror, chain.stages.size, x)
  format.mirroring(chain.last(), mirror.last(), x)
}

pub proof fn stages_keep_order(stages: [Stage], x: Int, y: Int) {
  require 0 <= x <= y <= infinity()
  claim 0 <= through(stages, x) <= through(stages, y) <= infinity()

  if stages.size > 0 {
    spec front = stages[..stages.size - 1]
    stages_keep_order(front, x, y)
    format.rounding_keeps_order(stages[stages.size - 1], through(front, x), through(front, y))
  }
}

proof fn chain_keeps_order(chain: Chain, x: Int, y: Int) {
  require 0 <= x <= y <= infinity()
  claim through(chain.stages, x) <= through(chain.stages, y) <= infinity()
  claim chain.last().rounded(x) <= chain.last().rounded(y) <= infinity()
  claim chain.differs_at(y) == (through(chain.stages, y) != chain.last().rounded(y))

  stages_keep_order(chain.stages, x, y)
  format.rounding_keeps_order(chain.last(), x, y)
}

pub proof fn zero_is_safe(chain: Chain) {
  claim chain.has_input(0) and not chain.differs_at(0)

  zero_stays(chain.stages)
  if chain.source is some(source) {
    format.values_are_short_numbers(source, 0, 0, source.min_unit)
  }
}

proof fn zero_stays(stages: [Stage]) {
  claim through(stages, 0) == 0

  if stages.size > 0 { zero_stays(stages[..stages.size - 1]) }
}
