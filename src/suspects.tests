import random
import ./plain_grids { small }

fn all_suspects(grids: Grids) -> List<Int> {
  var suspects = Suspects(grids, Integer.from_int(plain_grids.period - 1))
  var found = List<Int>(), from = Integer.from_int(0)
  while suspects.next(from) is some(at) {
    input = small(at).round_up(small(grids.input_step))
    found.push(input)
    from = grids.input_step.add_int(input)
  }

  found
}

test "every input that differs is a suspect" (seed: u32) {
  var rng = random.new(seed)
  has_slack = each(false, true)
  for _ in 0..4 {
    grids = if has_slack {
      plain_grids.slack_grids(edit rng)
    } else {
      plain_grids.small_grids(edit rng)
    }

    suspects = Set.of(all_suspects(grids))
    for x in plain_grids.inputs(grids) {
      if plain_grids.differs(grids, x) { expect suspects.has(x) }
    }
  }
}

test "where the grids nest, every suspect differs" {
  once = Grid { step: Integer.from_int(80), rule: each(grid.Rule.all) }
  first = Grid { step: Integer.from_int(20), rule: each(grid.Rule.all) }
  grids = Grids { input_step: Integer.from_int(3), stages: [first, once], once }
  expect all_suspects(grids) == plain_grids.inputs(grids).filter(x => plain_grids.differs(grids, x))
}
