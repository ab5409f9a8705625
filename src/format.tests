import random
import ./plain { Listed }

test "rounding agrees with a list of the format's values" (seed: u32) {
  var rng = random.new(seed)
  stage = plain.small_stage(edit rng)
  mirrored = Stage { ..stage, mode: stage.mode.mirrored() }
  listed = Listed.of(stage.format)
  for x in listed.probes() + [1 << 50] {
    input = Value.finite(plain.number(x))
    expect plain.value_count(stage.round(input)) == listed.round(x, stage.mode)
    expect -plain.value_count(mirrored.round(input)) == listed.round(-x, stage.mode)
  }
}

test "pulling a cut back finds the least number that's rounded to above it" (seed: u32) {
  var rng = random.new(seed)
  stage = plain.small_stage(edit rng)
  listed = Listed.of(stage.format)
  for x in listed.probes() + [plain.infinity] {
    cut = if x == plain.infinity { none } else { some(Cut.before(plain.number(x))) }
    if stage.pull_back(cut) is some(pulled) {
      least = plain.cut_count(pulled)
      expect listed.round(least, stage.mode) >= x
      expect least == 0 or listed.round(least - 1, stage.mode) < x
    } else {
      expect listed.round(1 << 50, stage.mode) < x
    }
  }
}

test "the values on each side of a cut" (seed: u32, is_after: Bool) {
  var rng = random.new(seed)
  format = plain.small_format(edit rng)
  listed = Listed.of(format)
  values = listed.values.map(((value, _)) => value)
  for x in listed.probes() {
    cut = Cut { value: plain.number(x), is_after }
    split = values.partition_point(value => value < x + Int(is_after))
    expect format.first_after(cut).map(value => plain.count(value)) == values.get(split)
    expect format.last_before(cut).map(value => plain.count(value)) == values.get(split - 1)
  }
}
