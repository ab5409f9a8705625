part of cut

proof fn position_is_odd_rounding(x: Int, half: Int) {
  require half > 0
  claim rounded_index(x, half, :odd) == position_of(x, 2 * half)
  claim if x.floor_mod(2) == 0 {
    position_of(x + 1, 2 * half) == 2 * x.floor_div(2 * half) + 1
  }
}

// Positions are in the order of their numbers.
pub proof fn position_order(x: Int, position: Int, unit: Int) {
  require unit > 1
  claim (position_of(x, unit) >= position) == (x >= start_of(position, unit))
}

// If a step and its midpoint are whole units, a number's position decides how it's rounded.
pub proof fn position_decides(x: Int, unit: Int, units_to_middle: Int, rule: Rule) {
  require unit > 1, units_to_middle > 0
  claim rounded_index(x, 2 * units_to_middle * unit, rule)
    == rounded_index(position_of(x, unit), 4 * units_to_middle, rule)

  spec (step, positions) = (2 * units_to_middle * unit, 4 * units_to_middle)
  spec (below, position) = (x.floor_div(step), position_of(x, unit))
  spec (rest, offset) = (x - below * step, position - below * positions)
  prove offset == position_of(rest, unit)
  prove 0 <= offset < positions and (rest > 0) == (offset > 0)
  prove position.floor_div(positions) == below
}
