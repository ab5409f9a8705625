part of cut

proof fn position_is_odd_rounding(x: Int, half: Int) {
  require half > 0
  claim rounded_index(x, half, :odd) == position_of(x, 2 * half)
  claim if x.floor_mod(2) == 0 {
    position_of(x + 1, 2 * half) == 2 * x.floor_div(2 * half) + 1
  }

  spec (below, rest) = (x.floor_div(2 * half), x.floor_mod(2 * half))
  prove x.floor_div(half) == 2 * below + if rest < half { 0 } else { 1 }
  if x.floor_mod(2) == 0 {
    prove rest == x - 2 * (below * half)
    prove (x + 1).floor_div(2 * half) == below and (x + 1).floor_mod(2 * half) == rest + 1
  }
}

// Positions are in the order of their numbers.
pub proof fn position_order(x: Int, position: Int, unit: Int) {
  require unit > 1
  claim (position_of(x, unit) >= position) == (x >= start_of(position, unit))

  cases x.floor_div(unit) < position.floor_div(2), x.floor_div(unit) > position.floor_div(2)
}

// If a step and its midpoint are whole units, a number's position decides how it's rounded.
pub proof fn position_decides(x: Int, unit: Int, units_to_middle: Int, rule: Rule) {
  require unit > 1, units_to_middle > 0
  claim rounded_index(x, 2 * units_to_middle * unit, rule)
    == rounded_index(position_of(x, unit), 4 * units_to_middle, rule)

  spec (step, positions) = (2 * units_to_middle * unit, 4 * units_to_middle)
  spec (below, position) = (x.floor_div(step), position_of(x, unit))
  spec (rest, offset) = (x - below * step, position - below * positions)
  prove 0 <= rest < step
  prove x.floor_div(unit) == rest.floor_div(unit) + 2 * below * units_to_middle
  prove x.floor_mod(unit) == rest.floor_mod(unit)
  prove offset == position_of(rest, unit)
  position_order(rest, 0, unit)
  position_order(rest, 1, unit)
  position_order(rest, 2 * units_to_middle, unit)
  position_order(rest, 2 * units_to_middle + 1, unit)
  position_order(rest, positions, unit)
  prove 0 <= offset < positions and (rest > 0) == (offset > 0)
  prove (2 * rest >= step) == (2 * offset >= positions)
    and (2 * rest > step) == (2 * offset > positions)
  prove position.floor_div(positions) == below
}
