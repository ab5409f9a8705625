part of number

proof fn counted_in(unit: Unit, part: Unit) {
  require part.twos <= unit.twos, part.fives <= unit.fives
  claim unit.atoms()
    == big.power(5, unit.fives - part.fives) * big.power(2, unit.twos - part.twos) * part.atoms()

  powers.product_scales(
    part.twos + (1 << 64),
    part.fives + (1 << 64),
    unit.twos - part.twos,
    unit.fives - part.fives,
  )
}

pub proof fn shifting(twos: Int, fives: Int, bits: Int) {
  require twos >= -(1 << 64), fives >= -(1 << 64), bits >= 0
  claim atoms_in(twos + bits, fives) == big.power(2, bits) * atoms_in(twos, fives)

  powers.product_scales(twos + (1 << 64), fives + (1 << 64), bits, 0)
}
