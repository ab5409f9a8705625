part of number

pub proof fn counted_in(unit: Unit, part: Unit) {
  require part.twos <= unit.twos, part.fives <= unit.fives
  claim unit.atoms()
    == big.power(5, unit.fives - part.fives) * big.power(2, unit.twos - part.twos) * part.atoms()

  powers.product_scales(
    part.twos + (1 << 64),
    part.fives + (1 << 64),
    unit.twos - part.twos,
    unit.fives - part.fives,
  )
}

pub proof fn shifting(twos: Int, fives: Int, bits: Int) {
  require twos >= -(1 << 64), fives >= -(1 << 64), bits >= 0
  claim atoms_in(twos + bits, fives) == big.power(2, bits) * atoms_in(twos, fives)
}

// Any unit can be halved, and that halved again.
pub proof fn halving(unit: Unit) {
  claim unit.atoms() == 2 * atoms_in(unit.twos - 1, unit.fives)
  claim unit.atoms() == 4 * atoms_in(unit.twos - 2, unit.fives)
  claim unit.atoms() == 16 * atoms_in(unit.twos - 4, unit.fives)
}

pub proof fn below_infinity(twos: Int, fives: Int) {
  require -(1 << 64) <= twos <= 1 << 64, -(1 << 64) <= fives <= 1 << 64
  claim 2 * atoms_in(twos, fives) <= infinity()

  powers.product_scales(
    twos + 1 + (1 << 64),
    fives + (1 << 64),
    (1 << 65) - twos - 1,
    (1 << 65) - fives,
  )
}

proof fn number_is_finite(x: Number) {
  spec atoms = x.count.value() * x.unit.atoms()
  claim atoms.floor_mod(2) == 0 and atoms.abs() + 1 < infinity()

  spec limbs = x.count.magnitude.limbs
  halving(x.unit)
  big.value_upper_bound(limbs)
  big.limb_place_value(limbs.size)
  shifting(x.unit.twos, x.unit.fives, 64 * limbs.size)
  below_infinity(x.unit.twos + 64 * limbs.size, x.unit.fives)
}

// Each digit multiplies a power of the radix by its base.
pub proof fn more_digits(radix: Radix, exponent: Int, digits: Int) {
  require exponent >= -(1 << 64), digits >= 0
  claim radix.atoms(exponent + digits) == big.power(radix.base(), digits) * radix.atoms(exponent)
  claim radix.atoms(exponent + digits) >= radix.atoms(exponent)
  claim if digits > 0 { radix.atoms(exponent + digits) >= 2 * radix.atoms(exponent) }

  if digits > 0 { more_digits(radix, exponent, digits - 1) }
}

pub proof fn next_digit(radix: Radix, exponent: Int) {
  require exponent >= -(1 << 64)
  claim radix.atoms(exponent + 1) == radix.base() * radix.atoms(exponent)
}
