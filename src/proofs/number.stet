part of number

proof fn atoms_scale(twos: Int, fives: Int, more_twos: Int, more_fives: Int) {
  require twos >= -(1 << 64), fives >= -(1 << 64), more_twos >= 0, more_fives >= 0
  claim atoms_in(twos + more_twos, fives + more_fives)
    == big.power(5, more_fives) * big.power(2, more_twos) * atoms_in(twos, fives)

  powers.product_scales(twos + (1 << 64), fives + (1 << 64), more_twos, more_fives)
}

pub proof fn counted_in(unit: Unit, part: Unit) {
  require part.twos <= unit.twos, part.fives <= unit.fives
  claim unit.atoms()
    == big.power(5, unit.fives - part.fives) * big.power(2, unit.twos - part.twos) * part.atoms()

  atoms_scale(part.twos, part.fives, unit.twos - part.twos, unit.fives - part.fives)
}

pub proof fn shifting(twos: Int, fives: Int, bits: Int) {
  require twos >= -(1 << 64), fives >= -(1 << 64), bits >= 0
  claim atoms_in(twos + bits, fives) == big.power(2, bits) * atoms_in(twos, fives)

  atoms_scale(twos, fives, bits, 0)
}

// Any unit can be halved, and that halved again.
pub proof fn halving(unit: Unit) {
  claim unit.atoms() == 2 * atoms_in(unit.twos - 1, unit.fives)
  claim unit.atoms() == 4 * atoms_in(unit.twos - 2, unit.fives)
  claim unit.atoms() == 16 * atoms_in(unit.twos - 4, unit.fives)

  atoms_scale(unit.twos - 2, unit.fives, 2, 0)
  atoms_scale(unit.twos - 4, unit.fives, 4, 0)
}

pub proof fn below_infinity(twos: Int, fives: Int) {
  require -(1 << 64) <= twos <= 1 << 64, -(1 << 64) <= fives <= 1 << 64
  claim 2 * atoms_in(twos, fives) <= infinity()

  atoms_scale(twos, fives, 1, 0)
  atoms_scale(twos + 1, fives, (1 << 65) - twos - 1, (1 << 65) - fives)
}

proof fn factor_of_factorial(factor: Int, n: Int) {
  require 1 <= factor <= n
  claim is_multiple(factorial(n), factor)

  if factor < n { factor_of_factorial(factor, n - 1) }
}

proof fn is_among_all_divisors(divisor: Step) {
  claim is_multiple(all_divisors(), divisor.value())

  spec limbs = divisor.magnitude.limbs
  big.value_upper_bound(limbs)
  big.limb_place_value(limbs.size)
  powers.product_scales(64 * limbs.size, 0, (1 << 62) - 64 * limbs.size, 0)
  factor_of_factorial(divisor.value(), product(1 << 62, 0))
}

// Any divisor cuts any unit into equal parts, each an even count of atoms.
proof fn dividing(unit: Unit, divisor: Frozen<Step>?) {
  spec part = unit.atoms() / bottom(divisor)

  claim part * bottom(divisor) == unit.atoms()
  claim 0 < part <= unit.atoms() and part.floor_mod(2) == 0

  spec half = atoms_in(unit.twos - 1, unit.fives)
  halving(unit)
  if divisor is some(n) {
    is_among_all_divisors(n)
    grid.multiple_of_multiple(half, all_divisors(), n.value())
    prove part == 2 * (half / n.value())
  }
}

proof fn undividing(x: Number) {
  claim x.atoms() * bottom(x.divisor) == x.count.value() * x.unit.atoms()

  dividing(x.unit, x.divisor)
}

// Two numbers are in the same order as they are when both are multiplied by both divisors.
proof fn cross_multiplying(x: Number, y: Number) {
  spec left = x.count.value() * bottom(y.divisor) * x.unit.atoms()
  spec right = y.count.value() * bottom(x.divisor) * y.unit.atoms()

  claim (left - right).sign() == (x.atoms() - y.atoms()).sign()

  undividing(x)
  undividing(y)  // The two sides are alike.
  prove left - right == (x.atoms() - y.atoms()) * (bottom(x.divisor) * bottom(y.divisor))
}

proof fn in_common_unit(x: Number, count: Int, y: Number, other_count: Int, unit: Int) {
  spec gap = count * bottom(y.divisor) - other_count * bottom(x.divisor)

  require unit > 0, count * unit == x.atoms() * bottom(x.divisor)
  require other_count * unit == y.atoms() * bottom(y.divisor)

  claim gap.sign() == (x.atoms() - y.atoms()).sign()
}

proof fn number_is_finite(x: Number) {
  spec atoms = x.count.value() * (x.unit.atoms() / bottom(x.divisor))
  claim atoms.floor_mod(2) == 0 and atoms.abs() + 1 < infinity()

  spec limbs = x.count.magnitude.limbs
  dividing(x.unit, x.divisor)
  big.value_upper_bound(limbs)
  big.limb_place_value(limbs.size)
  shifting(x.unit.twos, x.unit.fives, 64 * limbs.size)
  below_infinity(x.unit.twos + 64 * limbs.size, x.unit.fives)
}

// Each digit multiplies a power of the radix by its base.
pub proof fn more_digits(radix: Radix, exponent: Int, digits: Int) {
  require exponent >= -(1 << 64), digits >= 0
  claim radix.atoms(exponent + digits) == big.power(radix.base(), digits) * radix.atoms(exponent)
  claim radix.atoms(exponent + digits) >= radix.atoms(exponent)
  claim if digits > 0 { radix.atoms(exponent + digits) >= 2 * radix.atoms(exponent) }

  if digits > 0 {
    more_digits(radix, exponent, digits - 1)
    next_digit(radix, exponent + digits - 1)
  }
}

pub proof fn next_digit(radix: Radix, exponent: Int) {
  require exponent >= -(1 << 64)
  claim radix.atoms(exponent + 1) == radix.base() * radix.atoms(exponent)
}
