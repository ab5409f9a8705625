part of numeral

spec fn is_coprime_to_ten(count: Int) -> Bool {
  count.floor_mod(2) != 0 and count.floor_mod(5) != 0
}

// Fives never make a number even, and twos never make it a multiple of five.
proof fn no_new_factor(count: Int, n: Int) {
  require is_coprime_to_ten(count), n >= 0
  claim (count * big.power(5, n)).floor_mod(2) != 0
  claim (count * big.power(2, n)).floor_mod(5) != 0

  if n > 0 { no_new_factor(count, n - 1) }
}

proof fn no_more_factors(rest: Int, scale: Int, prime: Int, part: Int) {
  require scale > 0, prime > 0, rest.floor_mod(prime) != 0, is_multiple(part, prime * scale)
  claim not is_multiple(rest * scale, part)

  if is_multiple(rest * scale, part) {
    grid.multiple_of_multiple(rest * scale, part, prime * scale)
  }
}

proof fn dividing_powers(count: Int, twos: Int, fives: Int, part_twos: Int, part_fives: Int) {
  spec part = product(part_twos, part_fives)

  require is_coprime_to_ten(count), twos >= 0, fives >= 0, part_twos >= 0, part_fives >= 0

  claim is_multiple(count * product(twos, fives), part)
    == (part_twos <= twos and part_fives <= fives)

  if part_twos > twos {
    powers.product_scales(twos + 1, 0, part_twos - twos - 1, part_fives)
    powers.product_scales(twos, 0, 1, 0)
    no_new_factor(count, fives)
    no_more_factors(count * big.power(5, fives), product(twos, 0), 2, part)
  } else if part_fives > fives {
    powers.product_scales(0, fives + 1, part_twos, part_fives - fives - 1)
    powers.product_scales(0, fives, 0, 1)
    no_new_factor(count, twos)
    no_more_factors(count * big.power(2, twos), product(0, fives), 5, part)
  } else {
    powers.product_scales(part_twos, part_fives, twos - part_twos, fives - part_fives)
  }
}

// What divides a number doesn't depend on how small an atom is.
proof fn same_in_atoms(count: Int, unit: Unit, twos: Int, fives: Int) {
  spec whole = count * product(unit.twos + (1 << 64), unit.fives + (1 << 64))
  spec part = product(twos + (1 << 64), fives + (1 << 64))

  claim is_multiple(count * unit.atoms(), number.atoms_in(twos, fives)) == is_multiple(whole, part)

  spec scale = number.all_divisors()
  prove count * unit.atoms() == whole * scale and number.atoms_in(twos, fives) == part * scale
}

proof fn counting_digits(reduced: Number, radix: Radix, first: Int, last: Int, x: Int) {
  spec (size, unit) = (reduced.atoms(), reduced.unit)

  require size == x.abs(), reduced.divisor is none, is_coprime_to_ten(reduced.count.value())
  require first >= -(1 << 64), radix.atoms(first) <= size < radix.atoms(first + 1)
  require if radix is :decimal {
    last == min(unit.twos, unit.fives)
  } else {
    last == unit.twos and unit.fives >= 0
  }

  claim last <= first and radix.has_digits(x, first + 1 - last)

  prove every e in -(1 << 64)..1 << 64 { is_multiple(size, radix.atoms(e)) == (e <= last) } by {
    dividing_powers(
      reduced.count.value(),
      unit.twos + (1 << 64),
      unit.fives + (1 << 64),
      e + (1 << 64),
      (if radix is :decimal { e } else { 0 }) + (1 << 64),
    )
    same_in_atoms(reduced.count.value(), unit, e, if radix is :decimal { e } else { 0 })
  }

  prove every e: Whole {
    if e.n >= -(1 << 64) { (size < radix.atoms(e.n)) == (e.n > first) }
  } by {
    if e.n > first {
      number.more_digits(radix, first + 1, e.n - first - 1)
    } else {
      number.more_digits(radix, e.n, first - e.n)
    }
  }

  prove is_multiple(size, radix.atoms(last)) and last <= first
}
