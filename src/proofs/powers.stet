part of powers

proof fn same_power(base: Int, n: Int) { claim big.power(base, n) == base.power(n) }

proof fn brackets() {
  claim big.power(2, 9297) <= big.power(5, 4004)
  claim big.power(5, 8651) <= big.power(2, 20_087)
  prove brackets_hold
}

proof fn power_laws(a: Int, b: Int, m: Int, n: Int) {
  require a >= 0, b >= 0, m >= 0, n >= 0
  claim big.power(a * b, n) == big.power(a, n) * big.power(b, n)
  claim big.power(big.power(a, m), n) == big.power(a, m * n)

  same_power(a, n)
  power_of_power(a, m, n)
}

proof fn power_keeps_order(a: Int, b: Int, n: Int) {
  require 0 <= a <= b, n >= 1
  claim 0 <= big.power(a, n) <= big.power(b, n)
  claim if a < b { big.power(a, n) < big.power(b, n) }

  if n > 1 { power_keeps_order(a, b, n - 1) }
}

proof fn ratio_bounds_power(a: Int, p: Int, b: Int, q: Int, m: Int, n: Int) {
  require a >= 1, b >= 1, p >= 1, q >= 1, m >= 0, n >= 0
  require big.power(a, p) <= big.power(b, q), m * q <= n * p
  claim big.power(a, m) <= big.power(b, n)

  power_laws(a, a, m, p)
  power_laws(a, a, p, m)
  power_laws(b, b, q, m)
  power_laws(b, b, n, p)
  if m >= 1 { power_keeps_order(big.power(a, p), big.power(b, q), m) }
  big.exponents_add(b, q * m, n * p - q * m)
  if big.power(a, m) > big.power(b, n) { power_keeps_order(big.power(b, n), big.power(a, m), p) }
}

proof fn leading_bits_bound(n: Int, top: Int, dropped: Int, ticks: Int) {
  require n > 0,
    dropped >= 0,
    ticks >= 1,
    big.power(2, dropped) <= n,
    top == n / big.power(2, dropped)

  spec (low, high) =
    (big.bit_size(big.power(top, ticks)) - 1, big.bit_size(big.power(top + 1, ticks)))
  claim low >= 0
  claim big.power(2, low + dropped * ticks) <= big.power(n, ticks)
  claim big.power(n, ticks) < big.power(2, high + dropped * ticks)

  spec scale = big.power(2, dropped)
  power_keeps_order(top * scale, n, ticks)
  power_keeps_order(n, (top + 1) * scale, ticks)
  power_laws(top, scale, 0, ticks)
  power_laws(top + 1, scale, 0, ticks)
  power_laws(2, 2, dropped, ticks)
  big.bit_size_lower_bound(big.power(top, ticks))
  big.bit_size_upper_bound(big.power(top + 1, ticks))
  big.exponents_add(2, low, dropped * ticks)
  big.exponents_add(2, high, dropped * ticks)
}

pub proof fn bounds_add(first: Bounds, a: Int, second: Bounds, b: Int) {
  spec raised = big.power(a * b, ticks_per_bit)

  require a >= 0, b >= 0, first.hold_for(a), second.hold_for(b)

  claim big.power(2, first.low + second.low) <= raised < big.power(2, first.high + second.high)

  power_laws(a, b, 0, ticks_per_bit)
  big.exponents_add(2, first.low, second.low)
  big.exponents_add(2, first.high, second.high)
}

// Raising the exponents multiplies the product.
pub proof fn product_scales(twos: Int, fives: Int, more_twos: Int, more_fives: Int) {
  require twos >= 0, fives >= 0, more_twos >= 0, more_fives >= 0
  claim product(twos + more_twos, fives + more_fives)
    == big.power(5, more_fives) * big.power(2, more_twos) * product(twos, fives)

  big.exponents_add(2, twos, more_twos)
  big.exponents_add(5, fives, more_fives)
}

proof fn trading_fives(twos: Int, fives: Int, other_twos: Int, other_fives: Int, cover: Int) {
  require twos >= 0, fives >= 0, other_fives >= 0, twos + cover >= 0
  require covers(cover, fives - other_fives), twos + cover <= other_twos
  claim product(twos, fives) <= product(other_twos, other_fives)

  if fives >= other_fives {
    product_scales(twos, other_fives, 0, fives - other_fives)
    product_scales(twos, other_fives, cover, 0)
  } else {
    product_scales(twos + cover, fives, -cover, 0)
    product_scales(twos + cover, fives, 0, other_fives - fives)
  }

  product_scales(twos + cover, other_fives, other_twos - twos - cover, 0)
}

proof fn raised(n: Int, twos: Int, fives: Int, ticks: Int) {
  require n >= 0, twos >= 0, fives >= 0, ticks >= 0
  claim big.power(n * product(twos, fives), ticks)
    == big.power(n, ticks) * product(twos * ticks, fives * ticks)

  power_laws(n, product(twos, fives), 0, ticks)
  power_laws(big.power(2, twos), big.power(5, fives), 0, ticks)
  power_laws(2, 2, twos, ticks)
  power_laws(5, 5, fives, ticks)
}

// A whole number times a product is less than another if the bounds on their logarithms are apart.
pub proof fn less_by_logarithms(
  a: Int,
  a_twos: Int,
  a_fives: Int,
  high: Int,
  b: Int,
  b_twos: Int,
  b_fives: Int,
  low: Int,
  ticks: Int,
  cover: Int,
) {
  require a >= 0, a_twos >= 0, a_fives >= 0, high >= 0, b >= 0, b_twos >= 0, b_fives >= 0, low >= 0
  require ticks >= 1,
    big.power(a, ticks) < big.power(2, high),
    big.power(2, low) <= big.power(b, ticks)
  require covers(cover, a_fives * ticks - b_fives * ticks),
    0 <= a_twos * ticks + high + cover <= b_twos * ticks + low
  claim a * product(a_twos, a_fives) < b * product(b_twos, b_fives)

  spec (x, y) = (a * product(a_twos, a_fives), b * product(b_twos, b_fives))
  raised(a, a_twos, a_fives, ticks)
  raised(b, b_twos, b_fives, ticks)
  product_scales(a_twos * ticks, a_fives * ticks, high, 0)
  product_scales(b_twos * ticks, b_fives * ticks, low, 0)
  trading_fives(
    a_twos * ticks + high,
    a_fives * ticks,
    b_twos * ticks + low,
    b_fives * ticks,
    cover,
  )
  if x >= y { power_keeps_order(y, x, ticks) }
}
