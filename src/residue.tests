fn small_hit(start: Int, step: Int, modulus: Int, width: Int, limit: Int) -> Int? {
  big_of = [start, step, modulus, width, limit].map(n => Integer.from_int(n))
  first_hit(big_of[0], big_of[1], big_of[2], big_of[3], big_of[4])?.to_int()
}

fn counted_hit(start: Int, step: Int, modulus: Int, width: Int, limit: Int) -> Int? {
  for n in 0..=limit {
    if (start + n * step).floor_mod(modulus) < width { return n }
  }

  none
}

test "every small case agrees with counting" {
  for modulus in 1..=13 {
    for start in -1..=modulus {
      for step in 0..=modulus {
        for width in 1..=modulus + 1 {
          for limit in [-1, 0, 3, 20] {
            expect small_hit(start, step, modulus, width, limit)
              == counted_hit(start, step, modulus, width, limit)
          }
        }
      }
    }
  }
}

test "larger cases agree with counting" (
  start: u16,
  step: u16,
  modulus: u16,
  width: u8,
  limit: u16,
) {
  (whole, window) = (Int(modulus) + 1, Int(width) % 8 + 1)
  expect small_hit(start, step, whole, window, limit)
    == counted_hit(start, step, whole, window, limit)
}

test "a hit that's some 2^300 terms away is found at once" {
  modulus = Integer.from_int(1).shl(300)
  step = Integer.from_int(5).pow(200)
  far = Integer.from_int(3).pow(189)
  expect first_hit(far.mul(step).neg(), step, modulus, Integer.from_int(1), modulus) == far
}
