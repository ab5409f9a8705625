// Returns a low n from 0 to `most` that `works`, or none if `most` doesn't. It's the least one if
// every number above one that works also does. Small numbers are tried first, as they cost least.
pub fn least(most: Int, works: fn(Int) -> Bool) -> Int? {
  require most >= 0

  var failed = -1, found = 0
  while not works(found) {
    if found == most { return none }
    failed = found
    found = min(2 * found + 1, most)
  }

  while found - failed > 1 {
    middle = (failed + found) / 2
    if works(middle) { found = middle } else { failed = middle }
  }

  found
}

test "the least number is found, or none" {
  (most, first) = (each(0..20), each(0..22))
  expect least(most, n => n >= first) == if first <= most { some(first) } else { none }
}
