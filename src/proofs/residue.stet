part of residue

// The least hit below `bound`, or a number that isn't below it if there's none.
spec fn Terms.least_hit(self, bound: Int) -> Int {
  claim result >= 0 and (result >= bound or @is_hit(result))
  claim every n in 0..result { not @is_hit(n) }
  decreases bound

  if bound <= 0 { return 0 }
  earlier = @least_hit(bound - 1)
  if earlier >= bound or @is_hit(earlier) { earlier } else { bound }
}

spec fn is_congruent(a: Int, b: Int, modulus: Int) -> Bool {
  modulus > 0 and (a - b).floor_mod(modulus) == 0
}

// Each move's distance is what its count of terms does to the remainder.
spec fn Terms.has_moves(self, here: Move, up: Move, down: Move) -> Bool {
  here.count.value() >= 0
    and up.count.value() >= 0
    and down.count.value() >= 0
    and 0 <= here.distance.value() < @modulus
    and up.distance.value() >= 0
    and down.distance.value() > 0
    and @remainder(here.count.value()) == here.distance.value()
    and is_congruent(up.count.value() * @step, up.distance.value(), @modulus)
    and is_congruent(down.count.value() * @step, -down.distance.value(), @modulus)
}

// From `here`, these many ups and downs reach term number `hit`.
spec fn Terms.has_route(
  self,
  hit: Int,
  here: Move,
  up: Move,
  down: Move,
  ups: Int,
  downs: Int,
) -> Bool {
  ups >= 0
    and downs >= 0
    and @is_hit(hit)
    and hit == here.count.value() + ups * up.count.value() + downs * down.count.value()
    and @remainder(hit)
      == here.distance.value() + ups * up.distance.value() - downs * down.distance.value()
}

proof fn first_route(terms: Terms, n: Int) {
  require terms.modulus > 0
  claim terms.remainder(n)
    == (terms.start.floor_mod(terms.modulus) + n * terms.step.floor_mod(terms.modulus)).floor_mod(
      terms.modulus
    )
}

proof fn moves_combine(terms: Terms, here: Move, up: Move, down: Move, times: Int) {
  require terms.has_moves(here, up, down)

  spec (rise, fall) = (up.distance.value(), down.distance.value())
  claim is_congruent(
    (up.count.value() + down.count.value() * times) * terms.step,
    rise - fall * times,
    terms.modulus,
  )
  claim is_congruent(
    (down.count.value() + up.count.value() * times) * terms.step,
    -(fall - rise * times),
    terms.modulus,
  )
  claim if 0 <= here.distance.value() - fall * times < terms.modulus {
    terms.remainder(here.count.value() + down.count.value() * times)
      == here.distance.value() - fall * times
  }

  congruent_sum(
    terms.start + here.count.value() * terms.step,
    here.distance.value(),
    down.count.value() * terms.step,
    -fall,
    times,
    terms.modulus,
  )
}

proof fn congruent_sum(a: Int, b: Int, c: Int, d: Int, times: Int, modulus: Int) {
  require is_congruent(a, b, modulus), is_congruent(c, d, modulus)
  claim is_congruent(a + times * c, b + times * d, modulus)
}

// From outside the window a route takes a down, and if that's too long, an up as well.
proof fn route_goes_down(
  terms: Terms,
  hit: Int,
  here: Move,
  up: Move,
  down: Move,
  ups: Int,
  downs: Int,
) {
  require terms.has_moves(here, up, down), here.distance.value() >= terms.width
  claim if terms.has_route(hit, here, up, down, ups, downs) {
    hit >= here.count.value() + down.count.value()
      and (down.distance.value() <= here.distance.value() or up.distance.value() > 0)
  }

  if terms.has_route(hit, here, up, down, ups, downs) { prove downs >= 1 }
}

// A route has enough of each move for the search's three ways of combining them.
proof fn routes_combine(
  terms: Terms,
  hit: Int,
  here: Move,
  up: Move,
  down: Move,
  ups: Int,
  downs: Int,
  times: Int,
) {
  spec (height, rise, fall) = (here.distance.value(), up.distance.value(), down.distance.value())

  require terms.has_moves(here, up, down), height >= terms.width

  claim if terms.has_route(hit, here, up, down, ups, downs) {
    (height - (times - 1) * fall < terms.width or downs >= times)
      and (times * rise >= fall or fall - (times - 1) * rise <= height or ups >= times * downs)
      and (times * fall > rise or downs >= times * ups)
  }

  if terms.has_route(hit, here, up, down, ups, downs) {
    if times * rise < fall and fall - (times - 1) * rise > height {
      enough_ups(height, rise, fall, ups, downs, times)
    }

    if times * fall <= rise { enough_downs(rise, fall, ups, downs, times) }
  }
}

// A down that's too long can only be part of a route along with enough ups to make up for it.
proof fn enough_ups(height: Int, up: Int, down: Int, ups: Int, downs: Int, times: Int) {
  require up >= 0, downs >= 1, height + ups * up - downs * down >= 0
  require times * up < down, down - (times - 1) * up > height
  claim ups >= times * downs
}

// A route falls in all, so it has enough downs to undo its ups.
proof fn enough_downs(up: Int, down: Int, ups: Int, downs: Int, times: Int) {
  require down > 0, ups >= 0, ups * up < downs * down, times * down <= up
  claim downs >= times * ups
}
