import random
import ./notation
import ./plain
import ./typed

test "a value's rank is its place in the model's list, and no rank is above the largest's" (
  seed: u32,
) {
  var rng = random.new(seed)
  format = plain.small_format(edit rng)
  values = plain.Listed.of(format).values
  for rank, (value, _) in values {
    expect format.rank_of(plain.number(value)) == Integer.from_int(rank)
    expect format.value_at(Integer.from_int(rank)).map(found => plain.count(found)) == value
  }

  expect format.value_at(Integer.from_int(values.size)) is none
  expect format.value_at(Integer.from_int(10).pow(100)) is none
}

fn distance_in(name: Str, a: Str, b: Str) -> Int {
  plain.distance_count(Distance.between(notation.parse_format(name), value_of(a), value_of(b)))
}

fn value_of(text: Str) -> Value {
  if text == "infinity" { :infinity } else { :finite(typed.number(text)) }
}

test distance_in {
  "float", "0", "0x1p-149"             => 1
  "float", "0x1.fffffep0", "2"         => 1
  "float", "1", "0"                    => 0x3f80_0000
  "decimal32", "9.999999", "10.00001"  => 2
  "field=12,2", "536899968", "5.369e8" => 3200
  "half", "infinity", "infinity"       => 0
  "half", "65504", "infinity"          => plain.infinity
}
