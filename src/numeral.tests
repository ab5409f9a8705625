import ./number { Unit }

fn rewritten(text: Str) -> Text? { exact(try parse(text)) }

test rewritten {
  "0"             => "0"
  "-0.0"          => "0"
  "+1200"         => "1200"
  "-.50"          => "-0.5"
  "5."            => "5"
  "0.00001"       => "0.00001"
  "0.0000012"     => "1.2e-6"
  "1E+16"         => "1e16"
  "0X1.8P3"       => "12"
  "0xe"           => "14"
  "0x1p-1074"     => "0x1p-1074"
  "0x1.99999ap-4" => "0.100000001490116119384765625"
  "0.1000000000000000055511151231257827021181583404541015625" => "0x1.999999999999ap-4"
  "0.1000000000000000055511151231257827021181583404541015626" =>
    "0.1000000000000000055511151231257827021181583404541015626"
  "1e-200000"     => "1e-200000"
}

test "what isn't a number is refused" {
  text = each(
    "",
    "-",
    ".",
    "e5",
    "1e",
    "1e1.5",
    "--1",
    "+-1",
    "-+1",
    "1.2.3",
    "0x",
    "1p3",
    "inf",
    " 1",
    "1_000",
    "1e200001",
    "1e99999999999999999999",
    "é",
  )
  expect parse(text) is none
}

type Power = Int where -400 <= it <= 400

test "what's written reads back as the same number" (count: i128, twos: Power, fives: Power) {
  x = Unit { twos, fives: each(0, fives) }.times(Integer.from_i128(count))
  expect parse(exact(x)) is some(back) and back.equals(x)
}

test "rounding for display" {
  expect rounded(parse("0x1p-1074") else panic("it's a number"), 5) == "4.9407e-324"
  expect rounded(Number.of(-99_996), 4) == "-100000"
}
