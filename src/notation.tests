import random
import ./numeral
import ./plain

fn renamed(text: Str) -> Text { stage_name(parse_stage(text)) }

test renamed {
  "double"               => "binary64"
  "float:even"           => "binary32"
  "bits=24,-126,127:odd" => "binary32:odd"
  "bits=113"             => "binary128"
  "digits=17:half-away"  => "digits=17:half-away"
  "digits=16,-383,384"   => "decimal64"
  "field=10,2:zero"      => "field=10,2:zero"
  "fixed=31,-4"          => "fixed=31,-4"
}

test "the standard formats have IEEE 754's smallest and largest steps" {
  expect parse_format("binary64")
    == Format { radix: :binary, precision: 53, min_unit: -1074, max_unit: 971 }
  expect parse_format("x87").min_unit == -16_445
  expect parse_format("decimal32")
    == Format { radix: :decimal, precision: 7, min_unit: -101, max_unit: 90 }
}

// The least and the largest positive values, to five digits.
fn extremes(standard: Standard) -> Text {
  format = standard.format()
  least = format.radix.power(format.min_unit).number()
  "{numeral.rounded(least, 5)} to {numeral.rounded(format.largest(), 5)}"
}

test extremes {
  :e5m2       => "0.000015259 to 57344"
  :bfloat16   => "9.1835e-41 to 3.3895e38"
  :binary16   => "5.9605e-8 to 65504"
  :tf32       => "1.1479e-41 to 3.4012e38"
  :binary32   => "1.4013e-45 to 3.4028e38"
  :binary64   => "4.9407e-324 to 1.7977e308"
  :x87        => "3.6452e-4951 to 1.1897e4932"
  :binary128  => "6.4752e-4966 to 1.1897e4932"
  :decimal32  => "1e-101 to 1e97"
  :decimal64  => "1e-398 to 1e385"
  :decimal128 => "1e-6176 to 1e6145"
}

test "each mistake is named" {
  expect parse_stage(each("", "binary33", "bits", "octal=3")) fails :unknown_format
  expect parse_stage(each("float:", "float:nearest", "float:up:up")) fails :unknown_mode
  expect parse_stage(each("bits=", "bits=3,4", "digits=x", "bits=1,2,3,4")) fails :float_shape
  expect parse_stage(each("field=10", "fixed=8,1,2")) fails :field_shape
  expect parse_stage(each("bits=0", "field=4097,2")) fails :precision
  expect parse_stage(each("bits=3,-40001,0", "field=3,-9223372036854775808")) fails :exponent
  expect parse_stage("bits=3,1,0") fails :exponent_order
}

test "a stage's name reads back as that stage" (seed: u32) {
  var rng = random.new(seed)
  stage = plain.small_stage(edit rng)
  expect parse_stage(stage_name(stage)) == stage
}
