import random
import ./plain

fn renamed(text: Str) -> Text { stage_name(parse_stage(text)) }

test renamed {
  "double"               => "binary64"
  "float:even"           => "binary32"
  "bits=24,-126,127:odd" => "binary32:odd"
  "bits=113"             => "binary128"
  "digits=17:half-away"  => "digits=17:half-away"
  "digits=16,-383,384"   => "decimal64"
  "field=10,2:zero"      => "field=10,2:zero"
  "fixed=31,-4"          => "fixed=31,-4"
}

test "the standard formats have IEEE 754's smallest and largest steps" {
  expect parse_format("binary64")
    == Format { radix: :binary, precision: 53, min_unit: -1074, max_unit: 971 }
  expect parse_format("x87").min_unit == -16_445
  expect parse_format("decimal32")
    == Format { radix: :decimal, precision: 7, min_unit: -101, max_unit: 90 }
}

test "each mistake is named" {
  expect parse_stage(each("", "binary33", "bits", "octal=3")) fails :unknown_format
  expect parse_stage(each("float:", "float:nearest", "float:up:up")) fails :unknown_mode
  expect parse_stage(each("bits=", "bits=3,4", "digits=x", "bits=1,2,3,4")) fails :float_shape
  expect parse_stage(each("field=10", "fixed=8,1,2")) fails :field_shape
  expect parse_stage(each("bits=0", "field=4097,2")) fails :precision
  expect parse_stage(each("bits=3,-40001,0", "field=3,-9223372036854775808")) fails :exponent
  expect parse_stage("bits=3,1,0") fails :exponent_order
}

test "a stage's name reads back as that stage" (seed: u32) {
  var rng = random.new(seed)
  stage = plain.small_stage(edit rng)
  expect parse_stage(stage_name(stage)) == stage
}
