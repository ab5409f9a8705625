// The names of formats and stages, as they're typed and printed.
import ./format { Format, Mode, Stage }
import ./number { Radix }

// These are far beyond the formats in use, and bound the length of the fractions.
pub const max_precision = 4096
pub const max_format_exponent = 40_000

pub table Standard | alias: Str   | radix: Radix | precision: Int | highest_exponent: Int {
  e5m2             | "e5m2"       | :binary      | 3              | 15
  bfloat16         | "bf16"       | :binary      | 8              | 127
  binary16         | "half"       | :binary      | 11             | 15
  tf32             | "tf32"       | :binary      | 11             | 127
  binary32         | "float"      | :binary      | 24             | 127
  binary64         | "double"     | :binary      | 53             | 1023
  x87              | "extended"   | :binary      | 64             | 16_383
  binary128        | "quad"       | :binary      | 113            | 16_383
  decimal32        | "decimal32"  | :decimal     | 7              | 96
  decimal64        | "decimal64"  | :decimal     | 16             | 384
  decimal128       | "decimal128" | :decimal     | 34             | 6144
}

pub fn Standard.format(self) -> Format {
  float(@radix, @precision, 1 - @highest_exponent, @highest_exponent)
}

// The exponents are those of the first digit of a normal number, as in IEEE 754.
fn float(radix: Radix, precision: Int, lowest: Int, highest: Int) -> Format {
  Format { radix, precision, min_unit: lowest + 1 - precision, max_unit: highest + 1 - precision }
}

// A float that's given only by its precision has the exponents of the widest standard one.
pub fn wide_float(radix: Radix, precision: Int) -> Format {
  highest = if radix is :binary {
    Standard.binary128.highest_exponent
  } else {
    Standard.decimal128.highest_exponent
  }

  float(radix, precision, 1 - highest, highest)
}

table Family | radix: Radix | is_float: Bool {
  bits       | :binary      | true
  digits     | :decimal     | true
  fixed      | :binary      | false
  field      | :decimal     | false
}

pub table Mistake | message: Text {
  unknown_format  | "no such format (--help lists them)"
  unknown_mode    | "no such rounding mode (--help lists them)"
  float_shape     | "expected a precision, or a precision and the lowest and highest exponents"
  field_shape     | "expected the number of digits in all, and the number after the point"
  precision       | "the precision has to be from 1 to {max_precision}"
  exponent        | "an exponent or a number of places has to be within {max_format_exponent} of 0"
  exponent_order  | "the lowest exponent is above the highest"
}

// Reads FORMAT or FORMAT:MODE.
pub fn parse_stage(text: Str) -> Stage {
  (name, mode_word) = text.cut(':')
  format = parse_format(name)
  word = mode_word else Mode.even.word
  Stage {
    format,
    mode: Mode.all.first_where(mode => mode.word == word) else fail Mistake.unknown_mode,
  }
}

pub fn parse_format(text: Str) -> Format {
  if Standard.all.first_where(known => known.name == text or known.alias == text) is some(known) {
    return known.format()
  }

  (name, some(list)) = text.cut('=') else fail Mistake.unknown_format
  family = Family.from_name(name) else fail Mistake.unknown_format
  bad_shape = if family.is_float { Mistake.float_shape } else { Mistake.field_shape }
  var numbers = List<Int>()
  for part in list.split(',') { numbers.push(part.to_int() else fail bad_shape) }

  precision = numbers[0]
  if not (1 <= precision <= max_precision) { fail Mistake.precision }
  if not numbers[1..].all(n => -max_format_exponent <= n <= max_format_exponent) {
    fail Mistake.exponent
  }

  radix = family.radix
  match numbers[1..] {
    [] if family.is_float => wide_float(radix, precision)
    [lowest, highest] if family.is_float => {
      if lowest > highest { fail Mistake.exponent_order }
      float(radix, precision, lowest, highest)
    }
    [places] if not family.is_float => Format {
      radix,
      precision,
      min_unit: -places,
      max_unit: -places,
    }
    else => fail bad_shape
  }
}

// Whether the format is within the limits on what can be typed.
pub fn can_be_typed(format: Format) -> Bool {
  (parse_format(format_name(format)) == format) catch _ { false }
}

pub fn stage_name(stage: Stage) -> Text {
  name = format_name(stage.format)
  if stage.mode is :even { name } else { "{name}:{stage.mode.word}" }
}

pub fn format_name(format: Format) -> Text {
  if Standard.all.first_where(known => known.format() == format) is some(known) {
    return known.name
  }

  Format { radix, precision, min_unit, max_unit } = format
  is_float = format.is_float()
  family = Family.all.first_where(each => each.radix == radix and each.is_float == is_float)
    else panic("each radix has both families")
  if not is_float { return "{family.name}={precision},{-min_unit}" }
  if format == wide_float(radix, precision) { return "{family.name}={precision}" }
  "{family.name}={precision},{min_unit + precision - 1},{max_unit + precision - 1}"
}
