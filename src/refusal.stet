// Why a question gets no answer, though its options could be parsed. Each Text is as it was typed.
import ./notation { Mistake }
import ./numeral

pub type Refusal =
  | bad_source(Text, Mistake)
  | bad_stage(Text, Mistake)
  | bad_tolerance(Text)
  | needs_range_or_input
  | not_a_number(Text)
  | not_an_input(Text)
  | no_dots
  | third_dot
  | third_dot_or_bad_fraction(Text)
  | backward_range
  | range_without_inputs

pub fn Refusal.message(self) -> Text {
  match self {
    :bad_source(name, mistake) => "--from {name}: {mistake.message}"
    :bad_stage(name, mistake) => "{name}: {mistake.message}"
    :bad_tolerance(text) => "--within {text}: expected a whole number, such as 0 or 3"
    :needs_range_or_input => "give either --range or --input"
    :not_a_number(text) => "'{text}' isn't a number such as 0.25, -1e-9 or 0x1.8p3, with an exponent within {numeral.max_typed_exponent} of 0, or a fraction such as -1/3, of whole decimal numbers whose second is above 0 and has no sign"
    :not_an_input(text) => "{text} isn't a value of the --from format"
    :no_dots => "a range is written LOW..HIGH"
    :third_dot => "a range has just two dots, as in 0..0.5"
    :third_dot_or_bad_fraction(range) => "'{range}': {Refusal.third_dot.message()}"
    :backward_range => "the range starts above its end"
    :range_without_inputs => "the range holds no value of the --from format"
  }
}
