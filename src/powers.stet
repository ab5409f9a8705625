// Powers of 2 and 5, and bounds on logarithms that compare their products without multiplying them
// out. The bounds are whole numbers, so that they can be proved.
part proofs/powers

import big { Integer, Nat }

// 2^twos * 5^fives.
pub spec fn product(twos: Int, fives: Int) -> Int {
  opaque

  claim result > 0

  big.power(2, twos) * big.power(5, fives)
}

// 5^27 is the highest power that fits in an Int. The table reaches past binary128's exponents.
pub const fives_per_word = 27

type Powers { list: List<Integer> }
  claim every at, power in @list { power.value() == big.power(5, at * fives_per_word) }

fn Powers.new() -> Powers {
  Powers { list: List.filled_by(192, at => Integer.from_int(5).pow(at * fives_per_word)) }
}

const powers_of_5 = Powers()

pub fn power_of_5(exponent: Size) -> Integer {
  claim result.value() == big.power(5, exponent)

  proof big.exponents_add(5, exponent / fives_per_word * fives_per_word, exponent % fives_per_word)
  proof same_power(5, exponent % fives_per_word)
  words =
    powers_of_5.list.get(exponent / fives_per_word) else return Integer.from_int(5).pow(exponent)
  words.mul_int(5.pow(exponent % fives_per_word))
}

// Roughly how many steps of the work limit `power_of_5` is worth. The table makes it next to free.
pub fn cost_of_power(exponent: Size) -> Size {
  if exponent / fives_per_word < powers_of_5.list.size { 0 } else { (exponent / 2500).pow(2) }
}

// Logarithms are in base 2, and count ticks. So n's is the number of bits in n^ticks_per_bit.
pub const ticks_per_bit = 256

// A logarithm is looked up by this many leading bits.
const leading_bits = 9

type Raised { list: List<Nat> }
  claim every n, power in @list { power.value() == big.power(n, ticks_per_bit) }

fn Raised.new() -> Raised {
  count = (1 << leading_bits) + 1
  Raised { list: List.filled_by(count, n => Nat.from_u64(u64(n)).pow(ticks_per_bit)) }
}

const raised_numbers = Raised()

pub data Bounds { low: Int, high: Int }

pub spec fn Bounds.hold_for(self, n: Int) -> Bool {
  @low >= 0
    and @high >= 0
    and big.power(2, @low) <= big.power(n, ticks_per_bit) < big.power(2, @high)
}

pub fn log_bounds(n: Nat) -> Bounds {
  require not n.is_zero()
  claim result.hold_for(n.value())

  dropped = max(n.bit_length() - leading_bits, 0)
  top = Int(without_low_bits(n, dropped))
  low = raised_numbers.list[top].bit_length() - 1
  high = raised_numbers.list[if dropped == 0 { top } else { top + 1 }].bit_length()
  proof leading_bits_bound(n.value(), top, dropped, ticks_per_bit)
  Bounds { low: low + dropped * ticks_per_bit, high: high + dropped * ticks_per_bit }
}

// Most counts fit in a word, which can be shifted without allocating.
fn without_low_bits(n: Nat, bits: Size) -> u64 {
  claim result == n.value() / big.power(2, bits)

  if bits < 64 and n.to_u64() is some(word) {
    proof big.power_of_two_is_shift(bits)
    return word >> bits
  }

  n.shr(bits).to_u64() else panic("only the leading bits are left")
}

// The base-2 logarithm of 5 is between 9297/4004 and 20087/8651.
const brackets_hold: Bool = is_at_most(2, 9297, 5, 4004) and is_at_most(5, 8651, 2, 20_087)

fn is_at_most(a: Int, m: Size, b: Int, n: Size) -> Bool {
  Integer.from_int(a).pow(m).compare(Integer.from_int(b).pow(n)) <= 0
}

pub spec fn covers(twos: Int, fives: Int) -> Bool {
  if fives >= 0 {
    twos >= 0 and big.power(5, fives) <= big.power(2, twos)
  } else {
    twos <= 0 and big.power(2, -twos) <= big.power(5, -fives)
  }
}

// A number of twos whose product is at least that of these fives. Both may be negative.
pub fn twos_to_cover(fives: Int) -> Int {
  claim covers(result, fives)

  proof brackets()
  twos = if fives >= 0 { (fives * 20_087).ceil_div(8651) } else { (fives * 9297).ceil_div(4004) }
  proof if fives >= 0 {
    ratio_bounds_power(5, 8651, 2, 20_087, fives, twos)
  } else {
    ratio_bounds_power(2, 9297, 5, 4004, -twos, -fives)
  }

  twos
}
