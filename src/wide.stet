// Fixed-point numbers of three words, for the difference engine.
import big { Nat, power }

pub const fraction_bits = 128

// The number whole + high / 2^64 + low / 2^128. Only `whole` has a sign.
pub data Wide { whole: Int = 0, high: u64 = 0, low: u64 = 0 }

// The exact value, counted in the lowest bit.
pub spec fn Wide.value(self) -> Int { (@whole * word() + Int(@high)) * word() + Int(@low) }

pub spec fn word() -> Int { (1 << 32) * (1 << 32) }

// `scaled` counts in the lowest bit.
pub fn Wide.from_scaled(scaled: Nat) -> Wide {
  require scaled.bit_length() < 192
  claim result.value() == scaled.value()

  proof big.power_of_two_is_monotonic(big.bit_size(scaled.value()), 192)
  words = scaled.low_limbs(3)
  prove big.limbs_value(words) == (words[2] * word() + words[1]) * word() + words[0]

  Wide { whole: Int(words[2]), high: words[1], low: words[0] }
}

pub inline fn Wide.plus(self, other: Wide) -> Wide {
  claim result.value() == @value() + other.value()

  low = i128(@low) + other.low
  high = i128(@high) + other.high + (low >> 64)
  Wide { whole: @whole + other.whole + Int(high >> 64), high: u64.wrap(high), low: u64.wrap(low) }
}

pub fn Wide.minus(self, other: Wide) -> Wide {
  claim result.value() == @value() - other.value()

  low = i128(@low) - other.low
  high = i128(@high) - other.high + (low >> 64)
  Wide { whole: @whole - other.whole + Int(high >> 64), high: u64.wrap(high), low: u64.wrap(low) }
}

// A Wide may be off by 2^tolerance_bits of its lowest bit, which is 1/65,536, and still be rounded.
pub const tolerance_bits = 112

const half: u64 = 1 << 63
const margin: u64 = 1 << (tolerance_bits - 64)

pub spec fn tolerance() -> Int { (1 << (tolerance_bits - 64)) * word() }

pub proof fn sizes_are_powers_of_two() {
  claim power(2, tolerance_bits) == tolerance() and power(2, fraction_bits) == word() * word()
}

// Returns the whole number that's nearest to every value within the tolerance of this one, or none
// if it's too close to halfway to tell.
pub inline fn Wide.nearest(self) -> Int? {
  claim if result is some(rounded) {
    2 * ((@value() - rounded * word() * word()).abs() + tolerance()) < word() * word()
  }

  claim if result is none {
    (2 * @value() - (2 * @whole + 1) * word() * word()).abs() <= 4 * tolerance()
  }

  // The first test is true of every other entry, at random, so a branch on it alone would often be
  // mispredicted. Unlike `and`, `&` doesn't ask for one.
  if (@high >= half - margin) & (@high <= half + margin) { return none }
  @whole + Int(@high >> 63)
}
