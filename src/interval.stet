// Interval arithmetic on real numbers that aren't negative. Every operation rounds its lower end
// down and its upper end up, so the true result always stays between them.
import big { Integer, Nat, power }
import ./ratio {
  Ratio, bounds_of_difference, bounds_of_product, bounds_of_sum, keeps_order, looser_bound,
  fraction,
}

part proofs/interval

// A real number from low / 2^bits to high / 2^bits.
pub data Interval { low: Nat, high: Nat, bits: Size }

pub spec fn Interval.scale(self) -> Int { power(2, @bits) }

pub spec fn Interval.holds(self, a: Ratio) -> Bool {
  opaque
  a.at_least(@low.value(), @scale()) and a.at_most(@high.value(), @scale())
}

pub fn natural(n: i128) -> Nat {
  claim result.value() == n

  if n < 0 { panic("a natural number isn't negative") }
  Integer.from_i128(n).magnitude
}

fn divide_down(dividend: Nat, divisor: Nat) -> Nat {
  claim divisor.value() > 0 and result.value() * divisor.value() <= dividend.value()

  division = dividend.div_rem(divisor) else panic("the divisor is positive")
  division.quotient
}

fn divide_up(dividend: Nat, divisor: Nat) -> Nat {
  claim divisor.value() > 0 and result.value() * divisor.value() >= dividend.value()

  division = dividend.div_rem(divisor) else panic("the divisor is positive")
  if division.remainder.is_zero() { division.quotient } else { division.quotient.add(natural(1)) }
}

fn shift_up(n: Nat, bits: Size) -> Nat {
  claim result.value() * power(2, bits) >= n.value()

  is_exact = n.low_bits(bits).is_zero()
  if is_exact { n.shr(bits) } else { n.shr(bits).add(natural(1)) }
}

pub fn Interval.ratio(numerator: i128, denominator: i128, bits: Size) -> Interval {
  claim result.bits == bits and result.holds(fraction(numerator, denominator))

  scaled = natural(numerator).shl(bits)
  Interval { low: scaled, high: scaled, bits }.over(denominator)
}

pub fn Interval.plus(self, other: Interval) -> Interval {
  require other.bits == @bits
  claim every a: Ratio {
    every b: Ratio {
      if @holds(a) and other.holds(b) { result.holds(a.plus(b)) }
    }
  } by {
    sum_is_held(self, other, result, a, b)
  }

  Interval { low: @low.add(other.low), high: @high.add(other.high), bits: @bits }
}

// The caller has to know that the true difference isn't negative, which makes 0 a lower bound.
pub fn Interval.minus(self, other: Interval) -> Interval {
  require other.bits == @bits
  claim every a: Ratio {
    every b: Ratio {
      if @holds(a) and other.holds(b) { result.holds(a.minus(b)) }
    }
  } by {
    difference_is_held(self, other, result, a, b)
  }

  low = @low.checked_sub(other.high) else Nat.zero()
  high = @high.checked_sub(other.low) else panic("the true difference isn't negative")
  Interval { low, high, bits: @bits }
}

pub fn Interval.product(self, other: Interval) -> Interval {
  require other.bits == @bits
  claim every a: Ratio {
    every b: Ratio {
      if @holds(a) and other.holds(b) { result.holds(a.product(b)) }
    }
  } by {
    product_is_held(self, other, result, a, b)
  }

  low = @low.mul(other.low).shr(@bits)
  Interval { low, high: shift_up(@high.mul(other.high), @bits), bits: @bits }
}

pub fn Interval.quotient(self, other: Interval) -> Interval {
  require other.bits == @bits
  claim every a: Ratio {
    every b: Ratio {
      if @holds(a) and other.holds(b) { result.holds(a.quotient(b)) }
    }
  } by {
    quotient_is_held(self, other, result, a, b)
  }

  low = divide_down(@low.shl(@bits), other.high)
  Interval { low, high: divide_up(@high.shl(@bits), other.low), bits: @bits }
}

pub fn Interval.times(self, factor: i128) -> Interval {
  claim every a: Ratio {
    if @holds(a) { result.holds(a.times(factor)) }
  } by {
    multiple_is_held(self, result, a, factor, 1)
  }

  Interval { low: @low.mul(natural(factor)), high: @high.mul(natural(factor)), bits: @bits }
}

pub fn Interval.over(self, divisor: i128) -> Interval {
  require divisor > 0
  claim every a: Ratio {
    if @holds(a) { result.holds(a.over(divisor)) }
  } by {
    multiple_is_held(self, result, a, 1, divisor)
  }

  by = natural(divisor)
  Interval { low: divide_down(@low, by), high: divide_up(@high, by), bits: @bits }
}

// Multiplies by 10^places, which gives a value in units of that decimal place.
pub fn Interval.in_units(self, places: Size) -> Interval {
  claim every a: Ratio {
    if @holds(a) { result.holds(a.in_units(places)) }
  } by {
    multiple_is_held(self, result, a, power(10, places), 1)
  }

  scale = natural(10).pow(places)
  Interval { low: @low.mul(scale), high: @high.mul(scale), bits: @bits }
}

// Allows for a further term that's somewhere from 0 to this one.
pub fn Interval.or_less(self) -> Interval { Interval { ..self, low: Nat.zero() } }

pub fn Interval.with_fewer_bits(self, bits: Size) -> Interval {
  require bits <= @bits
  claim every a: Ratio {
    if @holds(a) { result.holds(a) }
  } by {
    is_held_with_fewer_bits(self, result, a)
  }

  Interval { low: @low.shr(@bits - bits), high: shift_up(@high, @bits - bits), bits }
}

// Returns a whole number that isn't below any value in the interval.
pub fn Interval.ceiling(self) -> Nat {
  claim every a: Ratio {
    if @holds(a) { a.at_most(result.value(), 1) }
  } by {
    looser_bound(a, @high.value(), @scale(), result.value(), 1)
  }

  shift_up(@high, @bits)
}

// Compares the value with a whole number. Returns none if the two ends disagree.
pub fn Interval.is_at_least(self, whole: Int) -> Bool? {
  claim every a: Ratio {
    if @holds(a) and result is some(answer) { answer == a.at_least(whole, 1) }
  }

  scaled = natural(whole).shl(@bits)
  if @low.compare(scaled) >= 0 { return true }
  if @high.compare(scaled) < 0 { false } else { none }
}

// Returns the nearest whole number, or none if the two ends round differently.
pub fn Interval.nearest(self) -> Nat? {
  require @bits > 0
  claim every a: Ratio {
    if @holds(a) and result is some(whole) { a.rounds_to(whole.value()) }
  } by {
    if result is some(whole) { rounds_as_both_ends_do(self, a, whole.value()) }
  }

  half = natural(1).shl(@bits - 1)
  rounded = @low.add(half).shr(@bits)
  if rounded == @high.add(half).shr(@bits) { rounded } else { none }
}
