// Logarithms and sines from their power series, as intervals that hold the true values. Nothing
// here or elsewhere in the program uses floating point.
import ./exact { Terms, term_count }
import ./interval { Interval, natural }
import ./ratio { Ratio, bounds_of_product, bounds_of_sum, fraction, looser_bound }

part proofs/series

// The constants that the series need, at one precision.
pub type Series {
  pub readonly bits: Size,
  ln_2: Interval,
  pub readonly ln_10: Interval,
  pub readonly degree: Interval,  // one degree in radians
}
  claim @ln_2.holds(exact.ln_2()) and @ln_10.holds(exact.ln_10()) and @degree.holds(exact.degree())

pub fn Series.new(bits: Size) -> Series {
  ln_2 = artanh(Interval.ratio(1, 3, bits)).times(2)
  ln_10 = ln_2.times(3).plus(artanh(Interval.ratio(1, 9, bits)).times(2))  // 10 = 2^3 * 5/4

  // This is Machin's formula.
  quarter_pi =
    arctan(Interval.ratio(1, 5, bits)).times(4).minus(arctan(Interval.ratio(1, 239, bits)))
  Series { bits, ln_2, ln_10, degree: quarter_pi.over(45) }
}

// The common logarithm of numerator / denominator.
pub fn Series.log(self, numerator: i128, denominator: i128) -> Interval {
  require 0 < denominator <= numerator
  claim result.holds(exact.log(numerator, denominator, 0))

  // Halving brings the number y below 2, and ln y = 2 artanh((y - 1) / (y + 1)).
  var base = denominator, halvings = 0
  while numerator / 2 >= base {
    invariant exact.log(numerator, base, halvings) == exact.log(numerator, denominator, 0)

    base *= 2
    halvings += 1
  }

  prove fraction(numerator - base, numerator + base).at_most(1, 3)
  rest = artanh(Interval.ratio(numerator - base, numerator + base, @bits)).times(2)
  @ln_2.times(halvings).plus(rest).quotient(@ln_10)
}

// The sine of numerator / denominator degrees.
pub fn Series.sine(self, numerator: i128, denominator: i128) -> Interval {
  // Up to 99 degrees, each term is less than half of the one before.
  require denominator > 0, 0 <= numerator <= 99 * denominator
  claim result.holds(exact.sine(numerator, denominator))

  spec terms = exact.sine_terms(numerator, denominator)
  proof sine_terms_halve(numerator, denominator)
  angle = @degree.times(numerator).over(denominator)
  square = angle.product(angle)
  var sums = Sums.new(@bits), term = angle, exponent = 1
  while not is_negligible(term) {
    invariant exponent >= 1 and exponent % 2 == 1
    invariant sums.hold(terms, exponent / 2) and term.holds(terms.power(exponent / 2))

    sums.add(exponent, term)
    term = term.product(square).over((exponent + 1) * (exponent + 2))
    exponent += 2
  }

  sums.allow_for_rest(term)
  sums.alternating()
}

fn artanh(z: Interval) -> Interval {
  claim every a: Ratio {
    if z.holds(a) and a.at_most(1, 3) { result.holds(exact.artanh(a)) }
  }

  odd_powers(z).total()
}

fn arctan(z: Interval) -> Interval {
  claim every a: Ratio {
    if z.holds(a) and a.at_most(1, 3) { result.holds(exact.arctan(a)) }
  }

  odd_powers(z).alternating()
}

// The terms z^n / n for odd n. Callers keep z within 1/3, so each is below half of the one before.
fn odd_powers(z: Interval) -> Sums {
  claim every a: Ratio {
    if z.holds(a) and a.at_most(1, 3) { result.hold(exact.odd_powers(a), term_count()) }
  } by {
    odd_powers_halve(a)
  }

  square = z.product(z)
  var sums = Sums.new(z.bits), power = z, exponent = 1
  while not is_negligible(power) {
    invariant exponent >= 1 and exponent % 2 == 1
    invariant every a: Ratio {
      if z.holds(a) {
        sums.hold(exact.odd_powers(a), exponent / 2)
          and power.holds(exact.odd_powers(a).power(exponent / 2))
      }
    }

    term = power.over(exponent)
    prove every a: Ratio {
      if z.holds(a) { term.holds(exact.odd_powers(a).term(exponent / 2)) }
    }

    sums.add(exponent, term)
    power = power.product(square)
    exponent += 2
  }

  sums.allow_for_rest(power)
  sums
}

// An upper end is always rounded up, so it never reaches 0.
fn is_negligible(term: Interval) -> Bool { term.high.bit_length() <= 2 }

// A series of odd powers, with the terms for 1, 5, 9, … kept apart from those for 3, 7, 11, …
type Sums { first: Interval, second: Interval }

spec fn Sums.hold(self, terms: Terms, count: Int) -> Bool {
  @first.holds(terms.every_other(0, count)) and @second.holds(terms.every_other(1, count))
}

// Each power is at most half of the one before. A factorial divides it by 6 or more.
spec fn keep_halving(terms: Terms) -> Bool {
  terms.z.product(terms.z).at_most(if terms.has_factorials { 6 } else { 1 }, 2)
}

fn Sums.new(bits: Size) -> Sums {
  zero = Interval.ratio(0, 1, bits)
  Sums { first: zero, second: zero }
}

fn Sums.add(edit self, exponent: Int, term: Interval) {
  claim every terms: Terms {
    if exponent >= 1
        and exponent % 2 == 1
        and (old self).hold(terms, exponent / 2)
        and term.holds(terms.term(exponent / 2)) {
      @hold(terms, exponent / 2 + 1)
    }
  }

  if exponent % 4 == 1 { @first = @first.plus(term) } else { @second = @second.plus(term) }
}

// Terms that at least halve each time add up to no more than twice the first of them.
fn Sums.allow_for_rest(edit self, next_term: Interval) {
  claim every terms: Terms {
    every k: Int {
      if k >= 0
          and keep_halving(terms)
          and (old self).hold(terms, k)
          and next_term.holds(terms.power(k)) {
        @hold(terms, term_count())
      }
    }
  } by {
    rest_is_held(terms, 0, k, old @first, next_term, @first)
    rest_is_held(terms, 1, k, old @second, next_term, @second)
  }

  rest = next_term.times(2).or_less()
  @first = @first.plus(rest)
  @second = @second.plus(rest)
}

fn Sums.total(self) -> Interval { @first.plus(@second) }
fn Sums.alternating(self) -> Interval { @first.minus(@second) }
