// What the claims mean by a true value: a power series, added up in exact fractions to 2^63 terms.
// The terms that are left out come to less than 2^-(2^62), which no precision could ever show.
import ./ratio { Ratio, fraction }

pub spec fn term_count() -> Int {
  opaque

  claim result > Int.max_value()

  1 << 63
}

// The terms for each odd n in turn. They're z^n / n! if `has_factorials`, and otherwise z^n / n.
pub spec data Terms { z: Ratio, has_factorials: Bool }

// z^n for n = 2k + 1, over n! if the terms have that.
pub spec fn Terms.power(self, k: Int) -> Ratio {
  if k <= 0 { return @z }
  raised = @power(k - 1).product(@z.product(@z))
  if @has_factorials { raised.over(2 * k * (2 * k + 1)) } else { raised }
}

pub spec fn Terms.term(self, k: Int) -> Ratio {
  if @has_factorials { @power(k) } else { @power(k).over(2 * k + 1) }
}

// Adds up every other one of the first `count` terms, from term 0 or from term 1.
pub spec fn Terms.every_other(self, from: Int, count: Int) -> Ratio {
  decreases count

  if count <= 0 { return fraction(0, 1) }
  earlier = @every_other(from, count - 1)
  if (count - 1) % 2 == from { earlier.plus(@term(count - 1)) } else { earlier }
}

pub spec fn Terms.total(self) -> Ratio {
  @every_other(0, term_count()).plus(@every_other(1, term_count()))
}

pub spec fn Terms.alternating(self) -> Ratio {
  @every_other(0, term_count()).minus(@every_other(1, term_count()))
}

pub spec fn odd_powers(z: Ratio) -> Terms { Terms { z, has_factorials: false } }
pub spec fn artanh(z: Ratio) -> Ratio { odd_powers(z).total() }
pub spec fn arctan(z: Ratio) -> Ratio { odd_powers(z).alternating() }

pub spec fn ln_2() -> Ratio { artanh(fraction(1, 3)).times(2) }
pub spec fn ln_10() -> Ratio { ln_2().times(3).plus(artanh(fraction(1, 9)).times(2)) }

// One degree in radians.
pub spec fn degree() -> Ratio {
  arctan(fraction(1, 5)).times(4).minus(arctan(fraction(1, 239))).over(45)
}

// The common logarithm of 2^halvings * top / bottom, where top / bottom is at least 1.
pub spec fn log(top: Int, bottom: Int, halvings: Int) -> Ratio {
  decreases top - bottom

  if 0 < 2 * bottom <= top { return log(top, 2 * bottom, halvings + 1) }
  rest = artanh(fraction(top - bottom, top + bottom)).times(2)
  ln_2().times(halvings).plus(rest).quotient(ln_10())
}

// The sine of top / bottom degrees.
pub spec fn sine(top: Int, bottom: Int) -> Ratio { sine_terms(top, bottom).alternating() }

pub spec fn sine_terms(top: Int, bottom: Int) -> Terms {
  Terms { z: degree().times(top).over(bottom), has_factorials: true }
}
