// Why a series can stop early: the terms that are left add up to at most twice the first of them.
part of series

type DegreeBound { hundred_thousandths: Int }
  claim exact.degree().at_most(@hundred_thousandths, 100_000)

fn DegreeBound.new() -> DegreeBound {
  bound = Series.new(32).degree.times(100_000).ceiling()
  proof bound_of_multiple(exact.degree(), 100_000, bound.value())
  DegreeBound { hundred_thousandths: bound.to_integer().to_int() else panic("a degree is small") }
}

// The build works this out, since a proof can't run a series.
const degree_bound = DegreeBound()

proof fn bound_of_multiple(a: Ratio, factor: Int, bound: Int) {
  require factor > 0, a.times(factor).at_most(bound, 1)
  claim a.at_most(bound, factor)
}

proof fn sine_terms_halve(top: Int, bottom: Int) {
  require bottom > 0, 0 <= top <= 99 * bottom
  claim keep_halving(exact.sine_terms(top, bottom))

  prove degree_bound.hundred_thousandths == 1746
  prove exact.degree().at_most(1746, 100_000)
  prove fraction(top, 1).at_most(top, 1)

  bounds_of_product(exact.degree(), fraction(top, 1), 1746, 100_000, top, 1)
  bound_of_part(exact.degree().times(top), 1746 * top, 100_000, bottom, bottom)

  angle = exact.sine_terms(top, bottom).z
  looser_bound(angle, 1746 * top, 100_000 * bottom, 173, 100)
  bounds_of_product(angle, angle, 173, 100, 173, 100)
}

proof fn odd_powers_halve(z: Ratio) {
  require z.at_most(1, 3)
  claim keep_halving(exact.odd_powers(z))
}

proof fn bound_of_part(a: Ratio, bound: Int, scale: Int, divisor: Int, least_divisor: Int) {
  require bound >= 0, scale > 0, 1 <= least_divisor <= divisor, a.at_most(bound, scale)
  claim a.over(divisor).at_most(bound, scale * least_divisor)
}

proof fn next_power_is_halved(terms: Terms, k: Int, bound: Int, scale: Int) {
  require keep_halving(terms), k >= 0, bound >= 0, scale > 0, terms.power(k).at_most(bound, scale)
  claim terms.power(k + 1).at_most(bound, 2 * scale)

  square = terms.z.product(terms.z)
  if terms.has_factorials {
    bounds_of_product(terms.power(k), square, bound, scale, 6, 2)
    divisor = 2 * (k + 1) * (2 * (k + 1) + 1)
    bound_of_part(terms.power(k).product(square), bound * 6, scale * 2, divisor, 6)
  } else {
    bounds_of_product(terms.power(k), square, bound, scale, 1, 2)
  }
}

// If the first k terms come to at most sum / scale, and the next is at most next / scale, then more
// terms can't add more than twice that. Each step doubles the scale, which halves `next`.
proof fn rest_is_small(
  terms: Terms,
  from: Int,
  k: Int,
  count: Int,
  sum: Int,
  next: Int,
  scale: Int,
) {
  require keep_halving(terms), 0 <= k <= count, next >= 0, scale > 0
  require terms.every_other(from, k).at_most(sum, scale), terms.power(k).at_most(next, scale)
  decreases count - k
  claim terms.every_other(from, count).at_most(sum + 2 * next, scale)

  so_far = terms.every_other(from, k)
  if k < count {
    bound_of_part(terms.power(k), next, scale, 2 * k + 1, 1)
    bounds_of_sum(so_far, terms.term(k), sum, next, scale)
    next_power_is_halved(terms, k, next, scale)
    rest_is_small(terms, from, k + 1, count, 2 * (sum + next), next, 2 * scale)
  }
}

proof fn sums_only_grow(terms: Terms, from: Int, k: Int, count: Int, sum: Int, scale: Int) {
  require 0 <= k <= count, scale > 0, terms.every_other(from, k).at_least(sum, scale)
  decreases count - k
  claim terms.every_other(from, count).at_least(sum, scale)

  if k < count { sums_only_grow(terms, from, k + 1, count, sum, scale) }
}

proof fn rest_is_held(
  terms: Terms,
  from: Int,
  k: Int,
  sum: Interval,
  next: Interval,
  whole: Interval,
) {
  require keep_halving(terms), 0 <= k <= term_count()
  require sum.holds(terms.every_other(from, k)), next.holds(terms.power(k))
  require is_widened(sum, next, whole)
  claim whole.holds(terms.every_other(from, term_count()))

  sums_only_grow(terms, from, k, term_count(), sum.low.value(), sum.scale())
  rest_is_small(terms, from, k, term_count(), sum.high.value(), next.high.value(), sum.scale())
}

spec fn is_widened(sum: Interval, next: Interval, whole: Interval) -> Bool {
  next.bits == sum.bits
    and whole.bits == sum.bits
    and whole.low.value() == sum.low.value()
    and whole.high.value() == sum.high.value() + 2 * next.high.value()
}
