// Why an interval whose ends are rounded outward still holds the exact result.
part of interval

proof fn sum_is_held(x: Interval, y: Interval, z: Interval, a: Ratio, b: Ratio) {
  require x.bits == y.bits, z.bits == x.bits, x.holds(a), y.holds(b)
  require z.low.value() == x.low.value() + y.low.value()
  require z.high.value() == x.high.value() + y.high.value()
  claim z.holds(a.plus(b))

  bounds_of_sum(a, b, x.low.value(), y.low.value(), x.scale())
  bounds_of_sum(a, b, x.high.value(), y.high.value(), x.scale())
}

proof fn difference_is_held(x: Interval, y: Interval, z: Interval, a: Ratio, b: Ratio) {
  require x.bits == y.bits, z.bits == x.bits, x.holds(a), y.holds(b)
  require z.low.value() == max(x.low.value() - y.high.value(), 0)
  require z.high.value() == x.high.value() - y.low.value()
  claim z.holds(a.minus(b))

  bounds_of_difference(a, b, x.low.value(), y.high.value(), x.scale())
  bounds_of_difference(a, b, x.high.value(), y.low.value(), x.scale())
}

proof fn product_is_held(x: Interval, y: Interval, z: Interval, a: Ratio, b: Ratio) {
  require x.bits == y.bits, z.bits == x.bits, x.holds(a), y.holds(b)
  require z.low.value() * x.scale() <= x.low.value() * y.low.value()
  require z.high.value() * x.scale() >= x.high.value() * y.high.value()
  claim z.holds(a.product(b))

  end_of_product(a, b, x.low.value(), y.low.value(), x.scale(), z.low.value(), x.scale())
  end_of_product(a, b, x.high.value(), y.high.value(), x.scale(), z.high.value(), x.scale())
}

proof fn quotient_is_held(x: Interval, y: Interval, z: Interval, a: Ratio, b: Ratio) {
  require x.bits == y.bits, z.bits == x.bits, x.holds(a), y.holds(b)
  require y.high.value() > 0, z.low.value() * y.high.value() <= x.low.value() * x.scale()
  require y.low.value() > 0, z.high.value() * y.low.value() >= x.high.value() * x.scale()
  claim z.holds(a.quotient(b))

  (scale, inverse) = (x.scale(), fraction(b.bottom, b.top))
  prove b.top > 0
  end_of_product(a, inverse, x.low.value(), scale, y.high.value(), z.low.value(), scale)
  end_of_product(a, inverse, x.high.value(), scale, y.low.value(), z.high.value(), scale)
}

proof fn multiple_is_held(x: Interval, z: Interval, a: Ratio, top: Int, bottom: Int) {
  require z.bits == x.bits, x.holds(a), top >= 0, bottom > 0
  require z.low.value() * bottom <= x.low.value() * top
  require z.high.value() * bottom >= x.high.value() * top
  claim z.holds(a.product(fraction(top, bottom)))

  b = fraction(top, bottom)
  end_of_product(a, b, x.low.value(), top, bottom, z.low.value(), x.scale())
  end_of_product(a, b, x.high.value(), top, bottom, z.high.value(), x.scale())
}

// The bound on `a` is p / scale, on `b` it's q / t, and on their product it's end / scale.
proof fn end_of_product(a: Ratio, b: Ratio, p: Int, q: Int, t: Int, end: Int, scale: Int) {
  require p >= 0, q >= 0, t > 0, scale > 0
  claim if a.at_least(p, scale) and b.at_least(q, t) and end * t <= p * q {
    a.product(b).at_least(end, scale)
  }

  claim if a.at_most(p, scale) and b.at_most(q, t) and end * t >= p * q {
    a.product(b).at_most(end, scale)
  }

  looser_bound(a.product(b), p * q, scale * t, end, scale)
}

proof fn is_held_with_fewer_bits(x: Interval, z: Interval, a: Ratio) {
  spec dropped = power(2, x.bits - z.bits)

  require z.bits <= x.bits, x.holds(a)
  require z.low.value() * dropped <= x.low.value(), z.high.value() * dropped >= x.high.value()

  claim z.holds(a)

  big.exponents_add(2, z.bits, x.bits - z.bits)
  keeps_order(z.low.value() * dropped, x.low.value(), z.scale())
  keeps_order(z.high.value() * dropped, x.high.value(), z.scale())
  looser_bound(a, x.high.value(), x.scale(), z.high.value(), z.scale())
}

proof fn rounds_as_both_ends_do(x: Interval, a: Ratio, whole: Int) {
  spec half = power(2, x.bits - 1)

  require x.bits > 0, x.holds(a)
  require whole == (x.low.value() + half) / x.scale(), whole == (x.high.value() + half) / x.scale()

  claim a.rounds_to(whole)

  looser_bound(a, x.low.value(), x.scale(), 2 * whole - 1, 2)
  looser_bound(a, x.high.value(), x.scale(), 2 * whole + 1, 2)
}
