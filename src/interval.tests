type Small = Int where 1 <= it <= 1000
data Fraction { top: Small, bottom: Small }

// So few bits make nearly every operation round.
fn Fraction.interval(self) -> Interval { Interval.ratio(@top, @bottom, 12) }

fn Interval.contains(self, top: Int, bottom: Int) -> Bool {
  scaled = natural(top).shl(@bits)
  @low.mul(natural(bottom)).compare(scaled) <= 0 and @high.mul(natural(bottom)).compare(scaled) >= 0
}

test "each operation holds the exact result" (a: Fraction, b: Fraction) {
  (x, y) = (a.interval(), b.interval())
  (left, right, common) = (a.top * b.bottom, b.top * a.bottom, a.bottom * b.bottom)
  expect x.contains(a.top, a.bottom)
  expect x.plus(y).contains(left + right, common)
  if left >= right { expect x.minus(y).contains(left - right, common) }
  expect x.product(y).contains(a.top * b.top, common)
  expect x.quotient(y).contains(left, right)
  expect x.times(b.top).contains(a.top * b.top, a.bottom)
  expect x.over(b.top).contains(a.top, a.bottom * b.top)
  expect x.in_units(3).contains(a.top * 1000, a.bottom)
  expect x.with_fewer_bits(3).contains(a.top, a.bottom)
  expect x.or_less().contains(0, 1) and x.or_less().contains(a.top, a.bottom)
  expect x.ceiling() == natural(a.top.ceil_div(a.bottom))
}

test "an interval is rounded only if both ends agree" {
  expect Interval.ratio(7, 3, 12).nearest() == natural(2)
  expect Interval.ratio(8, 3, 12).nearest() == natural(3)
  expect Interval.ratio(1, 3, 12).plus(Interval.ratio(1, 6, 12)).nearest() is none
}

test "an interval is compared only if both ends agree" {
  expect Interval.ratio(7, 3, 12).is_at_least(2) == true
  expect Interval.ratio(6, 3, 12).is_at_least(2) == true
  expect Interval.ratio(5, 3, 12).is_at_least(2) == false
  expect Interval.ratio(1, 3, 12).times(3).is_at_least(1) is none
}
