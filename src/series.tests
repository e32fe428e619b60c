const series = Series.new(256)

fn fifty_places(value: Interval) -> Text {
  digits = value.in_units(50).nearest() else panic("256 bits settle 50 places")
  digits.decimal()
}

fn Interval.overlaps(self, other: Interval) -> Bool {
  @low.compare(other.high) <= 0 and other.low.compare(@high) <= 0
}

// The expected digits come from bc.
test "the series agree with another calculator to fifty places" {
  expect fifty_places(series.ln_10) == "230258509299404568401799145468436420760110148862877"
  expect fifty_places(series.degree) == "1745329251994329576923690768488612713442871888542"
  expect fifty_places(series.log(2, 1)) == "30102999566398119521373889472449302676818988146211"
  expect fifty_places(series.log(7999, 1000))
    == "90303569678849726898040039917837302889491782541131"
  expect fifty_places(series.sine(1, 1)) == "1745240643728351281941897851631619247225272030714"
  expect fifty_places(series.sine(899, 10)) == "99999847691328769880290124792571276566128769071419"
}

test "the series' intervals hold the values that are exact" {
  expect series.log(1, 1).overlaps(Interval.ratio(0, 1, 256))
  expect series.log(10, 1).overlaps(Interval.ratio(1, 1, 256))
  expect series.sine(0, 1).overlaps(Interval.ratio(0, 1, 256))
  expect series.sine(30, 1).overlaps(Interval.ratio(1, 2, 256))
  expect series.sine(90, 1).overlaps(Interval.ratio(1, 1, 256))
}

type Thousandths = Int where 1000 <= it <= 99_000
type FewBits = Int where 16 <= it <= 64

test "a rough interval holds a precise one" (n: Thousandths, bits: FewBits) {
  rough = Series.new(bits)
  for (loose, tight) in [
    (rough.log(n, 1000), series.log(n, 1000)),
    (rough.sine(n, 1000), series.sine(n, 1000)),
  ] {
    expect loose.low.shl(256 - bits).compare(tight.high) <= 0
    expect loose.high.shl(256 - bits).compare(tight.low) >= 0
  }
}

test "the logarithm of a product is a sum" (a: Thousandths, b: Thousandths) {
  expect series.log(a * b, 1_000_000).overlaps(series.log(a, 1000).plus(series.log(b, 1000)))
}

type RightAngle = Int where 0 <= it <= 90_000

test "the squares of a sine and a cosine add up to 1" (n: RightAngle) {
  (sine, cosine) = (series.sine(n, 1000), series.sine(90_000 - n, 1000))
  expect sine.product(sine).plus(cosine.product(cosine)).overlaps(Interval.ratio(1, 1, 256))
}
