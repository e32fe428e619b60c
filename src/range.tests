test "an end's leading and trailing zeros don't matter" {
  zeros = "0".repeat(40)
  text = each("2", "2.0", "2.00", "02", "2.{zeros}", "{zeros}2")
  expect parse_end(each(Curve.all), text) == 2 * one
}

test "every hundredth is an end only if it's a tenth or a degree of the table" {
  for n in 0..=10_000 {
    (text, x) = ("{n / 100}.{(n % 100).zero_pad(2)}", n * one / 100)
    expect parse_end(:log, text) == if n % 10 == 0 and 100 <= n <= 1000 { x } else { none }
    expect parse_end(:sin, text) == if n % 100 == 0 and n <= 9000 { x } else { none }
  }
}

test "an end that isn't a plain decimal number is refused" {
  text =
    each("", ".", "2.", ".0", "2..0", "2.0.0", "+2", "-0", "2.-0", " 2", "2 ", "2e0", "2,0", "x")
  expect parse_end(each(Curve.all), text) is none
}

test "an end with many digits isn't cut short or wrapped" {
  text = each("2.{"0".repeat(40)}1", "9223372036854775807", "18446744073709551618")
  expect parse_end(each(Curve.all), text) is none
}
