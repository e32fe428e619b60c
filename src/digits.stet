// Writes numbers into the fixed-width fields of a page. Most of a long run is spent here.
import ./paper { is_plain }

const digit_pairs: [[u8; 2]; 100] = make_digit_pairs()

fn make_digit_pairs() -> [[u8; 2]; 100] {
  var pairs = [[u8(0); 2]; 100]
  for n in 0..100 { pairs[n] = ['0' + u8(n / 10), '0' + u8(n % 10)] }
  pairs
}

// Fills the field with the number's last digits, and returns the digits that are left over.
pub inline fn put_last_digits(edit field: [u8], number: u64) -> u64 {
  claim if is_plain(old field) { is_plain(field) }

  var rest = number, at = field.size
  while at >= 2 {
    invariant if is_plain(old field) { is_plain(field) }

    at -= 2
    field[at..at + 2].copy_from(digit_pairs[Int(rest % 100)])
    rest /= 100
  }

  if at == 0 { return rest }
  field[0] = '0' + u8(rest % 10)
  rest / 10
}

// Writes number / 10^places at the right of a blank field. It panics if the field is too narrow.
pub inline fn put_decimal(edit field: [u8], number: u64, places: Size) {
  claim if is_plain(old field) { is_plain(field) }

  var rest = number, at = field.size
  if places > 0 {
    rest = put_last_digits(edit field[at - places..], number)
    at -= places + 1
    field[at] = '.'
  }

  loop {
    at -= 1
    field[at] = '0' + u8(rest % 10)
    rest /= 10
    if rest == 0 { return }
  }
}

// Puts a decimal point before the last `places` digits. This is the plain way, for prose.
pub fn with_point(digits: Str, places: Size) -> Text {
  if places == 0 { return digits }
  padded = digits.pad_start(places + 1, '0')
  "{padded[..padded.size - places]}.{padded[padded.size - places..]}"
}

expect with_point("5", 3) == "0.005"
expect with_point("1000", 2) == "10.00"
expect with_point("7", 0) == "7"

type SomePlaces = Int where 0 <= it <= 20

test "a field matches the plain text" (number: u64, places: SomePlaces) {
  var field = List.filled(24, u8(' '))
  put_decimal(edit field, number, places)
  expect field == with_point("{number}", places).pad_start(24).bytes
}
