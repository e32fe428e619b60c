// The stretch of a curve that a table lists: all of it, or just a part.
import ./curve { Argument, Curve, Places, one }

// Its ends are tenths or whole degrees, which are rows of every whole table.
pub data Range { curve: Curve, from: Argument, to: Argument }
  where curve.first <= from < to <= curve.last
    and from % curve.widest_step == 0
    and to % curve.widest_step == 0

pub fn whole(curve: Curve) -> Range { Range { curve, from: curve.first, to: curve.last } }

// The entry of the closing row, in units of the last place.
pub fn Range.last_entry(self, places: Places) -> Int {
  claim @curve.rounds_to(@to, places, result)

  @curve.entry(@to, places)
}

// Reads a plain decimal number. Returns none unless a table of this curve can start or end there.
pub fn parse_end(curve: Curve, text: Str) -> Argument? {
  claim if result is some(x) {
    curve.first <= x <= curve.last and x % curve.widest_step == 0
  }

  (before_point, after_point) = text.cut('.')
  units = try before_point.parse_digits(10)
  fraction = after_point else "0"
  tenths = try (try fraction.bytes.first()).to_digit(10)
  if units > curve.last / one or fraction.bytes[1..].any(digit => digit != '0') { return none }

  x = units * one + tenths * (one / 10)
  if curve.first <= x <= curve.last and x % curve.widest_step == 0 { x } else { none }
}
