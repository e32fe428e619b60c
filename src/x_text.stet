// Writes an x as a decimal number. An Argument is written as the Fine that it equals.
import ./curve { Argument, Fine, fine, fine_places, fine_unit }
import ./digits { with_point }

// The fewest places that show x exactly.
fn fine_places_of(x: Fine) -> Size {
  var places = 0
  while x % fine_unit(places) != 0 { places += 1 }
  places
}

pub fn fine_text(x: Fine, places: Size) -> Text {
  require places <= fine_places, x % fine_unit(places) == 0

  with_point("{x / fine_unit(places)}", places)
}

// It has no trailing zeros.
pub fn shortest_fine(x: Fine) -> Text { fine_text(x, fine_places_of(x)) }

pub fn places_of(x: Argument) -> Size { fine_places_of(fine(x)) }
pub fn argument_text(x: Argument, places: Size) -> Text { fine_text(fine(x), places) }
pub fn shortest(x: Argument) -> Text { shortest_fine(fine(x)) }

expect argument_text(2 * curve.one, 3) == "2.000"
expect shortest(10 * curve.one) == "10"
expect shortest(1) == "0.000000000001"
expect shortest_fine(1) == "0.000000000000000000000001"
