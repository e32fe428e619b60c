import ./curve { Argument, Curve }
import ./range { Range }

// How many tenths or degrees an x is from the start of the whole table.
pub type Mark = Int where 0 <= it <= 90

// The marks may come in either order. If they're the same, there's no range.
pub fn between(curve: Curve, a: Mark, b: Mark) -> Range? {
  if a == b { return none }
  (from, to) = (min(a, b) * curve.widest_step, max(a, b) * curve.widest_step)
  Range { curve, from: curve.first + from, to: curve.first + to }
}

// The value at x, straight from the series, in units of the last place. The tests check the
// program's entries against this, so it doesn't call Curve.entry, which makes some of them.
pub fn true_entry(curve: Curve, x: Argument, places: Size) -> Int {
  curve.rounded(x, places).to_integer().to_int() else panic("it fits")
}
