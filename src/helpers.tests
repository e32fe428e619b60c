import ./curve { Curve }
import ./range { Range }

// How many tenths or degrees an x is from the start of the whole table.
pub type Mark = Int where 0 <= it <= 90

// The marks may come in either order. If they're the same, there's no range.
pub fn between(curve: Curve, a: Mark, b: Mark) -> Range? {
  if a == b { return none }
  (from, to) = (min(a, b) * curve.widest_step, max(a, b) * curve.widest_step)
  Range { curve, from: curve.first + from, to: curve.first + to }
}
