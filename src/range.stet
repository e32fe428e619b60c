// The stretch of a curve that a table lists: all of it, or just a part.
import ./curve { Argument, Curve, Places }

// Its ends are tenths or whole degrees, which are rows of every whole table.
pub data Range { curve: Curve, from: Argument, to: Argument }
  where curve.first <= from < to <= curve.last
    and from % curve.widest_step == 0
    and to % curve.widest_step == 0

pub fn whole(curve: Curve) -> Range { Range { curve, from: curve.first, to: curve.last } }

// The entry of the closing row, in units of the last place.
pub fn Range.last_entry(self, places: Places) -> Int {
  claim @curve.rounds_to(@to, places, result)

  @curve.rounded(@to, places).to_integer().to_int() else panic("18 places fit in an Int")
}
