// Why the bend that a section is given makes its stated error true.
part of spacing

proof fn bound_allows_for_bend(section: Section, curve: Curve, places: Places) {
  spec curvature = curve.largest_derivative(2, one, section.from, section.to)
  spec largest = largest_bend(curvature, places, section.step)

  require curve.first <= section.from, section.to % section.step == 0
  require largest.at_most(section.bend, 1)

  claim if chord_theorem(curve) { section.allows_for_bend(curve, places) }

  if not chord_theorem(curve) { return }
  Section { from, to, step, bend } = section
  column = Column { curve, places, step }
  prove every x in from..to {
    if x % step == 0 { column.bends_within(x, fraction(bend, 1)) }
  } by {
    prove calculus.bend_is_bounded(curve, Spot { x, step, places, from, to })
    bends_within_more(column, x, largest, bend)
  }
}

proof fn bends_within_more(column: Column, x: Int, limit: Ratio, more: Int) {
  require more >= 0, column.bends_within(x, limit), limit.at_most(more, 1)
  claim column.bends_within(x, fraction(more, 1))

  prove every past in 0..=column.step {
    column.gap_to_chord(x, past).is_within(fraction(more, 1))
  } by {
    calculus.is_within_more(column.gap_to_chord(x, past), limit, more)
  }
}

proof fn joining_allows_for_bend(left: Section, right: Section, curve: Curve, places: Places) {
  spec bend = max(left.bend, right.bend)
  spec column = Column { curve, places, step: left.step }

  require left.to == right.from, left.step == right.step

  claim every x in left.from..right.to {
    if left.allows_for_bend(curve, places)
        and right.allows_for_bend(curve, places)
        and x % left.step == 0 {
      column.bends_within(x, fraction(bend, 1))
    }
  } by {
    bends_within_more(
      column,
      x,
      fraction(if x < left.to { left.bend } else { right.bend }, 1),
      bend,
    )
  }
}

proof fn bend_gives_stated_error(section: Section, curve: Curve, places: Places) {
  require section.allows_for_bend(curve, places)
  claim section.keeps_stated_error(curve, places)

  column = Column { curve, places, step: section.step }
  prove every reader: Reading {
    if section.is_as_instructed(column, reader) {
      is_answer_within(column, reader, stated_error(section.bend))
    }
  } by {
    answer_is_within_stated_error(section, column, reader)
  }
}

proof fn answer_is_within_stated_error(section: Section, column: Column, reader: Reading) {
  require column.step == section.step, section.is_as_instructed(column, reader)
  require column.gap_to_chord(reader.x, reader.past).is_within(fraction(section.bend, 1))
  claim is_answer_within(column, reader, stated_error(section.bend))

  Reading { x, entry, difference, past, added } = reader
  (here, next, between) = (column.value(x), column.value(x + column.step), column.value(x + past))
  truth = column.truth(x, past)
  same_error_at_scale(here, next.bottom * between.bottom, truth.at_row, truth.scale, entry, 1, 2)
  same_error_at_scale(
    next,
    here.bottom * between.bottom,
    truth.at_next_row,
    truth.scale,
    entry + difference,
    1,
    2,
  )
  reading.reading_is_within_stated_error(
    truth, entry, difference, past, column.step, added, section.bend,
  )
  same_error_at_scale(
    between,
    here.bottom * next.bottom,
    truth.between,
    truth.scale,
    entry + added,
    stated_error(section.bend),
    100,
  )
}

// top / scale is `a` with its top and bottom multiplied by `factor`. So if either is within
// error / divisor of a whole number, the other is too.
proof fn same_error_at_scale(
  a: Ratio,
  factor: Int,
  top: Int,
  scale: Int,
  whole: Int,
  error: Int,
  divisor: Int,
) {
  require factor > 0, divisor > 0, top == a.top * factor, scale == a.bottom * factor
  claim (divisor * (whole * scale - top).abs() <= error * scale)
    == (a.at_least(divisor * whole - error, divisor)
      and a.at_most(divisor * whole + error, divisor))
}
