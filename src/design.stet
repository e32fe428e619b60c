// A whole table's plan: its sections, their columns and their pages.
import ./curve { Curve, Places }
import ./layout { Placement, Position, page_head_lines }
import ./lessons
import ./rows { RowFormat }
import ./spacing { Section, sections }

pub data Part { section: Section, format: RowFormat, placement: Placement }

pub type Design {
  pub readonly curve: Curve,
  pub readonly places: Places,
  pub readonly parts: List<Part>,
  pub readonly pages: Int,
}

pub fn Design.new(curve: Curve, places: Places) -> Design {
  opening_lines = page_head_lines + lessons.instructions(curve, places).size
  var position = Position { page: 1, lines_used: opening_lines }, parts = List<Part>()
  for section in sections(curve, places) {
    format = RowFormat(curve, places, section)
    placement = position.place(format.row_count(), format.columns)
    parts.push(Part { section, format, placement })
  }

  Design { curve, places, parts, pages: position.page }
}

// `fallback` is the most accurate smaller table that does fit.
pub data TooLong { pages_needed: Int, fallback: Design? }

// Accuracy is never traded for space: a table either fits as it is, or is refused.
pub fn within_limit(curve: Curve, places: Places, page_limit: Int) -> Design {
  claim fails == (Design(curve, places).pages > page_limit)
  claim if succeeds {
    result.pages <= page_limit and result.curve == curve and result.places == places
  }

  wanted = Design(curve, places)
  if wanted.pages <= page_limit { return wanted }
  fail TooLong { pages_needed: wanted.pages, fallback: best_below(curve, places, page_limit) }
}

fn best_below(curve: Curve, places: Places, page_limit: Int) -> Design? {
  for fewer in reverse 1..places {
    smaller = Design(curve, fewer)
    if smaller.pages <= page_limit { return smaller }
  }

  none
}
