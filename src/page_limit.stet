// Refuses a table that needs more pages than are allowed, and finds others to offer in its place.
import ./curve { Places, max_places }
import ./design { Design }
import ./range { Range }

// `offer` is the most accurate table that does fit. `forwards_only` has the places that were
// asked for, if it's only the lines for reading backwards that don't fit.
pub data TooLong { pages_needed: Int, offer: Design?, forwards_only: Design? }

// Accuracy is never traded for space: a table either fits as it is, or is refused.
pub fn within_limit(range: Range, places: Places, page_limit: Int, backwards: Bool) -> Design {
  claim fails == (Design(range, places, backwards).pages > page_limit)
  claim if succeeds {
    result.pages <= page_limit and result.is_for(range, places, backwards)
  }

  // The table that's offered has the pages that it would be printed in, and those fit.
  claim if fails TooLong { offer: some(best), .. } {
    best.pages == Design(range, best.places, backwards).pages <= page_limit
  }

  // If any table fits, a refusal offers one with at least as many places.
  claim if fails TooLong { offer, .. } {
    every other in 1..=max_places {
      if Design(range, other, backwards).pages <= page_limit {
        offer is some(best) and best.places >= other
      }
    }
  }

  wanted = Design(range, places, backwards)
  if wanted.pages <= page_limit { return wanted }
  fail TooLong {
    pages_needed: wanted.pages,
    offer: most_accurate(range, page_limit, backwards),
    forwards_only: if backwards {
      if_it_fits(Design(range, places, backwards: false), page_limit)
    } else {
      none
    },
  }
}

fn if_it_fits(take design: Design, page_limit: Int) -> Design? {
  if design.pages <= page_limit { design } else { none }
}

// More places can take fewer pages, if they leave a part with fewer sections. So a table that
// doesn't fit rules out no other.
fn most_accurate(range: Range, page_limit: Int, backwards: Bool) -> Design? {
  claim if result is some(best) {
    best.is_for(range, best.places, backwards)
      and best.pages == Design(range, best.places, backwards).pages <= page_limit
  }

  claim every other in 1..=max_places {
    if Design(range, other, backwards).pages <= page_limit {
      result is some(best) and best.places >= other
    }
  }

  for places in reverse 1..=max_places {
    design = Design(range, places, backwards)
    if design.pages <= page_limit { return design }
  }

  none
}
