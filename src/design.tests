import ./curve { max_places }

test "every table fits a limit of its own length, and no less" {
  (curve, places) = (each(Curve.all), each(1..=max_places))
  backwards = each(false, true)
  pages = Design(curve, places, backwards).pages
  expect within_limit(curve, places, pages, backwards).pages == pages
  expect within_limit(curve, places, pages - 1, backwards) fails TooLong { .. }
}

test "a refusal names the most places that do fit" {
  _ = within_limit(:log, 9, 10) catch refusal {
    expect refusal.pages_needed == Design(:log, 9).pages
    expect refusal.fallback?.places == 6
    expect Design(:log, 6).pages <= 10 < Design(:log, 7).pages
    return
  }

  expect false
}

test "at every table's length, a refusal offers the most places that fit" {
  (curve, backwards) = (each(Curve.all), each(false, true))
  lengths = List.filled_by(max_places - 1, k => Design(curve, k + 1, backwards).pages)
  for limit in lengths {
    var offered: Int? = none
    _ = within_limit(curve, max_places, limit, backwards) catch refusal {
      offered = refusal.fallback?.places
    }

    expect offered == lengths.find_last_where(pages => pages <= limit).map(k => k + 1)
  }
}

// Otherwise a refusal, which only offers fewer places, could miss a table that fits.
test "more places never take fewer pages" {
  (curve, backwards) = (each(Curve.all), each(false, true))
  expect List.filled_by(max_places, k => Design(curve, k + 1, backwards).pages).is_sorted()
}

test "three places fit on one page, with their instructions" {
  expect Design(each(Curve.all), 3).pages == 1
}

test "reading backwards changes no section, step or row" {
  (curve, places) = (each(Curve.all), each(1..=max_places))
  expect Design(curve, places, backwards: true).parts.map(part => part.format)
    == Design(curve, places).parts.map(part => part.format)
}
