import ./curve { Curve }
import ./range { whole }

test "every table fits a limit of its own length, and no less" {
  (curve, places) = (each(Curve.all), each(1..=max_places))
  backwards = each(false, true)
  pages = Design(whole(curve), places, backwards).pages
  expect within_limit(whole(curve), places, pages, backwards).pages == pages
  expect within_limit(whole(curve), places, pages - 1, backwards) fails TooLong { .. }
}

test "a refusal names the most places that do fit" {
  _ = within_limit(whole(:log), 9, 10, backwards: false) catch refusal {
    expect refusal.pages_needed == Design(whole(:log), 9, backwards: false).pages
    expect refusal.offer?.places == 6
    expect Design(whole(:log), 6, backwards: false).pages
      <= 10
      < Design(whole(:log), 7, backwards: false).pages
    return
  }

  expect false
}

test "at every table's length, a refusal offers the most places that fit" {
  (curve, backwards) = (each(Curve.all), each(false, true))
  lengths = List.filled_by(max_places - 1, k => Design(whole(curve), k + 1, backwards).pages)
  for limit in lengths {
    var offered: Int? = none
    _ = within_limit(whole(curve), max_places, limit, backwards) catch refusal {
      offered = refusal.offer?.places
    }

    expect offered == lengths.find_last_where(pages => pages <= limit).map(k => k + 1)
  }
}
