import ./fixtures { date, give_under, year_grant }
import ./terms { Targets }

// With a target of 730 in 2026, two are due for each day that has gone.
fn pace_on(today: Str, count: Int) -> Pace {
  span = Span.of(Grant { terms: year_grant("Fund") }, date(today))
  Pace { measure: :parcels, target: 730, count, span }
}

test "nothing is due until the first day is over, and everything is once the last is" {
  expect pace_on("2020-01-01", 0).due() == 0
  expect pace_on("2026-01-01", 0).due() == 0
  expect pace_on("2026-01-02", 0).due() == 2
  expect pace_on("2026-12-31", 0).due() == 728
  expect pace_on("2027-01-01", 0).due() == 730
  expect pace_on("9999-12-31", 0).due() == 730
}

test "a promise slips, and then falls behind" {
  // 50 days have gone, so 100 are due.
  expect pace_on("2026-02-20", 100).status() == :on_pace
  expect pace_on("2026-02-20", 99).status() == :slipping
  expect pace_on("2026-02-20", 90).status() == :slipping
  expect pace_on("2026-02-20", 89).status() == :behind
  expect pace_on("2026-02-20", 730).status() == :met
  expect pace_on("2027-01-01", 729).status() == :missed
}

test "the weekly rate is rounded up" {
  // There are 630 to go, in 315 days.
  expect pace_on("2026-02-20", 100).tenths_needed_weekly() == 140
  expect pace_on("2026-02-20", 99).tenths_needed_weekly() == 141
  expect pace_on("2027-01-01", 99).tenths_needed_weekly() is none
}

test "a grant has a pace for each target that was set" {
  var book = Book()
  grant = book.add_grant(year_grant("Fund", Targets { households: 10, parcels: 50 }))
  give_under(edit book, grant, "2026-01-05", "Blue door")
  give_under(edit book, grant, "2026-01-12", "Blue door")
  expect promises(book, grant, date("2026-02-01")).map(it => (it.measure, it.count, it.target))
    == [(:households, 1, 10), (:parcels, 2, 50)]
}
