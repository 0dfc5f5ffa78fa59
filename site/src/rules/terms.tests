import ./fixtures { date, help_on, year_grant }
import ./help { NicknameId }

const anyone = NicknameId(1)

test "a grant covers its first and last days, and none outside them" {
  terms = year_grant("Fund")
  expect terms.obstacle(help_on("2025-12-31", anyone)) == :too_early
  expect terms.covers(help_on("2026-01-01", anyone))
  expect terms.covers(help_on("2026-12-31", anyone))
  expect terms.obstacle(help_on("2027-01-01", anyone)) == :too_late
}

test "a grant covers only its own areas and kinds of help" {
  terms = Terms { ..year_grant("Fund"), areas: ["Quay", "Mill"], kinds: [:parcel] }
  expect terms.covers(help_on("2026-05-01", anyone, area: "Mill"))
  expect terms.obstacle(help_on("2026-05-01", anyone, area: "Moor")) == :wrong_area
  expect terms.obstacle(help_on("2026-05-01", anyone, kind: :visit)) == :wrong_kind
}

test "reporting periods are counted from the start, and the last one is cut short" {
  terms = Terms { name: "Fund", start: date("2026-02-15"), end: date("2026-09-30") }
  expect terms.period_end_after(none) == date("2026-05-14")
  expect terms.period_end_after(date("2026-04-01")) == date("2026-05-14")
  expect terms.period_end_after(date("2026-05-14")) == date("2026-08-14")
  expect terms.period_end_after(date("2026-08-14")) == date("2026-09-30")
  expect Terms { ..terms, schedule: :at_end }.period_end_after(none) == date("2026-09-30")
}

test "a grant that ends on the last day of the calendar has a last period" {
  terms = Terms { name: "Fund", start: date("9999-11-01"), end: date("9999-12-31") }
  expect terms.period_end_after(none) == date("9999-12-31")
}

test "a day that's left over at the end doesn't get a report of its own" {
  terms = Terms { name: "Fund", start: date("2026-04-01"), end: date("2026-10-01") }
  expect terms.period_end_after(date("2026-06-30")) == date("2026-10-01")
}

test "two weeks that are left over do get a report of their own" {
  terms = Terms { name: "Fund", start: date("2026-04-01"), end: date("2026-07-14") }
  expect terms.period_end_after(none) == date("2026-06-30")
  expect Terms { ..terms, end: date("2026-07-13") }.period_end_after(none) == date("2026-07-13")
}
