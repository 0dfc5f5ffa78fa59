// The worked example in README.md, step by step.
import test_tabs { css, open_tab, wait }
import time
import ./testing/steps { lock_draft, log_help, open_draft }

with test_tabs

test "README.md's example gives its figures on any date" {
  // A browser that's first opened after a wait counts that wait twice.
  open_tab("/").close()

  // These reach the first and last days of a month and of a year, and a leap day.
  wait(each(0, 14, 30, 305, 306, 365) * 24h)
  today = time.date(Clock.now())
  (yesterday, tomorrow) = (try today.plus_days(-1), try today.plus_days(1))

  tab = open_tab("/")
  tab.click("Add my first grant")
  tab.type("Funder or grant", "Parish")
  tab.type("First day", "{yesterday}")
  tab.type("Last day", "{tomorrow}")
  tab.type("Households promised", "3")
  tab.type("Food parcels promised", "9")
  tab.click("Save grant")

  log_help(tab, "Ann", area: "Quay")
  expect tab.is_visible("Logged a food parcel for Ann, toward Parish.")
  log_help(tab, "Bo", area: "Quay")
  expect tab.texts(css("h1")) == ["1 of 2 promises is falling behind."]
  expect tab.texts(css(".pace"))
    == ["Households 2 of 3 On pace", "Food parcels 2 of 9 1 behind 7 more in 2 days."]

  log_help(tab, "Ann", day: "{yesterday}")
  expect tab.texts(css("h1")) == ["Every promise is on pace."]
  expect tab.texts(css(".pace")) == ["Households 2 of 3 On pace", "Food parcels 3 of 9 On pace"]

  open_draft(tab, "Parish")
  expect tab.texts(css(".sheet tr")) == [
    "Measure Added Total so far Target",
    "Households 2 2 3",
    "New households 2 2",
    "Returning households 0 0",
    "Visits 0 0",
    "Food parcels 3 3 9",
  ]

  lock_draft(tab)
  expect tab.texts(css(".sheet h2")) == ["Report 1 to Parish"] and tab.is_visible("Copy as text")
  tab.click("Log")
  expect tab.texts(css(".state")) == ["In report 1", "In report 1", "In report 1"]
}
