import test_tabs { css, open_tab, wait }
import ../testing/logs { open_small }

with test_tabs

test "the log lists every entry, the latest first, with where it counts" {
  expect open_small("/log").texts(css("tbody tr")) == [
    "Feb 25, 2027 Blue door Visit Quay County Fund Unreported",
    "Feb 20, 2027 Twins Visit Mill County Fund Unreported",
    "Feb 10, 2027 Twins Visit Mill County Fund Unreported",
    "Feb 2, 2027 Blue door Food parcel Quay Harbor Trust Unreported",
    "Jan 20, 2027 Mrs B Food parcel Quay Harbor Trust Unreported",
    "Jan 5, 2027 Blue door Food parcel Quay Harbor Trust Unreported",
    "Nov 10, 2026 Blue door Food parcel Quay No grant Not eligible",
  ]
}

test "an empty log says so" {
  expect open_tab("/log").is_visible("Nothing has been logged yet.")
}

test "the download has the rows that the search found" {
  tab = open_small("/log")
  tab.type(css("input[type=search]"), "twins")
  wait(1s)
  tab.click("Download these rows")
  expect tab.downloads()[0].text().lines() == [
    "Day,Household,Help,Area,Counts toward,State,Note",
    "2027-02-20,Twins,Visit,Mill,County Fund,Unreported,",
    "2027-02-10,Twins,Visit,Mill,County Fund,Unreported,",
  ]
}
