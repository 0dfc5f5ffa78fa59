// Correcting an entry to another household, whose area may not be the entry's.
import test_tabs { BrowserTab, css }
import ../rules/fixtures { give }
import ../testing/logs { open_three, open_with, three_homes }
import ../testing/shown { counts_on_today, saved_book }
import ../testing/steps { log_help }

with test_tabs

// Logs a parcel for Ann on February 1, and begins to correct it to another nickname.
fn correcting_to(nickname: Str) -> BrowserTab {
  tab = open_three()
  log_help(tab, "Ann", day: "2027-02-01")
  expect counts_on_today(tab) == ["3 of 10"]
  tab.click("Log")
  tab.click("Food parcel for Ann, Feb 1, 2027")
  tab.type("Household", nickname)
  tab
}

fn question(tab: BrowserTab) -> List<Text> { tab.texts(css(".which-area form :is(h2, button)")) }

fn answer(tab: BrowserTab, label: Str) { tab.click(css(".which-area button", text: label)) }

fn corrected_row(tab: BrowserTab) -> List<Text> { tab.texts(css("tbody tr", showing: "Feb 1,")) }

test "an entry that goes to a household in another area asks which area is right" {
  tab = correcting_to("Bo")
  before = saved_book(tab)
  tab.click("Save entry")
  expect question(tab) == ["Was this food parcel in Quay or Mill?", "Cancel", "Quay", "Mill"]
  answer(tab, "Cancel")
  expect saved_book(tab) == before and tab.value("Household") == "Bo"

  tab.click("Save entry")
  answer(tab, "Mill")
  expect corrected_row(tab) == ["Feb 1, 2027 Bo Food parcel Mill No grant Not eligible"]
  expect counts_on_today(tab) == ["2 of 10"]
  tab.type("Household", "Bo")
  expect tab.value("Area") == "Mill"
}

test "the entry keeps its area if that's the answer" {
  tab = correcting_to("Bo")
  tab.click("Save entry")
  answer(tab, "Quay")
  expect corrected_row(tab) == ["Feb 1, 2027 Bo Food parcel Quay Parish Unreported"]
  expect counts_on_today(tab) == ["3 of 10"]
}

test "there's no question for a neighbor, a new nickname or an area that's typed" {
  (nickname, typed, row) = each(
    ("Cy", "", "Cy Food parcel Quay Parish Unreported"),
    ("Anna", "", "Anna Food parcel Quay Parish Unreported"),
    ("Bo", "Hill Top", "Bo Food parcel Hill Top No grant Not eligible"),
  )
  tab = correcting_to(nickname)
  if typed != "" { tab.type("Area", typed) }
  tab.click("Save entry")
  expect question(tab).is_empty() and corrected_row(tab) == ["Feb 1, 2027 {row}"]
}

test "an area that wasn't typed never goes unquestioned to a household that lives elsewhere" {
  // The entry is in Moor, where its own household no longer is. Days are logged out of order.
  var book = three_homes()
  id = give(edit book, "2027-02-01", "Ann", area: "Moor")
  _ = give(edit book, "2027-02-20", "Cy", area: "Moor")
  _ = give(edit book, "2027-02-10", "Cy", area: "Mill")
  _ = give(edit book, "2027-01-02", "Bobby", area: "Moor")
  _ = give(edit book, "2027-02-15", "Mrs A", area: "Quay")
  book.merge(book.nickname_for("Bobby"), book.nickname_for("Bo"))
  book.merge(book.nickname_for("Mrs A"), book.nickname_for("Ann"))
  (nickname, lives_elsewhere) = each(
    ("ann", false),
    ("Mrs A", false),
    ("Anna", false),
    ("Cy", false),
    (" BO", true),
    ("Bobby", true),
  )
  is_area_typed = each(false, true)

  tab = open_with(book, "/log")
  tab.click("Food parcel for Ann, Feb 1, 2027")
  if is_area_typed {
    for text in ["Mo", "Moor"] { tab.type("Area", text) }
  }

  tab.type("Household", nickname)
  tab.click("Save entry")
  is_asked = lives_elsewhere and not is_area_typed
  expect question(tab).is_empty() != is_asked
  if is_asked { answer(tab, "Mill") }
  expect tab.is_visible("Saved the entry.")
  expect saved_book(tab)?.entries[id].help.area == if is_asked { "Mill" } else { "Moor" }
}
