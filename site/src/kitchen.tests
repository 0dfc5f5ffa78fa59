// A small log for the page tests, whose figures can be worked out by hand. A test's clock starts on
// March 1, 2027, when exactly half of each of these grants has gone.
import json
import test_tabs { BrowserTab, css, open_tab, role }
import ./rules/book { Book }
import ./rules/fixtures { date, give }
import ./rules/saved { Saved }
import ./rules/sharing { share_out }
import ./rules/terms { Targets, Terms }

// Harbor Trust gets the three parcels of 2027, and County Fund gets the three visits.
pub fn small_book() -> Book {
  var book = Book()
  _ = book.add_grant(Terms {
    name: "Harbor Trust",
    start: date("2027-01-01"),
    end: date("2027-04-28"),
    areas: ["Quay"],
    kinds: [:parcel],
    targets: Targets { households: 4, parcels: 8 },
    schedule: :monthly,
  })

  _ = book.add_grant(Terms {
    name: "County Fund",
    start: date("2026-12-02"),
    end: date("2027-05-28"),
    targets: Targets { new_households: 2, visits: 10 },
  })

  _ = give(edit book, "2026-11-10", "Blue door")
  _ = give(edit book, "2027-01-05", "Blue door")
  _ = give(edit book, "2027-01-20", "Mrs B")
  _ = give(edit book, "2027-02-02", "Blue door")
  _ = give(edit book, "2027-02-10", "Twins", :visit, "Mill")
  _ = give(edit book, "2027-02-20", "Twins", :visit, "Mill")
  _ = give(edit book, "2027-02-25", "Blue door", :visit)
  share_out(edit book, date("2027-03-01"))
  book
}

pub fn open_with(book: Book, address: Str) -> BrowserTab {
  tab = open_tab(address)
  tab.store(:unsent, "help-log", "\{\"book\":{json.encode(book)}}")
  tab.reload()
  tab
}

pub fn open_small(address: Str) -> BrowserTab { open_with(small_book(), address) }

pub fn saved_book(tab: BrowserTab) -> Book? {
  json.try_decode<Saved>(try tab.stored(:unsent, "help-log"))?.book
}

pub fn problems(tab: BrowserTab) -> List<Text> { tab.texts(css(".problem")) }

// Logs a food parcel on the day's page. A household that the log knows needs no area.
pub fn log_help(tab: BrowserTab, nickname: Str, area: Str? = none) {
  tab.type("Household", nickname)
  if area is some(name) { tab.type("Area", name) }
  tab.click(css(".log-form > button"))
}

// Marks the draft that's open as sent.
pub fn lock(tab: BrowserTab) {
  tab.click("Mark as sent")
  tab.click("Lock the report")
}

pub fn click_if_there(tab: BrowserTab, label: Str) {
  if tab.count(role(:button, label)) == 1 { tab.click(label) }
}

// Sends a funder's next report, if there can be one.
pub fn lock_next(tab: BrowserTab, funder: Str) {
  tab.click("Reports")
  if not tab.is_visible("Prepare the report to {funder}") { return }
  tab.click("Prepare the report to {funder}")
  lock(tab)
}

pub fn download(tab: BrowserTab) -> Text {
  tab.click("Backup")
  tab.click("Download a backup")
  tab.downloads().last()?.text() else ""
}

pub fn choose_file(tab: BrowserTab, text: Str) {
  tab.click("Backup")
  tab.add_file("backup.json", "application/json", text.bytes)
  tab.type(css("input[type=file]"), "backup.json")
}

pub fn summary(tab: BrowserTab) -> List<Text> { tab.texts(css(".contents")) }

// Whether an element is all between the bars at the top and the bottom of a phone's screen.
pub fn is_in_sight(tab: BrowserTab, target: Str) -> Bool {
  (box, top) = (tab.bounding_box(target), tab.bounding_box(css(".shell > header")))
  top.y + top.height <= box.y and box.y + box.height <= tab.bounding_box(css(".shell nav")).y
}
