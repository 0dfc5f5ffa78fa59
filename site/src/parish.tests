// Parish and County, whose story several page tests follow. A test's clock starts on March 1, 2027.
import test_tabs { BrowserTab, css }
import ./kitchen { lock, open_with }
import ./rules/book { Book }
import ./rules/fixtures { date, give }
import ./rules/sharing { share_out }
import ./rules/terms { Targets, Terms }

pub const parish_draft = "/reports/1/next"

pub fn homes(count: Int) -> List<Text> { List.filled_by(count, number => "Home {number + 1}") }

// Parish is the only grant, and holds a parcel a day from February 11, one for each of the names.
pub fn open_parish(
  end: Str = "2027-03-29",
  names: List<Text> = homes(10),
  targets: Targets = Targets { parcels: 10 },
) -> BrowserTab {
  var book = Book()
  start = date("2026-09-02")
  _ = book.add_grant(Terms { name: "Parish", start, end: date(end), targets, schedule: :at_end })
  for index, name in names { _ = give(edit book, "2027-02-{11 + index}", name) }
  share_out(edit book, date("2027-03-01"))
  open_with(book, "/grants")
}

pub fn add_grant(tab: BrowserTab, name: Str, start: Str, end: Str, parcels: Int) {
  tab.click("Add a grant")
  tab.type("Funder or grant", name)
  tab.type("First day", start)
  tab.type("Last day", end)
  tab.type("Food parcels promised", "{parcels}")
  tab.type(css("dialog select"), "Monthly")
  tab.click("Save grant")
}

pub fn add_county(tab: BrowserTab) { add_grant(tab, "County", "2027-02-01", "2028-01-31", 52) }

// Sends the draft that's open, and returns its row for parcels.
pub fn send_draft(tab: BrowserTab) -> Text {
  lock(tab)
  tab.texts(css(".sheet tr", showing: "Food parcels"))[0]
}
