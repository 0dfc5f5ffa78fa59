// Parish covers Quay, and is at 2 of 10. Ann and Cy have a parcel each there, and Bo one in Mill.
import test_tabs { BrowserTab, css }
import ./kitchen { open_with }
import ./rules/book { Book }
import ./rules/fixtures { date, give }
import ./rules/sharing { share_out }
import ./rules/terms { Targets, Terms }

pub fn three_homes() -> Book {
  var book = Book()
  (start, end) = (date("2027-01-01"), date("2027-12-31"))
  targets = Targets { parcels: 10 }
  _ = book.add_grant(Terms { name: "Parish", start, end, areas: ["Quay"], targets })
  _ = give(edit book, "2027-01-05", "Ann")
  _ = give(edit book, "2027-01-06", "Bo", area: "Mill")
  _ = give(edit book, "2027-01-12", "Cy")
  share_out(edit book, date("2027-03-01"))
  book
}

pub fn open_three() -> BrowserTab { open_with(three_homes(), "/") }

// County runs through 2027, and promises 52 parcels.
pub fn add_county_for(tab: BrowserTab, areas: [Str]) {
  tab.click("Grants")
  tab.click("Add a grant")
  tab.type("Funder or grant", "County")
  tab.type("First day", "2027-01-01")
  tab.type("Last day", "2027-12-31")
  tab.type("Food parcels promised", "52")
  for area in areas {
    tab.type("Areas", area)
    tab.press("enter")
  }

  tab.click("Save grant")
}

// Parish's parcels, and then County's.
pub fn parcels_counted(tab: BrowserTab) -> List<Text> {
  tab.click("Today")
  tab.texts(css(".pace .number"))
}
