// The logs that page tests start from, whose figures can be worked out by hand. A test's clock
// starts on March 1, 2027. steps.tests has what a person does next, and shown.tests what they see.
import json
import test_tabs { BrowserTab, open_tab }
import ../rules/book { Book }
import ../rules/fixtures { date, give }
import ../rules/sharing { share_out }
import ../rules/terms { Targets, Terms }

// The browser has this text as its saved log, whether or not it can be read.
pub fn open_stored(text: Str, address: Str = "/") -> BrowserTab {
  tab = open_tab(address)
  tab.store(:unsent, "help-log", text)
  tab.reload()
  tab
}

pub fn open_with(book: Book, address: Str) -> BrowserTab {
  open_stored("\{\"book\":{json.encode(book)}}", address: address)
}

// Exactly half of each grant has gone. Harbor Trust gets the three parcels of 2027, and County Fund
// gets the three visits.
pub fn small_book() -> Book {
  var book = Book()
  _ = book.add_grant(Terms {
    name: "Harbor Trust",
    start: date("2027-01-01"),
    end: date("2027-04-28"),
    areas: ["Quay"],
    kinds: [:parcel],
    targets: Targets { households: 4, parcels: 8 },
    schedule: :monthly,
  })

  _ = book.add_grant(Terms {
    name: "County Fund",
    start: date("2026-12-02"),
    end: date("2027-05-28"),
    targets: Targets { new_households: 2, visits: 10 },
  })

  _ = give(edit book, "2026-11-10", "Blue door")
  _ = give(edit book, "2027-01-05", "Blue door")
  _ = give(edit book, "2027-01-20", "Mrs B")
  _ = give(edit book, "2027-02-02", "Blue door")
  _ = give(edit book, "2027-02-10", "Twins", :visit, "Mill")
  _ = give(edit book, "2027-02-20", "Twins", :visit, "Mill")
  _ = give(edit book, "2027-02-25", "Blue door", :visit)
  share_out(edit book, date("2027-03-01"))
  book
}

pub fn open_small(address: Str) -> BrowserTab { open_with(small_book(), address) }

// The small log, with its entries where they were before a grant began finishing.
pub fn stale_book() -> Book {
  var book = small_book()
  _ = book.add_grant(Terms {
    name: "Finishing",
    start: date("2027-01-01"),
    end: date("2027-03-10"),
    targets: Targets { parcels: 3 },
  })

  book
}

// Parish covers Quay, and is at 2 of 10. Ann and Cy have a parcel each there, and Bo one in Mill.
pub fn three_homes() -> Book {
  var book = Book()
  (start, end) = (date("2027-01-01"), date("2027-12-31"))
  targets = Targets { parcels: 10 }
  _ = book.add_grant(Terms { name: "Parish", start, end, areas: ["Quay"], targets })
  _ = give(edit book, "2027-01-05", "Ann")
  _ = give(edit book, "2027-01-06", "Bo", area: "Mill")
  _ = give(edit book, "2027-01-12", "Cy")
  share_out(edit book, date("2027-03-01"))
  book
}

pub fn open_three() -> BrowserTab { open_with(three_homes(), "/") }

// A second grant for those three homes.
pub fn county_for(areas: List<Text>) -> Terms {
  (start, end) = (date("2027-01-01"), date("2027-12-31"))
  Terms { name: "County", start, end, areas, targets: Targets { parcels: 52 } }
}

pub fn homes(count: Int) -> List<Text> { List.filled_by(count, number => "Home {number + 1}") }

// Parish is the only grant, and holds a parcel a day from February 11, one for each of the names.
pub fn open_parish(
  end: Str = "2027-03-29",
  names: List<Text> = homes(10),
  targets: Targets = Targets { parcels: 10 },
) -> BrowserTab {
  var book = Book()
  start = date("2026-09-02")
  _ = book.add_grant(Terms { name: "Parish", start, end: date(end), targets, schedule: :at_end })
  for index, name in names { _ = give(edit book, "2027-02-{11 + index}", name) }
  share_out(edit book, date("2027-03-01"))
  open_with(book, "/grants")
}

// A second grant for `open_parish`. It's 3 parcels behind until it gets some of Parish's.
pub const county = Terms {
  name: "County",
  start: date("2027-02-01"),
  end: date("2028-01-31"),
  targets: Targets { parcels: 52 },
  schedule: :monthly,
}
