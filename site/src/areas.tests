// One area, however it's typed.
import test_tabs { BrowserTab, css }
import ./kitchen { log_help, open_with, saved_book }
import ./rules/book { Book }
import ./rules/fixtures { date, give }
import ./rules/sharing { share_out }
import ./rules/terms { Targets, Terms }

with test_tabs

// Parish covers some areas, and the log has a parcel in each of some others, spelled just so.
fn open_areas(covered: List<Text>, helped: [Str] = []) -> BrowserTab {
  var book = Book()
  _ = book.add_grant(Terms {
    name: "Parish",
    start: date("2026-09-02"),
    end: date("2027-03-29"),
    areas: covered,
    targets: Targets { parcels: 10 },
    schedule: :at_end,
  })

  for index, area in helped {
    _ = give(edit book, "2027-02-11", "Home {index + 1}", area: area)
  }

  share_out(edit book, date("2027-03-01"))
  open_with(book, "/")
}

fn logged_areas(tab: BrowserTab) -> List<Text> {
  saved_book(tab)?.entries.values().map(entry => Text(entry.help.area)) else []
}

fn counted(tab: BrowserTab) -> List<Text> { tab.texts(css(".pace .number")) }

test "an area takes the spelling in use, whatever its accents and punctuation" {
  tab = open_areas(["St John's", "Zoë Park", "Zone 12"])
  for index, area in ["St John’s", "st. johns", "ST-JOHNS", "Zoe Park"] {
    log_help(tab, "Flat {index}", area: area)
  }

  expect logged_areas(tab) == ["St John's", "St John's", "St John's", "Zoë Park"]
  expect counted(tab) == ["4 of 10"]
  log_help(tab, "Twins", area: "Zone 1-2")
  expect logged_areas(tab)[4] == "Zone 1-2" and counted(tab) == ["4 of 10"]
}

test "a log that already has two spellings keeps both, and each is had by typing it exactly" {
  tab = open_areas(["St John's"], helped: ["St John's", "St John’s"])
  expect counted(tab) == ["1 of 10"]
  log_help(tab, "Ann", area: "St John's")
  expect counted(tab) == ["2 of 10"]
  log_help(tab, "Bo", area: "St John’s")
  expect counted(tab) == ["2 of 10"]
}
