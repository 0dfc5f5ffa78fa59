// The ticket's cases are numbered. A test's clock starts on March 1, 2027.
import test_tabs { BrowserTab, css, open_tab }
import ../kitchen { download, log_help, open_with, problems, saved_book }
import ../rules/book { Book }
import ../rules/fixtures { date, give }
import ../rules/terms { Targets, Terms }

with test_tabs

const yes = "Yes, bring it in"
const heading = "Day,Household,Help,Area,Reported to\n"
const dots_parcel = "2027-01-20,Dot,parcel,Mill,\n"

fn two_grants() -> Book {
  var book = Book()
  _ = book.add_grant(Terms {
    name: "Parish",
    start: date("2026-09-02"),
    end: date("2027-06-30"),
    areas: ["Quay"],
    targets: Targets { parcels: 10 },
    schedule: :at_end,
  })

  _ = book.add_grant(Terms {
    name: "County",
    start: date("2027-01-01"),
    end: date("2027-12-31"),
    targets: Targets { parcels: 52 },
    schedule: :monthly,
  })

  book
}

fn choose(tab: BrowserTab, bytes: [u8]) {
  tab.click("Log")
  tab.click("Bring in a spreadsheet")
  tab.add_file("help.csv", "text/csv", bytes)
  tab.type(css("input[type=file]"), "help.csv")
}

fn shown(tab: BrowserTab) -> List<Text> { tab.texts(css(".summary > :not(ul), .summary li")) }

fn refused_rows(tab: BrowserTab) -> List<Text> { tab.texts(css(".problems li")) }

fn entry_count(tab: BrowserTab) -> Int? { saved_book(tab)?.entries.size }

test "the welcome screen leads to a template, which has the right heading and nothing to bring in" {
  tab = open_tab("/")
  tab.click("bring in a spreadsheet of past help")
  tab.click("Download a template")
  file = tab.downloads()[0].text()
  expect file.lines() == ["Day,Household,Help,Area,Note,Reported to"]
  choose(tab, file)
  expect shown(tab) == ["This file has no rows under its heading."] and not tab.is_visible(yes)
}

test "a file that lacks a column is refused, and takes the last one's place" {
  tab = open_with(two_grants(), "/")
  choose(tab, heading + dots_parcel)
  expect tab.is_visible(yes)
  tab.add_file("other.csv", "text/csv", "Day,Help\n2027-01-20,parcel".bytes)
  tab.type(css("input[type=file]"), "other.csv")
  expect problems(tab)[0].contains("Its first row has no column for Household or Area.")
  expect not tab.is_visible(yes)
}

test "case 6: slashes are asked about, other columns aren't kept, and Undo leaves nothing" {
  tab = open_with(two_grants(), "/")
  file =
    concat(["household;Phone;Area;Help;Day\r\nZo", [u8(0xeb)], ";555-0100;Mill;visit;03/02/2027"])
  choose(tab, file)
  expect tab.is_visible("In 03/02/2027, which comes first?")
  expect shown(tab).is_empty() and refused_rows(tab).is_empty() and not tab.is_visible(yes)
  tab.click("The month")
  expect refused_rows(tab) == ["Row 2: Its day is after today."] and not tab.is_visible(yes)
  tab.click("The day")
  expect shown(tab) == [
    "0 rows are already logged and 1 is new.",
    "1 new nickname: Zoë",
    "1 new area: Mill",
    "1 column is ignored: Phone",
  ]

  expect entry_count(tab) == 0
  tab.click(yes)
  expect tab.is_visible("Visit for Zoë, Feb 3, 2027")
  tab.click("Undo")
  expect entry_count(tab) == 0 and saved_book(tab)?.nicknames.size == 0

  choose(tab, file)
  tab.click("The day")
  tab.click(yes)
  backup = download(tab)
  expect backup.contains("Zoë") and not backup.contains("555")
}

test "case 7: an entry matches one row, and the rest are pointed out as repeats" {
  var book = two_grants()
  _ = give(edit book, "2027-01-20", "Dot", area: "Mill")
  tab = open_with(book, "/")
  file = heading + dots_parcel.repeat(3)
  choose(tab, file)
  expect shown(tab) == [
    "1 row is already logged and 2 are new.",
    "2 new rows repeat a household's day and kind. Each will count as another act, so take out any that's a slip.",
    "Row 3: another food parcel for Dot on Jan 20, 2027",
    "Row 4: another food parcel for Dot on Jan 20, 2027",
  ]

  tab.click(yes)
  expect entry_count(tab) == 3
  choose(tab, file)
  expect shown(tab) == ["All 3 rows are already logged."] and not tab.is_visible(yes)
  expect entry_count(tab) == 3
}

test "if another tab changes the log, the file has to be looked over again" {
  tab = open_with(two_grants(), "/")
  choose(tab, heading + dots_parcel + "2027-03-01,Eve,parcel,Mill,")
  log_help(open_tab("/"), "Eve", area: "Mill")
  expect not tab.is_visible(yes)
  tab.click("Look again")
  expect shown(tab) == ["1 row is already logged and 1 is new.", "1 new nickname: Dot"]
  tab.click(yes)
  expect entry_count(tab) == 2
}
