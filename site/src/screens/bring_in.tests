// Bringing in a spreadsheet. A test's clock starts on March 1, 2027.
import test_tabs { BrowserTab, css, open_tab }
import ../rules/book { Book }
import ../rules/fixtures { date, give, give_under, send_through }
import ../rules/terms { Targets, Terms }
import ../testing/logs { open_three, open_with }
import ../testing/shown {
  counts_on_today, entry_count, problems, refused_rows, saved_book, summary_of_file,
}
import ../testing/steps {
  choose_file, choose_spreadsheet, download_backup, download_rows, end_grant_on, log_help, merge,
  send_report,
}

with test_tabs

const yes = "Yes, bring it in"
const heading = "Day,Household,Help,Area,Reported to\n"
const dots_parcel = "2027-01-20,Dot,parcel,Mill,\n"

fn two_grants() -> Book {
  var book = Book()
  _ = book.add_grant(Terms {
    name: "Parish",
    start: date("2026-09-02"),
    end: date("2027-06-30"),
    areas: ["Quay"],
    targets: Targets { parcels: 10 },
    schedule: :at_end,
  })

  _ = book.add_grant(Terms {
    name: "County",
    start: date("2027-01-01"),
    end: date("2027-12-31"),
    targets: Targets { parcels: 52 },
    schedule: :monthly,
  })

  book
}

test "the welcome screen leads to a template, which has the right heading and nothing to bring in" {
  tab = open_tab("/")
  tab.click("bring in a spreadsheet of past help")
  tab.click("Download a template")
  file = tab.downloads()[0].text()
  expect file.lines() == ["Day,Household,Help,Area,Note,Reported to"]
  choose_spreadsheet(tab, file)
  expect summary_of_file(tab) == ["This file has no rows under its heading."]
    and not tab.is_visible(yes)
}

test "a file that lacks a column is refused, and takes the last one's place" {
  tab = open_with(two_grants(), "/")
  choose_spreadsheet(tab, heading + dots_parcel)
  expect tab.is_visible(yes)
  choose_file(tab, "other.csv", "Day,Help\n2027-01-20,parcel")
  expect problems(tab)[0].contains("Its first row has no column for Household or Area.")
  expect not tab.is_visible(yes)
}

test "a file that names a column twice is refused" {
  tab = open_three()
  choose_spreadsheet(tab, "Day,Household,Help,Area,day")
  expect problems(tab) == ["This file can't be brought in. Its first row names Day twice."]
}

test "slashes are asked about, other columns aren't kept, and Undo leaves nothing" {
  tab = open_with(two_grants(), "/")
  file =
    concat(["household;Phone;Area;Help;Day\r\nZo", [u8(0xeb)], ";555-0100;Mill;visit;03/02/2027"])
  choose_spreadsheet(tab, file)
  expect tab.is_visible("In 03/02/2027, which comes first?")
  expect summary_of_file(tab).is_empty()
    and refused_rows(tab).is_empty()
    and not tab.is_visible(yes)
  tab.click("The month")
  expect refused_rows(tab) == ["Row 2: Its day is after today."] and not tab.is_visible(yes)
  tab.click("The day")
  expect summary_of_file(tab) == [
    "0 rows are already logged and 1 is new.",
    "1 new nickname: Zoë",
    "1 new area: Mill",
    "1 column is ignored: Phone",
  ]

  expect entry_count(tab) == 0
  tab.click(yes)
  expect tab.is_visible("Visit for Zoë, Feb 3, 2027")
  tab.click("Undo")
  expect entry_count(tab) == 0 and saved_book(tab)?.nicknames.size == 0

  choose_spreadsheet(tab, file)
  tab.click("The day")
  tab.click(yes)
  backup = download_backup(tab)
  expect backup.contains("Zoë") and not backup.contains("555")
}

test "an entry matches one row, and the rest are pointed out as repeats" {
  var book = two_grants()
  _ = give(edit book, "2027-01-20", "Dot", area: "Mill")
  tab = open_with(book, "/")
  file = heading + dots_parcel.repeat(3)
  choose_spreadsheet(tab, file)
  expect summary_of_file(tab) == [
    "1 row is already logged and 2 are new.",
    "2 new rows repeat a household's day and kind. Each will count as another act, so take out any that's a slip.",
    "Row 3: another food parcel for Dot on Jan 20, 2027",
    "Row 4: another food parcel for Dot on Jan 20, 2027",
  ]

  tab.click(yes)
  expect entry_count(tab) == 3
  choose_spreadsheet(tab, file)
  expect summary_of_file(tab) == ["All 3 rows are already logged."] and not tab.is_visible(yes)
  expect entry_count(tab) == 3
}

test "if another tab changes the log, the file has to be looked over again" {
  tab = open_with(two_grants(), "/")
  choose_spreadsheet(tab, heading + dots_parcel + "2027-03-01,Eve,parcel,Mill,")
  log_help(open_tab("/"), "Eve", area: "Mill")
  expect not tab.is_visible(yes)
  tab.click("Look again")
  expect summary_of_file(tab) == ["1 row is already logged and 1 is new.", "1 new nickname: Dot"]
  tab.click(yes)
  expect entry_count(tab) == 2
}

// Three of its six rows have been reported to Parish.
const past_help = """
  Day,Household,Help,Area,Reported to
  2026-08-20,Ann,Visit,Quay,
  2026-10-05,Ann,parcel,Quay,Parish
  2027-01-12,Bo,Food parcel,quay,parish
  2027-01-19,bo,parcel,Quay,Parish
  2026-12-10,Cy,parcel,Quay,
  2027-01-20,Dot,parcel,Mill,
  """

const last_day = "Last day reported to Parish"

// Chooses that file and gives Parish's last day, which leaves only the yes.
fn review_past_help(book: Book = two_grants()) -> BrowserTab {
  tab = open_with(book, "/")
  choose_spreadsheet(tab, past_help)
  tab.type(last_day, "2027-01-31")
  tab
}

fn say_yes_and_lock(tab: BrowserTab) {
  tab.click(yes)
  tab.click("Bring it in and lock it")
}

fn figures(tab: BrowserTab) -> List<Text> { tab.texts(css(".sheet tbody tr")) }

// The log has the six rows, with Parish's three locked and the rest shared out.
fn expect_past_help_is_in(tab: BrowserTab) {
  expect entry_count(tab) == 6
  tab.click("Households")
  expect tab.count(css("tbody tr")) == 4
  expect counts_on_today(tab) == ["4 of 10", "1 of 52"]

  tab.visit("/reports/1/sent/1")
  expect tab.texts(css(".period, .stamp"))
    == ["Sep 2, 2026 to Jan 31, 2027", "Sent outside this log"]
  expect figures(tab) == [
    "Households 2 2",
    "New households 1 1",
    "Returning households 1 1",
    "Visits 0 0",
    "Food parcels 3 3 10",
  ]

  tab.visit("/reports/2/next")
  expect tab.texts(css(".period")) == ["Jan 1, 2027 to Jan 31, 2027"]
  expect figures(tab)[4] == "Food parcels 1 1 52"

  tab.visit("/reports/1/next")
  expect tab.texts(css(".period")) == ["Feb 1, 2027 to Mar 1, 2027"]
  expect figures(tab)[4] == "Food parcels 3 1 4 10"
  expect tab.has_text(css(".notes"), "include 1 act of help from before Feb 1, 2027")
}

test "reported rows are locked in one report, after a summary and a warning" {
  tab = open_with(two_grants(), "/")
  choose_spreadsheet(tab, past_help)
  expect summary_of_file(tab) == [
    "0 rows are already logged and 6 are new.",
    "4 new nicknames: Ann, Bo, Cy, Dot",
    "1 new area: Mill",
  ]

  expect tab.count(css(".told")) == 1 and tab.value(last_day) == "" and tab.is_disabled(yes)
  tab.type(last_day, "2027-01-31")
  expect tab.texts(css(".totals")) == ["Sep 2, 2026 to Jan 31, 2027: 0 visits and 3 food parcels."]
  expect tab.value("Households reported to Parish") == "2"
  expect tab.value("New households reported to Parish") == "1"
  tab.click(yes)
  expect tab.is_visible("This locks 3 entries to Parish. A file with a report can't be undone.")
  tab.click("Cancel")
  expect entry_count(tab) == 0
  say_yes_and_lock(tab)
  expect_past_help_is_in(tab)
}

test "after a merge, neither the file nor the Log's download has anything to bring in" {
  tab = review_past_help()
  say_yes_and_lock(tab)
  merge(tab, "Dot", "Bo (Quay)")
  merged = saved_book(tab)
  for file in [Text(past_help), download_rows(tab)] {
    choose_spreadsheet(tab, file)
    expect summary_of_file(tab) == ["All 6 rows are already logged."]
    expect tab.count(css(".told")) == 0 and not tab.is_visible(yes) and saved_book(tab) == merged
  }
}

test "the Log's download gives another log the same figures" {
  first = review_past_help()
  say_yes_and_lock(first)
  file = download_rows(first)
  first.close()
  tab = open_with(two_grants(), "/")
  choose_spreadsheet(tab, file)
  tab.type(last_day, "2027-01-31")
  say_yes_and_lock(tab)
  expect_past_help_is_in(tab)
}

fn with_bo_under_county() -> Book {
  var book = two_grants()
  give_under(edit book, GrantId(2), "2027-01-12", "Bo")
  book
}

test "an entry that was placed by hand moves to the grant that it was reported to" {
  tab = review_past_help(with_bo_under_county())
  expect summary_of_file(tab)[0] == "1 row is already logged and 5 are new."
  say_yes_and_lock(tab)
  expect tab.texts(css("tbody tr", showing: "Jan 12"))
    == ["Jan 12, 2027 Bo Food parcel Quay Parish In report 1"]
  expect_past_help_is_in(tab)
}

test "an entry that's in another grant's report refuses the file" {
  var book = with_bo_under_county()
  _ = send_through(edit book, GrantId(2), "2027-01-31")
  tab = review_past_help(book)
  expect refused_rows(tab) == ["Row 4: It names Parish, but its entry is in a report to County."]
  expect not tab.is_visible(yes) and entry_count(tab) == 1
}

test "each row with a problem is listed with its reason" {
  tab = review_past_help()
  tab.type(last_day, "2027-01-15")
  expect refused_rows(tab)
    == ["Row 5: It's after Jan 15, 2027, the last day that you gave for Parish."]
  expect not tab.is_visible(yes)

  more = """
    2027-02-30,Ann,parcel,Quay,
    2027-03-02,Ann,parcel,Quay,
    2027-01-05,Ann,soup,Quay,
    2027-01-05,Dot,parcel,Mill,Parish
    2027-01-06,Dot,parcel,Mill,Rotary
    """
  choose_spreadsheet(tab, "{past_help}\n{more}")
  tab.type(last_day, "2027-01-31")
  expect refused_rows(tab) == [
    "Row 8: “2027-02-30” can't be read as a day. Write it like 2027-02-03.",
    "Row 9: Its day is after today.",
    "Row 10: “soup” isn't visit, parcel or food parcel.",
    "Row 11: Parish doesn't cover its area.",
    "Row 12: There's no grant named “Rotary”.",
  ]

  expect not tab.is_visible(yes) and entry_count(tab) == 0
}

test "a row is refused for a grant's dates or kinds, an extra cell or an open quotation mark" {
  tab = open_three()
  end_grant_on(tab, "Parish", "2027-02-15")
  tab.click("Edit Parish")
  tab.click("Visits")
  tab.click("Save grant")
  rows = """
    2026-12-31,Ann,parcel,Quay,Parish
    2027-02-16,Ann,parcel,Quay,Parish
    2027-01-20,Ann,visit,Quay,Parish
    2027-01-21,Ann,parcel,Quay,,extra
    2027-01-22,"Ann,parcel,Quay,
    """
  choose_spreadsheet(tab, heading + rows)
  expect refused_rows(tab) == [
    "Row 2: Parish doesn't cover days before Jan 1, 2027.",
    "Row 3: Parish doesn't cover days after Feb 15, 2027.",
    "Row 4: Parish doesn't pay for that kind of help.",
    "Row 5: It has more cells than the heading.",
    "Row 6: A quotation mark or a line break is out of place, so nothing from here on can be read.",
  ]

  expect not tab.is_visible(yes) and entry_count(tab) == 3
}

test "the next report corrects the households that the funder was really told of" {
  tab = review_past_help()
  tab.type("Households reported to Parish", "3")
  for wrong in ["4", "", "-1", "two"] {
    tab.type("New households reported to Parish", wrong)
    expect problems(tab).size == 1 and tab.is_disabled(yes)
  }

  tab.type("New households reported to Parish", "2")
  say_yes_and_lock(tab)
  tab.visit("/reports/1/next")
  expect figures(tab)[..2] == ["Households 3 -1 1 3", "New households 2 -1 1 2"]
}

test "a file with a report has to be saved, has no Undo and calls for a backup" {
  tab = review_past_help()
  tab.set_storage_full(true)
  say_yes_and_lock(tab)
  expect problems(tab)[0].starts_with(
    "The file wasn't brought in, because its reports couldn't be saved. This browser's storage is full"
  )

  for _ in 0..2 {
    tab.click("Backup")
    expect tab.is_visible("The log has 2 grants, 0 entries, and 0 sent reports.")
    tab.reload()
  }

  tab.set_storage_full(false)
  choose_spreadsheet(tab, past_help)
  tab.type(last_day, "2027-01-31")
  say_yes_and_lock(tab)
  expect not tab.is_visible("Undo")
  tab.click("Today")
  expect tab.is_visible("Time for a backup")
  tab.reload()
  expect_past_help_is_in(tab)
  tab.visit("/reports/1/sent/1")
  expect tab.is_visible("Download a backup")
}

test "a file that couldn't be saved can be tried again as it stands" {
  tab = review_past_help()
  tab.set_storage_full(true)
  say_yes_and_lock(tab)
  tab.set_storage_full(false)
  say_yes_and_lock(tab)
  tab.reload()
  expect_past_help_is_in(tab)
}

test "a file with no report stays in its tab if it can't be saved, with the usual warning" {
  tab = open_with(two_grants(), "/")
  choose_spreadsheet(tab, heading + dots_parcel)
  tab.set_storage_full(true)
  tab.click(yes)
  expect tab.is_visible("Food parcel for Dot, Jan 20, 2027") and entry_count(tab) == 0
  expect tab.has_text(css("main"), "This browser couldn't save your last change.")
}

test "a file with a report takes away the Undo of the change before it" {
  tab = open_with(two_grants(), "/")
  log_help(tab, "Eve", area: "Mill")
  choose_spreadsheet(tab, past_help)
  tab.type(last_day, "2027-01-31")
  expect tab.is_visible("Undo")
  say_yes_and_lock(tab)
  expect not tab.is_visible("Undo")
}

test "a change in another tab during the warning keeps the file out, and the answers stay" {
  tab = review_past_help()
  tab.click(yes)
  log_help(open_tab("/"), "Eve", area: "Mill")
  tab.click("Bring it in and lock it")
  expect entry_count(tab) == 1
  tab.click("Look again")
  say_yes_and_lock(tab)
  expect entry_count(tab) == 7
}

test "a file that another tab's change kept out still says so once that change is undone" {
  tab = review_past_help()
  tab.click(yes)
  other = open_tab("/grants")
  other.click("Edit County")
  other.click("Remove")
  tab.click("Bring it in and lock it")
  other.click("Undo")
  expect problems(tab)
    == ["The file wasn't brought in. The figures have just changed, so look them over again."]
  expect entry_count(tab) == 0
}

test "two tabs that say yes to the same file lock it once" {
  (first, second) = (review_past_help(), review_past_help())
  first.click(yes)
  second.click(yes)
  for tab in [first, second] { tab.click("Bring it in and lock it") }
  second.click("Look again")
  expect summary_of_file(second) == ["All 6 rows are already logged."]
  expect_past_help_is_in(second)
}

test "each grant is asked for its own last day, which has to follow its last report" {
  var book = with_bo_under_county()
  _ = send_through(edit book, GrantId(2), "2027-01-31")
  tab = open_with(book, "/")
  choose_spreadsheet(
    tab,
    "{heading}2027-01-05,Cy,parcel,Quay,Parish\n2027-01-06,Bo,visit,Quay,County",
  )
  tab.type(last_day, "2027-01-05")
  for wrong in ["2027-01-31", "2027-03-02"] {
    tab.type("Last day reported to County", wrong)
    expect problems(tab) == ["Choose a day from Feb 1, 2027 to Mar 1, 2027."]
      and tab.is_disabled(yes)
  }

  tab.type("Last day reported to County", "2027-02-28")
  expect tab.texts(css(".totals"))[1]
    == "Feb 1, 2027 to Feb 28, 2027: 1 visit and 0 food parcels. With your earlier reports, that makes 1 visit and 1 food parcel. The totals below take those reports in too."
  expect tab.value("Households reported to County") == "1"
  say_yes_and_lock(tab)
  tab.click("Reports")
  expect tab.texts(css(".trail .sent")) == [
    "Report 1 Sep 2, 2026 to Jan 5, 2027 Sent outside this log",
    "Report 1 Jan 1, 2027 to Jan 31, 2027",
    "Report 2 Feb 1, 2027 to Feb 28, 2027 Sent outside this log",
  ]
}

test "a grant that has reported through today has to wait for its next report" {
  tab = open_with(two_grants(), "/")
  send_report(tab, "Parish")
  choose_spreadsheet(tab, past_help)
  expect problems(tab) == ["Its next report can't end before Mar 2, 2027, so wait until then."]
  expect tab.is_disabled(yes)
}

test "a report to a grant's last day is its final one, and the page says so first" {
  var book = two_grants()
  book.revise_grant(GrantId(1), Terms { ..book.grants[GrantId(1)].terms, end: date("2027-01-31") })
  tab = review_past_help(book)
  expect tab.has_text(css(".told"), "This is the final report")
  tab.click(yes)
  expect tab.has_text(css("dialog"), "This locks 3 entries to Parish in its final report.")
  tab.click("Bring it in and lock it")
  expect tab.texts(css("tbody tr", showing: "Cy"))
    == ["Dec 10, 2026 Cy Food parcel Quay No grant Not eligible"]
  tab.click("Grants")
  expect tab.is_visible("Final report sent")
}

test "a summary and a refusal fit a phone, however long the file's words are" {
  long = "Long".repeat(30)
  tab = open_with(two_grants(), "/")
  tab.resize(360, 740)
  rows = "\n20/01/2027,{long},parcel,{long},".repeat(2)
  choose_spreadsheet(tab, past_help.replace("Reported to", "Reported to,{long}") + rows)
  tab.click("The day")
  tab.type(last_day, "2027-01-31")
  expect summary_of_file(tab).size == 6 and not tab.overflows_horizontally(css("html"))
  choose_spreadsheet(tab, "{past_help}\n2027-01-20,Dot,{long},Mill,")
  expect refused_rows(tab).size == 1 and not tab.overflows_horizontally(css("html"))
}

test "on a phone, a list of rows shows whole, or else says that it scrolls" {
  (count, row) = (each(5, 10, 11), each(dots_parcel, "2027-01-20,Dot,soup,Mill,\n"))
  tab = open_with(two_grants(), "/")
  tab.resize(360, 740)
  choose_spreadsheet(tab, heading + dots_parcel + row.repeat(count))
  list = tab.bounding_box(css(".repeats, .problems"))
  rows = tab.bounding_boxes(css(":is(.repeats, .problems) li"))
  expect rows.size == count
  is_cut_off = rows.any(it => it.y + it.height > list.y + list.height + 1.0)
  expect tab.is_visible("Scroll the list to see all {count}.") == (count > 10)
  expect count > 10 or not is_cut_off
}

test "the largest total that can be typed is saved and corrected" {
  tab = review_past_help()
  tab.type("Households reported to Parish", "{Int.max_value()}")
  say_yes_and_lock(tab)
  tab.reload()
  tab.visit("/reports/1/next")
  expect tab.texts(css(".sheet tbody strong"))[..3] == ["3", "2", "1"]
}
