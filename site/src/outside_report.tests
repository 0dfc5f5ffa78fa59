// Reports that were sent outside this log.
import json
import test_tabs { css }
import ./rules/book { Book, Entry }
import ./rules/figures { Figures }
import ./rules/fixtures { date, give, give_under, send_through, year_grant }
import ./rules/help { EntryId, GrantId }
import ./rules/report { Line, Told }
import ./rules/terms { Terms }
import ./testing/logs { open_with }

const today = date("2027-03-01")
const fund = GrantId(1)
const other = GrantId(2)

// Fund has reported Ann's first parcel. It holds her second and Bo's, and Other holds Cy's visit.
fn partly_reported() -> Book {
  var book = Book()
  _ = book.add_grant(Terms { ..year_grant("Fund"), areas: ["Quay"] })
  _ = book.add_grant(year_grant("Other"))
  give_under(edit book, fund, "2026-02-01", "Ann")
  draft = book.draft_report(fund, date("2026-03-31"), date("2026-04-01"), author: "Kitchen Aid")
  book.send_report(fund, draft)
  give_under(edit book, fund, "2026-04-10", "Ann")
  give_under(edit book, fund, "2026-04-20", "Bo")
  give_under(edit book, other, "2026-03-05", "Cy", :visit)
  book
}

fn entry_on(book: Book, day: Str) -> EntryId {
  book.entries.keys().first_where(id => book.entries[id].help.day == date(day))
    else panic("no such entry")
}

// Records that Fund was told of Ann's second parcel and Cy's visit, as 5 households, 4 of them new.
fn record(edit book: Book, through: Str) {
  acts = Set.of([entry_on(book, "2026-04-10"), entry_on(book, "2026-03-05")])
  told = Told { through: date(through), households: 5, new_households: 4 }
  book.record_outside_report(fund, acts, told, today)
}

test "an outside report locks just its entries, wherever they were, and is corrected later" {
  var book = partly_reported()
  record(edit book, "2026-06-30")
  expect book.entries.values().map(it => (it.grant, it.hold))
    == [(fund, :reported(1)), (fund, :reported(2)), (fund, :by_hand), (fund, :reported(2))]
  report = copy book.grants[fund].reports[1]
  expect report.from == date("2026-04-01") and report.late_entries == 1
  expect report.to_date == Figures { households: 5, new_households: 4, visits: 1, parcels: 2 }

  next = send_through(edit book, fund, "2026-09-30")
  expect next.line(:households) == Line { before: 5, correction: -3, added: 1, to_date: 3 }
  expect next.line(:parcels) == Line { before: 2, correction: 0, added: 1, to_date: 3 }
}

test "a report that was saved before the mark existed is a usual one" {
  saved = json.encode(partly_reported())
  older = saved.replace(`,"is_outside":false`, "")
  expect older != saved and json.try_decode<Book>(older) == partly_reported()
}

test "a draft counts a household from an earlier report once" {
  book = partly_reported()
  acts = Set.of([entry_on(book, "2026-04-10"), entry_on(book, "2026-03-05")])
  expect book.draft_outside_report(fund, acts, date("2026-06-30"), today).to_date
    == Figures { households: 2, new_households: 2, visits: 1, parcels: 2 }
}

test "a final outside report closes its grant, which lets go of what it didn't report" {
  var book = partly_reported()
  record(edit book, "2026-12-31")
  left = book.entries[entry_on(book, "2026-04-20")]
  expect book.grants[fund].is_closed() and left == Entry { help: left.help }
}

test "an outside report keeps to the usual dates, and takes nothing locked or ineligible" {
  var book = partly_reported()
  in_mill = give(edit book, "2026-04-02", "Di", area: "Mill")
  for day in ["2026-03-31", "2026-04-09", "2027-01-01"] {
    expect record(edit book, day) fails :outside_period
  }

  expect record(edit book, "2027-03-02") fails :in_the_future
  told = Told { through: date("2026-06-30"), households: 1, new_households: 1 }
  expect book.record_outside_report(fund, Set.of([in_mill]), told, today) fails :ineligible
  locked = Set.of([entry_on(book, "2026-02-01")])
  expect book.record_outside_report(other, locked, told, today) fails :already_reported
}

test "an outside report is marked, and doesn't make the page forget the charity's name"
    with test_tabs {
  var book = partly_reported()
  record(edit book, "2026-06-30")
  tab = open_with(book, "/reports")
  expect tab.texts(css(".trail .sent")) == [
    "Report 1 Jan 1, 2026 to Mar 31, 2026",
    "Report 2 Apr 1, 2026 to Jun 30, 2026 Sent outside this log",
  ]

  tab.click("Report 2")
  expect tab.texts(css(".stamp")) == ["Sent outside this log"]
  tab.click("Copy as text")
  expect (tab.copied() else "").lines()[2] == "Sent outside this log"
  tab.visit("/reports/1/next")
  expect tab.value("Your charity's name") == "Kitchen Aid"
}
