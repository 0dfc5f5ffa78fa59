import csv
import test_tabs { BrowserTab, css, open_tab, role }
import ../rules/fixtures { date, give_under, send_through }
import ../rules/terms { Terms }
import ../testing/logs { open_small, open_with, small_book }
import ../testing/shown { problems }
import ../testing/steps { lock_draft, log_help }

with test_tabs

const harbor_draft = "/reports/1/next"

fn totals(tab: BrowserTab) -> List<Text> { tab.texts(css(".sheet tr")) }

test "a draft covers the first period, and follows the day that's chosen" {
  tab = open_small(harbor_draft)
  expect tab.texts(css(".period")) == ["Jan 1, 2027 to Jan 31, 2027"]
  expect totals(tab) == [
    "Measure Added Total so far Target",
    "Households 2 2 4",
    "New households 1 1",
    "Returning households 1 1",
    "Food parcels 2 2 8",
  ]
  tab.type("Include help up to", "2027-02-02")
  expect totals(tab)[4] == "Food parcels 3 3 8"
  tab.type("Include help up to", "2027-03-02")
  expect problems(tab) == ["Choose a day from Jan 1, 2027 to Mar 1, 2027."]
  expect tab.is_disabled("Mark as sent")
}

test "a report is locked only after a yes, and can then be copied and downloaded" {
  tab = open_small(harbor_draft)
  tab.type("Your charity's name", "Kitchen Table Aid")
  tab.click("Mark as sent")
  expect tab.has_text(role(:dialog), "This locks 2 entries to Harbor Trust")
  tab.click("Cancel")
  expect tab.is_visible("Draft") and not tab.is_visible("Copy as text")

  lock_draft(tab)
  expect tab.is_visible("Sent Mar 1, 2027") and not tab.is_visible("Undo")
  tab.click("Copy as text")
  expect (tab.copied() else "").lines()[..8] == [
    "Report 1 to Harbor Trust",
    "Kitchen Table Aid",
    "Jan 1, 2027 to Jan 31, 2027",
    "",
    "Households: 2 added, 2 so far (target 4)",
    "New households: 1 added, 1 so far",
    "Returning households: 1 added, 1 so far",
    "Food parcels: 2 added, 2 so far (target 8)",
  ]
  tab.visit(harbor_draft)
  expect tab.value("Your charity's name") == "Kitchen Table Aid"
}

test "the question counts just the visits and parcels that this report would lock" {
  var book = small_book()
  _ = send_through(edit book, GrantId(2), "2027-02-10")
  tab = open_with(book, "/reports/2/next")
  tab.click("Mark as sent")
  expect tab.has_text(role(:dialog), "This locks 2 entries to County Fund")
}

test "after a merge and a late entry, the old report stands and the next one explains" {
  var book = small_book()
  _ = send_through(edit book, GrantId(1), "2027-01-31")
  book.merge(book.nickname_for("Mrs B"), book.nickname_for("Blue door"))
  tab = open_with(book, "/")
  log_help(tab, "Green gate", area: "Quay", day: "2027-01-30")

  tab.visit("/reports/1/sent/1")
  expect totals(tab)[1] == "Households 2 2 4"
  tab.visit(harbor_draft)
  expect totals(tab) == [
    "Measure Reported before Correction Added Total so far Target",
    "Households 2 -1 1 2 4",
    "New households 1 -1 1 1",
    "Returning households 1 0 0 1",
    "Food parcels 2 0 2 4 8",
  ]
  expect tab.has_text(css(".notes"), "1 act of help from before Feb 1, 2027")

  lock_draft(tab)
  tab.click("Download a spreadsheet")
  expect csv.rows(tab.downloads()[0].text(), ',')[1]
    == ["Harbor Trust", "2027-02-01", "2027-02-28", "Households", "2", "-1", "1", "2", "4"]
  tab.click("Copy as text")
  expect (tab.copied() else "").contains("Households: 1 added, -1 correction, 2 so far (target 4)")
}

test "a spreadsheet's total has the whole of a correction of more than one" {
  var book = Book()
  (start, end) = (date("2027-01-01"), date("2027-04-28"))
  fund = book.add_grant(Terms { name: "Fund", start, end, schedule: :monthly })
  for name in ["Ann", "Bo", "Cy", "Dot"] { give_under(edit book, fund, "2027-01-10", name) }
  _ = send_through(edit book, fund, "2027-01-31")
  book.merge(book.nickname_for("Bo"), book.nickname_for("Ann"))
  book.merge(book.nickname_for("Dot"), book.nickname_for("Cy"))
  give_under(edit book, fund, "2027-02-10", "Eve")

  tab = open_with(book, "/reports/1/next")
  lock_draft(tab)
  tab.click("Download a spreadsheet")
  expect csv.rows(tab.downloads()[0].text(), ',')[1]
    == ["Fund", "2027-02-01", "2027-02-28", "Households", "4", "-2", "1", "3", ""]
}

test "a report isn't locked if another tab changes its figures while the question is open" {
  tab = open_small(harbor_draft)
  tab.click("Mark as sent")
  other = open_tab("/")
  log_help(other, "Mrs B", day: "2027-01-30")
  tab.click("Lock the report")
  expect tab.is_visible("The figures have just changed, so look them over again.")
  expect tab.is_visible("Draft") and totals(tab)[4] == "Food parcels 3 3 8"
}

test "an Undo from before a report can't take the report back" {
  tab = open_small("/")
  log_help(tab, "Mrs B")
  other = open_tab(harbor_draft)
  lock_draft(other)
  tab.click("Undo")
  expect tab.is_visible("The log has changed since, so that can't be undone.")
  other.reload()
  expect other.is_visible("Sent Mar 1, 2027")
}

test "an address that names no report says so" {
  expect open_small("/reports/1/sent/1").is_visible("There's no such report.")
  expect open_small("/reports/99/next")
    .is_visible("There's nothing to report for this grant just now.")
}

test "a grant that reports only at its end gets a final report, with a warning that it closes" {
  tab = open_small("/grants")
  tab.click("Edit Harbor Trust")
  tab.type("Last day", "2027-02-28")
  tab.type(css("dialog select"), "At the end")
  tab.click("Save grant")
  tab.visit(harbor_draft)
  expect tab.texts(css(".sheet h2")) == ["Final report to Harbor Trust"]
  expect tab.texts(css(".period")) == ["Jan 1, 2027 to Feb 28, 2027"]
  tab.click("Mark as sent")
  expect tab.has_text(role(:dialog), "It's the final report, so the grant will take no more.")
}

test "on a phone, the button that locks a draft comes below its figures" {
  tab = open_small(harbor_draft)
  tab.resize(390, 800)
  sheet = tab.bounding_box(css(".sheet"))
  expect tab.bounding_box("Mark as sent").y >= sheet.y + sheet.height

  // A wide window has room for it beside them.
  tab.resize(1200, 800)
  (button, beside) = (tab.bounding_box("Mark as sent"), tab.bounding_box(css(".sheet")))
  expect button.x + button.width <= beside.x and button.y < beside.y + beside.height
  expect beside.width > 700.0
}
