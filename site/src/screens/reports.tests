import test_tabs { css, open_tab }
import ../rules/fixtures { date, send_through }
import ../rules/terms { Terms }
import ../testing/logs { open_small, open_three, open_with, small_book }
import ../testing/steps { lock_draft, merge, send_report, separate }

with test_tabs

test "a report is due once its period is over, until it's sent" {
  tab = open_small("/")

  // County Fund's first quarter ends today, so that isn't due yet.
  expect tab.texts(css(".reminders li")) == ["Report due to Harbor Trust", "Time for a backup"]
  tab.click("Report due to Harbor Trust")
  tab.type("Include help up to", "2027-02-28")
  lock_draft(tab)
  tab.click("Reports")
  expect tab.texts(css(".trail li")) == [
    "Report 1 Jan 1, 2027 to Feb 28, 2027",
    "Next report Mar 1, 2027 to Mar 31, 2027",
    "Next report Dec 2, 2026 to Mar 1, 2027",
  ]
  tab.click("Today")
  expect tab.texts(css(".reminders li")) == ["Time for a backup"]
}

test "a merge after a report is pointed out, until the two are separated" {
  tab = open_three()
  send_report(tab, "Parish")
  merge(tab, "Ann", "Cy (Quay)")
  tab.click("Reports")
  expect tab.texts(css(".funder .alert")) == [
    "What you've reported now comes to 1 household (you said 2) and 1 new household (you said 2). The next report will say so.",
  ]
  separate(tab, "Ann", "Cy")
  tab.click("Reports")
  expect tab.texts(css(".funder .alert")).is_empty()
}

test "a merge after the final report is pointed out, since no report can correct it" {
  var book = small_book()
  harbor = GrantId(1)
  book.revise_grant(harbor, Terms { ..copy book.grants[harbor].terms, end: date("2027-02-15") })
  _ = send_through(edit book, harbor, "2027-02-15")
  book.merge(book.nickname_for("Mrs B"), book.nickname_for("Blue door"))
  tab = open_with(book, "/reports")
  expect tab.texts(css(".funder .alert")) == [
    "What you've reported now comes to 1 household (you said 2) and 0 new households (you said 1). The final report has gone, so let the funder know.",
  ]
  expect tab.count(css(".funder .button")) == 1
  tab.click("Today")
  expect tab.texts(css(".grant-pace h2")) == ["County Fund"]
}

test "a grant can't be narrowed to leave out what it has reported" {
  var book = small_book()
  _ = send_through(edit book, GrantId(1), "2027-01-31")
  tab = open_with(book, "/grants")
  tab.click("Edit Harbor Trust")
  expect not tab.is_visible("Remove")
  tab.type("First day", "2027-01-06")
  tab.click("Save grant")
  expect tab.is_visible("That would change a report that has already been sent.")
}

test "with no grants, there's nobody to report to" {
  expect open_tab("/reports").has_text(css(".empty"), "There's nobody to report to")
}
