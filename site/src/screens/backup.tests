import json
import test_tabs { css, open_tab, wait }
import ../rules/fixtures { year_grant }
import ../testing/logs { open_small, open_with, small_book, stale_book, three_homes }
import ../testing/shown { counts_on_today, log_contents, problems, saved_book }
import ../testing/steps { choose_backup, download_backup, log_help, send_report }

with test_tabs

test "a backup brings the whole log to another browser" {
  backup = download_backup(open_small("/"))
  other = open_tab("/", browser: "laptop")
  choose_backup(other, backup)
  expect log_contents(other) == ["The log has 2 grants, 7 entries, and 0 sent reports."]
  expect counts_on_today(other) == ["2 of 4", "3 of 8", "1 of 2", "3 of 10"]
}

test "a backup replaces a log only after a yes" {
  tab = open_small("/")
  backup = download_backup(tab)
  log_help(tab, "Mrs B")
  choose_backup(tab, backup)
  tab.click("Cancel")
  expect log_contents(tab) == ["The log has 2 grants, 8 entries, and 0 sent reports."]
  choose_backup(tab, backup)
  tab.click("Replace it")
  expect log_contents(tab) == ["The log has 2 grants, 7 entries, and 0 sent reports."]
}

test "a log that has only a grant so far isn't replaced without asking" {
  var book = Book()
  _ = book.add_grant(year_grant("Fund"))
  tab = open_with(book, "/")
  choose_backup(tab, json.encode(Saved { book: small_book() }))
  tab.click("Cancel")
  expect log_contents(tab) == ["The log has 1 grant, 0 entries, and 0 sent reports."]
}

test "a restored backup is shared out by what's needed today" {
  tab = open_tab("/")
  choose_backup(tab, json.encode(Saved { book: stale_book() }))
  expect counts_on_today(tab)[..3] == ["3 of 3", "0 of 4", "0 of 8"]
}

test "a backup from before a sent report is refused" {
  tab = open_small("/")
  backup = download_backup(tab)
  send_report(tab, "Harbor Trust")
  choose_backup(tab, backup)
  tab.click("Replace it")
  expect tab.has_text(css(".problem"), "That backup lacks a report that you've sent")
  expect log_contents(tab) == ["The log has 2 grants, 7 entries, and 1 sent report."]
}

test "a backup isn't restored over a change that this tab hasn't yet heard of" {
  tab = open_small("/")
  choose_backup(tab, download_backup(tab))
  tab.store(:unsent, "help-log", json.encode(Saved { book: three_homes() }), is_heard: false)
  tab.click("Replace it")
  expect problems(tab) == [
    "That backup wasn't restored, because another tab has just changed the log. Choose it again.",
  ]
  expect saved_book(tab) == three_homes()
}

test "a file that isn't a backup, or that breaks the rules, is refused" {
  tab = open_small("/")
  backup = download_backup(tab)
  for text in [backup.replace("2027-01-20", "2020-01-20"), "\{}", "hello"] {
    choose_backup(tab, text)
    expect problems(tab) == ["That file isn't a Help Log backup, or it's damaged."]
  }
}

test "erasing asks first" {
  tab = open_small("/backup")
  tab.click("Erase this log")
  tab.click("Cancel")
  expect log_contents(tab) == ["The log has 2 grants, 7 entries, and 0 sent reports."]
  tab.click("Erase this log")
  tab.click("Erase it")
  expect tab.is_visible("Add my first grant")
}

test "the day's page asks for a backup when the last is a month old" {
  tab = open_small("/")
  _ = download_backup(tab)
  tab.click("Today")
  expect not tab.is_visible("Time for a backup")
  tab.close()
  wait(30 * 24h)
  expect open_tab("/").is_visible("Time for a backup")
}

test "the page says when it can't save, and a backup still has the change" {
  tab = open_small("/")
  tab.set_storage_full(true)
  log_help(tab, "Green gate", area: "Quay")
  expect tab.has_text(css(".alert"), "This browser couldn't save your last change.")
  expect download_backup(tab).contains("Green gate")
}
