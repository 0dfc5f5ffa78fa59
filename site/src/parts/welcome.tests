import json
import test_tabs { css, open_tab }
import ../rules/saved { Saved }
import ../testing/logs { small_book }
import ../testing/shown { log_contents }
import ../testing/steps { choose_backup }

with test_tabs

test "a first grant leads to the day's page" {
  tab = open_tab("/")
  tab.click("Add my first grant")
  tab.type("Funder or grant", "Rotary Club")
  tab.click("Save grant")
  expect tab.is_visible("Who did you help?") and not tab.is_visible("Start my own log")
}

test "the example says that it's one, and leaves nothing behind" {
  tab = open_tab("/")
  tab.click("Look around an example")
  tab.reload()
  tab.click("Grants")
  expect tab.count(css(".grant")) == 3
  tab.click("Start my own log")
  tab.click("Clear the example")
  expect tab.is_visible("Add my first grant")
  tab.click("Grants")
  expect tab.count(css(".grant")) == 0
}

test "clearing the example spares a real log that another tab has just restored" {
  tab = open_tab("/")
  tab.click("Look around an example")
  tab.click("Start my own log")
  other = open_tab("/backup")
  choose_backup(other, json.encode(Saved { book: small_book() }))
  other.click("Replace it")
  tab.click("Clear the example")
  other.reload()
  expect log_contents(other) == ["The log has 2 grants, 7 entries, and 0 sent reports."]
}
