import json
import test_tabs { BrowserTab, css, open_tab, role, wait }
import ../rules/fixtures { year_grant }
import ../testing/logs { open_small, open_stored, open_with, small_book, stale_book, three_homes }
import ../testing/shown { counts_on_today, log_contents, problems, saved_book }
import ../testing/steps { choose_backup, download_backup, erase, log_help, send_report }

with test_tabs

test "a backup brings the whole log to another browser" {
  backup = download_backup(open_small("/"))
  other = open_tab("/", browser: "laptop")
  choose_backup(other, backup)
  expect log_contents(other) == ["The log has 2 grants, 7 entries, and 0 sent reports."]
  expect counts_on_today(other) == ["2 of 4", "3 of 8", "1 of 2", "3 of 10"]
}

test "a backup replaces a log only after a yes" {
  tab = open_small("/")
  backup = download_backup(tab)
  log_help(tab, "Mrs B")
  choose_backup(tab, backup)
  tab.click("Cancel")
  expect log_contents(tab) == ["The log has 2 grants, 8 entries, and 0 sent reports."]
  choose_backup(tab, backup)
  tab.click("Replace it")
  expect log_contents(tab) == ["The log has 2 grants, 7 entries, and 0 sent reports."]
}

test "a log that has only a grant so far isn't replaced without asking" {
  var book = Book()
  _ = book.add_grant(year_grant("Fund"))
  tab = open_with(book, "/")
  choose_backup(tab, json.encode(Saved { book: small_book() }))
  tab.click("Cancel")
  expect log_contents(tab) == ["The log has 1 grant, 0 entries, and 0 sent reports."]
}

test "a restored backup is shared out by what's needed today" {
  tab = open_tab("/")
  choose_backup(tab, json.encode(Saved { book: stale_book() }))
  expect counts_on_today(tab)[..3] == ["3 of 3", "0 of 4", "0 of 8"]
}

test "a backup from before a sent report is refused" {
  tab = open_small("/")
  backup = download_backup(tab)
  send_report(tab, "Harbor Trust")
  choose_backup(tab, backup)
  tab.click("Replace it")
  expect tab.has_text(css(".problem"), "That backup lacks a report that you've sent")
  expect log_contents(tab) == ["The log has 2 grants, 7 entries, and 1 sent report."]
}

test "a backup isn't restored over a change that this tab hasn't yet heard of" {
  tab = open_small("/")
  choose_backup(tab, download_backup(tab))
  tab.store(:unsent, "help-log", json.encode(Saved { book: three_homes() }), is_heard: false)
  tab.click("Replace it")
  expect problems(tab) == [
    "That backup wasn't restored, because another tab has just changed the log. Choose it again.",
  ]
  expect saved_book(tab) == three_homes()
}

test "a file that isn't a backup, or that breaks the rules, is refused" {
  tab = open_small("/")
  backup = download_backup(tab)
  for text in [backup.replace("2027-01-20", "2020-01-20"), "\{}", "hello"] {
    choose_backup(tab, text)
    expect problems(tab) == ["That file isn't a Help Log backup, or it's damaged."]
  }
}

test "erasing asks first" {
  tab = open_small("/backup")
  tab.click("Erase this log")
  tab.click("Cancel")
  expect log_contents(tab) == ["The log has 2 grants, 7 entries, and 0 sent reports."]
  tab.click("Erase this log")
  tab.click("Erase it")
  expect tab.is_visible("Add my first grant")
}

test "the day's page asks for a backup when the last is a month old" {
  tab = open_small("/")
  _ = download_backup(tab)
  tab.click("Today")
  expect not tab.is_visible("Time for a backup")
  tab.close()
  wait(30 * 24h)
  expect open_tab("/").is_visible("Time for a backup")
}

test "the page says when it can't save, and a backup still has the change" {
  tab = open_small("/")
  tab.set_storage_full(true)
  log_help(tab, "Green gate", area: "Quay")
  expect tab.has_text(css(".alert"), "This browser couldn't save your last change.")
  expect download_backup(tab).contains("Green gate")
}

test "a saved log that can't be read is pointed out, and can be downloaded" {
  tab = open_stored("\{\"book\": 7")
  tab.click("Download it as it is")
  expect tab.downloads()[0].text() == "\{\"book\": 7"
}

// The small log, cut short.
fn damaged() -> Text { json.encode(Saved { book: small_book() }).first_bytes(900) }

test "a log that can't be read isn't lost by looking at the example" {
  tab = open_stored(damaged())
  tab.click("Look around an example")
  tab.click("Download it as it is")
  expect tab.downloads()[0].text() == damaged()
}

test "a log that can't be read isn't backed up as an empty one" {
  tab = open_stored(damaged())
  tab.click("Backup")
  expect tab.is_disabled("Download a backup")
}

test "erasing removes a log that couldn't be read" {
  tab = open_stored(damaged())
  tab.click("Look around an example")
  erase(tab)
  expect tab.stored(:unsent, "help-log.unread") is none
}

type Replacement = example | grant | backup

fn replace_log(tab: BrowserTab, how: Replacement) {
  match how {
    :example => tab.click("Look around an example")
    :grant => {
      tab.click("Add my first grant")
      tab.type("Funder or grant", "Rotary Club")
      tab.click("Save grant")
    }
    :backup => choose_backup(tab, json.encode(Saved { book: small_book() }))
  }
}

test "whatever takes an unreadable log's place, it's offered in every tab until it's discarded" {
  (tab, other) = (open_stored(damaged()), open_tab("/log"))
  replace_log(tab, each(Replacement.all))
  replacement = tab.stored(:unsent, "help-log")
  tab.reload()
  tab.click("Discard it")
  tab.click("Cancel")
  other.click("Download it as it is")
  expect other.downloads()[0].text() == damaged()

  tab.click("Discard it")
  tab.click("Discard it for good")
  expect not tab.is_visible("Download it as it is") and not other.is_visible("Download it as it is")
  expect tab.stored(:unsent, "help-log") == replacement
}

test "erasing leaves no nickname under any key" {
  // The last is from a later version of the page, whose extra field a save would drop.
  whole = json.encode(Saved { book: small_book() })
  text = each(whole, damaged(), "\{\"later\":1,{whole[1..]}")
  tab = open_stored(text, address: "/grants")
  if each(false, true) {
    tab.click("Add a grant")
    tab.type("Funder or grant", "Rotary Club")
    tab.click("Save grant")
  }

  expect keys_with(tab, "Blue door").size > 0
  tab.click("Backup")
  tab.click("Erase this log")
  expect tab.texts(role(:dialog))[0].contains("can't be read") == (text == damaged())
  tab.click("Erase it")
  expect keys_with(tab, "Blue door").is_empty() and tab.count(css(".alert")) == 0
}

fn keys_with(tab: BrowserTab, text: Str) -> List<Text> {
  tab.stored_keys(:unsent).filter(key => (tab.stored(:unsent, key) else "").contains(text))
}

test "work that couldn't be saved over an unreadable log can still be backed up" {
  tab = open_stored(damaged())
  tab.set_storage_full(true)
  replace_log(tab, :grant)
  expect download_backup(tab).contains("Rotary Club")
}
