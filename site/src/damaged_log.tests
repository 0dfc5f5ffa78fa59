// A saved log that can't be read, and what erasing leaves of it.
import json
import test_tabs { BrowserTab, css, open_tab, role }
import ./rules/saved { Saved }
import ./testing/logs { open_stored, small_book }
import ./testing/steps { choose_backup, download_backup, erase }

with test_tabs

test "a saved log that can't be read is pointed out, and can be downloaded" {
  tab = open_stored("\{\"book\": 7")
  tab.click("Download it as it is")
  expect tab.downloads()[0].text() == "\{\"book\": 7"
}

// The small log, cut short.
fn damaged() -> Text { json.encode(Saved { book: small_book() }).first_bytes(900) }

test "a log that can't be read isn't lost by looking at the example" {
  tab = open_stored(damaged())
  tab.click("Look around an example")
  tab.click("Download it as it is")
  expect tab.downloads()[0].text() == damaged()
}

test "a log that can't be read isn't backed up as an empty one" {
  tab = open_stored(damaged())
  tab.click("Backup")
  expect tab.is_disabled("Download a backup")
}

test "erasing removes a log that couldn't be read" {
  tab = open_stored(damaged())
  tab.click("Look around an example")
  erase(tab)
  expect tab.stored(:unsent, "help-log.unread") is none
}

type Replacement = example | grant | backup

fn replace_log(tab: BrowserTab, how: Replacement) {
  match how {
    :example => tab.click("Look around an example")
    :grant => {
      tab.click("Add my first grant")
      tab.type("Funder or grant", "Rotary Club")
      tab.click("Save grant")
    }
    :backup => choose_backup(tab, json.encode(Saved { book: small_book() }))
  }
}

test "whatever takes an unreadable log's place, it's offered in every tab until it's discarded" {
  (tab, other) = (open_stored(damaged()), open_tab("/log"))
  replace_log(tab, each(Replacement.all))
  replacement = tab.stored(:unsent, "help-log")
  tab.reload()
  tab.click("Discard it")
  tab.click("Cancel")
  other.click("Download it as it is")
  expect other.downloads()[0].text() == damaged()

  tab.click("Discard it")
  tab.click("Discard it for good")
  expect not tab.is_visible("Download it as it is") and not other.is_visible("Download it as it is")
  expect tab.stored(:unsent, "help-log") == replacement
}

test "erasing leaves no nickname under any key" {
  // The last is from a later version of the page, whose extra field a save would drop.
  whole = json.encode(Saved { book: small_book() })
  text = each(whole, damaged(), "\{\"later\":1,{whole[1..]}")
  tab = open_stored(text, address: "/grants")
  if each(false, true) {
    tab.click("Add a grant")
    tab.type("Funder or grant", "Rotary Club")
    tab.click("Save grant")
  }

  expect keys_with(tab, "Blue door").size > 0
  tab.click("Backup")
  tab.click("Erase this log")
  expect tab.texts(role(:dialog))[0].contains("can't be read") == (text == damaged())
  tab.click("Erase it")
  expect keys_with(tab, "Blue door").is_empty() and tab.count(css(".alert")) == 0
}

fn keys_with(tab: BrowserTab, text: Str) -> List<Text> {
  tab.stored_keys(:unsent).filter(key => (tab.stored(:unsent, key) else "").contains(text))
}

test "work that couldn't be saved over an unreadable log can still be backed up" {
  tab = open_stored(damaged())
  tab.set_storage_full(true)
  replace_log(tab, :grant)
  expect download_backup(tab).contains("Rotary Club")
}
