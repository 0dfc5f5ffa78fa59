// Which day it is, and a page that's open when that changes.
import json
import test_tabs { BrowserTab, css, open_blank_tab, open_tab, wait }
import ./rules/book { Book }
import ./rules/fixtures { date, give }
import ./rules/saved { Saved }
import ./rules/sharing { share_out }
import ./rules/terms { Targets, Terms }
import ./testing/logs { open_small, open_with, stale_book }
import ./testing/shown { counts_on_today, saved_book }
import ./testing/steps { log_help }

with test_tabs

test "today is the date where the person is" {
  tab = open_blank_tab()
  tab.set_time_zone("Pacific/Honolulu")
  tab.visit("/grants")
  tab.click("Add a grant")

  // It's still February 28 there.
  expect tab.value("First day") == "2027-02-01"
}

test "entries shift as the days pass, even if nothing is logged" {
  var book = Book()
  (start, end) = (date("2027-03-01"), date("2027-04-09"))
  _ = book.add_grant(Terms {
    name: "Slow",
    start,
    end: date("2027-12-31"),
    targets: Targets { parcels: 9 },
  })

  for name in ["Ann", "Bo", "Cy"] { _ = give(edit book, "2027-03-01", name) }
  share_out(edit book, start)
  _ = book.add_grant(Terms { name: "Quick", start, end, targets: Targets { parcels: 40 } })
  tab = open_with(book, "/")
  expect counts_on_today(tab) == ["0 of 40", "3 of 9"]
  wait(48h)
  expect counts_on_today(tab) == ["2 of 40", "1 of 9"]
}

test "a page that's left open overnight logs for the new day" {
  tab = open_small("/")
  wait(16h)
  expect tab.value("Day") == "2027-03-02"
}

// As when a laptop wakes, it's March 2 and none of the page's timers has run since March 1.
fn just_woken() -> BrowserTab {
  tab = open_small("/")
  wait(14h + 59m + 10s)
  tab.reload()
  tab.focus("Household")
  wait(55s)
  expect tab.texts(css("hgroup p")) == ["Monday, March 1, 2027"]
  tab
}

test "help that's logged as a laptop wakes has the new day's date" {
  tab = just_woken()
  log_help(tab, "Mrs B")
  expect tab.texts(css(".latest li"))[0] == "Mrs B Food parcel, Mar 2 Harbor Trust"
}

test "midnight doesn't change the day of an entry that's half filled in" {
  tab = open_small("/")
  wait(14h + 55m)
  tab.type("Day", "2027-02-26")
  tab.type("Household", "Mrs B")
  wait(10m)
  expect tab.value("Day") == "2027-02-26"
}

test "whatever is done first after a sleep, the page knows the date" {
  tab = just_woken()
  match each(0..3) {
    0 => tab.click("Visit")
    1 => tab.press("m")
    else => {
      tab.hide()
      tab.show()
    }
  }

  expect tab.texts(css("hgroup p")) == ["Tuesday, March 2, 2027"]
  expect tab.value("Day") == "2027-03-02"
}

test "a new day changes the form's day just if no entry has been begun" {
  (day, nickname) = (each("2027-02-26", "2027-03-01"), each("", "Mrs B"))
  tab = open_small("/")
  tab.type("Day", day)
  tab.type("Household", nickname)
  wait(16h)
  expect tab.value("Day") == if nickname == "" { "2027-03-02" } else { day }
}

test "a log that comes back after a crash is shared out before a report is drafted" {
  tab = open_small("/reports/1/next")
  tab.store(:unsent, "help-log", json.encode(Saved { book: stale_book() }))
  expect tab.texts(css(".sheet tr"))[4] == "Food parcels 0 0 8"
}

test "however a log arrives, two open tabs leave it shared out for today" {
  (tab, text) = (just_woken(), json.encode(Saved { book: stale_book() }))
  other = open_tab("/")
  match each(0..3) {
    0 => tab.store(:unsent, "help-log", text)
    1 => other.store(:unsent, "help-log", text)
    else => {
      other.store(:unsent, "help-log", text, is_heard: false)
      other.reload()
    }
  }

  var expected = stale_book()
  expect share_out(edit expected, date("2027-03-02")) > 0
  expect saved_book(tab) == expected
}
