import test_tabs { css, open_blank_tab, open_tab, wait }
import ./rules/book { Book }
import ./rules/fixtures { date, give }
import ./rules/help { Help, Kind }
import ./rules/sharing { share_out }
import ./rules/terms { Targets, Terms }
import ./testing/logs { open_small, open_with }
import ./testing/shown { counts_on_today, log_contents }
import ./testing/steps { lock_draft, log_help }

with test_tabs

const screens = [
  "/", "/log", "/households", "/grants", "/reports", "/reports/1/next", "/backup", "/log/bring-in",
]

test "two tabs log at once, and each shows the other's entries" {
  first = open_small("/")
  second = open_tab("/")
  first.type("Household", "Mrs B")
  log_help(second, "Green gate", area: "Quay")
  first.click("Log it")
  for tab in [first, second] { expect counts_on_today(tab)[..2] == ["3 of 4", "5 of 8"] }
}

test "an Undo doesn't erase what another tab has logged since" {
  first = open_small("/")
  log_help(first, "Mrs B")
  second = open_tab("/")
  log_help(second, "Green gate", area: "Quay")
  first.click("Undo")
  expect first.is_visible("The log has changed since, so that can't be undone.")
  expect counts_on_today(first)[..2] == ["3 of 4", "5 of 8"]
}

test "an entry that another tab has just reported can't be saved from a form that was open" {
  tab = open_small("/log")
  tab.click("Food parcel for Mrs B, Jan 20, 2027")
  tab.type("Area", "Mill")
  other = open_tab("/reports/1/next")
  lock_draft(other)
  expect tab.texts(css("dialog button")) == ["Close"]
}

test "entries shift as the days pass, even if nothing is logged" {
  var book = Book()
  (start, end) = (date("2027-03-01"), date("2027-04-09"))
  _ = book.add_grant(Terms {
    name: "Slow",
    start,
    end: date("2027-12-31"),
    targets: Targets { parcels: 9 },
  })

  for name in ["Ann", "Bo", "Cy"] { _ = give(edit book, "2027-03-01", name) }
  share_out(edit book, start)
  _ = book.add_grant(Terms { name: "Quick", start, end, targets: Targets { parcels: 40 } })
  tab = open_with(book, "/")
  expect counts_on_today(tab) == ["0 of 40", "3 of 9"]
  wait(48h)
  expect counts_on_today(tab) == ["2 of 40", "1 of 9"]
}

test "today is the date where the person is" {
  tab = open_blank_tab()
  tab.set_time_zone("Pacific/Honolulu")
  tab.visit("/grants")
  tab.click("Add a grant")

  // It's still February 28 there.
  expect tab.value("First day") == "2027-02-01"
}

test "every screen of the example fits a phone" {
  set_time_limit(120s)
  tab = open_tab("/")
  tab.resize(360, 740)
  expect not tab.overflows_horizontally(css("html"))
  tab.click("Look around an example")
  for address in screens {
    tab.visit(address)
    expect tab.count(css("h1")) == 1 and not tab.overflows_horizontally(css("html"))
  }
}

test "a printed report has nothing of the page around it" {
  tab = open_small("/reports/1/next")
  expect tab.is_visible("Backup") and tab.is_visible("Mark as sent")
  tab.set_printing(true)
  expect tab.is_visible("Draft")
    and not tab.is_visible("Backup")
    and not tab.is_visible("Mark as sent")
}

test "clicking and typing at random breaks nothing" {
  set_time_limit(120s)
  open_small(screens[each(0..8)]).run_random_steps(30)
}

// Five entries a day for three years, among 600 households, and none of them reported yet.
fn large_book() -> Book {
  var book = Book()
  (start, end) = (date("2024-03-01"), date("2027-12-31"))
  targets = Targets { households: 700, new_households: 500, visits: 1200, parcels: 1500 }
  for name in ["First", "Second", "Third"] {
    _ = book.add_grant(Terms { name, start, end, targets })
  }

  nicknames = List.filled_by(600, number => book.nickname_for("Flat {number}"))
  for number in 0..5400 {
    day = start.plus_days(number / 5) else panic("no such day")
    kind = if number % 7 < 3 { Kind.visit } else { Kind.parcel }
    help = Help { day, nickname: nicknames[number * 13 % 600], kind, area: "Quay" }
    _ = book.log(help, day) catch _ { panic("the help was refused") }
  }

  share_out(edit book, date("2027-03-01"))
  book
}

test "a log of three busy years can be added to and shared out again" {
  set_time_limit(120s)
  tab = open_with(large_book(), "/")
  log_help(tab, "Flat 1")
  tab.click("Grants")
  tab.click("Add a grant")
  tab.type("Funder or grant", "Fourth")
  tab.type("First day", "2024-03-01")
  tab.type("Visits promised", "1200")
  tab.click("Save grant")
  tab.click("Backup")
  expect log_contents(tab) == ["The log has 4 grants, 5,401 entries, and 0 sent reports."]
}
