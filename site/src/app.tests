// The page as a whole: on a phone, on paper, used at random, and with a large log.
import test_tabs { css, open_tab }
import ./rules/book { Book }
import ./rules/fixtures { date }
import ./rules/help { Help, Kind }
import ./rules/sharing { share_out }
import ./rules/terms { Targets, Terms }
import ./testing/logs { open_small, open_with }
import ./testing/shown { log_contents }
import ./testing/steps { log_help }

with test_tabs

const screens = [
  "/", "/log", "/households", "/grants", "/reports", "/reports/1/next", "/backup", "/log/bring-in",
]

test "every screen of the example fits a phone" {
  set_time_limit(120s)
  tab = open_tab("/")
  tab.resize(360, 740)
  expect not tab.overflows_horizontally(css("html"))
  tab.click("Look around an example")
  for address in screens {
    tab.visit(address)
    expect tab.count(css("h1")) == 1 and not tab.overflows_horizontally(css("html"))
  }
}

test "a printed report has nothing of the page around it" {
  tab = open_small("/reports/1/next")
  expect tab.is_visible("Backup") and tab.is_visible("Mark as sent")
  tab.set_printing(true)
  expect tab.is_visible("Draft")
    and not tab.is_visible("Backup")
    and not tab.is_visible("Mark as sent")
}

test "clicking and typing at random breaks nothing" {
  set_time_limit(120s)
  open_small(screens[each(0..8)]).run_random_steps(30)
}

// Five entries a day for three years, among 600 households, and none of them reported yet.
fn large_book() -> Book {
  var book = Book()
  (start, end) = (date("2024-03-01"), date("2027-12-31"))
  targets = Targets { households: 700, new_households: 500, visits: 1200, parcels: 1500 }
  for name in ["First", "Second", "Third"] {
    _ = book.add_grant(Terms { name, start, end, targets })
  }

  nicknames = List.filled_by(600, number => book.nickname_for("Flat {number}"))
  for number in 0..5400 {
    day = start.plus_days(number / 5) else panic("no such day")
    kind = if number % 7 < 3 { Kind.visit } else { Kind.parcel }
    help = Help { day, nickname: nicknames[number * 13 % 600], kind, area: "Quay" }
    _ = book.log(help, day) catch _ { panic("the help was refused") }
  }

  share_out(edit book, date("2027-03-01"))
  book
}

test "a log of three busy years can be added to and shared out again" {
  set_time_limit(120s)
  tab = open_with(large_book(), "/")
  log_help(tab, "Flat 1")
  tab.click("Grants")
  tab.click("Add a grant")
  tab.type("Funder or grant", "Fourth")
  tab.type("First day", "2024-03-01")
  tab.type("Visits promised", "1200")
  tab.click("Save grant")
  tab.click("Backup")
  expect log_contents(tab) == ["The log has 4 grants, 5,401 entries, and 0 sent reports."]
}
