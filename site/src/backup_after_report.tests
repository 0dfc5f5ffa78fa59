// Asking for a backup after a report, and warning of what a restored one may lack.
import json
import random
import test_tabs { BrowserTab, css, open_tab, wait }
import ./rules/fixtures { send_through }
import ./rules/help { GrantId }
import ./rules/saved { Saved }
import ./testing/logs { open_parish, open_small, open_stored, open_three, small_book }
import ./testing/shown { counts_on_today, is_in_sight, saved_book }
import ./testing/steps {
  choose_backup, choose_file, click_if_there, download_backup, log_help, send_report,
  send_report_if_any,
}

with test_tabs

fn today_asks(tab: BrowserTab) -> Bool {
  tab.click("Today")
  tab.is_visible("Time for a backup")
}

fn report_asks(tab: BrowserTab, grant: Int = 1, number: Int = 1) -> Bool {
  tab.click("Reports")
  tab.click(css("a[href='/reports/{grant}/sent/{number}']"))
  expect tab.is_visible("Copy as text")
  tab.is_visible("Download a backup")
}

fn warnings(tab: BrowserTab) -> List<Text> { tab.texts(css("#restored")) }

const march_warning = "You restored a backup that was made on March 1, 2027. Help in any report that you've sent since then could be claimed again. Dismiss"

test "a sent report asks for a backup until one has it, though there was one earlier that day" {
  tab = open_parish()
  _ = download_backup(tab)
  expect not today_asks(tab)
  send_report(tab, "Parish")
  tab.click("Copy as text")
  expect (tab.copied() else "").contains("Food parcels: 10 added")
  expect today_asks(tab) and report_asks(tab)
  tab.reload()
  expect today_asks(tab) and report_asks(tab)
  tab.click("Download a backup")
  expect not today_asks(tab) and not report_asks(tab)
  tab.reload()
  expect not today_asks(tab) and not report_asks(tab)
}

test "Backup says when the last one was, and warns while it lacks a report" {
  warning = "You've sent a report that needs backing up."
  tab = open_three()
  send_report(tab, "Parish")
  tab.click("Backup")
  expect tab.has_text(css("main"), "You haven't made a backup yet.") and tab.is_visible(warning)
  _ = download_backup(tab)
  expect tab.has_text(css("main"), "Your last backup was on Mar 1, 2027.")
  expect not tab.is_visible(warning)
}

test "restoring says when the backup was made, and warns until that's dismissed" {
  tab = open_parish()
  first = download_backup(tab)
  send_report(tab, "Parish")
  second = download_backup(tab)
  tab.close()
  wait(7 * 24h)

  laptop = open_tab("/", browser: "laptop")
  choose_backup(laptop, first)
  expect warnings(laptop) == [march_warning]
  wait(1m)
  _ = download_backup(laptop)
  laptop.reload()
  laptop.click("Today")
  expect warnings(laptop) == [march_warning]
  laptop.click(css("#restored button"))
  laptop.reload()
  expect warnings(laptop).is_empty()

  phone = open_tab("/", browser: "phone")
  choose_backup(phone, second)
  expect not today_asks(phone) and not report_asks(phone)
  expect phone.texts(css(".stamp")) == ["Sent Mar 1, 2027"]
}

type Deed = lock_harbor | lock_county | log | back_up | restore | move_on | reload

// Each report's page asks just if the file lacks that report, and Today just if any page does.
fn expect_asking_to_follow(tab: BrowserTab, file: Str) {
  backup = json.try_decode<Saved>(file) else panic("the backup can't be read")
  book = saved_book(tab) else panic("the log can't be read")
  var lacks_any = false
  for id, grant in book.grants {
    for index, report in grant.reports {
      lacks = not backup.book.grants[id].reports.has(report)
      expect report_asks(tab, grant: Int(id), number: index + 1) == lacks
      lacks_any = lacks_any or lacks
    }
  }

  expect today_asks(tab) == lacks_any
}

test "in any order of events, both tabs ask just when the latest backup lacks a report" {
  set_time_limit(120s)
  tabs = [open_small("/"), open_tab("/")]
  var file = download_backup(tabs[0]), rng = random.new(each(0..8))
  for _ in 0..8 {
    tab = tabs[rng.below(2)]
    match Deed.all[rng.below(Deed.all.size)] {
      :lock_harbor => send_report_if_any(tab, "Harbor Trust")
      :lock_county => send_report_if_any(tab, "County Fund")
      :log => {
        log_help(tab, "Mrs B")
        click_if_there(tab, "Log another")
      }
      :back_up => file = download_backup(tab)
      :restore => {
        choose_backup(tab, file)
        tab.click("Replace it")
      }
      :move_on => wait(24h)
      :reload => tab.reload()
    }

    expect_asking_to_follow(tabs[rng.below(2)], file)
  }
}

// A log or a backup from before the page noted which reports a backup has. Harbor Trust's reports
// were sent on January 31 and February 20.
fn older_log(backed_up_on: Str?) -> Text {
  var book = small_book()
  for day in ["2027-01-31", "2027-02-20"] { _ = send_through(edit book, GrantId(1), day) }
  day = json.encode(backed_up_on.map(it => Text(it)))
  "\{\"book\":{json.encode(book)},\"is_example\":false,\"backed_up_on\":{day},\"told_apart\":[]}"
}

test "an older log asks for each report that wasn't sent before the day of its last backup" {
  (day, first, second) = each<(Text?, Bool, Bool)>(
    (none, true, true),
    ("2027-01-31", true, true),
    ("2027-02-19", false, true),
    ("2027-02-20", false, true),
    ("2027-02-21", false, false),
  )
  tab = open_stored(older_log(day))
  log_help(tab, "Mrs B")
  expect today_asks(tab) == second
  expect report_asks(tab, number: 1) == first and report_asks(tab, number: 2) == second
}

test "an older log asks after a new report, even if its last backup's day is still to come" {
  tab = open_stored(older_log("2027-03-02"))
  expect not today_asks(tab)
  send_report(tab, "County Fund")
  expect today_asks(tab) and report_asks(tab, grant: 2)
}

test "an older backup is restored with its figures, and doesn't ask" {
  tab = open_tab("/")
  choose_backup(tab, older_log("2027-02-20"))
  expect tab.has_text(css("#restored"), "made on February 20, 2027")
  expect not report_asks(tab, number: 2) and not today_asks(tab)
  expect counts_on_today(tab) == ["2 of 4", "3 of 8", "1 of 2", "3 of 10"]
}

test "the example doesn't ask, even after a report is sent in it" {
  tab = open_tab("/")
  tab.store(:unsent, "help-log", json.encode(Saved { book: small_book(), is_example: true }))
  send_report(tab, "Harbor Trust")
  expect not today_asks(tab) and not report_asks(tab)
}

test "a backup that doesn't say when it was made still brings the warning" {
  tab = open_tab("/")
  choose_backup(tab, older_log(none))
  expect tab.has_text(css("#restored"), "doesn't say when it was made. Help in any report")
}

test "a tab that has fallen behind says that its backup lacks another tab's report" {
  (tab, other) = (open_small("/"), open_tab("/"))
  lacks = "That backup lacks a report that another tab has sent. Reload, and download another."
  tab.set_storage_full(true)
  log_help(tab, "Mrs B")
  _ = download_backup(tab)
  expect not tab.is_visible(lacks)
  tab.set_storage_full(false)
  send_report(other, "Harbor Trust")
  _ = download_backup(tab)
  expect tab.is_visible(lacks)
}

test "a printed report has neither the warning nor the request for a backup" {
  tab = open_tab("/")
  choose_backup(tab, older_log("2027-02-20"))
  send_report(tab, "County Fund")
  expect tab.is_visible(css("#restored")) and tab.is_visible("Download a backup")
  tab.set_printing(true)
  expect tab.is_visible("Sent Mar 1, 2027")
  expect not tab.is_visible(css("#restored")) and not tab.is_visible("Download a backup")
}

test "on a phone, the warning comes into sight" {
  tab = open_small("/backup")
  tab.resize(390, 600)
  tab.focus("Erase this log")
  choose_file(tab, "backup.json", older_log("2027-02-20"))
  tab.click("Replace it")
  expect is_in_sight(tab, css("#restored"))
}
