// Locking a report while the browser can't save.
import json
import random
import test_tabs { BrowserTab, css, open_tab }
import ./rules/fixtures { date }
import ./rules/help { GrantId }
import ./rules/saved { Saved }
import ./testing/logs { county, open_parish, open_small, small_book }
import ./testing/shown { is_in_sight, log_contents, parcels_in_report }
import ./testing/steps {
  add_grant, choose_backup, click_if_there, download_backup, erase, log_help, open_draft,
  send_report, send_report_if_any,
}

with test_tabs

const offers = ["Copy as text", "Print", "Download a spreadsheet"]

fn offered(tab: BrowserTab) -> Int { offers.count(label => tab.is_visible(label)) }

fn says_unsaved(tab: BrowserTab) -> Bool {
  tab.has_text(css("main"), "Your report to Parish isn't saved")
}

fn lock_with_storage_full() -> BrowserTab {
  tab = open_parish()
  tab.set_storage_full(true)
  send_report(tab, "Parish")
  tab
}

test "a report whose lock wasn't saved isn't offered, even after a backup" {
  tab = lock_with_storage_full()
  expect offered(tab) == 0 and tab.texts(css(".stamp")) == ["Draft"]
  expect says_unsaved(tab)
  _ = download_backup(tab)
  tab.back()
  expect offered(tab) == 0 and says_unsaved(tab)
  tab.reload()
  tab.click("Reports")
  expect tab.texts(css(".trail li")) == ["Next report Sep 2, 2026 to Mar 29, 2027"]
}

test "a report is offered once another try saves it, and then it stays locked" {
  tab = lock_with_storage_full()
  tab.click("Try saving again")
  expect offered(tab) == 0 and says_unsaved(tab)
  expect tab.has_text(css("main"), "That try failed too.")
  tab.set_storage_full(false)
  tab.click("Try saving again")
  expect offered(tab) == 3 and not says_unsaved(tab)
  expect parcels_in_report(tab) == ["Food parcels 10 10 10"]
  tab.reload()
  add_grant(tab, county)
  open_draft(tab, "County")
  expect parcels_in_report(tab) == ["Food parcels 0 0 52"]
}

// It has the report that the page would draft first for Harbor Trust.
fn backup_with_a_report() -> Text {
  var book = small_book()
  draft = book.draft_report(GrantId(1), date("2027-01-31"), date("2027-03-01")) catch _ {
    panic("no draft")
  }

  book.send_report(GrantId(1), draft) catch _ { panic("the report was refused") }
  json.encode(Saved { book })
}

type Deed = lock_harbor | lock_county | restore | try_again | log | back_up | reload

fn carry_out(tab: BrowserTab, deed: Deed) {
  match deed {
    :lock_harbor => send_report_if_any(tab, "Harbor Trust")
    :lock_county => send_report_if_any(tab, "County Fund")
    :restore => {
      choose_backup(tab, backup_with_a_report())
      tab.click("Replace it")
    }
    :try_again => click_if_there(tab, "Try saving again")
    :log => {
      log_help(tab, "Mrs B")
      click_if_there(tab, "Log another")
    }
    :back_up => _ = download_backup(tab)
    :reload => tab.reload()
  }
}

// The reports that the tab lists as sent, and the entries that it shows as locked.
fn shown_as_sent(tab: BrowserTab) -> List<Text> {
  tab.click("Reports")
  reports = tab.texts(css(".trail .sent"))
  tab.click("Log")
  reports + tab.texts(css("tbody tr", showing: "In report"))
}

test "whatever fails to be saved, what a tab shows as sent stays sent, there and after a reload" {
  set_time_limit(120s)
  (tabs, fresh) = ([open_small("/"), open_tab("/")], open_tab("/"))
  var seen = [List<Text>(), List<Text>()]
  var rng = random.new(each(0..10))
  for _ in 0..8 {
    index = rng.below(2)
    tabs[index].set_storage_full(rng.below(2) == 0)
    carry_out(tabs[index], Deed.all[rng.below(Deed.all.size)])
    shown = shown_as_sent(tabs[index])
    expect seen[index].all(it => shown.has(it))
    seen[index] = shown

    fresh.reload()
    kept = shown_as_sent(fresh)
    expect (seen[0] + seen[1]).all(it => kept.has(it))
  }
}

test "a backup's reports aren't shown as sent until they're saved here" {
  tab = open_tab("/")
  tab.set_storage_full(true)
  choose_backup(tab, backup_with_a_report())
  expect tab.has_text(css(".problem"), "its sent reports couldn't be saved")
  expect shown_as_sent(tab).is_empty()
  tab.set_storage_full(false)
  choose_backup(tab, backup_with_a_report())
  tab.reload()
  expect shown_as_sent(tab).size == 3
}

test "a report that was saved earlier is still offered while the next can't be saved" {
  tab = open_small("/")
  send_report(tab, "Harbor Trust")
  tab.set_storage_full(true)
  send_report(tab, "Harbor Trust")
  tab.click("Reports")
  expect tab.texts(css(".trail .sent")) == ["Report 1 Jan 1, 2027 to Jan 31, 2027"]
  tab.click("Report 1")
  expect offered(tab) == 3
}

test "help that's logged after a failed lock is kept, and the old figures aren't sent" {
  tab = lock_with_storage_full()
  log_help(tab, "Home 1")
  tab.set_storage_full(false)
  tab.click("Try saving again")
  expect tab.is_visible("The figures have just changed, so look them over again.")
  expect not says_unsaved(tab)
  send_report(tab, "Parish")
  expect parcels_in_report(tab) == ["Food parcels 11 11 10"]
}

test "a lock that's given up isn't saved along with a later change" {
  tab = lock_with_storage_full()
  tab.click("Leave it as a draft")
  expect not says_unsaved(tab)
  tab.set_storage_full(false)
  log_help(tab, "Home 1")
  tab.reload()
  tab.click("Backup")
  expect log_contents(tab) == ["The log has 1 grant, 11 entries, and 0 sent reports."]
}

test "an unsaved report is forgotten when its log is erased" {
  tab = lock_with_storage_full()
  erase(tab)
  expect not says_unsaved(tab)
}

test "taking back an unsaved lock doesn't write over what another tab has saved" {
  tab = lock_with_storage_full()
  tab.set_storage_full(false)
  other = open_tab("/")
  log_help(other, "Home 1")
  tab.click("Try saving again")
  expect offered(tab) == 0
  other.reload()
  other.click("Backup")
  expect log_contents(other) == ["The log has 1 grant, 11 entries, and 0 sent reports."]
}

test "a failed restore leaves a log that can't be read as it was" {
  tab = open_tab("/")
  tab.store(:unsent, "help-log", "\{\"book\": 7")
  tab.set_storage_full(true)
  choose_backup(tab, backup_with_a_report())
  tab.click("Download it as it is")
  expect tab.downloads()[0].text() == "\{\"book\": 7"
}

test "on a phone, a failed lock's notice comes into sight" {
  tab = open_parish()
  tab.resize(390, 600)
  tab.set_storage_full(true)
  send_report(tab, "Parish")
  expect is_in_sight(tab, css(".alert", showing: "isn't saved"))
}

test "another try isn't offered for a draft that has since been changed on the screen" {
  tab = lock_with_storage_full()
  expect tab.has_text(css("main"), "It covers Sep 2, 2026 to Mar 1, 2027")
  tab.type("Include help up to", "2027-02-15")
  expect not tab.is_visible("Try saving again")
}
