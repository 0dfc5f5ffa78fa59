// Asking for a backup after a report, and warning of what a restored one may lack.
import test_tabs { BrowserTab, css, open_tab, wait }
import ./kitchen { choose_file, download, lock }
import ./parish { open_parish, parish_draft }

with test_tabs

fn today_asks(tab: BrowserTab) -> Bool {
  tab.click("Today")
  tab.is_visible("Time for a backup")
}

fn report_asks(tab: BrowserTab, grant: Int = 1, number: Int = 1) -> Bool {
  tab.click("Reports")
  tab.click(css("a[href='/reports/{grant}/sent/{number}']"))
  expect tab.is_visible("Copy as text")
  tab.is_visible("Download a backup")
}

fn lock_parish(tab: BrowserTab) {
  tab.visit(parish_draft)
  lock(tab)
}

fn warnings(tab: BrowserTab) -> List<Text> { tab.texts(css(".restored")) }

const march_warning = "You restored a backup that was made on March 1, 2027. Help in any report that you've sent since then could be claimed again. Dismiss"

test "a sent report asks for a backup until one has it, though there was one earlier that day" {
  tab = open_parish()
  _ = download(tab)
  expect not today_asks(tab)
  lock_parish(tab)
  tab.click("Copy as text")
  expect (tab.copied() else "").contains("Food parcels: 10 added")
  expect today_asks(tab) and report_asks(tab)
  tab.reload()
  expect today_asks(tab) and report_asks(tab)
  tab.click("Download a backup")
  expect not today_asks(tab) and not report_asks(tab)
  tab.reload()
  expect not today_asks(tab) and not report_asks(tab)
}

test "restoring says when the backup was made, and warns until that's dismissed" {
  tab = open_parish()
  first = download(tab)
  lock_parish(tab)
  second = download(tab)
  tab.close()
  wait(7 * 24h)

  laptop = open_tab("/", browser: "laptop")
  choose_file(laptop, first)
  expect warnings(laptop) == [march_warning]
  wait(1m)
  _ = download(laptop)
  laptop.reload()
  laptop.click("Today")
  expect warnings(laptop) == [march_warning]
  laptop.click(css(".restored button"))
  laptop.reload()
  expect warnings(laptop).is_empty()

  phone = open_tab("/", browser: "phone")
  choose_file(phone, second)
  expect not today_asks(phone) and not report_asks(phone)
  expect phone.texts(css(".stamp")) == ["Sent Mar 1, 2027"]
}
