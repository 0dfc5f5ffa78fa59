// Locking a report while the browser can't save.
import test_tabs { BrowserTab, css }
import ./kitchen { download, lock }
import ./parish { add_county, open_parish, parish_draft }

with test_tabs

const offers = ["Copy as text", "Print", "Download a spreadsheet"]

fn offered(tab: BrowserTab) -> Int { offers.count(label => tab.is_visible(label)) }

fn says_unsaved(tab: BrowserTab) -> Bool {
  tab.has_text(css("main"), "Your report to Parish isn't saved")
}

fn lock_with_storage_full() -> BrowserTab {
  tab = open_parish()
  tab.visit(parish_draft)
  tab.set_storage_full(true)
  lock(tab)
  tab
}

test "a report whose lock wasn't saved isn't offered, even after a backup" {
  tab = lock_with_storage_full()
  expect offered(tab) == 0 and tab.texts(css(".stamp")) == ["Draft"]
  expect says_unsaved(tab)
  _ = download(tab)
  tab.back()
  expect offered(tab) == 0 and says_unsaved(tab)
  tab.reload()
  tab.click("Reports")
  expect tab.texts(css(".trail li")) == ["Next report Sep 2, 2026 to Mar 29, 2027"]
}

test "a report is offered once another try saves it, and then it stays locked" {
  tab = lock_with_storage_full()
  tab.click("Try saving again")
  expect offered(tab) == 0 and says_unsaved(tab)
  tab.set_storage_full(false)
  tab.click("Try saving again")
  expect offered(tab) == 3 and not says_unsaved(tab)
  expect tab.texts(css(".sheet tr", showing: "Food parcels")) == ["Food parcels 10 10 10"]
  tab.reload()
  tab.click("Grants")
  add_county(tab)
  tab.click("Reports")
  tab.click("Prepare the report to County")
  expect tab.texts(css(".sheet tr", showing: "Food parcels")) == ["Food parcels 0 0 52"]
}
