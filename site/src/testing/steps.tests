// What a person does on the page, for any page test to use.
import test_tabs { BrowserTab, css, role }

pub fn click_if_there(tab: BrowserTab, label: Str) {
  if tab.count(role(:button, label)) == 1 { tab.click(label) }
}

// Logs a food parcel on the day's page. A household that the log knows needs no area.
pub fn log_help(tab: BrowserTab, nickname: Str, area: Str? = none) {
  tab.type("Household", nickname)
  if area is some(name) { tab.type("Area", name) }
  tab.click(css(".log-form > button"))
}

pub fn add_grant(tab: BrowserTab, name: Str, start: Str, end: Str, parcels: Int) {
  tab.click("Add a grant")
  tab.type("Funder or grant", name)
  tab.type("First day", start)
  tab.type("Last day", end)
  tab.type("Food parcels promised", "{parcels}")
  tab.type(css("dialog select"), "Monthly")
  tab.click("Save grant")
}

pub fn add_county(tab: BrowserTab) { add_grant(tab, "County", "2027-02-01", "2028-01-31", 52) }

// County runs through 2027, and promises 52 parcels.
pub fn add_county_for(tab: BrowserTab, areas: [Str]) {
  tab.click("Grants")
  tab.click("Add a grant")
  tab.type("Funder or grant", "County")
  tab.type("First day", "2027-01-01")
  tab.type("Last day", "2027-12-31")
  tab.type("Food parcels promised", "52")
  for area in areas {
    tab.type("Areas", area)
    tab.press("enter")
  }

  tab.click("Save grant")
}

// Marks the draft that's open as sent.
pub fn lock(tab: BrowserTab) {
  tab.click("Mark as sent")
  tab.click("Lock the report")
}

// Sends a funder's next report, if there can be one.
pub fn lock_next(tab: BrowserTab, funder: Str) {
  tab.click("Reports")
  if not tab.is_visible("Prepare the report to {funder}") { return }
  tab.click("Prepare the report to {funder}")
  lock(tab)
}

// Sends the draft that's open, and returns its row for parcels.
pub fn send_draft(tab: BrowserTab) -> Text {
  lock(tab)
  tab.texts(css(".sheet tr", showing: "Food parcels"))[0]
}

pub fn download(tab: BrowserTab) -> Text {
  tab.click("Backup")
  tab.click("Download a backup")
  tab.downloads().last()?.text() else ""
}

pub fn choose_file(tab: BrowserTab, text: Str) {
  tab.click("Backup")
  tab.add_file("backup.json", "application/json", text.bytes)
  tab.type(css("input[type=file]"), "backup.json")
}
