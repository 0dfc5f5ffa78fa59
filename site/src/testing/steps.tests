// What a person does on the page, for any page test to use. A step finds its own way from any
// screen, unless its comment says what has to be open.
import test_tabs { BrowserTab, css, role }
import ../rules/terms { Measure, Terms }

// It doesn't click if Today is showing, since a click would tell the page the date.
pub fn go_to_today(tab: BrowserTab) {
  if tab.address() != "/" { tab.click("Today") }
}

pub fn click_if_there(tab: BrowserTab, label: Str) {
  if tab.count(role(:button, label)) == 1 { tab.click(label) }
}

// Logs a food parcel, unless the form is set to a visit. A household that the log knows needs no
// area.
pub fn log_help(tab: BrowserTab, nickname: Str, area: Str? = none, day: Str? = none) {
  go_to_today(tab)
  if day is some(typed) { tab.type("Day", typed) }
  tab.type("Household", nickname)
  if area is some(name) { tab.type("Area", name) }
  tab.click(css(".log-form > button"))
}

// The grant pays for both kinds of help.
pub fn add_grant(tab: BrowserTab, terms: Terms) {
  tab.click("Grants")
  tab.click("Add a grant")
  tab.type("Funder or grant", terms.name)
  tab.type("First day", "{terms.start}")
  tab.type("Last day", "{terms.end}")
  tab.type(css("dialog select"), terms.schedule.label)
  for measure in Measure.all {
    target = terms.targets.of(measure)
    if target > 0 { tab.type("{measure.label} promised", "{target}") }
  }

  enter_areas(tab, terms.areas)
  tab.click("Save grant")
}

// A grant's form has to be open.
pub fn enter_areas(tab: BrowserTab, areas: [Text]) {
  for area in areas {
    tab.type("Areas", area)
    tab.press("enter")
  }
}

pub fn open_draft(tab: BrowserTab, funder: Str) {
  tab.click("Reports")
  tab.click("Prepare the report to {funder}")
}

// A draft has to be open.
pub fn lock_draft(tab: BrowserTab) {
  tab.click("Mark as sent")
  tab.click("Lock the report")
}

pub fn send_report(tab: BrowserTab, funder: Str, through: Str? = none) {
  open_draft(tab, funder)
  if through is some(day) { tab.type("Include help up to", day) }
  lock_draft(tab)
}

// This is for drawn histories, in which a funder may have nothing left to be told.
pub fn send_report_if_any(tab: BrowserTab, funder: Str) {
  tab.click("Reports")
  if tab.is_visible("Prepare the report to {funder}") { send_report(tab, funder) }
}

pub fn choose_spreadsheet(tab: BrowserTab, bytes: [u8]) {
  tab.click("Log")
  tab.click("Bring in a spreadsheet")
  tab.add_file("help.csv", "text/csv", bytes)
  tab.type(css("input[type=file]"), "help.csv")
}

pub fn download_backup(tab: BrowserTab) -> Text {
  tab.click("Backup")
  tab.click("Download a backup")
  tab.downloads().last()?.text() else ""
}

// An empty log is replaced at once. Any other waits for "Replace it".
pub fn choose_backup(tab: BrowserTab, text: Str) {
  tab.click("Backup")
  tab.add_file("backup.json", "application/json", text.bytes)
  tab.type(css("input[type=file]"), "backup.json")
}
