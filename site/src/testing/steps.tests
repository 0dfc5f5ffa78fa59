// What a person does on the page, for any page test to use. A step finds its own way from any
// screen, unless its comment says what has to be open.
import test_tabs { BrowserTab, css, role }
import ../rules/terms { Measure, Terms }

// It doesn't click if Today is showing, since a click would tell the page the date.
pub fn go_to_today(tab: BrowserTab) {
  if tab.address() != "/" { tab.click("Today") }
}

pub fn click_if_there(tab: BrowserTab, label: Str) {
  if tab.count(role(:button, label)) == 1 { tab.click(label) }
}

// Logs a food parcel, unless the form is set to a visit. A household that the log knows needs no
// area.
pub fn log_help(tab: BrowserTab, nickname: Str, area: Str? = none, day: Str? = none) {
  go_to_today(tab)
  if day is some(typed) { tab.type("Day", typed) }
  tab.type("Household", nickname)
  if area is some(name) { tab.type("Area", name) }
  tab.click(css(".log-form > button"))
}

// `entry` is as in "Visit for Ann, Jan 19, 2027", and `placing` as in "Keep it with Parish".
pub fn place(tab: BrowserTab, entry: Str, placing: Str) {
  tab.click("Log")
  tab.click(entry)
  tab.type("Where it counts", placing)
  tab.click("Save entry")
}

pub fn open_household(tab: BrowserTab, name: Str) {
  tab.click("Households")
  tab.click(name)
}

pub fn rename(tab: BrowserTab, from: Str, to: Str) {
  open_household(tab, from)
  tab.type("Nickname", to)
  tab.click("Save household")
}

// `duplicate` has its area, as in "Cy (Quay)". This stops before the yes.
pub fn begin_merge(tab: BrowserTab, kept: Str, duplicate: Str) {
  open_household(tab, kept)
  tab.type("Also logged under another nickname?", duplicate)
  tab.click("Merge…")
}

pub fn merge(tab: BrowserTab, kept: Str, duplicate: Str) {
  begin_merge(tab, kept, duplicate)
  tab.click("Merge them")
}

pub fn separate(tab: BrowserTab, household: Str, nickname: Str) {
  open_household(tab, household)
  tab.click("Separate {nickname}")
}

// The grant pays for both kinds of help.
pub fn add_grant(tab: BrowserTab, terms: Terms) {
  tab.click("Grants")
  tab.click("Add a grant")
  tab.type("Funder or grant", terms.name)
  tab.type("First day", "{terms.start}")
  tab.type("Last day", "{terms.end}")
  tab.type(css("dialog select"), terms.schedule.label)
  for measure in Measure.all {
    target = terms.targets.of(measure)
    if target > 0 { tab.type("{measure.label} promised", "{target}") }
  }

  enter_areas(tab, terms.areas)
  tab.click("Save grant")
}

pub fn end_grant_on(tab: BrowserTab, name: Str, last_day: Str) {
  tab.click("Grants")
  tab.click("Edit {name}")
  tab.type("Last day", last_day)
  tab.click("Save grant")
}

// A grant's form has to be open.
pub fn enter_areas(tab: BrowserTab, areas: [Text]) {
  for area in areas {
    tab.type("Areas", area)
    tab.press("enter")
  }
}

pub fn open_draft(tab: BrowserTab, funder: Str) {
  tab.click("Reports")
  tab.click("Prepare the report to {funder}")
}

// A draft has to be open.
pub fn lock_draft(tab: BrowserTab) {
  tab.click("Mark as sent")
  tab.click("Lock the report")
}

pub fn send_report(tab: BrowserTab, funder: Str, through: Str? = none) {
  open_draft(tab, funder)
  if through is some(day) { tab.type("Include help up to", day) }
  lock_draft(tab)
}

// This is for drawn histories, in which a funder may have nothing left to be told.
pub fn send_report_if_any(tab: BrowserTab, funder: Str) {
  tab.click("Reports")
  if tab.is_visible("Prepare the report to {funder}") { send_report(tab, funder) }
}

pub fn download_rows(tab: BrowserTab) -> Text {
  tab.click("Log")
  tab.click("Download these rows")
  tab.downloads().last()?.text() else ""
}

// The screen that takes the file has to be open.
pub fn choose_file(tab: BrowserTab, name: Str, bytes: [u8]) {
  tab.add_file(name, if name.ends_with(".csv") { "text/csv" } else { "application/json" }, bytes)
  tab.type(css("input[type=file]"), name)
}

pub fn choose_spreadsheet(tab: BrowserTab, bytes: [u8]) {
  tab.click("Log")
  tab.click("Bring in a spreadsheet")
  choose_file(tab, "help.csv", bytes)
}

pub fn download_backup(tab: BrowserTab) -> Text {
  tab.click("Backup")
  tab.click("Download a backup")
  tab.downloads().last()?.text() else ""
}

// An empty log is replaced at once. Any other waits for "Replace it".
pub fn choose_backup(tab: BrowserTab, text: Str) {
  tab.click("Backup")
  choose_file(tab, "backup.json", text)
}

pub fn erase(tab: BrowserTab) {
  tab.click("Backup")
  tab.click("Erase this log")
  tab.click("Erase it")
}
