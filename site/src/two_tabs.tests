// One tab changes the log while another has it open. test/two_tabs.mjs has them save at once.
import test_tabs { BrowserTab, css, open_tab }
import ./testing/logs { open_small }
import ./testing/shown { counts_on_today, problems, saved_book }
import ./testing/steps { lock_draft, log_help, rename }

with test_tabs

test "two tabs log at once, and each shows the other's entries" {
  first = open_small("/")
  second = open_tab("/")
  first.type("Household", "Mrs B")
  log_help(second, "Green gate", area: "Quay")
  first.click("Log it")
  for tab in [first, second] { expect counts_on_today(tab)[..2] == ["3 of 4", "5 of 8"] }
}

test "an Undo doesn't erase what another tab has logged since" {
  first = open_small("/")
  log_help(first, "Mrs B")
  second = open_tab("/")
  log_help(second, "Green gate", area: "Quay")
  first.click("Undo")
  expect first.is_visible("The log has changed since, so that can't be undone.")
  expect counts_on_today(first)[..2] == ["3 of 4", "5 of 8"]
}

test "an entry that another tab has just reported can't be saved from a form that was open" {
  tab = open_small("/log")
  tab.click("Food parcel for Mrs B, Jan 20, 2027")
  tab.type("Area", "Mill")
  other = open_tab("/reports/1/next")
  lock_draft(other)
  expect tab.texts(css("dialog button")) == ["Close"]
}

test "saving an entry doesn't split a household that another tab has just renamed" {
  tab = open_small("/log")
  tab.click("Food parcel for Blue door, Jan 5, 2027")
  other = open_tab("/households")
  rename(other, "Blue door", "Red door")
  tab.type("Note", "Left with a neighbor")
  tab.click("Save entry")
  expect other.texts(css("tbody .row-link")) == ["Mrs B", "Red door", "Twins"]
}

table Edit     | address: Str  | opener: Str                           | field: Str                             | typed: Str                   | button: Str {
  entry_note   | "/log"        | "Food parcel for Mrs B, Jan 20, 2027" | "Note"                                 | "Out"                        | "Save entry"
  entry_day    | "/log"        | "Food parcel for Mrs B, Jan 20, 2027" | "Day"                                  | "2027-01-21"                 | "Save entry"
  entry_place  | "/log"        | "Food parcel for Mrs B, Jan 20, 2027" | "Where it counts"                      | "Keep it out of every grant" | "Save entry"
  grant_target | "/grants"     | "Edit Harbor Trust"                   | "Households promised"                  | "9"                          | "Save grant"
  grant_end    | "/grants"     | "Edit Harbor Trust"                   | "Last day"                             | "2027-05-31"                 | "Save grant"
  nickname     | "/households" | "Mrs B"                               | "Nickname"                             | "Mrs C"                      | "Save household"
  history      | "/households" | "Mrs B"                               | "We helped them before this log began" | ""                           | "Save household"
}

fn begin(tab: BrowserTab, change: Edit) {
  tab.visit(change.address)
  tab.click(change.opener)
  if change == :history { tab.click(change.field) } else { tab.type(change.field, change.typed) }
}

// Returns the tab whose form is still open.
fn overtaken(slow: Edit, quick: Edit) -> BrowserTab {
  (tab, other) = (open_small("/"), open_tab("/"))
  begin(tab, slow)
  begin(other, quick)
  other.click(quick.button)
  tab
}

test "no form saves over a change to what it shows" {
  (slow, quick) = each(
    (Edit.entry_note, Edit.entry_day),
    (Edit.entry_note, Edit.entry_place),
    (Edit.entry_day, Edit.entry_note),
    (Edit.entry_day, Edit.nickname),
    (Edit.grant_target, Edit.grant_end),
    (Edit.nickname, Edit.history),
    (Edit.history, Edit.nickname),
  )
  tab = overtaken(slow, quick)
  theirs = saved_book(tab)
  tab.click(slow.button)
  expect problems(tab) == ["This has changed since you opened it. Cancel, and open it again."]
  expect saved_book(tab) == theirs
}

test "a form still saves after a change to something else" {
  (slow, quick) = each(
    (Edit.entry_note, Edit.grant_target),
    (Edit.grant_end, Edit.entry_place),
    (Edit.nickname, Edit.entry_day),
  )
  tab = overtaken(slow, quick)
  theirs = saved_book(tab)
  tab.click(slow.button)
  expect tab.count(css("dialog")) == 0 and saved_book(tab) != theirs
}
