// A form that's open in one tab, while another tab changes the log.
import test_tabs { BrowserTab, css, open_tab }
import ./testing/logs { open_small }
import ./testing/shown { problems, saved_book }
import ./testing/steps { rename }

with test_tabs

test "saving an entry doesn't split a household that another tab has just renamed" {
  tab = open_small("/log")
  tab.click("Food parcel for Blue door, Jan 5, 2027")
  other = open_tab("/households")
  rename(other, "Blue door", "Red door")
  tab.type("Note", "Left with a neighbor")
  tab.click("Save entry")
  expect other.texts(css("tbody .row-link")) == ["Mrs B", "Red door", "Twins"]
}

table Edit     | address: Str  | opener: Str                           | field: Str                             | typed: Str                   | button: Str {
  entry_note   | "/log"        | "Food parcel for Mrs B, Jan 20, 2027" | "Note"                                 | "Out"                        | "Save entry"
  entry_day    | "/log"        | "Food parcel for Mrs B, Jan 20, 2027" | "Day"                                  | "2027-01-21"                 | "Save entry"
  entry_place  | "/log"        | "Food parcel for Mrs B, Jan 20, 2027" | "Where it counts"                      | "Keep it out of every grant" | "Save entry"
  grant_target | "/grants"     | "Edit Harbor Trust"                   | "Households promised"                  | "9"                          | "Save grant"
  grant_end    | "/grants"     | "Edit Harbor Trust"                   | "Last day"                             | "2027-05-31"                 | "Save grant"
  nickname     | "/households" | "Mrs B"                               | "Nickname"                             | "Mrs C"                      | "Save household"
  history      | "/households" | "Mrs B"                               | "We helped them before this log began" | ""                           | "Save household"
}

fn begin(tab: BrowserTab, change: Edit) {
  tab.visit(change.address)
  tab.click(change.opener)
  if change == :history { tab.click(change.field) } else { tab.type(change.field, change.typed) }
}

// Returns the tab whose form is still open.
fn overtaken(slow: Edit, quick: Edit) -> BrowserTab {
  (tab, other) = (open_small("/"), open_tab("/"))
  begin(tab, slow)
  begin(other, quick)
  other.click(quick.button)
  tab
}

test "no form saves over a change to what it shows" {
  (slow, quick) = each(
    (Edit.entry_note, Edit.entry_day),
    (Edit.entry_note, Edit.entry_place),
    (Edit.entry_day, Edit.entry_note),
    (Edit.entry_day, Edit.nickname),
    (Edit.grant_target, Edit.grant_end),
    (Edit.nickname, Edit.history),
    (Edit.history, Edit.nickname),
  )
  tab = overtaken(slow, quick)
  theirs = saved_book(tab)
  tab.click(slow.button)
  expect problems(tab) == ["This has changed since you opened it. Cancel, and open it again."]
  expect saved_book(tab) == theirs
}

test "a form still saves after a change to something else" {
  (slow, quick) = each(
    (Edit.entry_note, Edit.grant_target),
    (Edit.grant_end, Edit.entry_place),
    (Edit.nickname, Edit.entry_day),
  )
  tab = overtaken(slow, quick)
  theirs = saved_book(tab)
  tab.click(slow.button)
  expect tab.count(css("dialog")) == 0 and saved_book(tab) != theirs
}
