// A form that's open in one tab, while another tab changes the log.
import test_tabs { BrowserTab, css, open_tab }
import ./kitchen { open_small, problems, saved_book }

with test_tabs

test "saving an entry doesn't split a household that another tab has just renamed" {
  tab = open_small("/log")
  tab.click("Food parcel for Blue door, Jan 5, 2027")
  other = open_tab("/households")
  other.click("Blue door")
  other.type("Nickname", "Red door")
  other.click("Save household")
  tab.type("Note", "Left with a neighbor")
  tab.click("Save entry")
  expect other.texts(css("tbody .row-link")) == ["Mrs B", "Red door", "Twins"]
}
