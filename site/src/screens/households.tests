import test_tabs { BrowserTab, css, open_tab }
import ../testing/logs { open_small, open_three, open_with, small_book }
import ../testing/shown { counts_on_today, problems, saved_book }
import ../testing/steps { begin_merge, log_help, merge, rename, separate }

with test_tabs

const three_households: List<Text> = [
  "Blue door Quay Feb 25, 2027 1 3 Harbor Trust returning County Fund returning",
  "Mrs B Quay Jan 20, 2027 0 1 Harbor Trust new",
  "Twins Mill Feb 20, 2027 2 0 County Fund new",
]

fn listed(tab: BrowserTab) -> List<Text> { tab.texts(css("tbody tr")) }

test "each household shows its help, and whether each grant counts it as new" {
  expect listed(open_small("/households")) == three_households
}

test "with no households, the screen says where they come from" {
  expect open_tab("/households").is_visible("Households appear here as you log help.")
}

test "a merge shows its effect first, counts the household once, and can be taken back" {
  tab = open_small("/households")
  begin_merge(tab, "Blue door", "Mrs B (Quay)")
  expect tab.texts(css(".effects li")) == ["Harbor Trust: households 2 → 1, new households 1 → 0"]
  tab.click("Merge them")
  expect listed(tab)[0]
    == "Blue door also Mrs B Quay Feb 25, 2027 1 4 Harbor Trust returning County Fund returning"
  tab.click("Grants")
  expect tab.texts(css(".count"))[0] == "1 of 4 2 due by now"

  separate(tab, "Blue door", "Mrs B")
  expect listed(tab) == three_households
}

test "a merge that changes no total says so, and the household takes its latest entry's area" {
  tab = open_three()
  begin_merge(tab, "Ann", "Bo (Mill)")
  expect tab.texts(css(".effects")) == ["No grant's totals would change."]
  tab.click("Merge them")
  expect listed(tab)[0] == "Ann also Bo Mill Jan 6, 2027 0 2 Parish new"
  expect counts_on_today(tab) == ["2 of 10"]
}

test "a merged nickname still finds its household" {
  tab = open_small("/households")
  merge(tab, "Blue door", "Mrs B (Quay)")
  log_help(tab, "Mrs B")
  expect counts_on_today(tab)[..2] == ["1 of 4", "4 of 8"]
}

test "a merge points out help that may have been logged twice" {
  tab = open_small("/")
  log_help(tab, "Mrs B")
  log_help(tab, "Blue door")
  begin_merge(tab, "Blue door", "Mrs B (Quay)")
  expect tab.has_text(css("dialog .alert"), "Both have a food parcel on Mar 1, 2027.")
}

test "a household can be renamed, but not to another's nickname" {
  tab = open_small("/households")
  rename(tab, "Twins", "mrs b")
  expect problems(tab) == ["That nickname is taken. If it's the same household, merge the two."]
  tab.type("Nickname", "Triplets")
  tab.click("We helped them before this log began")
  tab.click("Save household")
  expect listed(tab)[2] == "Triplets Mill Feb 20, 2027 2 0 County Fund returning"
}

test "a household leads to its entries in the log" {
  tab = open_small("/households")
  tab.click("Blue door")
  tab.click("Find them in the log")
  expect tab.texts(css("tbody .row-link")) == ["Blue door", "Blue door", "Blue door", "Blue door"]
}

test "the same help under a household's other nickname is questioned" {
  tab = open_small("/households")
  merge(tab, "Blue door", "Mrs B (Quay)")
  log_help(tab, "Mrs B")
  log_help(tab, "Blue door")
  expect tab.is_visible("Log a second food parcel for Blue door?")
}

test "opening a merged household and saving it leaves each nickname its own history" {
  var book = small_book()
  (mrs_b, door) = (book.nickname_for("Mrs B"), book.nickname_for("Blue door"))
  book.set_helped_before_log(mrs_b, true)
  book.merge(mrs_b, door)
  tab = open_with(book, "/households")
  tab.click("Blue door")
  expect tab.is_checked("We helped them before this log began")
  tab.click("Save household")
  expect tab.is_visible("Saved Blue door.") and saved_book(tab)?.nicknames == book.nicknames
}

test "a nickname is free again once its only entry is deleted" {
  tab = open_small("/log")
  tab.click("Food parcel for Mrs B, Jan 20, 2027")
  tab.click("Delete")
  rename(tab, "Twins", "Mrs B")
  expect listed(tab)[1] == "Mrs B Mill Feb 20, 2027 2 0 County Fund new"
}

test "a tick isn't dropped by going on to merge" {
  tab = open_small("/households")
  tab.click("Twins")
  tab.type("Also logged under another nickname?", "Mrs B (Quay)")
  tab.click("We helped them before this log began")
  expect tab.is_disabled("Merge…")
}

test "while a household has unsaved changes, its only buttons are to save or cancel" {
  var book = small_book()
  book.merge(book.nickname_for("Mrs B"), book.nickname_for("Blue door"))
  tab = open_with(book, "/households")
  tab.click("Blue door")
  tab.type("Also logged under another nickname?", "Twins (Mill)")
  usable = css("dialog form button:enabled")
  expect tab.texts(usable) == ["They've moved…", "Separate", "Merge…", "Cancel", "Save household"]
  if each(false, true) {
    tab.type("Nickname", "Red door")
  } else {
    tab.click("We helped them before this log began")
  }

  expect tab.texts(usable) == ["Cancel", "Save household"]
  expect tab.is_visible("Save your changes before you merge, separate or say that they've moved.")
}
