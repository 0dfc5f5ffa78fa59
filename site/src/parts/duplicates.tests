import test_tabs { css }
import ../testing/logs { open_small, open_three }
import ../testing/steps { log_help, open_draft }

with test_tabs

test "a mistyped nickname is caught before it's logged" {
  tab = open_small("/")
  tab.type("Household", "Blue dor")
  tab.click("Did you mean Blue door?")
  expect tab.value("Household") == "Blue door" and tab.value("Area") == "Quay"
}

test "likely duplicates are offered for merging, into the older nickname" {
  tab = open_small("/")
  log_help(tab, "Blue dor", area: "Quay")
  log_help(tab, "The twins", area: "Quay")
  tab.click("Households")

  // The other twins live in Mill.
  expect tab.texts(css(".duplicates strong")) == ["Blue door", "Blue dor"]
  tab.click("Merge Blue door and Blue dor")
  tab.click("Merge them")
  expect tab.is_visible("Merged Blue dor into Blue door.") and tab.count(css(".duplicates")) == 0
}

test "Today and a draft both point out a likely duplicate, until the two are told apart" {
  warning = "Some households may be duplicates. Check them first."
  tab = open_three()
  log_help(tab, "Mrs Ann", area: "Quay", day: "2027-02-01")
  expect tab.is_visible("1 possible duplicate")
  open_draft(tab, "Parish")
  expect tab.texts(css(".sheet tbody tr"))[0] == "Households 3 3"
  expect tab.texts(css(".report .alert")) == [warning]

  tab.click("Check them first.")
  tab.click("Ann and Mrs Ann are different")
  tab.click("Today")
  expect not tab.is_visible("1 possible duplicate")
  open_draft(tab, "Parish")
  expect tab.texts(css(".sheet tbody tr"))[0] == "Households 3 3"
  expect tab.texts(css(".report .alert")).is_empty()
}

test "two households that were told apart aren't suggested again" {
  tab = open_small("/")
  log_help(tab, "Blue dor", area: "Quay")
  tab.click("Households")
  tab.click("Blue door and Blue dor are different")
  tab.reload()
  expect tab.count(css(".duplicates")) == 0 and tab.count(css("tbody tr")) == 4
}

test "a nickname that was told apart and then undone doesn't hide the next one's duplicate" {
  tab = open_small("/")
  log_help(tab, "Blue dor", area: "Quay")
  tab.click("Households")
  tab.click("Blue door and Blue dor are different")
  tab.click("Undo")
  log_help(tab, "Blue doors", area: "Quay")
  tab.click("Households")
  expect tab.texts(css(".duplicates strong")) == ["Blue door", "Blue doors"]
}
