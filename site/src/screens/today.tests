import test_tabs { css, wait }
import ../testing/logs { open_small }
import ../testing/steps { log_help }

with test_tabs

test "the day's page shows which promises are behind, and keeps up as help is logged" {
  tab = open_small("/")
  expect tab.texts(css("h1")) == ["2 of 4 promises are falling behind."]
  expect tab.texts(css(".pace")) == [
    "Households 2 of 4 On pace",
    "Food parcels 3 of 8 1 behind 5 to go, which is 0.6 a week.",
    "New households 1 of 2 On pace",
    "Visits 3 of 10 2 behind 7 to go, which is 0.6 a week.",
  ]

  log_help(tab, "Mrs B")
  expect tab.texts(css("h1")) == ["1 of 4 promises is falling behind."]
  tab.click("Visit")
  log_help(tab, "Mrs B")
  log_help(tab, "Twins")
  expect tab.texts(css("h1")) == ["Every promise is on pace."]
}

test "a bar is filled to its count, and marked at what's due" {
  tab = open_small("/")
  visits = ".grant-1 .behind"
  expect tab.attribute(css("{visits} .done"), "style") == "width: 30%;"
  expect tab.attribute(css("{visits} .short"), "style") == "width: 50%;"
  expect tab.attribute(css("{visits} .due"), "style") == "left: 50%;"
}

test "the latest entries come first, each with its grant" {
  tab = open_small("/")
  log_help(tab, "Mrs B", day: "2027-02-22")
  expect tab.texts(css(".latest li")) == [
    "Blue door Visit, Feb 25 County Fund",
    "Mrs B Food parcel, Feb 22 Harbor Trust",
    "Twins Visit, Feb 20 County Fund",
    "Twins Visit, Feb 10 County Fund",
  ]
}

test "a shift is announced, and stays on the page for a week" {
  set_time_limit(120s)
  tab = open_small("/grants")
  tab.click("Edit Harbor Trust")
  tab.type("Households promised", "")
  tab.type("Food parcels promised", "2")
  tab.click("Save grant")

  // Harbor Trust can now spare the parcel that makes Mrs B a new household for County Fund.
  expect tab.is_visible("Saved Harbor Trust. 1 unreported entry shifted to another grant.")
  tab.click("Today")
  expect tab.texts(css(".shifts p")) == ["1 entry from Harbor Trust to County Fund"]
  wait(6 * 24h)
  expect tab.count(css(".shifts p")) == 1
  wait(24h)
  expect tab.count(css(".shifts p")) == 0
}
