import test_tabs { css, wait }
import ../rules/fixtures { date }
import ../rules/terms { Terms }
import ../testing/logs { county, homes, open_parish, open_small }
import ../testing/steps { add_grant, log_help, send_report }

with test_tabs

test "the day's page shows which promises are behind, and keeps up as help is logged" {
  tab = open_small("/")
  expect tab.texts(css("h1")) == ["2 of 4 promises are falling behind."]
  expect tab.texts(css(".pace")) == [
    "Households 2 of 4 On pace",
    "Food parcels 3 of 8 1 behind 5 to go, which is 0.6 a week.",
    "New households 1 of 2 On pace",
    "Visits 3 of 10 2 behind 7 to go, which is 0.6 a week.",
  ]

  log_help(tab, "Mrs B")
  expect tab.texts(css("h1")) == ["1 of 4 promises is falling behind."]
  tab.click("Visit")
  log_help(tab, "Mrs B")
  log_help(tab, "Twins")
  expect tab.texts(css("h1")) == ["Every promise is on pace."]
}

test "a bar is filled to its count, and marked at what's due" {
  tab = open_small("/")
  visits = ".grant-1 .behind"
  expect tab.attribute(css("{visits} .done"), "style") == "width: 30%;"
  expect tab.attribute(css("{visits} .short"), "style") == "width: 50%;"
  expect tab.attribute(css("{visits} .due"), "style") == "left: 50%;"
}

test "the latest entries come first, each with its grant" {
  tab = open_small("/")
  log_help(tab, "Mrs B", day: "2027-02-22")
  expect tab.texts(css(".latest li")) == [
    "Blue door Visit, Feb 25 County Fund",
    "Mrs B Food parcel, Feb 22 Harbor Trust",
    "Twins Visit, Feb 20 County Fund",
    "Twins Visit, Feb 10 County Fund",
  ]
}

test "a shift is announced, and stays on the page for a week" {
  set_time_limit(120s)
  tab = open_small("/grants")
  tab.click("Edit Harbor Trust")
  tab.type("Households promised", "")
  tab.type("Food parcels promised", "2")
  tab.click("Save grant")

  // Harbor Trust can now spare the parcel that makes Mrs B a new household for County Fund.
  expect tab.is_visible("Saved Harbor Trust. 1 unreported entry shifted to another grant.")
  tab.click("Today")
  expect tab.texts(css(".shifts p")) == ["1 entry from Harbor Trust to County Fund"]
  wait(6 * 24h)
  expect tab.count(css(".shifts p")) == 1
  wait(24h)
  expect tab.count(css(".shifts p")) == 0
}

test "after a closed grant has missed a promise, only the open ones are said to be on pace" {
  tab = open_parish("2027-03-01", names: homes(9))
  send_report(tab, "Parish")
  add_grant(tab, Terms { ..county, start: date("2027-03-01") })
  tab.click("Today")
  expect tab.texts(css("h1")) == ["Every open grant is on pace."]
}

test "the headline speaks of every promise only while no grant is closed" {
  (through, is_closed) = each(("2027-02-28", false), ("2027-03-01", true))
  tab = open_parish("2027-03-01", names: homes(each(9, 10)))
  send_report(tab, "Parish", through: through)
  add_grant(tab, Terms { ..county, start: date("2027-03-01") })
  tab.click("Today")
  expect tab.texts(css("h1"))
    == [if is_closed { "Every open grant is on pace." } else { "Every promise is on pace." }]
}
