import test_tabs { css, role }
import ../testing/logs { open_small, open_three }
import ../testing/shown { problems }
import ../testing/steps { end_grant_on, log_help }

with test_tabs

test "the form says where an entry will count and why, and then it does" {
  tab = open_small("/")
  tab.type("Household", "Green gate")
  tab.type("Area", "quay")
  expect tab.texts(css(".verdicts li")) == [
    "Harbor Trust Counts here, and adds a new household",
    "County Fund Could count here, but has no greater need",
  ]
  tab.click("Visit")
  expect tab.texts(css(".verdicts li"))
    == ["County Fund Counts here, and adds a new household", "Harbor Trust Doesn't pay for visits"]
  tab.click("Log it")
  expect tab.is_visible("Logged a visit for Green gate, toward County Fund.")
  expect tab.value("Household") == "" and tab.value("Area") == "" and tab.is_focused("Household")
  tab.click("Grants")
  expect tab.texts(css(".count"))[2..] == ["2 of 2 1 due by now", "4 of 10 5 due by now"]
}

test "the form says when a day is before a grant's first or after its last" {
  tab = open_three()
  end_grant_on(tab, "Parish", "2027-02-15")
  tab.click("Today")
  tab.type("Household", "Ann")
  for (day, verdict) in [
    ("2026-12-31", "Starts on Jan 1, 2027"),
    ("2027-02-16", "Ended on Feb 15, 2027"),
    ("2027-02-15", "Counts here, for a household already counted"),
  ] {
    tab.type("Day", day)
    expect tab.texts(css(".verdicts li")) == ["Parish {verdict}"]
  }
}

test "a known household brings its area, and isn't counted twice" {
  tab = open_small("/")
  tab.type("Household", "twi")
  tab.click(css("[role=option]", showing: "Twins"))
  expect tab.value("Household") == "Twins" and tab.value("Area") == "Mill"
  expect tab.is_visible("You last helped Twins on Feb 20, 2027.")
  expect tab.texts(css(".verdicts li")) == [
    "County Fund Counts here, for a household already counted",
    "Harbor Trust Doesn't cover Mill",
  ]

  // Their area isn't left behind for somebody else.
  tab.type("Household", "Twins' neighbor")
  expect tab.value("Area") == ""
}

test "a household from before the log began is returning, and the next one isn't" {
  tab = open_small("/")
  tab.type("Household", "Old friend")
  tab.type("Area", "Mill")
  tab.click("We helped them before this log began")
  expect tab.texts(css(".counted")) == ["County Fund Counts here, and adds a returning household"]
  tab.click("Log it")
  tab.type("Household", "Somebody else")
  expect not tab.is_checked("We helped them before this log began")
  tab.click("Grants")
  expect tab.texts(css(".count"))[2] == "1 of 2 1 due by now"
}

test "a tick that was meant for a new nickname doesn't make a known household returning" {
  tab = open_small("/")
  tab.type("Household", "Twin")
  tab.click("We helped them before this log began")
  log_help(tab, "Twins")
  tab.click("Households")
  expect tab.texts(css("tbody tr"))[2] == "Twins Mill Mar 1, 2027 2 1 County Fund new"
}

test "a half-filled form says what's missing" {
  tab = open_small("/")
  tab.click("Log it")
  expect problems(tab) == ["Give the household a nickname."]
  tab.type("Household", "Green gate")
  tab.click("Log it")
  expect problems(tab) == ["Say which area they live in."]
  tab.type("Area", "Quay")
  tab.type("Day", "2027-03-02")
  tab.click("Log it for Mar 2")
  expect problems(tab) == ["That day hasn't come yet."]
  tab.type("Day", "2026-03-02")
  tab.click("Log it for Mar 2, 2026")
  expect tab.is_visible("Logged a food parcel for Green gate. No grant covers it.")
  expect problems(tab).is_empty()
}

test "the same help twice in a day is questioned" {
  tab = open_small("/")
  log_help(tab, "Mrs B")
  log_help(tab, "mrs b")
  expect tab.has_text(role(:dialog), "This household already has one on Mar 1, 2027.")
  tab.click("Cancel")
  tab.click("Log it")
  tab.click("Log another")
  tab.click("Grants")
  expect tab.texts(css(".count"))[1] == "5 of 8 4 due by now"
}

test "Undo takes back only the latest entry" {
  tab = open_small("/")
  log_help(tab, "Mrs B")
  log_help(tab, "Blue door")
  tab.click("Undo")
  tab.click("Grants")
  expect tab.texts(css(".count"))[1] == "4 of 8 4 due by now"
}

test "a household that has moved brings its latest area, even after an older entry is logged" {
  tab = open_small("/")
  log_help(tab, "Mrs B", area: "Mill")
  log_help(tab, "Mrs B", area: "Quay", day: "2027-02-01")
  tab.type("Household", "Mrs B")
  expect tab.value("Area") == "Mill"
}

test "help that's logged late doesn't claim to add a household that's counted already" {
  tab = open_small("/")
  tab.type("Day", "2027-01-10")
  tab.type("Household", "Twins")
  tab.click("Visit")
  expect tab.texts(css(".counted")) == ["County Fund Counts here, for a household already counted"]
}

test "deleting somebody else's entry doesn't bring back a household's old area" {
  tab = open_small("/")
  log_help(tab, "Mrs B")
  tab.click("Visit")
  log_help(tab, "Mrs B", area: "Mill")
  tab.click("Log")
  tab.click("Visit for Twins, Feb 10, 2027")
  tab.click("Delete")
  tab.click("Today")
  tab.type("Household", "Mrs B")
  expect tab.value("Area") == "Mill"
}
