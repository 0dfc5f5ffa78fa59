// A grant's last days, as the page shows them. A test's clock starts on March 1, 2027.
import test_tabs { BrowserTab, css, wait }
import ./rules/fixtures { date }
import ./rules/terms { Targets, Terms }
import ./testing/logs { county, homes, open_parish, open_three }
import ./testing/shown { parcels_in_report, refused_rows }
import ./testing/steps {
  add_grant, choose_spreadsheet, end_grant_on, lock_draft, open_draft, place, send_report,
}

with test_tabs

// Each promise's count on the Grants screen, as in "9 of 10", with the first to end first.
fn counts(tab: BrowserTab) -> List<Text> {
  tab.texts(css(".count")).map(text => text.words().list()[..3].join(" "))
}

fn statuses(tab: BrowserTab) -> List<Text> { tab.texts(css(".promise .badge")) }

test "a promise that's kept on its last day is in the final report whole" {
  tab = open_parish("2027-03-01")
  add_grant(tab, county)
  expect counts(tab) == ["10 of 10", "0 of 52"] and statuses(tab) == ["Met", "3 behind"]
  send_report(tab, "Parish")
  expect parcels_in_report(tab) == ["Food parcels 10 10 10"]
  expect tab.texts(css(".sheet h2")) == ["Final report to Parish"]
}

test "a later grant's report doesn't lock a parcel that a finishing grant needs" {
  tab = open_parish("2027-03-05")
  add_grant(tab, county)
  open_draft(tab, "County")
  expect tab.texts(css(".period")) == ["Feb 1, 2027 to Feb 28, 2027"]
  lock_draft(tab)
  expect parcels_in_report(tab) == ["Food parcels 0 0 52"]
  wait(7 * 24h)
  tab.click("Grants")
  expect counts(tab)[0] == "10 of 10" and statuses(tab)[0] == "Met"
}

test "a grant gets its parcels back on the day that it has 28 left, though nothing is logged" {
  tab = open_parish("2027-03-29")
  add_grant(tab, county)
  expect tab.is_visible("29 days left") and counts(tab) == ["8 of 10", "2 of 52"]
  wait(24h)
  expect tab.is_visible("28 days left") and counts(tab) == ["10 of 10", "0 of 52"]
}

test "what a finishing grant doesn't need still shifts" {
  tab = open_parish("2027-03-05", names: homes(12))
  add_grant(tab, county)
  expect counts(tab) == ["10 of 10", "2 of 52"]
}

test "a parcel that's placed by hand stays put, though a finishing grant needs it" {
  tab = open_parish("2027-03-05")
  add_grant(tab, county)
  place(tab, "Food parcel for Home 1, Feb 11, 2027", "Keep it with County")
  tab.click("Grants")
  expect counts(tab) == ["9 of 10", "1 of 52"]
}

test "of two finishing grants, the one with the earlier last day comes first" {
  tab = open_parish("2027-03-05")
  (start, end, targets) = (date("2026-09-02"), date("2027-03-20"), Targets { parcels: 20 })
  add_grant(tab, Terms { name: "Rotary", start, end, targets, schedule: :monthly })
  expect counts(tab) == ["10 of 10", "0 of 20"]
}

test "a finishing grant keeps one parcel for each new household, and lets a second go" {
  names: List<Text> = ["Ann", "Ann", "Bo", "Cy"]
  tab = open_parish("2027-03-05", names: names, targets: Targets { new_households: 3 })
  add_grant(tab, county)
  expect counts(tab) == ["3 of 3", "1 of 52"]
  tab.click("Log")
  with_county = tab.texts(css("tbody tr", showing: "County"))
  expect with_county.size == 1 and with_county[0].contains("Ann")
}

test "a grant asks for no more once its final report is sent, until it's extended" {
  targets = Targets { households: 9, parcels: 10 }
  tab = open_parish("2027-03-01", names: homes(9), targets: targets)
  expect tab.texts(css(".grant h2 .badge")) == ["1 day left"]
  expect tab.texts(css(".advice"))[1] == "1 more in 1 day."
  send_report(tab, "Parish")
  expect parcels_in_report(tab) == ["Food parcels 9 9 10"]

  tab.click("Grants")
  expect tab.texts(css(".grant h2 .badge")) == ["Final report sent"]
  expect tab.texts(css(".count")) == ["9 of 9", "9 of 10"]
  expect statuses(tab) == ["Met", "Missed by 1"]
  expect tab.texts(css(".advice")) == ["You've kept this promise.", "The grant has ended."]

  end_grant_on(tab, "Parish", "2027-03-31")
  expect tab.texts(css(".grant h2 .badge")) == ["31 days left"]
  expect tab.texts(css(".count"))[1] == "9 of 10 8 due by now"
  expect statuses(tab) == ["Met", "On pace"]
}

test "a grant that has ended says so until its final report is sent" {
  tab = open_parish("2027-02-28")
  expect tab.texts(css(".grant h2 .badge")) == ["Ended Feb 28, 2027"]
  send_report(tab, "Parish")
  expect parcels_in_report(tab) == ["Food parcels 10 10 10"]
  tab.click("Grants")
  expect tab.texts(css(".grant h2 .badge")) == ["Final report sent"]
}

fn county_verdict(tab: BrowserTab, entry: Str) -> List<Text> {
  tab.click("Log")
  tab.click(entry)
  tab.texts(css(".verdicts li", showing: "County"))
}

test "an entry that a finishing grant needs says so, though the other grant is behind" {
  tab = open_parish("2027-03-05")
  add_grant(tab, county)
  expect county_verdict(tab, "Food parcel for Home 1, Feb 11, 2027")
    == ["County Could count here, but Parish is finishing and needs it"]
}

test "once the only grant is closed, Today has no promises, and no form or file can add to it" {
  tab = open_three()
  end_grant_on(tab, "Parish", "2027-02-15")
  send_report(tab, "Parish")
  expect tab.texts(css(".sheet h2")) == ["Final report to Parish"]
  tab.click("Reports")
  expect tab.texts(css(".trail li")) == ["Final report Jan 1, 2027 to Feb 15, 2027"]

  tab.click("Today")
  expect tab.texts(css("h1")) == ["There are no promises to keep."]
  expect tab.texts(css(".board .empty")) == ["No grant is open. Add one to follow its pace."]
  tab.type("Day", "2027-02-01")
  tab.type("Household", "Ann")
  expect tab.texts(css(".verdicts li")) == ["Parish Its final report has been sent"]

  file = """
    Day,Household,Help,Area,Reported to
    2027-01-05,Ann,parcel,Quay,Parish
    2027-02-01,Ann,parcel,Quay,Parish
    """
  choose_spreadsheet(tab, file)
  expect refused_rows(tab) == ["Row 3: Parish is closed, and its reports don't have this."]
}
