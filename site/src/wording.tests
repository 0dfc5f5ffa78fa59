// Sentences that have to stay true when a grant is finishing or closed, or a household is old.
import test_tabs { BrowserTab, css }
import ./kitchen { lock, open_small }
import ./parish { add_county, add_grant, homes, open_parish, parish_draft }

with test_tabs

fn county_verdict(tab: BrowserTab, entry: Str) -> List<Text> {
  tab.click("Log")
  tab.click(entry)
  tab.texts(css(".verdicts li", showing: "County"))
}

test "an entry that a finishing grant needs says so, though the other grant is behind" {
  tab = open_parish("2027-03-05")
  add_county(tab)
  expect county_verdict(tab, "Food parcel for Home 1, Feb 11, 2027")
    == ["County Could count here, but Parish is finishing and needs it"]
}
