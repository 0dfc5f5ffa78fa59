// Sentences that have to stay true when a grant is finishing or closed, or a household is old.
import test_tabs { BrowserTab, css }
import ./rules/fixtures { date }
import ./rules/terms { Terms }
import ./testing/logs { county, homes, open_parish, open_small, open_with, small_book }
import ./testing/steps { add_grant, open_household, send_report }

with test_tabs

fn county_verdict(tab: BrowserTab, entry: Str) -> List<Text> {
  tab.click("Log")
  tab.click(entry)
  tab.texts(css(".verdicts li", showing: "County"))
}

test "an entry that a finishing grant needs says so, though the other grant is behind" {
  tab = open_parish("2027-03-05")
  add_grant(tab, county)
  expect county_verdict(tab, "Food parcel for Home 1, Feb 11, 2027")
    == ["County Could count here, but Parish is finishing and needs it"]
}

test "after a closed grant has missed a promise, only the open ones are said to be on pace" {
  tab = open_parish("2027-03-01", names: homes(9))
  send_report(tab, "Parish")
  add_grant(tab, Terms { ..county, start: date("2027-03-01") })
  tab.click("Today")
  expect tab.texts(css("h1")) == ["Every open grant is on pace."]
}

test "the headline speaks of every promise only while no grant is closed" {
  (through, is_closed) = each(("2027-02-28", false), ("2027-03-01", true))
  tab = open_parish("2027-03-01", names: homes(each(9, 10)))
  send_report(tab, "Parish", through: through)
  add_grant(tab, Terms { ..county, start: date("2027-03-01") })
  tab.click("Today")
  expect tab.texts(css("h1"))
    == [if is_closed { "Every open grant is on pace." } else { "Every promise is on pace." }]
}

const helped_before = "We helped them before this log began"

const its_cost = "This household will be returning for every grant. If you first helped them after a grant began, untick this and log that help with its own day."

test "ticking that a household was helped before the log says what that costs" {
  tab = open_small("/")
  tab.type("Household", "Old friend")
  tab.click(helped_before)
  expect tab.is_visible(its_cost)
}

type Asker = logging | correcting | household

test "each form that has the box explains it just while it's ticked, even from before" {
  var book = small_book()
  was_ticked = each(false, true)
  book.set_helped_before_log(book.nickname_for("Mrs B"), was_ticked)
  tab = open_with(book, "/")
  match each(Asker.all) {
    :logging => tab.type("Household", "Old friend")
    :correcting => {
      tab.click("Log")
      tab.click("Food parcel for Mrs B, Jan 20, 2027")
      tab.type("Household", "Old friend")
    }
    :household => open_household(tab, "Mrs B")
  }

  for _ in 0..2 {
    expect tab.is_visible(its_cost) == tab.is_checked(helped_before)
    tab.click(helped_before)
  }
}
