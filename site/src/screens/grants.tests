import test_tabs { BrowserTab, css, open_tab }
import ../rules/fixtures { give_under, send_through }
import ../testing/logs { open_small, open_with, small_book }
import ../testing/shown { problems, saved_book }
import ../testing/steps { end_grant_on, enter_areas }

with test_tabs

test "a grant is added with its terms, and is still there after a reload" {
  tab = open_tab("/grants")
  tab.click("Add a grant")
  tab.type("Funder or grant", " Rotary  Club")
  enter_areas(tab, ["Quay", "quay ", "Mill"])
  tab.click("Visits")
  tab.click("Save grant")
  tab.reload()
  expect tab.texts(css(".grant .grant-name")) == ["Rotary Club"]
  expect tab.texts(css(".terms")) == ["Food parcels in Quay or Mill, Mar 1, 2027 to Feb 29, 2028"]
}

test "each mistake in a grant's terms is explained" {
  tab = open_small("/grants")
  tab.click("Add a grant")
  tab.click("Save grant")
  expect problems(tab) == ["Give the grant a name."]
  tab.type("Funder or grant", "harbor trust")
  tab.click("Save grant")
  expect problems(tab) == ["Another grant has that name. Try adding the year."]
  tab.type("Funder or grant", "Rotary Club")
  tab.type("Households promised", "-4")
  tab.click("Save grant")
  expect problems(tab) == ["A target has to be from 0 to 1,000,000."]
  tab.click("Visits")
  tab.click("Food parcels")
  tab.click("Save grant")
  expect problems(tab) == ["Choose at least one kind of help."]
  tab.type("Last day", "2027-02-28")
  tab.click("Save grant")
  expect problems(tab) == ["The grant can't end before it starts."]
  tab.click("Cancel")
  expect tab.texts(css(".grant .grant-name")) == ["Harbor Trust", "County Fund"]
}

test "a grant's form opens with its terms, and a canceled edit is forgotten" {
  tab = open_small("/grants")
  tab.click("Edit Harbor Trust")
  tab.type("Food parcels promised", "99")
  tab.click("Cancel")
  tab.click("Edit Harbor Trust")
  expect tab.value("Food parcels promised") == "8" and tab.value("New households promised") == ""
  expect tab.value("Last day") == "2027-04-28" and not tab.is_checked("Visits")
}

test "opening a grant and saving it changes nothing about it" {
  name = each("Harbor Trust", "County Fund")
  tab = open_small("/grants")
  tab.click("Edit {name}")
  tab.click("Save grant")
  expect tab.is_visible("Saved {name}.") and saved_book(tab) == small_book()
}

test "a grant's area is spelled as the log has it, so that the help there is eligible" {
  tab = open_small("/grants")
  tab.click("Edit Harbor Trust")
  tab.type("Areas", " MILL")
  tab.press("enter")
  tab.click("Save grant")
  expect tab.texts(css(".terms"))[0] == "Food parcels in Quay or Mill, Jan 1, 2027 to Apr 28, 2027"
}

test "removing a grant can be undone" {
  tab = open_small("/grants")
  tab.click("Edit Harbor Trust")
  tab.click("Remove")
  expect tab.texts(css(".grant .grant-name")) == ["County Fund"]
  tab.click("Undo")
  expect tab.texts(css(".grant .grant-name")) == ["Harbor Trust", "County Fund"]
}

test "each promise shows its count, what's due and what it would take" {
  tab = open_small("/grants")
  expect tab.texts(css(".grant h2 .badge")) == ["59 days left", "89 days left"]
  expect tab.texts(css(".promise h3")) == ["Households", "Food parcels", "New households", "Visits"]
  expect tab.texts(css(".promise .badge")) == ["On pace", "1 behind", "On pace", "2 behind"]
  expect tab.texts(css(".count"))
    == ["2 of 4 2 due by now", "3 of 8 4 due by now", "1 of 2 1 due by now", "3 of 10 5 due by now"]
  expect tab.texts(css(".advice"))[1] == "5 to go, which is 0.6 a week."
}

test "a chart steps up on the days of the grant's own entries" {
  tab = open_small("/grants")
  chart = "[aria-label='Food parcels for Harbor Trust, over time']"

  // Days 5, 20 and 33 of 118 are 12, 50 and 83 along, and each of 8 parcels is 15 high.
  expect tab.attribute(css("{chart} .done"), "d") == "M0 120H12V105H50V90H83V75H150"
  expect tab.attribute(css("{chart} .gap"), "d") == "M150 75V60"
  expect tab.attribute(css("{chart} .plan"), "d") == "M0 120L300 0"
}

test "a promise can be met, missed or nearly out of time" {
  tab = open_small("/grants")
  tab.click("Edit Harbor Trust")
  tab.type("Last day", "2027-03-03")
  tab.type("Households promised", "2")
  tab.click("Save grant")
  expect tab.texts(css(".advice"))[..2] == ["You've kept this promise.", "5 more in 3 days."]
  end_grant_on(tab, "Harbor Trust", "2027-02-28")
  expect tab.texts(css(".promise .badge"))[..2] == ["Met", "Missed by 5"]
  expect tab.is_visible("Ended Feb 28, 2027")
}

test "an area that's typed without Enter still limits the grant" {
  tab = open_tab("/grants")
  tab.click("Add a grant")
  tab.type("Funder or grant", "Rotary Club")
  tab.type("Areas", "Quay")
  tab.click("Save grant")
  expect tab.has_text(css(".terms"), "Visits and food parcels in Quay,")
}

const harbor = GrantId(1)

// Harbor Trust has had January's report, and a parcel from January has been logged since.
fn end_harbor_trust_on(day: Str) -> BrowserTab {
  var book = small_book()
  _ = send_through(edit book, harbor, "2027-01-31")
  give_under(edit book, harbor, "2027-01-30", "Green gate")
  tab = open_with(book, "/grants")
  end_grant_on(tab, "Harbor Trust", day)
  tab
}

test "ending a grant on its last report's day says that this makes the report final" {
  tab = end_harbor_trust_on("2027-01-31")
  expect tab.is_visible(
    "It already runs to that day, so the grant will close without another report. It will lose 1 entry from its dates that hasn't been reported."
  )
  tab.click("Close the grant")
  expect tab.texts(css(".grant h2 .badge")) == ["89 days left", "Final report sent"]
}

test "no last day closes a grant without a yes, and no other is asked about" {
  day = each("2027-01-30", "2027-01-31", "2027-02-01", "2027-04-28")
  tab = end_harbor_trust_on(day)
  expect saved_book(tab)?.grants.get(harbor)?.is_closed() == false
  expect tab.is_visible("Close the grant") == (day == "2027-01-31")
  if day != "2027-01-31" { return }
  tab.click("Keep it open")
  expect saved_book(tab)?.grants.get(harbor)?.is_closed() == false

  // Once it's closed, there's nothing more to ask.
  tab.click("Save grant")
  tab.click("Close the grant")
  tab.click("Edit Harbor Trust")
  tab.click("Save grant")
  expect tab.count(css("dialog")) == 0
}
