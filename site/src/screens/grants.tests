import test_tabs { css, open_tab }
import ../kitchen { open_small, problems }

with test_tabs

test "a grant is added with its terms, and is still there after a reload" {
  tab = open_tab("/grants")
  tab.click("Add a grant")
  tab.type("Funder or grant", " Rotary  Club")
  for area in ["Quay", "quay ", "Mill"] {
    tab.type("Areas", area)
    tab.press("enter")
  }

  tab.click("Visits")
  tab.click("Save grant")
  tab.reload()
  expect tab.texts(css(".grant h2")) == ["Rotary Club"]
  expect tab.texts(css(".terms")) == ["Food parcels in Quay or Mill, Mar 1, 2027 to Feb 29, 2028"]
}

test "each mistake in a grant's terms is explained" {
  tab = open_small("/grants")
  tab.click("Add a grant")
  tab.click("Save grant")
  expect problems(tab) == ["Give the grant a name."]
  tab.type("Funder or grant", "harbor trust")
  tab.click("Save grant")
  expect problems(tab) == ["Another grant has that name. Try adding the year."]
  tab.type("Funder or grant", "Rotary Club")
  tab.type("Households promised", "-4")
  tab.click("Save grant")
  expect problems(tab) == ["A target has to be from 0 to 1,000,000."]
  tab.click("Visits")
  tab.click("Food parcels")
  tab.click("Save grant")
  expect problems(tab) == ["Choose at least one kind of help."]
  tab.type("Last day", "2027-02-28")
  tab.click("Save grant")
  expect problems(tab) == ["The grant can't end before it starts."]
  tab.click("Cancel")
  expect tab.texts(css(".grant h2")) == ["Harbor Trust", "County Fund"]
}

test "a grant's form opens with its terms, and a canceled edit is forgotten" {
  tab = open_small("/grants")
  tab.click("Edit Harbor Trust")
  tab.type("Food parcels promised", "99")
  tab.click("Cancel")
  tab.click("Edit Harbor Trust")
  expect tab.value("Food parcels promised") == "8" and tab.value("New households promised") == ""
  expect tab.value("Last day") == "2027-04-28" and not tab.is_checked("Visits")
}

test "removing a grant can be undone" {
  tab = open_small("/grants")
  tab.click("Edit Harbor Trust")
  tab.click("Remove")
  expect tab.texts(css(".grant h2")) == ["County Fund"]
  tab.click("Undo")
  expect tab.texts(css(".grant h2")) == ["Harbor Trust", "County Fund"]
}
