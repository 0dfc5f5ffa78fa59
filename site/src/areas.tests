// One area, however it's typed.
import random
import test_tabs { BrowserTab, css }
import ./rules/book { Book }
import ./rules/fixtures { date, give }
import ./rules/sharing { share_out }
import ./rules/terms { Targets, Terms }
import ./testing/logs { county_for, open_three, open_with }
import ./testing/shown { counts_on_today, problems, saved_book }
import ./testing/steps { add_grant, enter_areas, log_help }

with test_tabs

// Parish covers some areas, and the log has a parcel in each of some others, spelled just so.
fn open_areas(covered: List<Text>, helped: [Str] = []) -> BrowserTab {
  var book = Book()
  _ = book.add_grant(Terms {
    name: "Parish",
    start: date("2026-09-02"),
    end: date("2027-03-29"),
    areas: covered,
    targets: Targets { parcels: 10 },
    schedule: :at_end,
  })

  for index, area in helped {
    _ = give(edit book, "2027-02-11", "Home {index + 1}", area: area)
  }

  share_out(edit book, date("2027-03-01"))
  open_with(book, "/")
}

fn logged_areas(tab: BrowserTab) -> List<Text> {
  saved_book(tab)?.entries.values().map(entry => Text(entry.help.area)) else []
}

test "an area takes the spelling in use, whatever its accents and punctuation" {
  tab = open_areas(["St John's", "Zoë Park", "Zone 12"])
  for index, area in ["St John’s", "st. johns", "ST-JOHNS", "Zoe Park"] {
    log_help(tab, "Flat {index}", area: area)
  }

  expect logged_areas(tab) == ["St John's", "St John's", "St John's", "Zoë Park"]
  expect counts_on_today(tab) == ["4 of 10"]
  log_help(tab, "Twins", area: "Zone 1-2")
  expect logged_areas(tab)[4] == "Zone 1-2" and counts_on_today(tab) == ["4 of 10"]
}

test "a log that already has two spellings keeps both, and each is had by typing it exactly" {
  tab = open_areas(["St John's"], helped: ["St John's", "St John’s"])
  expect counts_on_today(tab) == ["1 of 10"]
  log_help(tab, "Ann", area: "St John's")
  expect counts_on_today(tab) == ["2 of 10"]
  log_help(tab, "Bo", area: "St John’s")
  log_help(tab, "Cy", area: "St John’s ")
  expect counts_on_today(tab) == ["2 of 10"]
}

fn add_areas(tab: BrowserTab, areas: [Text]) -> List<Text> {
  tab.click("Grants")
  tab.click("Edit Parish")
  enter_areas(tab, areas)
  tab.click("Save grant")
  saved_book(tab)?.grants.values()[0].terms.areas else []
}

test "every field for an area suggests the spelling in use, and takes it" {
  typed = each("St John’s", "st. johns", "ST-JOHNS", "St Jöhns,")
  tab = open_areas(["Quay"], helped: ["St John's", "Mill"])
  tab.type("Area", typed)
  expect tab.texts(css("[role=option]")) == ["St John's"]
  tab.visit("/log")
  tab.click("Food parcel for Home 2, Feb 11, 2027")
  tab.type("Area", typed)
  tab.press_in("Note", "enter")
  expect logged_areas(tab) == ["St John's", "St John's"]

  tab.click("Grants")
  tab.click("Edit Parish")
  tab.type("Areas", typed)
  expect tab.texts(css("[role=option]")).has("St John's")
  tab.reload()
  expect add_areas(tab, [typed]) == ["Quay", "St John's"]
}

test "two spellings of an area that's new to the log are one in a grant's form" {
  expect add_areas(open_areas([]), ["St John's", "st. johns"]) == ["St John's"]
}

test "a grant can be given both of a log's two spellings, and keeps them" {
  tab = open_areas(["St John's"], helped: ["St John’s"])
  expect add_areas(tab, ["St John’s"]) == ["St John's", "St John’s"]
  expect add_areas(tab, []) == ["St John's", "St John’s"]
}

test "of a log's two spellings, anything inexact gets the nearer one, or else a grant's" {
  tab = open_areas(["St John’s"], helped: ["St John's"])
  log_help(tab, "Ann", area: "ST JOHN'S")
  log_help(tab, "Bo", area: "st johns")
  expect logged_areas(tab)[1..] == ["St John's", "St John’s"]
}

test "a blank area isn't taken for one that's all punctuation" {
  tab = open_areas([], helped: ["-"])
  log_help(tab, "Ann", area: " ")
  expect problems(tab) == ["Say which area they live in."]
}

test "nicknames that differ in their punctuation are still two" {
  tab = open_areas([])
  for name in ["O'Neil", "O’Neil", "ONeil"] { log_help(tab, name, area: "Quay") }
  expect saved_book(tab)?.nicknames.size == 3
}

fn areas_of_county(tab: BrowserTab) -> List<Text> {
  saved_book(tab)?.grants.values()[1].terms.areas else []
}

test "a grant gets the area that's typed, and a suggestion only if it's picked" {
  tab = open_three()
  log_help(tab, "Dot", area: "East Mill")
  log_help(tab, "Eve", area: "Zone 12")
  add_grant(tab, county_for(["Mill", "Zone 1"]))
  expect areas_of_county(tab) == ["Mill", "Zone 1"]
  expect counts_on_today(tab) == ["2 of 10", "1 of 52"]

  tab.click("Grants")
  tab.click("Edit County")
  tab.type("Areas", "east-mill")
  tab.press("enter")
  tab.type("Areas", "Zone")
  tab.click(css("[role=option]", text: "Zone 12"))
  tab.click("Save grant")
  expect areas_of_county(tab) == ["Mill", "Zone 1", "East Mill", "Zone 12"]
  expect counts_on_today(tab) == ["2 of 10", "3 of 52"]
}

test "a comma doesn't split a grant's area" {
  tab = open_three()
  add_grant(tab, county_for(["Mill Road, North"]))
  expect areas_of_county(tab) == ["Mill Road, North"]
  expect counts_on_today(tab) == ["2 of 10", "0 of 52"]
  log_help(tab, "Fay", area: "mill road north")
  expect logged_areas(tab)[3] == "Mill Road, North"
  expect counts_on_today(tab) == ["2 of 10", "1 of 52"]
}

const areas_in_use = ["East Mill", "Mill", "Mill Road, North", "Millbrook", "Zone 12"]

// What's typed, and the area that it is. Most are part of another, or have a mark that ends a tag.
const typings = [
  ("Mill", "Mill"),
  (" MILL ", "Mill"),
  ("Mil", "Mil"),
  ("east-mill", "East Mill"),
  ("Zone 1", "Zone 1"),
  ("mill road north", "Mill Road, North"),
  ("Mill, East", "Mill, East"),
  ("Zone 3; Zone 4", "Zone 3; Zone 4"),
  ("The \"Mill\"", "The \"Mill\""),
]

type AreaStep = enter | tab_away | pick | remove

test "a grant covers just the areas that were typed or picked, however they went in" {
  set_time_limit(120s)
  var rng = random.new(each(0..6)), wanted: List<Text> = ["Quay"]
  tab = open_areas(wanted, helped: areas_in_use)
  tab.click("Grants")
  tab.click("Edit Parish")
  for _ in 0..8 {
    (typed, meant) = typings[rng.below(typings.size)]
    step = AreaStep.all[rng.below(AreaStep.all.size)]
    if step == :remove {
      if not wanted.is_empty() { tab.click("Remove: {wanted.remove(rng.below(wanted.size))}") }
      continue
    }

    tab.type("Areas", typed)
    suggestion = tab.texts(css("[role=option]")).last()
    area = if step == :pick and suggestion is some(picked) {
      tab.click(css("[role=option]", text: picked))
      Text(picked)
    } else {
      tab.press(if step == :tab_away { "tab" } else { "enter" })
      Text(meant)
    }

    if not wanted.has(area) { wanted.push(area) }
  }

  // What's still in the field counts too.
  (typed, meant) = typings[rng.below(typings.size)]
  tab.type("Areas", typed)
  if not wanted.has(meant) { wanted.push(meant) }
  tab.click("Save grant")
  expect saved_book(tab)?.grants.values()[0].terms.areas == wanted
}

test "in a grant's form, the keys pick an area, take one back, and save once the field is empty" {
  tab = open_areas(["Quay"], helped: areas_in_use)
  tab.click("Grants")
  tab.click("Edit Parish")
  expect tab.has_text(css("dialog"), "Add one area at a time")
  tab.type("Areas", "Mill")
  for key in ["down", "enter"] { tab.press(key) }
  expect tab.texts(css(".chip")) == ["Quay", "East Mill"] and tab.value("Areas") == ""
  tab.press("backspace")
  expect tab.texts(css(".chip")) == ["Quay"] and tab.value("Areas") == "East Mill"
  for _ in 0..2 { tab.press("enter") }
  expect saved_book(tab)?.grants.values()[0].terms.areas == ["Quay", "East Mill"]
}
