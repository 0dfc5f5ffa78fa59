// Opening an entry from the Log, to see why it counts where it does or to correct it.
import test_tabs { BrowserTab, css }
import ../rules/fixtures { date, give, send_through }
import ../rules/help { Kind }
import ../testing/logs { open_small, open_three, open_with, small_book, three_homes }
import ../testing/shown { counts_on_today, problems, saved_book }
import ../testing/steps { log_help, place }

with test_tabs

const mrs_b = "Food parcel for Mrs B, Jan 20, 2027"

fn row_of_mrs_b(tab: BrowserTab) -> List<Text> { tab.texts(css("tbody tr", showing: "Mrs B")) }

// The question about which area is right.
fn question(tab: BrowserTab) -> List<Text> { tab.texts(css(".which-area form :is(h2, button)")) }

fn answer(tab: BrowserTab, label: Str) { tab.click(css(".which-area button", text: label)) }

test "correcting an entry's area moves it to a grant that covers it" {
  tab = open_small("/log")
  tab.click(mrs_b)
  tab.type("Area", "Mill")
  tab.type("Note", "Moved in June")
  tab.click("Save entry")
  expect row_of_mrs_b(tab)
    == ["Jan 20, 2027 Mrs B Moved in June Food parcel Mill County Fund Unreported"]
}

test "an entry can be placed by hand, and handed back" {
  tab = open_small("/log")
  place(tab, mrs_b, "Keep it out of every grant")
  expect row_of_mrs_b(tab) == ["Jan 20, 2027 Mrs B Food parcel Quay No grant Placed by hand"]
  place(tab, mrs_b, "Wherever it's needed")
  expect row_of_mrs_b(tab) == ["Jan 20, 2027 Mrs B Food parcel Quay Harbor Trust Unreported"]
}

test "an entry can't be placed under a grant that doesn't cover it, and nothing of it is saved" {
  tab = open_small("/log")
  tab.click(mrs_b)
  tab.click(css("dialog button", text: "Visit"))
  tab.type("Where it counts", "Keep it with Harbor Trust")
  tab.click("Save entry")
  expect problems(tab) == ["That grant can't take this entry."]
  tab.click("Cancel")
  expect row_of_mrs_b(tab) == ["Jan 20, 2027 Mrs B Food parcel Quay Harbor Trust Unreported"]
}

test "a deleted entry can be brought back" {
  tab = open_small("/log")
  tab.click(mrs_b)
  tab.click("Delete")
  expect row_of_mrs_b(tab).is_empty()
  tab.click("Undo")
  expect row_of_mrs_b(tab).size == 1
}

test "a reported entry can only be looked at" {
  var book = small_book()
  _ = send_through(edit book, book.grants_by_deadline()[0], "2027-01-31")
  tab = open_with(book, "/log")
  expect row_of_mrs_b(tab) == ["Jan 20, 2027 Mrs B Food parcel Quay Harbor Trust In report 1"]
  tab.click(mrs_b)
  expect tab.texts(css("dialog button")) == ["Close"]
  expect tab.texts(css(".verdicts li")) == ["Harbor Trust Counts here, and adds a new household"]
}

test "opening an entry and saving it changes nothing about it" {
  // Each part of this entry differs from what a blank form would fill in for its household.
  var book = small_book()
  nickname = book.nickname_for("Mrs B")
  help = Help {
    day: date("2027-01-21"),
    nickname,
    kind: :visit,
    area: "Moor",
    note: "At her son's",
  }

  book.pin(book.log(help, help.day), none)
  book.merge(nickname, book.nickname_for("Blue door"))
  tab = open_with(book, "/log")
  tab.click("Visit for Blue door, Jan 21, 2027")
  tab.click("Save entry")
  expect tab.is_visible("Saved the entry.") and saved_book(tab) == book
}

test "an entry adds its household to a grant, though another grant has counted it" {
  tab = open_small("/log")
  tab.click("Visit for Blue door, Feb 25, 2027")
  expect tab.texts(css(".counted")) == ["County Fund Counts here, and adds a returning household"]
}

test "mending a nickname's spelling doesn't make an old friend new" {
  tab = open_small("/")
  tab.type("Household", "Old frend")
  tab.click("We helped them before this log began")
  log_help(tab, "Old frend", area: "Mill")
  tab.click("Log")
  tab.click("Food parcel for Old frend, Mar 1, 2027")
  tab.type("Household", "Old friend")
  tab.click("Save entry")
  tab.click("Households")
  expect tab.texts(css("tbody tr"))[2] == "Old friend Mill Mar 1, 2027 0 1 County Fund returning"
}

test "a household that a correction starts is new only if the form said so" {
  (was_helped, has_other_entry, is_answer_changed) =
    (each(false, true), each(false, true), each(false, true))
  var book = small_book()
  if has_other_entry { _ = give(edit book, "2027-02-20", "Mrs B") }
  book.set_helped_before_log(book.nickname_for("Mrs B"), was_helped)
  tab = open_with(book, "/log")
  tab.click(mrs_b)
  tab.type("Household", "Mrs Bee")
  expect tab.is_checked("We helped them before this log began") == was_helped
  if is_answer_changed { tab.click("We helped them before this log began") }
  tab.click("Save entry")

  answers =
    saved_book(tab)?.nicknames.values().map(it => (Text(it.name), it.was_helped_before_log)) else []
  expect answers.has(("Mrs Bee", was_helped != is_answer_changed))
  expect answers.has(("Mrs B", was_helped)) == has_other_entry
}

test "an entry that's moved to a known household leaves that one's history alone" {
  var book = small_book()
  book.set_helped_before_log(book.nickname_for("Mrs B"), true)
  tab = open_with(book, "/log")
  tab.click(mrs_b)
  tab.type("Household", "Twinz")
  tab.click("Did you mean Twins?")
  tab.click("Save entry")
  answer(tab, "Quay")
  tab.click("Households")
  expect tab.texts(css("tbody tr"))[1]
    == "Twins Mill Feb 20, 2027 2 1 Harbor Trust new County Fund new"
}

test "a correction that repeats another entry is questioned" {
  tab = open_small("/log")
  tab.click(mrs_b)
  tab.type("Household", "Blue door")
  tab.type("Day", "2027-01-05")
  tab.click("Save entry")
  expect tab.is_visible("This household already has one on Jan 5, 2027.")
  tab.click(css("dialog:not(.roomy) button", text: "Cancel"))
  expect saved_book(tab) == small_book()
}

test "a correction is questioned just when it newly matches another entry's household, day and kind" {
  // The entry starts out unlike Twins' visit of Feb 10 in one way, or in none.
  (name, day, kind) = each(
    ("Cy", "2027-02-10", Kind.visit),
    ("Twins", "2027-02-11", Kind.visit),
    ("Twins", "2027-02-10", Kind.parcel),
    ("Twins", "2027-02-10", Kind.visit),
  )
  var book = small_book()
  id = give(edit book, day, name, kind, "Moor")
  tab = open_with(book, "/log?search=Moor")
  tab.click(css("tbody .row-link"))
  tab.type("Household", "Twins")
  tab.type("Day", "2027-02-10")
  tab.type("Note", "Mended")
  tab.click(css("dialog button", text: "Visit"))
  tab.click("Save entry")
  if name == "Cy" { answer(tab, "Moor") }

  was_a_repeat = (name, day, kind) == ("Twins", "2027-02-10", Kind.visit)
  expect tab.is_visible("Log another") == not was_a_repeat
  if not was_a_repeat { tab.click("Log another") }
  expect saved_book(tab)?.entries.get(id)?.help.note == "Mended"
}

// Logs a parcel for Ann on February 1, and begins to correct it to another nickname.
fn correcting_to(nickname: Str) -> BrowserTab {
  tab = open_three()
  log_help(tab, "Ann", day: "2027-02-01")
  expect counts_on_today(tab) == ["3 of 10"]
  tab.click("Log")
  tab.click("Food parcel for Ann, Feb 1, 2027")
  tab.type("Household", nickname)
  tab
}

fn corrected_row(tab: BrowserTab) -> List<Text> { tab.texts(css("tbody tr", showing: "Feb 1,")) }

test "an entry that goes to a household in another area asks which area is right" {
  tab = correcting_to("Bo")
  before = saved_book(tab)
  tab.click("Save entry")
  expect question(tab) == ["Was this food parcel in Quay or Mill?", "Cancel", "Quay", "Mill"]
  answer(tab, "Cancel")
  expect saved_book(tab) == before and tab.value("Household") == "Bo"

  tab.click("Save entry")
  answer(tab, "Mill")
  expect corrected_row(tab) == ["Feb 1, 2027 Bo Food parcel Mill No grant Not eligible"]
  expect counts_on_today(tab) == ["2 of 10"]
  tab.type("Household", "Bo")
  expect tab.value("Area") == "Mill"
}

test "the entry keeps its area if that's the answer" {
  tab = correcting_to("Bo")
  tab.click("Save entry")
  answer(tab, "Quay")
  expect corrected_row(tab) == ["Feb 1, 2027 Bo Food parcel Quay Parish Unreported"]
  expect counts_on_today(tab) == ["3 of 10"]
}

test "the question has the form's kind of help, and its answer holds only for that try" {
  tab = open_small("/log")
  tab.click(mrs_b)
  tab.type("Household", "Twins")
  tab.type("Day", "2027-02-10")
  tab.click(css("dialog button", text: "Visit"))
  for _ in 0..2 {
    tab.click("Save entry")
    expect question(tab) == ["Was this visit in Quay or Mill?", "Cancel", "Quay", "Mill"]
    expect tab.is_visible("It was logged in Quay, but Twins was last helped in Mill.")
    answer(tab, "Mill")
    expect tab.is_visible("Log a second visit for Twins?") and question(tab).is_empty()
    tab.click(css("dialog.confirm button", text: "Cancel"))
    expect tab.value("Area") == "Quay" and saved_book(tab) == small_book()
  }
}

test "there's no question for a neighbor, a new nickname or an area that's typed" {
  (nickname, typed, row) = each(
    ("Cy", "", "Cy Food parcel Quay Parish Unreported"),
    ("Anna", "", "Anna Food parcel Quay Parish Unreported"),
    ("Bo", "Hill Top", "Bo Food parcel Hill Top No grant Not eligible"),
  )
  tab = correcting_to(nickname)
  if typed != "" { tab.type("Area", typed) }
  tab.click("Save entry")
  expect question(tab).is_empty() and corrected_row(tab) == ["Feb 1, 2027 {row}"]
}

test "an area that wasn't typed never goes unquestioned to a household that lives elsewhere" {
  // The entry is in Moor, where its own household no longer is. Days are logged out of order.
  var book = three_homes()
  id = give(edit book, "2027-02-01", "Ann", area: "Moor")
  _ = give(edit book, "2027-02-20", "Cy", area: "Moor")
  _ = give(edit book, "2027-02-10", "Cy", area: "Mill")
  _ = give(edit book, "2027-01-02", "Bobby", area: "Moor")
  _ = give(edit book, "2027-02-15", "Mrs A", area: "Quay")
  book.merge(book.nickname_for("Bobby"), book.nickname_for("Bo"))
  book.merge(book.nickname_for("Mrs A"), book.nickname_for("Ann"))
  (nickname, lives_elsewhere) = each(
    ("ann", false),
    ("Mrs A", false),
    ("Anna", false),
    ("Cy", false),
    (" BO", true),
    ("Bobby", true),
  )
  is_area_typed = each(false, true)

  tab = open_with(book, "/log")
  tab.click("Food parcel for Ann, Feb 1, 2027")
  if is_area_typed {
    for text in ["Mo", "Moor"] { tab.type("Area", text) }
  }

  tab.type("Household", nickname)
  tab.click("Save entry")
  is_asked = lives_elsewhere and not is_area_typed
  expect question(tab).is_empty() != is_asked
  if is_asked { answer(tab, "Mill") }
  expect tab.is_visible("Saved the entry.")
  expect saved_book(tab)?.entries[id].help.area == if is_asked { "Mill" } else { "Moor" }
}
