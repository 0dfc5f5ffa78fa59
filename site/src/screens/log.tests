import random
import test_tabs { BrowserTab, css, open_tab, wait }
import ../parts/file_summary { Preview }
import ../rules/book { go_back }
import ../rules/fixtures { date, give, send_through }
import ../rules/help { Help, Kind, NicknameId }
import ../rules/intake { Reading }
import ../rules/sheet { Sheet }
import ../testing/logs { open_small, open_with, small_book }
import ../testing/shown { problems, saved_book }
import ../testing/steps { log_help, place }

with test_tabs

const mrs_b = "Food parcel for Mrs B, Jan 20, 2027"

fn row_of_mrs_b(tab: BrowserTab) -> List<Text> { tab.texts(css("tbody tr", showing: "Mrs B")) }

test "the log lists every entry, the latest first, with where it counts" {
  expect open_small("/log").texts(css("tbody tr")) == [
    "Feb 25, 2027 Blue door Visit Quay County Fund Unreported",
    "Feb 20, 2027 Twins Visit Mill County Fund Unreported",
    "Feb 10, 2027 Twins Visit Mill County Fund Unreported",
    "Feb 2, 2027 Blue door Food parcel Quay Harbor Trust Unreported",
    "Jan 20, 2027 Mrs B Food parcel Quay Harbor Trust Unreported",
    "Jan 5, 2027 Blue door Food parcel Quay Harbor Trust Unreported",
    "Nov 10, 2026 Blue door Food parcel Quay No grant Not eligible",
  ]
}

test "an empty log says so" {
  expect open_tab("/log").is_visible("Nothing has been logged yet.")
}

test "correcting an entry's area moves it to a grant that covers it" {
  tab = open_small("/log")
  tab.click(mrs_b)
  tab.type("Area", "Mill")
  tab.type("Note", "Moved in June")
  tab.click("Save entry")
  expect row_of_mrs_b(tab)
    == ["Jan 20, 2027 Mrs B Moved in June Food parcel Mill County Fund Unreported"]
}

test "an entry can be placed by hand, and handed back" {
  tab = open_small("/log")
  place(tab, mrs_b, "Keep it out of every grant")
  expect row_of_mrs_b(tab) == ["Jan 20, 2027 Mrs B Food parcel Quay No grant Placed by hand"]
  place(tab, mrs_b, "Wherever it's needed")
  expect row_of_mrs_b(tab) == ["Jan 20, 2027 Mrs B Food parcel Quay Harbor Trust Unreported"]
}

test "an entry can't be placed under a grant that doesn't cover it, and nothing of it is saved" {
  tab = open_small("/log")
  tab.click(mrs_b)
  tab.click(css("dialog button", text: "Visit"))
  tab.type("Where it counts", "Keep it with Harbor Trust")
  tab.click("Save entry")
  expect problems(tab) == ["That grant can't take this entry."]
  tab.click("Cancel")
  expect row_of_mrs_b(tab) == ["Jan 20, 2027 Mrs B Food parcel Quay Harbor Trust Unreported"]
}

test "a deleted entry can be brought back" {
  tab = open_small("/log")
  tab.click(mrs_b)
  tab.click("Delete")
  expect row_of_mrs_b(tab).is_empty()
  tab.click("Undo")
  expect row_of_mrs_b(tab).size == 1
}

test "a reported entry can only be looked at" {
  var book = small_book()
  _ = send_through(edit book, book.grants_by_deadline()[0], "2027-01-31")
  tab = open_with(book, "/log")
  expect row_of_mrs_b(tab) == ["Jan 20, 2027 Mrs B Food parcel Quay Harbor Trust In report 1"]
  tab.click(mrs_b)
  expect tab.texts(css("dialog button")) == ["Close"]
  expect tab.texts(css(".verdicts li")) == ["Harbor Trust Counts here, and adds a new household"]
}

test "the download has the rows that the search found" {
  tab = open_small("/log")
  tab.type(css("input[type=search]"), "twins")
  wait(1s)
  tab.click("Download these rows")
  expect tab.downloads()[0].text().lines() == [
    "Day,Household,Help,Area,Counts toward,State,Note",
    "2027-02-20,Twins,Visit,Mill,County Fund,Unreported,",
    "2027-02-10,Twins,Visit,Mill,County Fund,Unreported,",
  ]
}

test "opening an entry and saving it changes nothing about it" {
  // Each part of this entry differs from what a blank form would fill in for its household.
  var book = small_book()
  nickname = book.nickname_for("Mrs B")
  help = Help {
    day: date("2027-01-21"),
    nickname,
    kind: :visit,
    area: "Moor",
    note: "At her son's",
  }

  book.pin(book.log(help, help.day), none)
  book.merge(nickname, book.nickname_for("Blue door"))
  tab = open_with(book, "/log")
  tab.click("Visit for Blue door, Jan 21, 2027")
  tab.click("Save entry")
  expect tab.is_visible("Saved the entry.") and saved_book(tab) == book
}

test "an entry adds its household to a grant, though another grant has counted it" {
  tab = open_small("/log")
  tab.click("Visit for Blue door, Feb 25, 2027")
  expect tab.texts(css(".counted")) == ["County Fund Counts here, and adds a returning household"]
}

test "mending a nickname's spelling doesn't make an old friend new" {
  tab = open_small("/")
  tab.type("Household", "Old frend")
  tab.click("We helped them before this log began")
  log_help(tab, "Old frend", area: "Mill")
  tab.click("Log")
  tab.click("Food parcel for Old frend, Mar 1, 2027")
  tab.type("Household", "Old friend")
  tab.click("Save entry")
  tab.click("Households")
  expect tab.texts(css("tbody tr"))[2] == "Old friend Mill Mar 1, 2027 0 1 County Fund returning"
}

test "a household that a correction starts is new only if the form said so" {
  (was_helped, has_other_entry, is_answer_changed) =
    (each(false, true), each(false, true), each(false, true))
  var book = small_book()
  if has_other_entry { _ = give(edit book, "2027-02-20", "Mrs B") }
  book.set_helped_before_log(book.nickname_for("Mrs B"), was_helped)
  tab = open_with(book, "/log")
  tab.click(mrs_b)
  tab.type("Household", "Mrs Bee")
  expect tab.is_checked("We helped them before this log began") == was_helped
  if is_answer_changed { tab.click("We helped them before this log began") }
  tab.click("Save entry")

  answers =
    saved_book(tab)?.nicknames.values().map(it => (Text(it.name), it.was_helped_before_log)) else []
  expect answers.has(("Mrs Bee", was_helped != is_answer_changed))
  expect answers.has(("Mrs B", was_helped)) == has_other_entry
}

test "an entry that's moved to a known household leaves that one's history alone" {
  var book = small_book()
  book.set_helped_before_log(book.nickname_for("Mrs B"), true)
  tab = open_with(book, "/log")
  tab.click(mrs_b)
  tab.type("Household", "Twinz")
  tab.click("Did you mean Twins?")
  tab.click("Save entry")
  tab.click(css(".which-area button", text: "Quay"))
  tab.click("Households")
  expect tab.texts(css("tbody tr"))[1]
    == "Twins Mill Feb 20, 2027 2 1 Harbor Trust new County Fund new"
}

test "a correction that repeats another entry is questioned" {
  tab = open_small("/log")
  tab.click(mrs_b)
  tab.type("Household", "Blue door")
  tab.type("Day", "2027-01-05")
  tab.click("Save entry")
  expect tab.is_visible("This household already has one on Jan 5, 2027.")
  tab.click(css("dialog:not(.roomy) button", text: "Cancel"))
  expect saved_book(tab) == small_book()
}

test "a correction is questioned just when it newly matches another entry's household, day and kind" {
  // The entry starts out unlike Twins' visit of Feb 10 in one way, or in none.
  (name, day, kind) = each(
    ("Cy", "2027-02-10", Kind.visit),
    ("Twins", "2027-02-11", Kind.visit),
    ("Twins", "2027-02-10", Kind.parcel),
    ("Twins", "2027-02-10", Kind.visit),
  )
  var book = small_book()
  id = give(edit book, day, name, kind, "Moor")
  tab = open_with(book, "/log?search=Moor")
  tab.click(css("tbody .row-link"))
  tab.type("Household", "Twins")
  tab.type("Day", "2027-02-10")
  tab.type("Note", "Mended")
  tab.click(css("dialog button", text: "Visit"))
  tab.click("Save entry")
  if name == "Cy" { tab.click(css(".which-area button", text: "Moor")) }

  was_a_repeat = (name, day, kind) == ("Twins", "2027-02-10", Kind.visit)
  expect tab.is_visible("Log another") == not was_a_repeat
  if not was_a_repeat { tab.click("Log another") }
  expect saved_book(tab)?.entries.get(id)?.help.note == "Mended"
}

type Step = log | merge | separate | rename

const nicknames = ["Ann", "Bo", "Cy", "Di", "Eve"]

// Each entry has a day of its own, so that no row can pass for another's.
fn take_step(edit book: Book, edit rng: random.Rng, step: Step) {
  (name, ids) = (nicknames[rng.below(nicknames.size)], book.nicknames.keys())
  (first, second) = (ids[rng.below(ids.size)], ids[rng.below(ids.size)])
  match step {
    :log => _ = give(edit book, "2027-01-{(book.entries.size + 1).zero_pad(2)}", name)
    :merge => book.merge(first, second)
    :separate => book.separate(first)
    :rename => book.rename(first, name) catch :name_taken {}
  }
}

// Every download so far, and all who have gone by each name, in turn.
data History { downloads: List<Reading> = [], holders: Map<Text, List<NicknameId>> = Map() }

fn History.note(edit self, book: Book) {
  @downloads.push(Reading.of(Sheet.read(spreadsheet(rows(book))), none))
  for id, nickname in book.nicknames { @holders.get_or_insert(nickname.name, []).push(id) }
}

fn History.expect_no_act_twice(self, book: Book, download: Reading) {
  preview = Preview.of(book, download, date("2027-03-01"))
  expect preview.intake.problems.is_empty() and preview.new_nicknames.is_empty()
  for at, row in download.rows {
    taken = preview.intake.taken[at]
    meant = book.household_of(@holders[row.nickname].last() else panic("nobody had that name"))
    expect book.household_of(preview.book.entries[taken.entry].help.nickname) == meant

    // A row comes in again only if its name has since gone to another household, and then it warns.
    act = book.entries.values().first_where(it => it.help.day == row.day) else panic("it's lost")
    expect taken.is_new == (book.household_of(act.help.nickname) != meant)
    warning = "{book.nicknames[act.help.nickname].name} was once called {row.nickname},"
    expect not taken.is_new or preview.name_warnings.any(it => it.starts_with(warning))
  }
}

test "no download brings an act in again unawares, whatever is merged, separated or renamed" {
  set_time_limit(120s)
  for seed in 0..300 {
    var rng = random.new(seed), book = Book(), history = History {}
    _ = give(edit book, "2027-01-01", "Ann")
    history.note(book)
    for _ in 0..12 {
      (before, step) = (copy book, Step.all[rng.below(Step.all.size)])
      take_step(edit book, edit rng, step)
      history.note(book)
      if step != :log and rng.below(4) == 0 {
        go_back(edit book, before)
        history.note(book)
      }

      for download in history.downloads { history.expect_no_act_twice(book, download) }
    }
  }
}
