// Saying that a household has moved. A test's clock starts on March 1, 2027.
import json
import test_tabs { BrowserTab, css, open_tab, role }
import ../rules/fixtures { date, give }
import ../rules/sharing { share_out }
import ../rules/terms { Targets, Terms }
import ../testing/logs { open_small, open_with }
import ../testing/shown { counts_on_today, problems, saved_book }
import ../testing/steps {
  choose_spreadsheet, lock_draft, log_help, merge, open_household, place, send_report, separate,
}

with test_tabs

const look = "See what changes"
const yes = "Yes, they moved"
const next_help = "You can type the new area with their next help."

const overtaken =
  "The log has changed since you looked, so nothing has moved. Look again at what would change."

const file = """
  Day,Household,Help,Area
  2026-12-01,Ann,parcel,Quay
  2026-12-15,Ann,parcel,Quay
  2027-01-05,Ann,parcel,Quay
  2027-01-19,Ann,visit,Quay
  2027-02-02,Ann,parcel,Quay
  2026-11-10,Bo,parcel,Mill
  2026-12-08,Bo,parcel,Mill
  2027-01-12,Cy,parcel,Quay
  """

fn open_charity() -> BrowserTab {
  var book = Book()
  _ = book.add_grant(Terms {
    name: "Parish",
    start: date("2026-09-02"),
    end: date("2027-06-30"),
    areas: ["Quay"],
    targets: Targets { parcels: 10 },
  })

  _ = book.add_grant(Terms {
    name: "County",
    start: date("2027-01-01"),
    end: date("2027-12-31"),
    areas: ["Mill"],
    targets: Targets { parcels: 52 },
  })

  tab = open_with(book, "/")
  choose_spreadsheet(tab, file)
  tab.click("Yes, bring it in")
  expect counts_on_today(tab) == ["5 of 10", "0 of 52"]
  tab
}

// The area of each entry, in the file's order.
fn areas(tab: BrowserTab) -> Text? {
  (try saved_book(tab)).entries.map((_, it) => Text(it.help.area)).join(", ")
}

fn log_rows(tab: BrowserTab) -> List<Text> {
  tab.click("Log")
  tab.texts(css("tbody tr"))
}

fn area_for_logging(tab: BrowserTab, nickname: Str) -> Text {
  tab.click("Today")
  tab.type("Household", nickname)
  tab.value("Area")
}

fn open_move(tab: BrowserTab, name: Str) {
  open_household(tab, name)
  tab.click("They've moved…")
}

fn ask(tab: BrowserTab, area: Str, day: Str) {
  tab.type("New area", area)
  tab.type("First day there", day)
  tab.click(look)
}

fn begin_move(tab: BrowserTab, name: Str, area: Str, day: Str) {
  open_move(tab, name)
  ask(tab, area, day)
}

fn question(tab: BrowserTab) -> List<Text> { tab.texts(css("dialog.confirm :is(h2, p)")) }

fn decline(tab: BrowserTab) { tab.click(css("dialog.confirm button", text: "Cancel")) }

test "entries from the first day on move, and the file doesn't bring them back" {
  tab = open_charity()
  begin_move(tab, "Ann", " mill ", "2027-01-05")
  expect question(tab)
    == ["Ann moved to Mill on Jan 5, 2027?", "3 entries will change from Quay to Mill."]
  tab.click(yes)
  expect tab.is_visible("Changed the area of 3 entries for Ann.") and tab.count(css("dialog")) == 0
  for _ in 0..2 {
    expect log_rows(tab) == [
      "Feb 2, 2027 Ann Food parcel Mill County Unreported",
      "Jan 19, 2027 Ann Visit Mill County Unreported",
      "Jan 12, 2027 Cy Food parcel Quay Parish Unreported",
      "Jan 5, 2027 Ann Food parcel Mill County Unreported",
      "Dec 15, 2026 Ann Food parcel Quay Parish Unreported",
      "Dec 8, 2026 Bo Food parcel Mill No grant Not eligible",
      "Dec 1, 2026 Ann Food parcel Quay Parish Unreported",
      "Nov 10, 2026 Bo Food parcel Mill No grant Not eligible",
    ]

    tab.click("Households")
    expect tab.texts(css("tbody tr")) == [
      "Ann Mill Feb 2, 2027 1 4 Parish new County returning",
      "Bo Mill Dec 8, 2026 0 2",
      "Cy Quay Jan 12, 2027 0 1 Parish new",
    ]

    expect counts_on_today(tab) == ["3 of 10", "2 of 52"] and area_for_logging(tab, "Ann") == "Mill"
    tab.reload()
  }

  choose_spreadsheet(tab, file)
  expect tab.is_visible("All 8 rows are already logged.")
  expect areas(tab) == "Quay, Quay, Mill, Mill, Mill, Mill, Mill, Quay"
}

test "cancelling changes nothing, and one Undo takes back the whole move" {
  tab = open_charity()
  before = saved_book(tab)
  begin_move(tab, "Ann", "Mill", "2026-12-15")
  expect question(tab)[1] == "4 entries will change from Quay to Mill."
  decline(tab)
  tab.click("Cancel")
  expect saved_book(tab) == before and tab.count(css("dialog")) == 0

  begin_move(tab, "Ann", "Mill", "2026-12-15")
  tab.click(yes)
  expect counts_on_today(tab) == ["2 of 10", "2 of 52"]
  expect log_rows(tab)[4] == "Dec 15, 2026 Ann Food parcel Mill No grant Not eligible"
  tab.click("Undo")
  expect saved_book(tab) == before and counts_on_today(tab) == ["5 of 10", "0 of 52"]
}

test "help that had no grant finds one in the new area" {
  tab = open_charity()
  begin_move(tab, "Bo", "Quay", "2026-11-01")
  expect question(tab)[1] == "2 entries will change from Mill to Quay."
  tab.click(yes)
  expect counts_on_today(tab) == ["7 of 10", "0 of 52"]
}

test "a move reaches every nickname, and outlasts separating them" {
  tab = open_charity()
  merge(tab, "Ann", "Cy (Quay)")
  begin_move(tab, "Ann", "Mill", "2027-01-10")
  tab.click(yes)
  expect areas(tab) == "Quay, Quay, Quay, Mill, Mill, Mill, Mill, Mill"
  expect counts_on_today(tab) == ["3 of 10", "2 of 52"]
  separate(tab, "Ann", "Cy")
  expect log_rows(tab)[2] == "Jan 12, 2027 Cy Food parcel Mill County Unreported"
}

test "a new area keeps its spelling, and entries that have it aren't counted" {
  tab = open_charity()
  begin_move(tab, "Ann", "Hill Top", "2027-02-01")
  expect question(tab)[1] == "1 entry will change from Quay to Hill Top."
  tab.click(yes)
  expect counts_on_today(tab) == ["4 of 10", "0 of 52"]
  begin_move(tab, "Ann", "hill-top", "2027-01-19")
  expect question(tab)[1] == "1 entry will change from Quay to Hill Top."
  tab.click(yes)
  expect areas(tab) == "Quay, Quay, Quay, Hill Top, Hill Top, Mill, Mill, Quay"

  begin_move(tab, "Ann", "Mill", "2027-01-05")
  expect question(tab)[1] == "3 entries will change from Hill Top or Quay to Mill."
}

test "blanks, tomorrow and a move that changes nothing are refused, and not remembered" {
  tab = open_charity()
  before = saved_book(tab)
  nothing = "There's nothing to change."
  (area, day, reason) = each<(Text, Text, Text)>(
    ("  ", "2027-01-05", "Say which area they moved to."),
    ("Mill", "", "Give their first day there."),
    ("Mill", "2027-03-02", "That day hasn't come yet."),
    ("Mill", "2027-03-01", "{nothing} They have no entries from Mar 1, 2027 on. {next_help}"),
    ("Mill", "2027-02-03", "{nothing} They have no entries from Feb 3, 2027 on. {next_help}"),
    (
      "quay",
      "2027-02-02",
      "{nothing} Their entries from Feb 2, 2027 on are already in Quay. {next_help}",
    ),
  )
  begin_move(tab, "Ann", area, day)
  expect problems(tab) == [reason] and not tab.is_visible(yes)
  tab.click("Cancel")
  expect saved_book(tab) == before and area_for_logging(tab, "Ann") == "Quay"
}

test "a yes to 3 entries doesn't move the 4 that there are by then" {
  tab = open_charity()
  begin_move(tab, "Ann", "Mill", "2027-01-05")
  log_help(open_tab("/"), "Ann", area: "Quay", day: "2027-02-20")
  tab.click(yes)
  expect problems(tab) == [overtaken]
  tab.click(look)
  expect question(tab)[1] == "4 entries will change from Quay to Mill."
  expect areas(tab) == "Quay, Quay, Quay, Quay, Quay, Mill, Mill, Quay, Quay"
  tab.click(yes)
  expect counts_on_today(tab) == ["3 of 10", "3 of 52"]
}

test "a yes moves nothing after another tab's entry, even one that this tab hasn't yet heard of" {
  tab = open_charity()
  var theirs = saved_book(tab) else panic("the file was saved")
  _ = give(edit theirs, "2027-02-20", "Ann")
  share_out(edit theirs, date("2027-03-01"))
  begin_move(tab, "Ann", "Mill", "2027-01-05")
  tab.store(:unsent, "help-log", "\{\"book\":{json.encode(theirs)}}", is_heard: false)
  tab.click(yes)
  expect problems(tab) == [overtaken] and saved_book(tab) == theirs
  tab.click(look)
  expect question(tab)[1] == "4 entries will change from Quay to Mill."
}

type Meanwhile =
  | swaps_an_entry
  | merges_them
  | spells_the_area
  | moves_them
  | sends_a_report
  | places_by_hand

test "a yes moves nothing if another tab has changed what it was given to" {
  (tab, other) = (open_charity(), open_tab("/log"))
  begin_move(tab, "Ann", "hill-top", "2027-01-05")
  match each(Meanwhile.all) {
    :swaps_an_entry => {
      other.click("Visit for Ann, Jan 19, 2027")
      other.click("Delete")
      log_help(other, "Ann", area: "Quay", day: "2027-02-20")
    }
    :merges_them => merge(other, "Bo", "Ann (Quay)")
    :spells_the_area => log_help(other, "Bo", area: "Hill Top", day: "2027-02-20")
    :moves_them => {
      begin_move(other, "Ann", "hill-top", "2027-01-05")
      other.click(yes)
    }
    :sends_a_report => send_report(other, "Parish", through: "2027-01-10")
    :places_by_hand => place(other, "Visit for Ann, Jan 19, 2027", "Keep it with Parish")
  }

  theirs = saved_book(other)
  tab.click(yes)
  expect problems(tab) == [overtaken] and saved_book(tab) == theirs
}

test "a move goes ahead after another tab logs help that it doesn't reach" {
  (tab, other) = (open_charity(), open_tab("/"))
  begin_move(tab, "Ann", "Mill", "2027-01-05")
  log_help(other, "Cy", area: "Quay", day: "2027-02-20")
  log_help(other, "Ann", area: "Quay", day: "2027-01-04")
  tab.click(yes)
  expect areas(tab) == "Quay, Quay, Mill, Mill, Mill, Mill, Mill, Quay, Quay, Quay"
}

test "a household whose last entry another tab has deleted can't move" {
  (tab, other) = (open_charity(), open_tab("/log"))
  open_move(tab, "Cy")
  other.click("Food parcel for Cy, Jan 12, 2027")
  other.click("Delete")
  ask(tab, "Mill", "2027-01-05")
  expect problems(tab) == ["That has been removed, perhaps in another tab."]
}

test "the new area is suggested as when logging" {
  tab = open_charity()
  open_move(tab, "Ann")
  tab.type("New area", "mi")
  expect tab.texts(css("dialog [role=option]")) == ["Mill"]
  tab.click(role(:option, "Mill"))
  expect tab.value("New area") == "Mill"
}

const tell_parish = "Mill isn't covered by Parish, so you may need to tell them."

test "reported entries stay as they were sent, and the rest move" {
  tab = open_charity()
  send_report(tab, "Parish", through: "2027-01-10")
  sent = saved_book(tab)
  begin_move(tab, "Ann", "Mill", "2026-12-15")
  expect question(tab)[1]
    == "2 entries will change from Quay to Mill. 2 entries from that day on have been reported, so they keep their areas and grants. {tell_parish}"
  tab.click(yes)
  expect areas(tab) == "Quay, Quay, Quay, Mill, Mill, Mill, Mill, Quay"
  expect counts_on_today(tab) == ["4 of 10", "1 of 52"] and saved_book(tab)?.grants == sent?.grants
  tab.click("Undo")
  expect saved_book(tab) == sent
}

test "if all that would change has been reported, the page says so" {
  tab = open_charity()
  send_report(tab, "Parish", through: "2027-02-28")
  begin_move(tab, "Ann", "Mill", "2027-02-01")
  expect problems(tab) == [
    "There's nothing to change. 1 entry from that day on has been reported, so it keeps its area and grant. {tell_parish} {next_help}",
  ]
}

test "the page says when a reported entry will keep the household in its old area" {
  tab = open_charity()
  place(tab, "Visit for Ann, Jan 19, 2027", "Keep it out of every grant")
  send_report(tab, "Parish", through: "2027-02-28")
  begin_move(tab, "Ann", "Mill", "2027-01-19")
  expect question(tab)[1]
    == "1 entry will change from Quay to Mill. 1 entry from that day on has been reported, so it keeps its area and grant. {tell_parish} Their latest entry stays in Quay, so type Mill with their next help."
  tab.click(yes)
  expect log_rows(tab)[1] == "Jan 19, 2027 Ann Visit Mill No grant Placed by hand"
  expect area_for_logging(tab, "Ann") == "Quay"
}

test "a funder that covers the new area needn't be told" {
  tab = open_small("/reports/2/next")
  lock_draft(tab)
  begin_move(tab, "Twins", "Quay", "2027-02-01")
  expect problems(tab) == [
    "There's nothing to change. 2 entries from that day on have been reported, so they keep their areas and grants. {next_help}",
  ]
}

test "the page warns before a move takes an entry from where it was placed by hand" {
  tab = open_charity()
  place(tab, "Food parcel for Ann, Jan 5, 2027", "Keep it with Parish")
  place(tab, "Food parcel for Ann, Dec 15, 2026", "Keep it with Parish")
  begin_move(tab, "Ann", "Mill", "2027-01-05")
  expect question(tab)[1]
    == "3 entries will change from Quay to Mill. 1 entry that you placed by hand leaves its grant, as Mill isn't covered."
  tab.click(yes)
  expect log_rows(tab)[3..5] == [
    "Jan 5, 2027 Ann Food parcel Mill County Unreported",
    "Dec 15, 2026 Ann Food parcel Quay Parish Placed by hand",
  ]
}

test "a move fits a phone, however long the area's name is" {
  long = "Long".repeat(30)
  tab = open_charity()
  tab.resize(360, 740)
  begin_move(tab, "Ann", long, "2027-01-05")
  expect not tab.overflows_horizontally(css("dialog.confirm"))
  tab.click(yes)
  undo = tab.bounding_box("Undo")
  expect undo.x + undo.width <= 360.0 and not tab.overflows_horizontally(css("html"))
  tab.click("Ann")
  expect not tab.overflows_horizontally(css("dialog"))
  tab.click("They've moved…")
  ask(tab, long, "2027-01-05")
  expect problems(tab).size == 1 and not tab.overflows_horizontally(css("dialog"))
}

test "a long nickname doesn't push Undo off a phone" {
  long = "Long".repeat(30)
  tab = open_charity()
  tab.resize(360, 740)
  log_help(open_tab("/"), long, area: "Quay", day: "2027-02-20")
  begin_move(tab, long, "Mill", "2027-01-05")
  tab.click(yes)
  undo = tab.bounding_box("Undo")
  expect undo.x + undo.width <= 360.0
}
