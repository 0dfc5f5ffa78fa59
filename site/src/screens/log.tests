import random
import test_tabs { css, open_tab, wait }
import ../parts/file_summary { Preview }
import ../rules/book { Book, go_back }
import ../rules/fixtures { date, give }
import ../rules/help { NicknameId }
import ../rules/intake { Reading }
import ../rules/sheet { Sheet }
import ../testing/logs { open_small }

with test_tabs

test "the log lists every entry, the latest first, with where it counts" {
  expect open_small("/log").texts(css("tbody tr")) == [
    "Feb 25, 2027 Blue door Visit Quay County Fund Unreported",
    "Feb 20, 2027 Twins Visit Mill County Fund Unreported",
    "Feb 10, 2027 Twins Visit Mill County Fund Unreported",
    "Feb 2, 2027 Blue door Food parcel Quay Harbor Trust Unreported",
    "Jan 20, 2027 Mrs B Food parcel Quay Harbor Trust Unreported",
    "Jan 5, 2027 Blue door Food parcel Quay Harbor Trust Unreported",
    "Nov 10, 2026 Blue door Food parcel Quay No grant Not eligible",
  ]
}

test "an empty log says so" {
  expect open_tab("/log").is_visible("Nothing has been logged yet.")
}

test "the download has the rows that the search found" {
  tab = open_small("/log")
  tab.type(css("input[type=search]"), "twins")
  wait(1s)
  tab.click("Download these rows")
  expect tab.downloads()[0].text().lines() == [
    "Day,Household,Help,Area,Counts toward,State,Note",
    "2027-02-20,Twins,Visit,Mill,County Fund,Unreported,",
    "2027-02-10,Twins,Visit,Mill,County Fund,Unreported,",
  ]
}

type Step = log | merge | separate | rename

const nicknames = ["Ann", "Bo", "Cy", "Di", "Eve"]

// Each entry has a day of its own, so that no row can pass for another's.
fn take_step(edit book: Book, edit rng: random.Rng, step: Step) {
  (name, ids) = (nicknames[rng.below(nicknames.size)], book.nicknames.keys())
  (first, second) = (ids[rng.below(ids.size)], ids[rng.below(ids.size)])
  match step {
    :log => _ = give(edit book, "2027-01-{(book.entries.size + 1).zero_pad(2)}", name)
    :merge => book.merge(first, second)
    :separate => book.separate(first)
    :rename => book.rename(first, name) catch :name_taken {}
  }
}

// Every download so far, and all who have gone by each name, in turn.
data History { downloads: List<Reading> = [], holders: Map<Text, List<NicknameId>> = Map() }

fn History.note(edit self, book: Book) {
  @downloads.push(Reading.of(Sheet.read(spreadsheet(rows(book))), none))
  for id, nickname in book.nicknames { @holders.get_or_insert(nickname.name, []).push(id) }
}

fn History.expect_no_act_twice(self, book: Book, download: Reading) {
  preview = Preview.of(book, download, date("2027-03-01"))
  expect preview.intake.problems.is_empty() and preview.new_nicknames.is_empty()
  for at, row in download.rows {
    taken = preview.intake.taken[at]
    meant = book.household_of(@holders[row.nickname].last() else panic("nobody had that name"))
    expect book.household_of(preview.book.entries[taken.entry].help.nickname) == meant

    // A row comes in again only if its name has since gone to another household, and then it warns.
    act = book.entries.values().first_where(it => it.help.day == row.day) else panic("it's lost")
    expect taken.is_new == (book.household_of(act.help.nickname) != meant)
    warning = "{book.nicknames[act.help.nickname].name} was once called {row.nickname},"
    expect not taken.is_new or preview.name_warnings.any(it => it.starts_with(warning))
  }
}

test "no download brings an act in again unawares, whatever is merged, separated or renamed" {
  set_time_limit(120s)
  for seed in 0..300 {
    var rng = random.new(seed), book = Book(), history = History {}
    _ = give(edit book, "2027-01-01", "Ann")
    history.note(book)
    for _ in 0..12 {
      (before, step) = (copy book, Step.all[rng.below(Step.all.size)])
      take_step(edit book, edit rng, step)
      history.note(book)
      if step != :log and rng.below(4) == 0 {
        go_back(edit book, before)
        history.note(book)
      }

      for download in history.downloads { history.expect_no_act_twice(book, download) }
    }
  }
}
