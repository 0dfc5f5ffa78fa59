// A file that names a household as it was called before a rename, a merge or a separation.
import random
import test_tabs { BrowserTab, css, open_tab }
import ./rules/book { Book, go_back }
import ./rules/fixtures { date, give }
import ./rules/help { NicknameId }
import ./rules/intake { Reading }
import ./rules/log_rows { rows, spreadsheet }
import ./rules/preview { Preview }
import ./rules/sheet { Sheet }
import ./testing/logs { county_for, open_three }
import ./testing/shown { counts_on_today, entry_count, summary_of_file }
import ./testing/steps {
  add_grant, choose_backup, choose_spreadsheet, download_backup, download_rows, log_help, merge,
  rename, send_report, separate,
}

with test_tabs

const yes = "Yes, bring it in"

const three_rows = """
  Day,Household,Help,Area
  2027-01-05,Ann,parcel,Quay
  2027-01-06,Bo,parcel,Mill
  2027-01-12,Cy,parcel,Quay
  """

fn households(tab: BrowserTab) -> List<Text> {
  tab.click("Households")
  tab.texts(css("tbody .row-link"))
}

test "a download from while two households were merged still matches once they're separated" {
  tab = open_three()
  merge(tab, "Ann", "Cy (Quay)")
  file = download_rows(tab)
  separate(tab, "Ann", "Cy")
  send_report(tab, "Parish")
  add_grant(tab, county_for([]))
  choose_spreadsheet(tab, file)
  expect summary_of_file(tab) == ["All 3 rows are already logged."] and not tab.is_visible(yes)
  expect counts_on_today(tab) == ["2 of 10", "1 of 52"]
}

test "in a file, a nickname that's been renamed still means its household, even after a restore" {
  var tab = open_three()
  send_report(tab, "Parish")
  rename(tab, "Ann", "Annie")
  tab.reload()
  if each(false, true) {
    backup = download_backup(tab)
    tab = open_tab("/", browser: "another")
    choose_backup(tab, backup)
  }

  choose_spreadsheet(tab, "{three_rows}\n2027-02-10,ann,parcel,Quay")
  expect summary_of_file(tab)
    == ["3 rows are already logged and 1 is new.", "1 old nickname: Ann is now Annie"]
  tab.click(yes)
  expect entry_count(tab) == 4 and households(tab) == ["Annie", "Bo", "Cy"]
  expect tab.texts(css("tbody tr", showing: "Annie")) == ["Annie Quay Feb 10, 2027 0 2 Parish new"]
}

test "a row goes to the household that has its nickname now, with a warning of who had it before" {
  tab = open_three()
  rename(tab, "Ann", "Annie")
  log_help(tab, "Ann", area: "Hill Top", day: "2027-02-20")
  expect households(tab) == ["Ann", "Annie", "Bo", "Cy"]
  choose_spreadsheet(tab, three_rows)
  expect summary_of_file(tab) == [
    "2 rows are already logged and 1 is new.",
    "Annie was once called Ann, but this file's rows for Ann go to the household that's now Ann. Any that was Annie's could be counted twice.",
  ]

  tab.click(yes)
  expect tab.is_visible("Food parcel for Ann, Jan 5, 2027") and entry_count(tab) == 5
}

test "a download still matches after the rename before it is undone" {
  tab = open_three()
  rename(tab, "Ann", "Annie")
  file = download_rows(tab)
  tab.click("Undo")
  choose_spreadsheet(tab, file)
  expect summary_of_file(tab)
    == ["All 3 rows are already logged.", "1 old nickname: Annie is now Ann"]
}

type Step = log | merge | separate | rename

const nicknames = ["Ann", "Bo", "Cy", "Di", "Eve"]

// Each entry has a day of its own, so that no row can pass for another's.
fn take_step(edit book: Book, edit rng: random.Rng, step: Step) {
  (name, ids) = (nicknames[rng.below(nicknames.size)], book.nicknames.keys())
  (first, second) = (ids[rng.below(ids.size)], ids[rng.below(ids.size)])
  match step {
    :log => _ = give(edit book, "2027-01-{(book.entries.size + 1).zero_pad(2)}", name)
    :merge => book.merge(first, second)
    :separate => book.separate(first)
    :rename => book.rename(first, name) catch :name_taken {}
  }
}

// Every download so far, and all who have gone by each name, in turn.
data History { downloads: List<Reading> = [], holders: Map<Text, List<NicknameId>> = Map() }

fn History.note(edit self, book: Book) {
  @downloads.push(Reading.of(Sheet.read(spreadsheet(rows(book))), none))
  for id, nickname in book.nicknames { @holders.get_or_insert(nickname.name, []).push(id) }
}

fn History.expect_no_act_twice(self, book: Book, download: Reading) {
  preview = Preview.of(book, download, date("2027-03-01"))
  expect preview.intake.problems.is_empty() and preview.new_nicknames.is_empty()
  for at, row in download.rows {
    taken = preview.intake.taken[at]
    meant = book.household_of(@holders[row.nickname].last() else panic("nobody had that name"))
    expect book.household_of(preview.book.entries[taken.entry].help.nickname) == meant

    // A row comes in again only if its name has since gone to another household, and then it warns.
    act = book.entries.values().first_where(it => it.help.day == row.day) else panic("it's lost")
    expect taken.is_new == (book.household_of(act.help.nickname) != meant)
    expect not taken.is_new
      or preview.old_names.warnings.any(
        it => it.had_it == act.help.nickname and it.name == row.nickname
      )
  }
}

test "no download brings an act in again unawares, whatever is merged, separated or renamed" {
  set_time_limit(120s)
  for seed in 0..300 {
    var rng = random.new(seed), book = Book(), history = History {}
    _ = give(edit book, "2027-01-01", "Ann")
    history.note(book)
    for _ in 0..12 {
      (before, step) = (copy book, Step.all[rng.below(Step.all.size)])
      take_step(edit book, edit rng, step)
      history.note(book)
      if step != :log and rng.below(4) == 0 {
        go_back(edit book, before)
        history.note(book)
      }

      for download in history.downloads { history.expect_no_act_twice(book, download) }
    }
  }
}
