import ./fixtures { date, give, give_under, send_through, year_grant }

const today = date("2026-04-01")

fn unreported() -> Book {
  var book = Book()
  give_under(edit book, book.add_grant(year_grant("Fund")), "2026-03-01", "Blue door")
  book
}

fn reported(through: Str = "2026-03-31") -> Book {
  var book = unreported()
  _ = send_through(edit book, book.grants.keys()[0], through)
  book
}

test "a change that swaps the book for one without a sent report is refused" {
  var saved = Saved { book: reported() }
  expect saved.change_safely(it => it.book = unreported()) fails :already_reported
  expect saved == Saved { book: reported() }
}

test "a backup is refused if it lacks a sent report, or has another in its place" {
  var saved = Saved { book: reported() }
  book = each(Book(), unreported(), reported(through: "2026-03-30"))
  expect saved.restore(Saved { book }, today) fails :already_reported
}

test "a backup can't make a sent report part of the example, which could then be cleared" {
  var saved = Saved { book: reported() }
  expect saved.restore(Saved { book: reported(), is_example: true }, today) fails :already_reported
}

test "the example's reports don't keep a backup out" {
  var saved = Saved { book: reported(), is_example: true }
  saved.restore(Saved { book: unreported() }, today)
  expect saved == Saved {
    book: unreported(),
    backed_up_reports: Map.of(unreported().grants.keys(), id => (id, 0)),
    restored: Restored { made_on: none },
  }
}

test "a backup that has every sent report is restored, and shared out" {
  var saved = Saved { book: reported() }, book = reported()
  id = give(edit book, "2026-04-01", "Twins")
  saved.restore(Saved { book }, today)
  expect saved.book.entries[id].grant == book.grants.keys()[0]
}
