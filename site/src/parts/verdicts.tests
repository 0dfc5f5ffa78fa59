import ../rules/fixtures { date, give, send_through, year_grant }

type Person = ann | bo
type Day = Int where 10 <= it <= 14
type Step = give(Person, Day) | report(Day)

fn adds_household(book: Book, id: EntryId) -> Bool {
  verdicts(book, id)[0].reason.contains("and adds a")
}

test "an entry is said to add a household just when the grant's figures say so" (
  steps: List<Step>,
) {
  var book = Book()
  grant = book.add_grant(year_grant("Fund"))
  for step in steps.first_items(12) {
    match step {
      :give(person, day) => {
        before = book.figures(grant, date("2026-12-31")).households
        id = give(edit book, "2026-03-{day}", person.name)
        book.pin(id, grant)
        expect adds_household(book, id)
          == (book.figures(grant, date("2026-12-31")).households > before)
      }
      :report(day) => {
        if book.grants[grant].unreported_from() > date("2026-03-{day}") { continue }
        _ = send_through(edit book, grant, "2026-03-{day}")
      }
    }

    for index, report in book.grants[grant].reports {
      adding =
        book.entries.count((id, it) => it.hold == :reported(index + 1) and adds_household(book, id))
      expect adding == report.line(:households).added
    }
  }
}
