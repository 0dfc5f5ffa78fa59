import ../rules/fixtures { date, give, send_through, year_grant }
import ../rules/help { Kind }
import ../rules/sharing { share_out }
import ../rules/terms { Measure, Targets, Terms }

const today = date("2026-04-01")

type Person = ann | bo
type Day = Int where 10 <= it <= 14
type Step = give(Person, Day) | report(Day)

fn adds_household(book: Book, id: EntryId) -> Bool {
  verdicts(book, id, today)[0].reason.contains("and adds a")
}

test "an entry is said to add a household just when the grant's figures say so" (
  steps: List<Step>,
) {
  var book = Book()
  grant = book.add_grant(year_grant("Fund"))
  for step in steps.first_items(12) {
    match step {
      :give(person, day) => {
        before = book.figures(grant, date("2026-12-31")).households
        id = give(edit book, "2026-03-{day}", person.name)
        book.pin(id, grant)
        expect adds_household(book, id)
          == (book.figures(grant, date("2026-12-31")).households > before)
      }
      :report(day) => {
        if book.grants[grant].unreported_from() > date("2026-03-{day}") { continue }
        _ = send_through(edit book, grant, "2026-03-{day}")
      }
    }

    for index, report in book.grants[grant].reports {
      adding =
        book.entries.count((id, it) => it.hold == :reported(index + 1) and adds_household(book, id))
      expect adding == report.line(:households).added
    }
  }
}

// These have ended, and have 1, 28 and 29 days left.
const last_days = ["2026-03-31", "2026-04-01", "2026-04-28", "2026-04-29"]

type Few = Int where 0 <= it <= 3
data Deal { end: Few, targets: [Few; 4] }
data Deed { person: Person, kind: Kind, is_pinned: Bool }

fn is_further_without(book: Book, id: EntryId, grant: GrantId) -> Bool {
  var without = copy book
  without.remove_entry(id) catch _ { panic("the entry was locked") }
  (has, had) = (without.figures(grant, today), book.figures(grant, today))
  Measure.all.any(it => has.of(it) < min(had.of(it), book.grants[grant].terms.targets.of(it)))
}

test "a grant is said to be finishing and to need an entry just when it is and does" (
  deals: [Deal; 3],
  deeds: [Deed; 4],
) {
  var book = Book()
  for index, deal in deals {
    [households, new_households, visits, parcels] = deal.targets
    terms = year_grant("Fund {index}", Targets { households, new_households, visits, parcels })
    _ = book.add_grant(Terms { ..terms, end: date(last_days[deal.end]) })
  }

  _ = give(edit book, "2025-12-01", Person.bo.name)
  for deed in deeds {
    id = give(edit book, "2026-03-10", deed.person.name, deed.kind)
    if deed.is_pinned { book.pin(id, book.grants.keys()[0]) }
  }

  share_out(edit book, today)
  for id, entry in book.entries {
    holder = entry.grant else continue
    terms = book.grants[holder].terms
    for verdict in verdicts(book, id, today)[1..] {
      comes_first =
        terms.end <= date("2026-04-28") and terms.end < book.grants[verdict.grant].terms.end
      expect verdict.reason
        == if entry.hold == :by_hand {
          "Could count here"
        } else if comes_first and is_further_without(book, id, holder) {
          "Could count here, but {terms.name} is finishing and needs it"
        } else {
          "Could count here, but has no greater need"
        }
    }
  }
}
