import json
import ./book { Book }
import ./fixtures { date, give, give_under, send_through, year_grant }
import ./help { GrantId, Help }

// Two households have had three parcels, and the first quarter has been reported.
fn after_first_report() -> (Book, GrantId) {
  var book = Book()
  grant = book.add_grant(year_grant("Fund"))
  give_under(edit book, grant, "2026-02-01", "Blue door")
  give_under(edit book, grant, "2026-03-01", "Blue door")
  give_under(edit book, grant, "2026-03-31", "Mrs B")
  _ = send_through(edit book, grant, "2026-03-31")
  (book, grant)
}

test "a household from an earlier report isn't counted again" {
  var (book, grant) = after_first_report()
  give_under(edit book, grant, "2026-04-01", "Blue door")
  give_under(edit book, grant, "2026-05-01", "Twins")
  give_under(edit book, grant, "2026-07-01", "Too late for this one")
  second = send_through(edit book, grant, "2026-06-30")
  expect second.from == date("2026-04-01")
  expect second.line(:households) == Line { before: 2, correction: 0, added: 1, to_date: 3 }
  expect second.line(:parcels) == Line { before: 3, correction: 0, added: 2, to_date: 5 }
  expect book.entries.count((_, entry) => entry.hold == :reported(2)) == 2
}

test "a merge leaves a sent report alone, and is corrected once, in the next" {
  var (book, grant) = after_first_report()
  book.merge(book.nickname_for("Mrs B"), book.nickname_for("Blue door"))
  expect book.grants[grant].reports[0].to_date.households == 2
  second = send_through(edit book, grant, "2026-06-30")
  expect second.line(:households) == Line { before: 2, correction: -1, added: 0, to_date: 1 }
  expect not send_through(edit book, grant, "2026-09-30").has_correction()
}

test "help that's logged after its report went is in the next one" {
  var (book, grant) = after_first_report()
  give_under(edit book, grant, "2026-03-15", "Twins", :visit)
  second = send_through(edit book, grant, "2026-06-30")
  expect second.late_entries == 1
  expect second.line(:visits) == Line { before: 0, correction: 0, added: 1, to_date: 1 }
}

test "nothing moves, changes or removes a reported entry" {
  var (book, grant) = after_first_report()
  other = book.add_grant(year_grant("Other fund"))
  id = book.entries.keys()[0]
  help = copy book.entries[id].help
  expect book.pin(id, other) fails :already_reported
  expect book.unpin(id) fails :already_reported
  expect book.correct(id, Help { ..help, kind: :visit }, help.day) fails :already_reported
  expect book.remove_entry(id) fails :already_reported
  expect book.remove_grant(grant) fails :already_reported
  expect book.revise_grant(grant, Terms {
    ..year_grant("Fund"),
    areas: ["Mill"],
  }) fails :already_reported

  expect book.replace_with(Book()) fails :already_reported
}

test "a report can't overlap the last, or run past today or the grant's end" {
  (book, grant) = after_first_report()
  expect book.draft_report(grant, date("2026-03-31"), date("2026-05-01")) fails :outside_period
  expect book.draft_report(grant, date("2026-05-02"), date("2026-05-01")) fails :in_the_future
  expect book.draft_report(grant, date("2027-01-01"), date("2027-05-01")) fails :outside_period
}

test "a draft isn't sent if the figures have changed, or if it has been sent already" {
  var (book, grant) = after_first_report()
  day = date("2026-06-30")
  stale = book.draft_report(grant, day, day)
  give_under(edit book, grant, "2026-05-01", "Twins")
  expect book.send_report(grant, stale) fails :out_of_date
  sent = send_through(edit book, grant, "2026-06-30")
  expect book.send_report(grant, sent) fails :outside_period
}

test "a grant takes no more help after its final report, unless it's extended" {
  var (book, grant) = after_first_report()
  expect send_through(edit book, grant, "2026-12-31").is_final()
  late = give(edit book, "2026-12-01", "Twins")
  expect book.pin(late, grant) fails :ineligible
  book.revise_grant(grant, Terms { ..year_grant("Fund"), end: date("2027-03-31") })
  book.pin(late, grant)
}

// Any of these would let the next report claim an act of help a second time, or never.
test "a saved book whose locks don't match its reports isn't loaded" {
  var (book, grant) = after_first_report()
  give_under(edit book, grant, "2026-04-01", "Twins")
  saved = json.encode(book)
  (right, wrong) = each(
    (`"hold":{"reported":1}`, `"hold":"free"`),
    (`"hold":"by_hand"`, `"hold":{"reported":1}`),
    (`"day":"2026-03-31"`, `"day":"2026-04-02"`),
    (`"kind":"parcel"`, `"kind":"visit"`),
  )
  expect saved.contains(right) and json.try_decode<Book>(saved) == book
  expect json.try_decode<Book>(saved.replace(right, wrong)) is none
}

test "a saved book with help that a closed grant could never report isn't loaded" {
  var (book, grant) = after_first_report()
  _ = send_through(edit book, grant, "2026-12-31")
  _ = give(edit book, "2026-12-01", "Twins")
  saved = json.encode(book)
  expect json.try_decode<Book>(saved) == book
  expect json.try_decode<Book>(
    saved.replace(`"help":{"day":"2026-12-01"`, `"grant":1,"help":{"day":"2026-12-01"`)
  ) is none
}
