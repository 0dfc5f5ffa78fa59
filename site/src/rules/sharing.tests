import ./fixtures { date, give, give_under, send_through, year_grant }
import ./help { GrantId }
import ./terms { Measure, Targets, Terms }

// Half of 2026 has gone, so half of each target is due.
const midyear = date("2026-07-03")

fn parcels(book: Book, grant: GrantId) -> Int { book.figures(grant, midyear).parcels }

fn give_parcels(edit book: Book, count: Int, area: Str = "Quay") {
  for _ in 0..count { _ = give(edit book, "2026-03-01", "Blue door", area: area) }
}

test "an entry goes to a grant that covers it, or else to none" {
  var book = Book()
  mill = book.add_grant(Terms { ..year_grant("Mill"), areas: ["Mill"] })
  inside = give(edit book, "2026-03-01", "Blue door", area: "Mill")
  outside = give(edit book, "2026-03-01", "Red door", area: "Quay")
  expect share_out(edit book, midyear) == 0
  expect book.entries[inside].grant == mill and book.entries[outside].grant is none
}

test "a grant that's behind takes what another can spare, and no more than it needs" {
  var book = Book()
  first = book.add_grant(year_grant("First", Targets { parcels: 20 }))
  give_parcels(edit book, 16)
  share_out(edit book, midyear)
  second = book.add_grant(year_grant("Second", Targets { parcels: 8 }))
  expect share_out(edit book, midyear) == 4
  expect (parcels(book, first), parcels(book, second)) == (12, 4)
  expect book.entries.count((_, entry) => entry.shift?.from == first) == 4
}

test "when there isn't enough, the shortfall is shared in proportion" {
  var book = Book()
  large = book.add_grant(year_grant("Large", Targets { parcels: 60 }))
  small = book.add_grant(year_grant("Small", Targets { parcels: 20 }))
  give_parcels(edit book, 20)
  share_out(edit book, midyear)
  expect (parcels(book, large), parcels(book, small)) == (15, 5)
}

test "a grant that's about to end comes before one that has time" {
  var book = Book()
  later = book.add_grant(year_grant("Later", Targets { parcels: 40 }))
  soon =
    book.add_grant(Terms { ..year_grant("Soon", Targets { parcels: 8 }), end: date("2026-07-03") })
  give_parcels(edit book, 10)
  share_out(edit book, date("2026-07-04"))
  expect (parcels(book, later), parcels(book, soon)) == (2, 8)
}

test "a new household's first entry goes to the grant that wants new households" {
  var book = Book()
  food = book.add_grant(year_grant("Food", Targets { parcels: 2 }))
  reach = book.add_grant(year_grant("Reach", Targets { new_households: 10 }))
  _ = give(edit book, "2025-06-01", "Old friend")
  returning = give(edit book, "2026-03-01", "Old friend")
  first = give(edit book, "2026-03-01", "Newcomer")
  second = give(edit book, "2026-03-08", "Newcomer")
  share_out(edit book, midyear)
  expect [returning, first, second].map(id => book.entries[id].grant) == [food, reach, food]
}

test "entries beyond a target move to one that isn't met, though it's on pace" {
  var book = Book()
  first = book.add_grant(year_grant("First", Targets { parcels: 4 }))
  give_parcels(edit book, 10)
  share_out(edit book, midyear)
  second = book.add_grant(year_grant("Second", Targets { parcels: 8 }))
  share_out(edit book, midyear)
  expect (parcels(book, first), parcels(book, second)) == (4, 6)
}

test "pinned and reported entries stay, however badly they're needed" {
  var book = Book()
  first = book.add_grant(year_grant("First"))
  give_parcels(edit book, 3)
  share_out(edit book, midyear)
  _ = send_through(edit book, first, "2026-03-31")
  give_under(edit book, first, "2026-04-01", "Blue door")
  book.pin(give(edit book, "2026-04-01", "Blue door"), none)
  second = book.add_grant(year_grant("Second", Targets { parcels: 100 }))
  expect share_out(edit book, midyear) == 0
  expect (parcels(book, first), parcels(book, second)) == (4, 0)
}

test "two grants swap entries if that lets each reach another household" {
  var book = Book()
  first = book.add_grant(year_grant("First", Targets { households: 2, parcels: 40 }))
  second = book.add_grant(year_grant("Second", Targets { households: 2, parcels: 40 }))
  for _ in 0..2 {
    give_under(edit book, first, "2026-03-01", "Blue door")
    give_under(edit book, second, "2026-03-01", "Red door")
  }

  for id in book.entries.keys() { book.unpin(id) }
  expect share_out(edit book, midyear) == 2
  for grant in [first, second] {
    expect (book.figures(grant, midyear).households, parcels(book, grant)) == (2, 2)
  }
}

fn grant_until(end: Str, targets: Targets) -> Terms {
  Terms { ..year_grant("Until {end}", targets), end: date(end) }
}

test "finishing grants with the same last day share a shortfall in proportion" {
  var book = Book()
  large = book.add_grant(grant_until("2026-07-10", Targets { parcels: 60 }))
  small = book.add_grant(grant_until("2026-07-10", Targets { parcels: 20 }))
  give_parcels(edit book, 20)
  share_out(edit book, midyear)
  expect (parcels(book, large), parcels(book, small)) == (15, 5)
}

test "with the same last day, one promise that's behind comes before two that are on pace" {
  var book = Book()
  first = book.add_grant(grant_until("2026-07-10", Targets { households: 1, parcels: 1 }))
  give_parcels(edit book, 1)
  share_out(edit book, midyear)
  second = book.add_grant(grant_until("2026-07-10", Targets { parcels: 5 }))
  share_out(edit book, midyear)
  expect (parcels(book, first), parcels(book, second)) == (0, 1)
}

test "a finishing grant is given its whole target of each kind, before and after its last day" {
  targets = each(
    Targets { households: 2 },
    Targets { new_households: 2 },
    Targets { visits: 2 },
    Targets { parcels: 2 },
  )
  var book = Book()
  everything = Targets { households: 99, new_households: 99, visits: 99, parcels: 99 }
  later = book.add_grant(year_grant("Later", everything))
  for name in ["Ann", "Bo"] {
    _ = give(edit book, "2026-03-01", name, :visit)
    _ = give(edit book, "2026-03-01", name, :parcel)
  }

  share_out(edit book, midyear)
  soon = book.add_grant(grant_until(each("2026-03-01", "2026-07-03", "2026-07-30"), targets))
  share_out(edit book, midyear)
  expect Measure.all.all(it => book.figures(soon, midyear).of(it) >= targets.of(it))
  expect book.claimed(later, midyear).size == 2
}

test "a finishing grant can't have back what another report locked before its last 28 days" {
  var book = Book()
  soon = book.add_grant(grant_until("2026-07-31", Targets { parcels: 10 }))
  later = book.add_grant(year_grant("Later", Targets { parcels: 4 }))
  give_parcels(edit book, 10)
  share_out(edit book, midyear)
  expect send_through(edit book, later, "2026-07-03").to_date.parcels == 2
  expect share_out(edit book, date("2026-07-04")) == 0
  expect (parcels(book, soon), parcels(book, later)) == (8, 2)
}

test "an earlier grant passes on a visit if a later one can repay it with that household's parcel" {
  var book = Book()
  first = book.add_grant(grant_until("2026-07-10", Targets { households: 2 }))
  for name in ["Ann", "Bo"] { _ = give(edit book, "2026-03-01", name, :visit) }
  share_out(edit book, midyear)
  later = book.add_grant(year_grant("Later", Targets { parcels: 50 }))
  _ = give(edit book, "2026-03-01", "Ann", :parcel)
  share_out(edit book, midyear)
  second = book.add_grant(grant_until("2026-07-20", Targets { visits: 1 }))
  share_out(edit book, midyear)
  expect (book.figures(first, midyear).households, book.figures(second, midyear).visits) == (2, 1)
  expect parcels(book, later) == 0
}

test "sharing out leaves no shift for the next time" {
  var book = Book()
  _ = book.add_grant(year_grant("Reach", Targets { households: 10, new_households: 10 }))
  _ = book.add_grant(year_grant("Visits", Targets { visits: 2 }))
  _ = book.add_grant(Terms {
    ..year_grant("Food", Targets { parcels: 1 }),
    start: date("2026-04-01"),
  })

  _ = give(edit book, "2026-05-01", "Cy", :visit)
  _ = give(edit book, "2026-03-01", "Bo", :visit)
  _ = give(edit book, "2026-05-01", "Bo", :parcel)
  share_out(edit book, midyear)
  expect share_out(edit book, midyear) == 0
}

test "a grant that wants only households swaps its visits for their parcels" {
  var book = Book()
  reach = book.add_grant(year_grant("Reach", Targets { households: 50 }))
  calls = book.add_grant(Terms {
    ..grant_until("2026-11-30", Targets { visits: 2 }),
    start: date("2026-06-01"),
  })

  for name in ["Ann", "Bo"] { _ = give(edit book, "2026-06-10", name, :visit) }
  for name in ["Bo", "Ann"] { _ = give(edit book, "2026-06-20", name, :parcel) }
  share_out(edit book, midyear)
  expect (book.figures(reach, midyear).households, book.figures(calls, midyear).visits) == (2, 2)
}
