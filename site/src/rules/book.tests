import ./fixtures { date, give, give_under, help_on, send_through, year_grant }

test "help can't be logged for a day that hasn't come" {
  var book = Book()
  help = help_on("2026-03-02", book.nickname_for("Blue door"))
  expect book.log(help, date("2026-03-01")) fails :in_the_future
  expect book.entries.is_empty()
}

test "a nickname is the same whatever its capitals and spaces" {
  var book = Book()
  first = book.nickname_for("Blue door")
  expect book.nickname_for(" blue  DOOR") == first
  expect book.nickname_for("Red door") != first
}

test "an entry can't be pinned to a grant that doesn't cover it" {
  var book = Book()
  grant = book.add_grant(Terms { ..year_grant("Fund"), areas: ["Mill"] })
  entry = give(edit book, "2026-03-01", "Blue door", area: "Quay")
  expect book.pin(entry, grant) fails :ineligible
}

test "a correction keeps an entry's grant only while that covers it" {
  var book = Book()
  grant = book.add_grant(year_grant("Fund"))
  id = give(edit book, "2026-03-01", "Blue door")
  book.pin(id, grant)
  help = copy book.entries[id].help

  book.correct(id, Help { ..help, kind: :visit }, help.day)
  expect book.entries[id].grant == grant and book.entries[id].hold == :by_hand
  book.correct(id, Help { ..help, day: date("2025-12-31") }, help.day)
  expect book.entries[id].grant is none and book.entries[id].hold == :free
}

test "narrowing a grant lets go of just the entries that it no longer covers" {
  var book = Book()
  grant = book.add_grant(year_grant("Fund"))
  quay = give(edit book, "2026-03-01", "Blue door", area: "Quay")
  mill = give(edit book, "2026-03-01", "Red door", area: "Mill")
  book.pin(quay, grant)
  book.pin(mill, grant)

  book.revise_grant(grant, Terms { ..year_grant("Fund"), areas: ["Mill"] })
  expect book.entries[quay].grant is none and book.entries[mill].grant == grant
  book.remove_grant(grant)
  expect book.entries[mill].grant is none
}

test "a saved book that claims ineligible help isn't loaded" {
  var book = Book()
  grant = book.add_grant(year_grant("Fund"))
  book.pin(give(edit book, "2026-03-01", "Blue door"), grant)
  saved = json.encode(book)
  expect json.try_decode<Book>(saved) == book
  expect json.try_decode<Book>(saved.replace("2026-03-01", "2025-03-01")) is none
}

test "a saved book whose parts don't fit together isn't loaded" {
  var book = Book()
  grant = book.add_grant(year_grant("Fund"))
  give_under(edit book, grant, "2026-03-01", "Blue door")
  _ = send_through(edit book, grant, "2026-03-31")
  saved = json.encode(book)
  expect json.try_decode<Book>(saved) == book
  (right, wrong) = each(
    (`"grant":1`, `"grant":9`),
    (`"grant":1`, `"grant":null`),
    (`"reported":1`, `"reported":0`),
    (`"reported":1`, `"reported":2`),
    (`"nickname":2`, `"nickname":1`),
    (`"household":2`, `"household":1`),
    (`"next_id":4`, `"next_id":3`),
  )
  expect saved.contains(right)
  expect json.try_decode<Book>(saved.replace(right, wrong)) is none
}

const year_end = date("2026-12-31")

test "a household counts once, however often it's helped" {
  var book = Book()
  grant = book.add_grant(year_grant("Fund"))
  give_under(edit book, grant, "2026-03-01", "Blue door")
  give_under(edit book, grant, "2026-03-08", "Blue door")
  give_under(edit book, grant, "2026-03-09", "Blue door", :visit)
  give_under(edit book, grant, "2026-04-01", "Red door")
  _ = give(edit book, "2026-04-01", "Not claimed")
  expect book.figures(grant, year_end)
    == Figures { households: 2, new_households: 2, visits: 1, parcels: 3 }
  expect book.figures(grant, date("2026-03-08"))
    == Figures { households: 1, new_households: 1, parcels: 2 }
}

test "a household is returning if it was helped before the grant began" {
  var book = Book()
  grant = book.add_grant(year_grant("Fund"))
  _ = give(edit book, "2025-12-31", "Last year")
  for name in ["Last year", "Old friend", "First day"] {
    give_under(edit book, grant, "2026-01-01", name)
  }

  book.set_helped_before_log(book.nickname_for("Old friend"), true)
  expect book.figures(grant, year_end) == Figures { households: 3, new_households: 1, parcels: 3 }
}

test "merged nicknames count as one household, with the history of both, until they're separated" {
  var book = Book()
  grant = book.add_grant(year_grant("Fund"))
  _ = give(edit book, "2025-06-01", "Mrs B")
  give_under(edit book, grant, "2026-03-01", "Blue door")
  give_under(edit book, grant, "2026-03-02", "Blue dor")
  (mrs_b, door, dor) =
    (book.nickname_for("Mrs B"), book.nickname_for("Blue door"), book.nickname_for("Blue dor"))

  book.merge(dor, door)
  expect book.figures(grant, year_end) == Figures { households: 1, new_households: 1, parcels: 2 }
  book.merge(door, mrs_b)
  expect book.figures(grant, year_end) == Figures { households: 1, new_households: 0, parcels: 2 }
  book.separate(dor)
  expect book.figures(grant, year_end) == Figures { households: 2, new_households: 1, parcels: 2 }
}

test "a nickname can't be renamed to another's" {
  var book = Book()
  blue = book.nickname_for("Blue door")
  _ = book.nickname_for("Red door")
  expect book.rename(blue, "red door") fails :name_taken
  book.rename(blue, "BLUE door")
}

test "a household is forgotten only when none of its nicknames has an entry" {
  var book = Book()
  _ = give(edit book, "2026-03-01", "Blue dor")
  book.merge(book.nickname_for("Blue dor"), book.nickname_for("Blue door"))
  _ = book.nickname_for("Mistake")
  book.forget_unused_households()
  expect book.nicknames.map((_, nickname) => nickname.name) == ["Blue dor", "Blue door"]
}
