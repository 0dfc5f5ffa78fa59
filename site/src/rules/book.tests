import ./fixtures { date, give, help_on, year_grant }

test "help can't be logged for a day that hasn't come" {
  var book = Book()
  help = help_on("2026-03-02", book.nickname_for("Blue door"))
  expect book.log(help, date("2026-03-01")) fails :in_the_future
  expect book.entries.is_empty()
}

test "a nickname is the same whatever its capitals and spaces" {
  var book = Book()
  first = book.nickname_for("Blue door")
  expect book.nickname_for(" blue  DOOR") == first
  expect book.nickname_for("Red door") != first
}

test "an entry can't be pinned to a grant that doesn't cover it" {
  var book = Book()
  grant = book.add_grant(Terms { ..year_grant("Fund"), areas: ["Mill"] })
  entry = give(edit book, "2026-03-01", "Blue door", area: "Quay")
  expect book.pin(entry, grant) fails :ineligible
}

test "a correction keeps an entry's grant only while that covers it" {
  var book = Book()
  grant = book.add_grant(year_grant("Fund"))
  id = give(edit book, "2026-03-01", "Blue door")
  book.pin(id, grant)
  help = copy book.entries[id].help

  book.correct(id, Help { ..help, kind: :visit }, help.day)
  expect book.entries[id].grant == grant and book.entries[id].hold == :by_hand
  book.correct(id, Help { ..help, day: date("2025-12-31") }, help.day)
  expect book.entries[id].grant is none and book.entries[id].hold == :free
}

test "narrowing a grant lets go of just the entries that it no longer covers" {
  var book = Book()
  grant = book.add_grant(year_grant("Fund"))
  quay = give(edit book, "2026-03-01", "Blue door", area: "Quay")
  mill = give(edit book, "2026-03-01", "Red door", area: "Mill")
  book.pin(quay, grant)
  book.pin(mill, grant)

  book.revise_grant(grant, Terms { ..year_grant("Fund"), areas: ["Mill"] })
  expect book.entries[quay].grant is none and book.entries[mill].grant == grant
  book.remove_grant(grant)
  expect book.entries[mill].grant is none
}

test "a saved book that claims ineligible help isn't loaded" {
  var book = Book()
  grant = book.add_grant(year_grant("Fund"))
  book.pin(give(edit book, "2026-03-01", "Blue door"), grant)
  saved = json.encode(book)
  expect json.try_decode<Book>(saved) == book
  expect json.try_decode<Book>(saved.replace("2026-03-01", "2025-03-01")) is none
}
