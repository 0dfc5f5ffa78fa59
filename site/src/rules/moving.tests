import ./book { Book, Entry, Move }
import ./fixtures { date, give, give_under, send_through, year_grant }
import ./help { Help }
import ./terms { Terms }

const today = date("2026-06-01")

fn to_mill(edit book: Book, from: Str) -> Move {
  Move { household: book.nickname_for("Ann"), area: "Mill", from: date(from) }
}

fn areas(book: Book) -> List<Text> { book.entries.map((_, entry) => Text(entry.help.area)) }

test "a move goes by each entry's day and household, whatever the order of logging" {
  var book = Book()
  later = give(edit book, "2026-04-01", "Ann", area: "Hill")
  _ = give(edit book, "2026-02-28", "Ann")
  first_day = give(edit book, "2026-03-01", "Annie", :visit)
  _ = give(edit book, "2026-03-02", "Ann", area: "Mill")
  _ = give(edit book, "2026-03-02", "Bo")
  book.merge(book.nickname_for("Annie"), book.nickname_for("Ann"))
  noted = Help { ..book.entries[first_day].help, note: "Ring twice" }
  book.correct(first_day, noted, today)

  move = to_mill(edit book, "2026-03-01")
  expect book.entries_to_move(move) == Set.of([first_day, later])
  book.move_household(move, today)
  expect areas(book) == ["Mill", "Quay", "Mill", "Mill", "Quay"]
  expect book.entries[first_day].help == Help { ..noted, area: "Mill" }
  expect book.entries_to_move(move).is_empty()
}

test "a move can be today but not tomorrow, and reaches help that a clock has since gone back on" {
  var book = Book()
  _ = give(edit book, "2026-06-01", "Ann")
  _ = give(edit book, "2026-06-02", "Ann")
  expect book.move_household(to_mill(edit book, "2026-06-02"), today) fails :in_the_future
  expect areas(book) == ["Quay", "Quay"]
  book.move_household(to_mill(edit book, "2026-06-01"), today)
  expect areas(book) == ["Mill", "Mill"]
}

test "a reported entry keeps its area even if its grant covers the new one, and the rest move" {
  var book = Book()
  grant = book.add_grant(Terms { ..year_grant("Fund"), areas: each(["Quay"], List<Text>()) })
  give_under(edit book, grant, "2026-03-01", "Ann")
  give_under(edit book, grant, "2026-04-01", "Ann")
  _ = send_through(edit book, grant, "2026-03-31")
  book.move_household(to_mill(edit book, "2026-01-01"), today)
  expect areas(book) == ["Quay", "Mill"]
}

test "an entry that's placed by hand is let go only if its grant doesn't cover the new area" {
  var book = Book()
  quay = book.add_grant(Terms { ..year_grant("Quay fund"), areas: ["Quay"] })
  anywhere = book.add_grant(year_grant("Wide fund"))
  give_under(edit book, quay, "2026-03-01", "Ann")
  give_under(edit book, anywhere, "2026-03-02", "Ann")
  book.pin(give(edit book, "2026-03-03", "Ann"), none)
  book.move_household(to_mill(edit book, "2026-03-01"), today)
  expect book.entries.map((_, it) => (it.grant, it.hold))
    == [(none, :free), (some(anywhere), :by_hand), (none, :by_hand)]
}
