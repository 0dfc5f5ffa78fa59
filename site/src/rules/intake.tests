import json
import random
import ./fixtures { date, give, give_under, send_through, year_grant }
import ./help { Kind }
import ./sharing { share_out }
import ./terms { Targets, Terms }

const today = date("2027-03-01")
const parish = GrantId(1)
const county = GrantId(2)

fn with_grants() -> Book {
  var book = Book()
  targets = Targets { households: 2, parcels: 3 }
  _ = book.add_grant(Terms { ..year_grant("Parish", targets: targets), areas: ["Quay"] })
  _ = book.add_grant(year_grant("County", targets: targets))
  book
}

fn reading_of(rows: [Str]) -> Reading {
  text = "Day,Household,Help,Area,Reported to,Note\n{rows.join("\n")}"
  Reading.of(Sheet.read(text) catch _ { panic("the heading is right") }, none)
}

fn through(day: Date) -> Map<GrantId, Told> {
  Map.of([parish, county], id => (id, Told { through: day, households: 1, new_households: 0 }))
}

test "nicknames, areas and grants match as if typed, also between rows" {
  var book = with_grants()
  _ = give(edit book, "2026-01-01", "Blue door")
  reading = reading_of([
    "2026-01-01,blue door,parcel,st johns,,Not kept",
    "2026-01-02,BLUE  DOOR,parcel,quay.,  pARISH",
    "2026-01-03,Zoë,visit,St John's,,Kept",
    "2026-01-04,ZOË,visit,st. johns",
    "2026-01-05,Zoe,visit,Mill",
  ])
  bring_in(edit book, reading, through(date("2026-01-31")), today)
  expect book.entries.map((_, it) => {
    "{book.household_name(it.help.nickname)}/{it.help.area}/{it.help.note}/{it.is_reported()}"
  })
    == [
      "Blue door/Quay//false", "Blue door/Quay//true", "Zoë/St John's/Kept/false",
      "Zoë/St John's//false", "Zoe/Mill//false",
    ]
}

test "it's the entry's area that a grant has to cover, and not its row's" {
  var book = with_grants()
  _ = give(edit book, "2026-01-01", "Ann")
  _ = give(edit book, "2026-01-02", "Ann", area: "Mill")
  reading = reading_of(["2026-01-01,Ann,parcel,Mill,Parish", "2026-01-02,Ann,parcel,Quay,Parish"])
  expect take_in(edit book, reading, today).problems
    == [Problem { row: 3, fault: :clash(parish, :refused(:wrong_area)) }]
}

test "a closed grant is refused just the rows that it lacks" {
  var book = with_grants()
  give_under(edit book, parish, "2026-01-01", "Ann")
  _ = send_through(edit book, parish, "2026-12-31")
  row = "2026-01-01,Ann,parcel,Quay,Parish"
  expect take_in(edit book, reading_of([row, row]), today).problems
    == [Problem { row: 3, fault: :clash(parish, :refused(:closed)) }]
}

test "a file whose second report is refused leaves no trace of its first" {
  var book = with_grants()
  reading = reading_of(["2026-01-01,Ann,parcel,Quay,Parish", "2026-03-01,Bo,visit,Mill,County"])
  expect bring_in(edit book, reading, through(date("2026-01-31")), today) fails :outside_period
  expect bring_in(edit book, reading, Map(), today) fails :out_of_date
  expect book == with_grants()
}

// The rest checks drawn logs and files against README.md's rules, by counting.
data Deed { day: Str, name: Str, kind: Kind, area: Str, grant: GrantId? }

fn draw_deed(edit rng: random.Rng) -> Deed {
  Deed {
    day: ["2026-01-10", "2026-02-10"][rng.below(2)],
    name: ["Ann", "Bo", "Cy"][rng.below(3)],
    kind: if rng.below(4) == 0 { :visit } else { :parcel },
    area: if rng.below(5) == 0 { "Mill" } else { "Quay" },
    grant: [parish, county].get(rng.below(4)),
  }
}

fn draw_book(edit rng: random.Rng) -> Book {
  var book = with_grants()
  for _ in 0..rng.below(8) {
    deed = draw_deed(edit rng)
    id = give(edit book, deed.day, deed.name, deed.kind, deed.area)
    if deed.grant is some(grant) {
      book.pin(id, grant) catch _ {}
    }
  }

  if rng.below(2) == 0 {
    book.merge(book.nickname_for("Bo"), book.nickname_for("Cy")) catch _ {}
  }

  share_out(edit book, today)
  for grant in [parish, county] {
    last_day = ["2026-01-15", "2026-01-15", "2026-12-31"].get(rng.below(8)) else continue
    _ = send_through(edit book, grant, last_day)
  }

  book
}

fn is_for(book: Book, deed: Deed, help: Help) -> Bool {
  main = book.nicknames[help.nickname].household
  (help.day, help.kind) == (date(deed.day), deed.kind)
    and book.nicknames.any((_, it) => it.household == main and it.name == deed.name)
}

fn expect_brought_in(was: Book, now: Book, deeds: [Deed]) {
  for id, entry in was.entries { expect now.entries[id].help == entry.help }
  for deed in deeds {
    expect now.entries.any((_, it) => is_for(now, deed, it.help))
  }

  for _, entry in now.entries {
    main = now.nicknames[entry.help.nickname].household
    alike = now.entries.filter((_, it) => {
      (it.help.day, it.help.kind) == (entry.help.day, entry.help.kind)
        and now.nicknames[it.help.nickname].household == main
    })

    // An occasion has as many entries as the log or the file had, whichever is more.
    rows = deeds.filter(deed => is_for(now, deed, entry.help))
    earlier = was.entries.filter((id, _) => alike.has(id))
    expect alike.size == max(earlier.size, rows.size)

    // The same goes for those that are locked to each grant.
    for grant in [parish, county] {
      expect alike.count((_, it) => it.grant == grant and it.is_reported()) == max(
        earlier.count((_, it) => it.grant == grant and it.is_reported()),
        rows.count(deed => deed.grant == grant),
      )
    }
  }

  for id, grant in now.grants {
    locked = now.entries.count((key, it) => {
      it.grant == id and it.is_reported() and was.entries.get(key)?.is_reported() != true
    })

    added = grant.reports[was.grants[id].reports.size..]
    expect added.map(it => it.line(:visits).added + it.line(:parcels).added)
      == if locked == 0 { List<Int>() } else { [locked] }
  }
}

test "a file comes in whole or not at all, and bringing it straight in again changes nothing" {
  set_time_limit(120s)
  var accepted = 0
  for seed in 0..2000 {
    var rng = random.new(seed)
    was = draw_book(edit rng)
    deeds = List.filled_by(1 + rng.below(6), _ => draw_deed(edit rng))
    lines = deeds.map(it => {
      funder = if it.grant is some(id) { Text(was.grants[id].terms.name) } else { "" }
      "{it.day},{it.name},{it.kind.name},{it.area},{funder}"
    })

    reading = reading_of(lines.map(it => it[..]))
    last_day = date(["2026-01-31", "2026-02-10", "2026-12-31"][rng.below(3)])
    var shown = copy was, book = copy was
    problems = take_in(edit shown, reading, today)
      .problems_given(shown, Map.of([parish, county], id => (id, last_day)))
    bring_in(edit book, reading, through(last_day), today) catch _ {
      expect book == was and not problems.is_empty()
      continue
    }

    accepted += 1
    expect problems.is_empty() and json.try_decode<Book>(json.encode(book)) == book
    expect_brought_in(was, book, deeds)

    share_out(edit book, today)
    once = copy book
    bring_in(edit book, reading, Map(), today)
    expect book == once
  }

  expect 500 < accepted < 1500
}
