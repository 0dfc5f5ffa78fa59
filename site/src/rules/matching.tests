import random
import ./fixtures { give, help_on, send_through, year_grant }
import ./terms { Terms }

const day = "2026-03-01"
const areas = ["Quay", "Mill", "Hill"]

// Each grant leaves out one of the areas.
fn with_grants() -> Book {
  var book = Book()
  for left_out in areas {
    covered = areas.filter(it => it != left_out).map(it => Text(it))
    _ = book.add_grant(Terms { ..year_grant("Not {left_out}"), areas: covered })
  }

  book
}

const not_quay = GrantId(1)
const not_mill = GrantId(2)
const not_hill = GrantId(3)

fn row(edit book: Book, area: Str, grant: GrantId? = none, name: Str = "Ann") -> Item {
  Item { number: 2, help: help_on(day, book.nickname_for(name), area: area), grant }
}

test "a row is an entry only for the same household, day and kind, and only once" {
  var book = with_grants()
  _ = give(edit book, day, "Ann", :visit)
  _ = give(edit book, "2026-03-02", "Ann")
  _ = give(edit book, day, "Cy")
  id = give(edit book, day, "Bo")
  ann = row(edit book, "Mill")
  expect match_rows(book, [ann]) == [none]
  book.merge(book.nickname_for("Bo"), book.nickname_for("Ann"))
  expect match_rows(book, [ann, ann]) == [id, none]
}

test "a reported row takes the entry that's locked to its grant, whatever their areas" {
  var book = with_grants()
  id = give(edit book, day, "Ann")
  book.pin(id, not_hill)
  _ = send_through(edit book, not_hill, day)
  rows = [row(edit book, "Quay"), row(edit book, "Mill", not_hill)]
  expect match_rows(book, rows) == [none, id]
}

test "a row prefers an entry with its area, then its nickname, then its note, then its grant" {
  var book = with_grants()
  ids = [
    give(edit book, day, "Ann", area: "Mill"),
    give(edit book, day, "Bo"),
    give(edit book, day, "Ann"),
    give(edit book, day, "Ann"),
    give(edit book, day, "Ann"),
  ]
  book.merge(book.nickname_for("Bo"), book.nickname_for("Ann"))
  wanted = row(edit book, "Quay", not_hill)
  book.correct(ids[2], Help { ..wanted.help, note: "Another" }, wanted.help.day)
  for at in [0, 1, 2, 4] { book.pin(ids[at], not_hill) }
  for id in reverse ids {
    expect match_rows(book, [wanted]) == [id]
    book.remove_entry(id)
  }
}

test "a row gives up the entry that it prefers, if another row can have no other" {
  var book = with_grants()
  (quay, mill) = (give(edit book, day, "Ann"), give(edit book, day, "Ann", area: "Mill"))
  rows = [row(edit book, "Quay", not_hill), row(edit book, "Quay", not_mill)]
  expect match_rows(book, rows) == [mill, quay]
}

// Whether the rules let a row be this entry, or a new act. It's worked out without `clash`.
fn agrees(book: Book, item: Item, id: EntryId?) -> Bool {
  grant = item.grant else return true
  entry = if id is some(it) { book.entries[it] } else { Entry { help: item.help } }
  if entry.hold is :reported(_) { return entry.grant == grant }
  book.grants[grant].terms.areas.has(entry.help.area)
}

// Tries every way to match the rows. One is new only if it's left over.
fn can_all_agree(book: Book, rows: [Item], ids: [EntryId]) -> Bool {
  first = rows.first() else return true
  rows.size > ids.size and agrees(book, first, none) and can_all_agree(book, rows[1..], ids)
    or ids.any(id => {
      agrees(book, first, id) and can_all_agree(book, rows[1..], ids.filter(it => it != id))
    })
}

test "the file and the log agree whenever any matching would let them" {
  set_time_limit(120s)
  var agreeable = 0
  for seed in 0..3000 {
    var book = with_grants(), rng = random.new(seed)
    grants = book.grants.keys()
    for _ in 0..rng.below(6) {
      id = give(edit book, day, "Ann", area: areas[rng.below(3)])
      book.pin(id, grants.get(rng.below(5))) catch _ {}
    }

    for grant in grants {
      if rng.below(2) == 0 { _ = send_through(edit book, grant, day) }
    }

    rows = List.filled_by(
      1 + rng.below(5),
      _ => row(edit book, areas[rng.below(3)], grants.get(rng.below(4))),
    )
    matches = match_rows(book, rows)
    matched = matches.filter_map(it => it)
    expect Set.of(matched).size == matched.size
    expect matched.size == min(rows.size, book.entries.size)

    all_agree = every at, item in rows { agrees(book, item, matches[at]) }
    expect all_agree == can_all_agree(book, rows, book.entries.keys())
    if not all_agree { continue }
    agreeable += 1

    // No help is locked a second time while its grant has an entry to spare.
    for grant in grants {
      locked = book.entries.filter((_, it) => it.grant == grant and it.is_reported())
      found = List
        .filled_by(rows.size, at => at)
        .count(at => rows[at].grant == grant and matches[at] is some(id) and locked.has(id))
      expect found == min(locked.size, rows.count(it => it.grant == grant))
    }
  }

  expect 1000 < agreeable < 2500
}
