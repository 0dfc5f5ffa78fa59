// Decides which rows of a spreadsheet are entries that the book already has.
import time { Date }
import ./book { Book, Entry }
import ./help { EntryId, GrantId, Help, Kind, NicknameId }
import ./terms { Obstacle }

// A row whose names have been looked up. `grant` is the one that it was reported to.
pub data Item { number: Int, help: Help, grant: GrantId? }

// A row can only be an entry for the same occasion.
pub data Occasion { household: NicknameId, day: Date, kind: Kind }

pub fn Occasion.of(book: Book, help: Help) -> Occasion {
  Occasion { household: book.household_of(help.nickname), day: help.day, kind: help.kind }
}

// Why some help can't be locked to the grant that its row names.
pub type Clash = reported_elsewhere(holder: GrantId) | refused(Obstacle)

// With no entry, the row is a new act.
pub fn Item.clash(self, book: Book, entry: Entry?) -> Clash? {
  id = try @grant
  if entry is some(it) and it.is_reported() and it.grant is some(holder) {
    return if holder == id { none } else { :reported_elsewhere(holder) }
  }

  obstacle = if entry is some(it) {
    book.grants[id].obstacle(it.help)
  } else {
    book.grants[id].obstacle(@help)
  }

  :refused(try obstacle)
}

// Each likeness outweighs all those after it. Any entry beats being a new act, which scores 0.
fn Item.agreement(self, entry: Entry?) -> Int {
  it = entry else return 0
  likenesses = [
    it.is_reported() and it.grant == @grant,
    it.help.area == @help.area,
    it.help.nickname == @help.nickname,
    it.help.note == @help.note,
    if @grant is none { not it.is_reported() } else { it.grant == @grant },
  ]

  var score = 1
  for is_alike in likenesses {
    score = score * 2 + if is_alike { 1 } else { 0 }
  }

  score
}

// Gives each row's entry, or none for a new act.
pub fn match_rows(book: Book, items: [Item]) -> List<EntryId?> {
  claim are_matches(book, items, result)

  var logged = Map<Occasion, List<EntryId>>(), listed = Map<Occasion, List<Size>>()
  for id, entry in book.entries {
    invariant every occasion, ids in logged {
      every it in ids { is_entry_for(book, it, occasion) }
    }

    logged.get_or_insert(Occasion.of(book, entry.help), []).push(id)
  }

  for at, item in items {
    invariant every occasion, positions in listed {
      every it in positions {
        it < items.size and Occasion.of(book, items[it].help) == occasion
      }
    }

    listed.get_or_insert(Occasion.of(book, item.help), []).push(at)
  }

  var matches = List<EntryId?>.filled(items.size, none)
  for occasion, positions in listed {
    invariant are_matches(book, items, matches)

    ids = logged.get(occasion) else continue
    seats = seat(book, positions.map(at => items[at]), ids.map(id => book.entries[id]))
    for row, at in positions {
      invariant are_matches(book, items, matches)

      matches[at] = ids.get(seats[row])
    }
  }

  matches
}

spec fn are_matches(book: Book, items: [Item], matches: [EntryId?]) -> Bool {
  matches.size == items.size and every at, item in items {
    if matches[at] is some(id) { is_entry_for(book, id, Occasion.of(book, item.help)) }
  }
}

spec fn is_entry_for(book: Book, id: EntryId, occasion: Occasion) -> Bool {
  book.entries.get(id) is some(entry) and Occasion.of(book, entry.help) == occasion
}

// One occasion's rows. There's a place for each of its entries, and then one for each row that's
// left over, which is a new act.
type Seating { rows: List<Item>, places: List<Entry?>, seats: List<Size?>, sitters: List<Size?> }

// Gives each row a place of its own.
fn seat(book: Book, rows: List<Item>, entries: [Entry]) -> List<Size> {
  size = max(rows.size, entries.size)
  var seating = Seating {
    rows,
    places: List.filled_by(size, at => entries.get(at)),
    seats: List.filled(rows.size, none),
    sitters: List.filled(size, none),
  }

  var best: Int? = Int.max_value()
  while best is some(score) { best = seating.seat_those_that_score(book, score) }

  // A search that fails leads nowhere for the next row either, so its places stay ruled out.
  var askers = Map<Size, Size>()
  for row in 0..rows.size {
    if seating.seats[row] is none and seating.make_room(book, row, edit askers) { askers.clear() }
  }

  // A row that's still standing clashes with every free place, and any of them will show why.
  var free = List.filled_by(size, at => Size(at)).filter(at => seating.sitters[at] is none)
  seating.seats.map(seat => seat else free.pop() else panic("there's a place for every row"))
}

fn Seating.sit(edit self, row: Size, place: Size) {
  @seats[row] = place
  @sitters[place] = row
}

// Returns the highest of the lower scores that it saw.
fn Seating.seat_those_that_score(edit self, book: Book, wanted: Int) -> Int? {
  var next: Int? = none
  for row in 0..@rows.size {
    if @seats[row] is not none { continue }
    for place in 0..@places.size {
      if @sitters[place] is not none { continue }
      if @rows[row].clash(book, @places[place]) is not none { continue }
      score = @rows[row].agreement(@places[place])
      if score >= wanted {
        @sit(row, place)
        break
      }

      next = max(score, next else score)
    }
  }

  next
}

// Looks for the shortest chain of rows that can each give up its place to the one before, with the
// last taking a free one. `askers` has the row that would take each place that's been looked at.
fn Seating.make_room(edit self, book: Book, row: Size, edit askers: Map<Size, Size>) -> Bool {
  var queue = Deque<Size>()
  queue.push_back(row)
  while queue.pop_front() is some(asker) {
    for place in 0..@places.size {
      if askers.has(place) or @rows[asker].clash(book, @places[place]) is not none { continue }
      askers[place] = asker
      if @sitters[place] is some(sitter) {
        queue.push_back(sitter)
        continue
      }

      var vacant: Size? = place
      while vacant is some(at) {
        vacant = @seats[askers[at]]
        @sit(askers[at], at)
      }

      return true
    }
  }

  false
}
