// Brings a spreadsheet's rows into the book.
import time { Date }
import ./book { Book, Refusal, is_nickname, nickname_in_file }
import ./help { EntryId, GrantId, Help, Name, NicknameId, area_key, name_key }
import ./matching { Clash, Item, Occasion, match_rows }
import ./report { Told }
import ./sheet { BadRow, DayOrder, Row, Sheet }

part intake/agreement

pub type Fault =
  | bad_row(BadRow)
  | in_the_future
  | unknown_grant(name: Text)
  | clash(GrantId, Clash)
  | after_last_day(GrantId, last_day: Date)

pub data Problem { key row: Int, fault: Fault }

// The rows that could be read, and what's wrong with the others.
pub data Reading { rows: List<Row> = [], problems: List<Problem> = [] }

pub fn Reading.of(sheet: Sheet, order: DayOrder?) -> Reading {
  var reading = Reading {}
  for cells in sheet.rows {
    row = sheet.read_row(cells, order) catch bad {
      reading.problems.push(Problem { row: cells.number, fault: :bad_row(bad) })
      continue
    }

    reading.rows.push(row)
  }

  reading
}

// A row, and the entry that it now is. A new one repeats if its occasion already had an entry.
pub data Taken { item: Item, entry: EntryId, is_new: Bool, is_repeat: Bool }

pub data Intake { taken: List<Taken> = [], problems: List<Problem> }

// Logs the rows that are new and have no problem, but locks nothing. It's for a copy of the book.
pub fn take_in(edit book: Book, reading: Reading, today: Date) -> Intake {
  claim identical(book.grants, old book.grants)
  claim every id, entry in old book.entries { book.entries.get(id) == entry }
  claim every id, entry in book.entries { (old book.entries).has(id) or entry.hold == :free }
  claim if result.problems.is_empty() {
    reading.problems.is_empty()
      and result.taken.size == reading.rows.size
      and every at, row in reading.rows { is_taken_as(book, row, result.taken[at]) }
  }

  var intake = Intake { problems: reading.problems }
  items = look_up(edit book, reading.rows)
  matches = match_rows(book, items)
  in_use = Set.of(book.areas())
  var new_areas = Map<Text, Name>()
  var occasions = Set.of(book.entries.map((_, entry) => Occasion.of(book, entry.help)))
  for at, item in items {
    if fault_of(book, reading.rows[at], item, matches[at], today) is some(fault) {
      intake.problems.push(Problem { row: item.number, fault })
    } else if matches[at] is some(entry) {
      intake.taken.push(Taken { item, entry, is_new: false, is_repeat: false })
    } else {
      // As if they were typed in turn, the first entry in a new area settles its spelling.
      var help = copy item.help
      if not in_use.has(help.area) {
        help.area = new_areas.get_or_insert(area_key(help.area), help.area)
      }

      entry = book.log(help, today) catch _ { panic("a row with no problem was refused") }
      is_repeat = not occasions.add(Occasion.of(book, help))
      intake.taken.push(Taken { item, entry, is_new: true, is_repeat })
    }
  }

  intake
}

// Adds any nicknames that are new. Each lookup is slow and names recur, so the answers are kept.
fn look_up(edit book: Book, rows: [Row]) -> List<Item> {
  claim identical(book.grants, old book.grants) and identical(book.entries, old book.entries)
  claim result.size == rows.size
  claim every at, row in rows { is_looked_up_as(book, row, result[at]) }

  var nicknames = Map<Text, NicknameId>(), areas = Map<Text, Name>(), items = List<Item>()
  for at, row in rows {
    invariant every name, id in nicknames { is_nickname(book, id, name) }
    invariant items.size == at and every done, it in items { is_looked_up_as(book, rows[done], it) }

    if not nicknames.has(row.nickname) {
      nicknames[row.nickname] = nickname_in_file(edit book, row.nickname)
    }

    if not areas.has(row.area) { areas[row.area] = book.area_named(row.area) else row.area }
    help = Help {
      day: row.day,
      nickname: nicknames[row.nickname],
      kind: row.kind,
      area: areas[row.area],
      note: row.note,
    }

    grant = if row.reported_to is some(name) { grant_named(book, name) } else { none }
    items.push(Item { number: row.number, help, grant })
  }

  items
}

fn grant_named(book: Book, name: Str) -> GrantId? {
  claim if result is some(id) { is_grant_named(book, id, name) }

  wanted = name_key(name)
  book.grants.keys().first_where(id => name_key(book.grants[id].terms.name) == wanted)
}

fn fault_of(book: Book, row: Row, item: Item, entry: EntryId?, today: Date) -> Fault? {
  if row.day > today { return :in_the_future }
  name = try row.reported_to
  grant = item.grant else return :unknown_grant(name)
  :clash(grant, try item.clash(book, entry.map(id => book.entries[id])))
}

fn Taken.is_to_lock(self, book: Book, grant: GrantId) -> Bool {
  entry = book.entries[@entry]
  @item.grant == grant and not (entry.grant == grant and entry.is_reported())
}

// The entries that the file says were reported to a grant, and that aren't locked to it yet.
pub fn Intake.to_lock(self, book: Book, grant: GrantId) -> Set<EntryId> {
  claim every id: EntryId {
    result.has(id) == any it in @taken { it.entry == id and it.is_to_lock(book, grant) }
  }

  Set.of(@taken.filter(it => it.is_to_lock(book, grant)).map(it => it.entry))
}

// Every row's problem, in order, given the last day that each grant's reports are said to cover.
pub fn Intake.problems_given(self, book: Book, last_days: Map<GrantId, Date>) -> List<Problem> {
  late = @taken.filter_map(it => {
    grant = try it.item.grant
    last_day = try last_days.get(grant)
    if not it.is_to_lock(book, grant) or it.item.help.day <= last_day { return none }
    some(Problem { row: it.item.number, fault: :after_last_day(grant, last_day) })
  })

  (@problems + late).sorted_by(problem => problem.row)
}

// `told` has a report for each grant with rows to lock. The page has already shown any problem, so
// one here means that what it showed is out of date.
pub fn bring_in(edit book: Book, reading: Reading, told: Map<GrantId, Told>, today: Date) {
  // A file comes in whole or not at all.
  claim if fails { identical(book, old book) } else { reading.problems.is_empty() }

  // Each row is then an entry, which is locked to the grant that the row was reported to.
  claim if succeeds {
    every row in reading.rows {
      any _, entry in book.entries {
        is_same_act(book, row, entry.help)
          and if row.reported_to is some(name) {
            entry.hold is :reported(_)
              and entry.grant is some(to)
              and is_grant_named(book, to, name)
          }
      }
    }
  }

  // Nothing else is locked.
  claim every id, entry in book.entries {
    if entry.hold is :reported(_) and (old book.entries).get(id) != entry {
      any row in reading.rows {
        is_same_act(book, row, entry.help)
          and row.reported_to is some(name)
          and entry.grant is some(to)
          and is_grant_named(book, to, name)
      }
    }
  }

  // No entry is lost or rewritten, and none that was reported is claimed again.
  claim every id, was in old book.entries {
    book.entries.get(id)?.help == was.help
      and if was.hold is :reported(_) { book.entries.get(id) == was }
  }

  var trial = copy book
  intake = take_in(edit trial, reading, today)
  if not intake.problems.is_empty() { fail Refusal.out_of_date }
  intake.lock(edit trial, told, today)
  prove every at, row in reading.rows {
    is_taken_as(trial, row, intake.taken[at])
      and is_same_act(trial, row, trial.entries[intake.taken[at].entry].help)
  }

  book = trial
}

fn Intake.lock(self, edit book: Book, told: Map<GrantId, Told>, today: Date) {
  proved require every it in @taken {
    book.entries.has(it.entry) and if it.item.grant is some(id) { book.grants.has(id) }
  }

  claim only_locks(old book, book, @taken)
  claim if succeeds {
    every it in @taken {
      if it.item.grant is some(id) { is_locked_to(book, it.entry, id) }
    }
  }

  grants = book.grants.keys()
  for at, id in grants {
    invariant only_locks(old book, book, @taken)
    invariant every it in @taken {
      if it.item.grant is some(done) and grants[..at].has(done) {
        is_locked_to(book, it.entry, done)
      }
    }

    acts = @to_lock(book, id)
    prove every it in @taken {
      if it.item.grant == id { acts.has(it.entry) or is_locked_to(book, it.entry, id) }
    }

    if acts.is_empty() { continue }
    spec before = book
    book.record_outside_report(id, acts, told.get(id) else fail Refusal.out_of_date, today)
    prove every act in acts { is_locked_to(book, act, id) }
    prove every key, entry in book.entries {
      if entry.hold is :reported(_) and not acts.has(key) { before.entries.get(key) == entry }
    }

    prove every act in acts {
      any it in @taken { it.entry == act and it.item.grant == id }
    }

    prove every key, entry in book.entries {
      if entry.hold is :reported(_) and (old book).entries.get(key) != entry {
        any it in @taken { it.entry == key and it.item.grant == entry.grant }
      }
    }
  }
}
