// Brings a spreadsheet's rows into the book.
import time { Date }
import ./book { Book, Refusal }
import ./help { EntryId, GrantId, Help, Name, NicknameId, area_key, name_key }
import ./matching { Clash, Item, Occasion, match_rows }
import ./report { Told }
import ./sheet { BadRow, DayOrder, Row, Sheet }

pub type Fault =
  | bad_row(BadRow)
  | in_the_future
  | unknown_grant(name: Text)
  | clash(GrantId, Clash)
  | after_last_day(GrantId, last_day: Date)

pub data Problem { key row: Int, fault: Fault }

// The rows that could be read, and what's wrong with the others.
pub data Reading { rows: List<Row> = [], problems: List<Problem> = [] }

pub fn Reading.of(sheet: Sheet, order: DayOrder?) -> Reading {
  var reading = Reading {}
  for cells in sheet.rows {
    row = sheet.read_row(cells, order) catch bad {
      reading.problems.push(Problem { row: cells.number, fault: :bad_row(bad) })
      continue
    }

    reading.rows.push(row)
  }

  reading
}

// A row, and the entry that it now is. A new one repeats if its occasion already had an entry.
pub data Taken { item: Item, entry: EntryId, is_new: Bool, is_repeat: Bool }

pub data Intake { taken: List<Taken> = [], problems: List<Problem> }

// Logs the rows that are new and have no problem, but locks nothing. It's for a copy of the book.
pub fn take_in(edit book: Book, reading: Reading, today: Date) -> Intake {
  var intake = Intake { problems: reading.problems }
  items = look_up(edit book, reading.rows)
  matches = match_rows(book, items)
  in_use = Set.of(book.areas())
  var new_areas = Map<Text, Name>()
  var occasions = Set.of(book.entries.map((_, entry) => Occasion.of(book, entry.help)))
  for at, item in items {
    if fault_of(book, reading.rows[at], item, matches[at], today) is some(fault) {
      intake.problems.push(Problem { row: item.number, fault })
    } else if matches[at] is some(entry) {
      intake.taken.push(Taken { item, entry, is_new: false, is_repeat: false })
    } else {
      // As if they were typed in turn, the first entry in a new area settles its spelling.
      var help = copy item.help
      if not in_use.has(help.area) {
        help.area = new_areas.get_or_insert(area_key(help.area), help.area)
      }

      entry = book.log(help, today) catch _ { panic("a row with no problem was refused") }
      is_repeat = not occasions.add(Occasion.of(book, help))
      intake.taken.push(Taken { item, entry, is_new: true, is_repeat })
    }
  }

  intake
}

// Adds any nicknames that are new. Each lookup is slow and names recur, so the answers are kept.
fn look_up(edit book: Book, rows: [Row]) -> List<Item> {
  var nicknames = Map<Text, NicknameId>(), areas = Map<Text, Name>(), items = List<Item>()
  for row in rows {
    if not nicknames.has(row.nickname) { nicknames[row.nickname] = book.nickname_for(row.nickname) }
    if not areas.has(row.area) { areas[row.area] = book.area_named(row.area) else row.area }
    help = Help {
      day: row.day,
      nickname: nicknames[row.nickname],
      kind: row.kind,
      area: areas[row.area],
      note: row.note,
    }

    grant = if row.reported_to is some(name) { grant_named(book, name) } else { none }
    items.push(Item { number: row.number, help, grant })
  }

  items
}

fn grant_named(book: Book, name: Str) -> GrantId? {
  wanted = name_key(name)
  book.grants.keys().first_where(id => name_key(book.grants[id].terms.name) == wanted)
}

fn fault_of(book: Book, row: Row, item: Item, entry: EntryId?, today: Date) -> Fault? {
  if row.day > today { return :in_the_future }
  name = try row.reported_to
  grant = item.grant else return :unknown_grant(name)
  :clash(grant, try item.clash(book, entry.map(id => book.entries[id])))
}

fn Taken.is_to_lock(self, book: Book, grant: GrantId) -> Bool {
  entry = book.entries[@entry]
  @item.grant == grant and not (entry.grant == grant and entry.is_reported())
}

// The entries that the file says were reported to a grant, and that aren't locked to it yet.
pub fn Intake.to_lock(self, book: Book, grant: GrantId) -> Set<EntryId> {
  Set.of(@taken.filter(it => it.is_to_lock(book, grant)).map(it => it.entry))
}

// Every row's problem, in order, given the last day that each grant's reports are said to cover.
pub fn Intake.problems_given(self, book: Book, last_days: Map<GrantId, Date>) -> List<Problem> {
  late = @taken.filter_map(it => {
    grant = try it.item.grant
    last_day = try last_days.get(grant)
    if not it.is_to_lock(book, grant) or it.item.help.day <= last_day { return none }
    some(Problem { row: it.item.number, fault: :after_last_day(grant, last_day) })
  })

  (@problems + late).sorted_by(problem => problem.row)
}

// `told` has a report for each grant with rows to lock. The page has already shown any problem, so
// one here means that what it showed is out of date.
pub fn bring_in(edit book: Book, reading: Reading, told: Map<GrantId, Told>, today: Date) {
  var trial = copy book
  intake = take_in(edit trial, reading, today)
  if not intake.problems.is_empty() { fail Refusal.out_of_date }
  for id in trial.grants.keys() {
    acts = intake.to_lock(trial, id)
    if acts.is_empty() { continue }
    trial.record_outside_report(id, acts, told.get(id) else fail Refusal.out_of_date, today)
  }

  book = trial
}
