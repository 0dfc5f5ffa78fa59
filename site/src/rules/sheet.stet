// Reads a spreadsheet of past help. Nothing here knows what's in the book.
import csv
import time { Date }
import ./help { Kind, Name, name_key, tidy }

// The last two are those of the Log's own download.
pub table Column | label: Str      | is_required: Bool {
  day            | "Day"           | true
  household      | "Household"     | true
  help           | "Help"          | true
  area           | "Area"          | true
  note           | "Note"          | false
  reported_to    | "Reported to"   | false
  counts_toward  | "Counts toward" | false
  state          | "State"         | false
}

const template_columns: List<Column> = [:day, :household, :help, :area, :note, :reported_to]

pub const template = "{template_columns.map(it => Text(it.label)).join(",")}\r\n"

// In the Log's download, a reported entry's State is this and then its report's number.
pub const in_report = "In report"

const in_report_prefix = "{name_key(in_report)} "

// Why none of a file's rows can be read.
pub type BadHeading = missing(List<Column>) | repeated(Column)

// Why a row can't be read.
pub type BadRow =
  | blank(Column)
  | unreadable(Column, cell: Text)
  | too_many_cells
  | two_grants
  | garbled

pub type DayOrder = day_first | month_first

// `number` is the one that a spreadsheet shows beside it. A garbled row ends the reading.
pub data Cells { number: Int, cells: List<Text>, is_garbled: Bool = false }

pub type Sheet { heading: List<Text>, columns: Map<Column, Size>, pub readonly rows: List<Cells> }

// A row that has been read. Its names haven't been looked up.
pub data Row {
  number: Int,
  day: Date,
  nickname: Name,
  kind: Kind,
  area: Name,
  note: Text = "",
  reported_to: Name? = none,
}

pub fn Sheet.read(bytes: [u8]) -> Sheet {
  text = if bytes.utf8() is some(valid) {
    Text(valid.strip_prefix("\u{feff}") else valid)
  } else {
    from_windows_1252(bytes)
  }

  // Any cell may have commas or semicolons in it, so the heading decides which is the separator.
  (by_commas, by_semicolons) = (split(text, ','), split(text, ';'))
  var rows = if known_in(by_semicolons) > known_in(by_commas) { by_semicolons } else { by_commas }
  heading = if rows.is_empty() { List<Text>() } else { rows.remove(0).cells }
  var columns = Map<Column, Size>()
  for at, name in heading {
    column = column_named(name) else continue
    if columns.has(column) { fail BadHeading.repeated(column) }
    columns[column] = at
  }

  missing = Column.all.filter(it => it.is_required and not columns.has(it))
  if not missing.is_empty() { fail BadHeading.missing(missing) }
  Sheet { heading, columns, rows }
}

// Windows-1252 is Latin-1, except that it has these from 0x80 on. Five of those bytes are unused.
const windows_extras = "€\u{fffd}‚ƒ„…†‡ˆ‰Š‹Œ\u{fffd}Ž\u{fffd}\u{fffd}‘’“”•–—˜™š›œ\u{fffd}žŸ"

fn from_windows_1252(bytes: [u8]) -> Text {
  var extras = List<Char>(), text = ""
  for char in windows_extras.chars { extras.push(char) }
  for byte in bytes {
    text.push_char(if byte is 0x80..=0x9f { extras[byte - 0x80] } else { Char(byte) })
  }

  text
}

// The rows that aren't blank.
fn split(text: Str, separator: csv.Separator) -> List<Cells> {
  repaired = csv.repair(text, separator, csv.Leniency { quotes: :allow_stray })
  var reader = csv.reader_with_blank_lines(repaired, separator), rows = List<Cells>(), number = 0
  loop {
    number += 1
    has_row = reader.next() catch _ {
      rows.push(Cells { number, cells: [], is_garbled: true })
      false
    }

    if not has_row { return rows }
    if reader.row.any(is_filled) { rows.push(Cells { number, cells: reader.row }) }
  }
}

fn is_filled(cell: Str) -> Bool { not tidy(cell).is_empty() }

fn column_named(name: Str) -> Column? {
  Column.all.first_where(it => name_key(it.label) == name_key(name))
}

fn known_in(rows: [Cells]) -> Int {
  (rows.first() else return 0).cells.count(name => column_named(name) is not none)
}

// The columns that aren't kept. One that has cells but no heading goes by its position.
pub fn Sheet.ignored(self) -> List<Text> {
  is_download = @columns.has(:counts_toward) and @columns.has(:state)
  var names = List<Text>()
  for at, name in @heading {
    if column_named(name) is some(it) and (is_download or it is not :counts_toward | :state) {
      continue
    }

    if is_filled(name) {
      names.push(tidy(name))
    } else if @rows.any(row => row.cells.get(at) is some(cell) and is_filled(cell)) {
      names.push("column {at + 1}")
    }
  }

  names
}

// The first day that's written with slashes, if the order has to be asked for.
pub fn Sheet.day_with_slashes(self) -> Text? {
  @rows.map(row => tidy(@cell(row, :day))).first_where(day => slashed_parts(day) is not none)
}

// A row may leave off its last cells. The Log's download marks those that look like formulas.
fn Sheet.cell(self, row: Cells, column: Column) -> Text {
  csv.unescape_formula(row.cells.get(@columns.get(column) else return "") else return "")
}

fn Sheet.required(self, row: Cells, column: Column) -> Name {
  Name.of(tidy(@cell(row, column))) else fail BadRow.blank(column)
}

pub fn Sheet.read_row(self, row: Cells, order: DayOrder?) -> Row {
  if row.is_garbled { fail BadRow.garbled }

  // A stray separator could have pushed the grant's name out of its column.
  if row.cells.size > @heading.size and row.cells[@heading.size..].any(is_filled) {
    fail BadRow.too_many_cells
  }

  written = @required(row, :day)
  day = read_day(written, order) else fail BadRow.unreadable(:day, written)
  nickname = @required(row, :household)
  help = @required(row, :help)
  kind = kind_named(name_key(help)) else fail BadRow.unreadable(:help, help)
  Row {
    number: row.number,
    day,
    nickname,
    kind,
    area: @required(row, :area),
    note: @cell(row, :note).trim(),
    reported_to: @reported_to(row),
  }
}

fn Sheet.reported_to(self, row: Cells) -> Name? {
  named = Name.of(tidy(@cell(row, :reported_to)))
  state = name_key(@cell(row, :state))
  if state.strip_prefix(in_report_prefix)?.bytes.parse_digits(10) is none { return named }
  grant = named else return @required(row, :counts_toward)
  counted = @cell(row, :counts_toward)
  if is_filled(counted) and name_key(counted) != name_key(grant) { fail BadRow.two_grants }
  grant
}

table kind_named(key: Str) -> Kind? {
  "visit"                   => :visit
  "parcel" or "food parcel" => :parcel
  else                      => none
}

// `first` and `second` are the day and the month, in one order or the other.
data Slashed { first: Int, second: Int, year: Int, is_year_first: Bool }

fn slashed_parts(day: Str) -> Slashed? {
  [a, b, c] = day.split('/').list() else return none
  is_year_first = a.size == 4
  (first, second, year) = if is_year_first { (b, c, a) } else { (a, b, c) }
  if first.size > 2 or second.size > 2 or year.size != 4 { return none }
  Slashed {
    first: try first.bytes.parse_digits(10),
    second: try second.bytes.parse_digits(10),
    year: try year.bytes.parse_digits(10),
    is_year_first,
  }
}

pub fn read_day(written: Str, order: DayOrder?) -> Date? {
  // The order is never guessed.
  claim if order is none and result is not none { result == Date.parse(written) }

  Slashed { first, second, year, is_year_first } =
    slashed_parts(written) else return Date.parse(written)
  match try order {
    :month_first => Date.of(year, first, second)
    // Someone who writes 03/02/2027 day first doesn't mean 2027/02/03 to be in March.
    :day_first => if is_year_first { none } else { Date.of(year, second, first) }
  }
}
