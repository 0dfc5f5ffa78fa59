// The Log's rows, and the spreadsheet that they're downloaded as, which sheet.stet can read back.
import csv
import fields
import time { Date }
import ./book { Book, Entry }
import ./sheet { Column, in_report }

pub data Row {
  id: Int,
  day: Date,
  household: Text,
  // This differs from the household's name after a merge.
  logged_as: Text,
  kind: Text,
  area: Text,
  grant: Text,
  state: Text,
  note: Text,
}

pub Row is fields.Fields

pub fn rows(book: Book) -> List<Row> {
  book.entries_newest_first().map(id => {
    entry = book.entries[id]
    Row {
      id: Int(id),
      day: entry.help.day,
      household: book.household_name(entry.help.nickname),
      logged_as: book.nicknames[entry.help.nickname].name,
      kind: entry.help.kind.label,
      area: entry.help.area,
      grant: if entry.grant is some(grant) { book.grants[grant].terms.name } else { "No grant" },
      state: state_of(entry),
      note: entry.help.note,
    }
  })
}

fn state_of(entry: Entry) -> Text {
  match entry.hold {
    :reported(number) => "{in_report} {number}"
    :by_hand => "Placed by hand"
    :free => if entry.grant is none { "Not eligible" } else { "Unreported" }
  }
}

// A row names its entry's own nickname, which still leads to it after any merge or separation.
pub fn spreadsheet(rows: [Row]) -> Text {
  columns: List<Column> = [:day, :household, :help, :area, :counts_toward, :state, :note]
  var out = csv.Writer.for_people(',')
  out.write_row(columns.map(it => Text(it.label)))
  for row in rows {
    out.write_row(["{row.day}", row.logged_as, row.kind, row.area, row.grant, row.state, row.note])
  }

  out.take_text()
}
