// What a spreadsheet would do to the book, to be looked over before a yes.
import time { Date }
import ./book { Book, OldNameUses }
import ./intake { Intake, Reading, take_in }

// `book` is a copy with the new rows logged, so the preview can't disagree with what then happens.
pub data Preview {
  book: Book,
  intake: Intake,
  new_nicknames: List<Text>,
  new_areas: List<Text>,
  old_names: OldNameUses,
}

pub fn Preview.of(was: Book, reading: Reading, today: Date) -> Preview {
  var book = copy was
  intake = take_in(edit book, reading, today)
  new_nicknames = book.nicknames.filter((id, _) => not was.nicknames.has(id)).values()
  new_areas = Set.of(book.areas()).difference(Set.of(was.areas())).into_list()
  Preview {
    book,
    intake,
    new_nicknames: new_nicknames.map(it => Text(it.name)).sorted(),
    new_areas,
    old_names: was.old_names_among(reading.rows.map(row => row.nickname)),
  }
}
