// The entries that sharing out has moved lately, so that no total changes without a word.
import time { Date }
import ./book { Book }
import ./help { GrantId }

pub data Flow { from: GrantId, to: GrantId, entries: Int }

// The shifts of the seven days up to today, gathered by the two grants that they were between.
pub fn recent_shifts(book: Book, today: Date) -> List<Flow> {
  var counts = Map<(GrantId, GrantId), Int>()
  for _, entry in book.entries {
    (some(shift), some(to)) = (entry.shift, entry.grant) else continue
    if time.days_between(shift.day, today) < 7 and book.grants.has(shift.from) {
      counts.increment((shift.from, to))
    }
  }

  counts.map((grants, entries) => Flow { from: grants.0, to: grants.1, entries })
}
