import ./fixtures { date }
import ./pace { promises }

test "the example has sent reports, one that's due, and promises on and off their pace" {
  today = date(each("2027-01-09", "2028-02-29", "2030-07-31"))
  book = example_book(today)
  expect book.grants.values().map(grant => grant.reports.size) == [2, 0, 1]
  expect book.grants.count((_, grant) => grant.next_period_end() is some(day) and day < today) == 1
  paces = book.grants.keys().flat_map(id => promises(book, id, today))
  expect paces.any(it => it.status() == :behind) and paces.any(it => it.status() == :on_pace)
}
