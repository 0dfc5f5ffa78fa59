import ./fixtures { give_under, year_grant }

test "the steps are in date order, and a household's second visit adds none" {
  var book = Book()
  grant = book.add_grant(year_grant("Fund"))
  give_under(edit book, grant, "2026-01-20", "Blue door")
  give_under(edit book, grant, "2026-01-01", "Blue door")
  give_under(edit book, grant, "2026-01-10", "Twins")
  give_under(edit book, grant, "2026-01-10", "Mrs B")
  steps = (progress(book, grant, :households), progress(book, grant, :parcels))
  expect steps.0.map(step => (step.day, step.count)) == [(1, 1), (10, 3)]
  expect steps.1.map(step => (step.day, step.count)) == [(1, 1), (10, 3), (20, 4)]
  expect progress(book, grant, :visits).is_empty()
}
