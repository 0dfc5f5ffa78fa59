// The log as it's saved in this browser, and each way of changing it.
//
// An edit to the book goes through `change`. Restoring and the example put another book in its
// place, so they call `save` directly, as do notes that aren't in the book, such as the day of a
// backup. Only erasing, and discarding a damaged log, write without `save`.
import browser
import json
import storage
import widgets/toasts
import ./calendar
import ./rules/book { Book, Refusal, go_back }
import ./rules/example { example_book }
import ./rules/help { GrantId, NicknameId }
import ./rules/household { all_households }
import ./rules/intake { Reading }
import ./rules/likeness { likely_duplicates }
import ./rules/report { Report, Told }
import ./rules/saved { Saved, gains_a_report, keeps_real_reports }
import ./rules/sharing { share_out }
import ./setback { Setback }
import ./turns { take_turn }

part store/saving
part store/undo
part store/backups
part store/damaged

pub live book = @slot.value.book
pub live households = all_households(@book)

pub live likely_pairs = likely_duplicates(@households.values())
  .filter(pair => not @slot.value.told_apart.has((pair.kept.id, pair.duplicate.id)))

pub live is_example = @slot.value.is_example

// A change that has been saved, with all that it takes to undo it.
pub data Change { before: Book, after: Book, shifted: Int }

// Edits the book, and then forgets any household with no entries and shares the entries out again.
pub fn change(make_change: pure fn(edit Book) fails Refusal | Setback) -> Change {
  day = calendar.today
  await save(saved => {
    before = copy saved.book
    make_change(edit saved.book)
    saved.book.forget_unused_households()
    shifted = share_out(edit saved.book, day)
    Change { before, after: saved.book, shifted }
  })
}

task share_out_each_day {
  restart on calendar.today

  share_out_for_today()
}

// A log that comes back after a crash was shared out on an earlier day. The date is read afresh, or
// two tabs that disagreed about it would keep taking back each other's shifts.
action share_out_for_today() {
  restart if running

  calendar.read_the_date()

  // It's tried on a copy first, so that nothing is saved unless an entry would shift.
  var trial = copy @book
  if share_out(edit trial, calendar.today) > 0 {
    // There's nothing to edit, since `change` shares out by itself.
    _ = await change(_ => {}) catch _ {}
  }
}

// This can't be undone, and nor can any change from before it.
pub fn send_report(id: GrantId, draft: Report) {
  _ = await change(book => book.send_report(id, draft))
  announce.stop()
}

// `seen` is the book that the file was looked over with. A file that brings a report can't be
// undone, and nor can any change from before it.
pub fn bring_in(seen: Book, reading: Reading, told: Map<GrantId, Told>) -> Change {
  day = calendar.today
  made = await change(book => {
    if book != seen { fail Setback.overtaken(:file) }
    intake.bring_in(edit book, reading, told, day)
  })

  announce.stop()
  made
}

pub fn tell_apart(a: NicknameId, b: NicknameId) {
  await save(saved => saved.told_apart.extend([(a, b), (b, a)]))
}

pub fn open_example() {
  example = example_book(calendar.today)
  await save(saved => saved.open_example(example))
}

pub fn close_example() {
  await save(saved => saved.close_example())
  announce.stop()
}
