// The book as it's saved in this browser, and each way of changing it.
import browser
import json
import storage
import widgets/toasts
import ./calendar
import ./rules/book { Book, Refusal, go_back }
import ./rules/example { example_book }
import ./rules/help { GrantId, NicknameId }
import ./rules/household { all_households }
import ./rules/intake { Reading }
import ./rules/likeness { likely_duplicates }
import ./rules/report { Report, Told }
import ./rules/saved { Saved, gains_a_report, keeps_real_reports }
import ./rules/sharing { share_out }
import ./setback { Setback }
import ./turns { take_turn }

const storage_key = "help-log"

// Before a slot saves over text that it can't read, or can read only in part, it copies it here.
const unread_key = "help-log.unread"
const replaced_key = "help-log.replaced"

// A change that has been saved, with all that it takes to undo it.
pub data Change { before: Book, after: Book, shifted: Int }

// This area outlasts a browser that crashes.
live slot = storage.slot(
  storage_key,
  Saved { book: Book() },
  area: :unsent,
  shows_notice: false,
  on.outside_change: share_out_for_today(),
)

live set_aside_slot = storage.slot(unread_key, Text(""), from_text: as_it_is, area: :unsent)

pub live book = @slot.value.book
pub live households = all_households(@book)

pub live likely_pairs = likely_duplicates(@households.values())
  .filter(pair => not @slot.value.told_apart.has((pair.kept.id, pair.duplicate.id)))

pub live is_example = @slot.value.is_example
pub live backed_up_on = @slot.value.backed_up_on
pub live wants_backup = @slot.value.wants_backup()
pub live restored = @slot.value.restored
pub live is_unreadable = @slot.is_unreadable

// A log that couldn't be read, and that another has since replaced.
pub live set_aside = @set_aside_slot.found
pub live has_save_failed = @slot.has_failed

fn as_it_is(text: Str) -> Text? { text }

task share_out_each_day {
  restart on calendar.today

  share_out_for_today()
}

// A log that comes back after a crash was shared out on an earlier day. The date is read afresh, or
// two tabs that disagreed about it would keep taking back each other's shifts.
action share_out_for_today() {
  restart if running

  calendar.read_the_date()
  var trial = copy @book
  if share_out(edit trial, calendar.today) > 0 {
    _ = await change(_ => {}) catch _ {}
  }
}

// Nothing else writes to the slot, apart from `erase`. app.stet has the claims about that.
fn save<R: Owned>(make_change: pure fn(edit Saved) -> R fails Refusal | Setback) -> R {
  claim if succeeds { Saved.change_safely called }

  (answer, is_taken_back) = await take_turn(() => {
    (was, answer) = @slot.change(saved => {
      before = copy saved
      (before, saved.change_safely(make_change))
    })

    (answer, take_back_unsaved_report(was))
  }) catch Refusal(reason) {
    fail Setback.refused(reason)
  }

  if is_taken_back { fail Setback.not_saved }
  answer
}

// The slot keeps a change that it couldn't save. That mustn't be a sent report, which a reload
// would unlock. Returns whether there was one to take back.
fn take_back_unsaved_report(was: Saved) -> Bool {
  if not @slot.has_failed or not gains_a_report(was, @slot.value) { return false }

  // This doesn't use `set`, which would write over another tab's work.
  @slot.change(saved => saved = copy was)
  true
}

pub fn change(make_change: pure fn(edit Book) fails Refusal | Setback) -> Change {
  day = calendar.today
  await save(saved => {
    before = copy saved.book
    make_change(edit saved.book)
    saved.book.forget_unused_households()
    shifted = share_out(edit saved.book, day)
    Change { before, after: saved.book, shifted }
  })
}

// Makes a change and announces it. If it isn't made, this returns why.
pub fn attempt(done: Str, make_change: pure fn(edit Book) fails Refusal | Setback) -> Text? {
  made = await change(make_change) catch setback { return setback.message() }
  announce(done, made)
  none
}

// Says what was done, and offers to undo it until the next change.
pub action announce(done: Text, made: Change) {
  restart if running

  if await toasts.show_with_button("{done}{shift_note(made.shifted)}", "Undo", kind: :success) {
    await undo(made) catch _ { toasts.show(Setback.overtaken(:undo).message()) }
  }
}

fn shift_note(shifted: Int) -> Text {
  if shifted == 0 { return "" }
  " {shifted.with_noun("unreported entry", "unreported entries")} shifted to another grant."
}

fn undo(made: Change) {
  _ = await change(book => {
    if book != made.after { fail Setback.overtaken(:undo) }
    go_back(edit book, made.before)
  })
}

// This can't be undone, and nor can any change from before it.
pub fn send_report(id: GrantId, draft: Report) {
  _ = await change(book => book.send_report(id, draft))
  announce.stop()
}

// `seen` is the book that the file was looked over with. A file that brings a report can't be
// undone, and nor can any change from before it.
pub fn bring_in(seen: Book, reading: Reading, told: Map<GrantId, Told>) -> Change {
  day = calendar.today
  made = await change(book => {
    if book != seen { fail Setback.overtaken(:file) }
    intake.bring_in(edit book, reading, told, day)
  })

  announce.stop()
  made
}

pub fn tell_apart(a: NicknameId, b: NicknameId) {
  await save(saved => saved.told_apart.extend([(a, b), (b, a)]))
}

pub fn open_example() {
  example = example_book(calendar.today)
  await save(saved => saved.open_example(example))
}

pub fn close_example() {
  await save(saved => saved.close_example())
  announce.stop()
}

pub fn wants_backup_of(id: GrantId, number: Int) -> Bool { @slot.value.wants_backup_of(id, number) }

pub fn download_backup() {
  day = calendar.today
  await save(saved => saved.note_backup(day))
  Files.download(File([json.encode(@slot.value)], "help-log-{day}.json"))

  // A tab with a change that it couldn't save doesn't hear what other tabs have saved since.
  if @slot.has_failed
      and read_backup(Storage.get(:unsent, storage_key) else "") is some(stored)
      and not keeps_real_reports(stored, @slot.value) {
    toasts.show(
      "That backup lacks a report that another tab has sent. Reload, and download another.",
      kind: :error,
      duration: 0s,
    )
  }
}

pub fn download_unreadable() { download_stored(storage_key) }

pub fn download_set_aside() { download_stored(unread_key) }

fn download_stored(key: Str) {
  Files.download(File([Storage.get(:unsent, key) else ""], "help-log-unreadable.json"))
}

pub fn discard_set_aside() {
  await take_turn(() => _ = Storage.set(:unsent, unread_key, none))
}

pub fn read_backup(text: Str) -> Saved? { json.try_decode<Saved>(text) }

// It takes the place of the book that's showing, and not of one that another tab saves meanwhile.
pub fn restore(backup: Saved) {
  (day, seen) = (calendar.today, @book)
  await save(saved => {
    if saved.book != seen { fail Setback.overtaken(:restore) }
    saved.restore(backup, day)
  })

  announce.stop()
}

pub fn dismiss_restored() { await save(saved => saved.restored = none) }

pub fn erase() {
  await take_turn(() => {
    @slot.set(Saved { book: Book() })

    // That saves nothing if the log can't be read, since the slot takes it to be empty already.
    for key in [storage_key, unread_key, replaced_key] { _ = Storage.set(:unsent, key, none) }
  })

  announce.stop()
}
