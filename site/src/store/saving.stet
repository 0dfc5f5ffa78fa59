// Writing the log to the browser, and erasing it. Nothing else writes to the slot, and app.stet has
// the claims about that.
part of store

const storage_key = "help-log"

// This area outlasts a browser that crashes.
live slot = storage.slot(
  storage_key,
  Saved { book: Book() },
  area: :unsent,
  shows_notice: false,
  on.outside_change: share_out_for_today(),
)

pub live has_save_failed = @slot.has_failed

// Makes a change in this tab's turn, unless it would lose a sent report. It fails with a Setback.
fn save<R: Owned>(make_change: pure fn(edit Saved) -> R fails Refusal | Setback) -> R {
  claim if succeeds { Saved.change_safely called }

  (answer, is_taken_back) = await take_turn(() => {
    (was, answer) = @slot.change(saved => {
      before = copy saved
      (before, saved.change_safely(make_change))
    })

    (answer, take_back_unsaved_report(was))
  }) catch Refusal(reason) {
    fail Setback.refused(reason)
  }

  if is_taken_back { fail Setback.not_saved }
  answer
}

// The slot keeps a change that it couldn't save. That mustn't be a sent report, which a reload
// would unlock. Returns whether there was one to take back.
fn take_back_unsaved_report(was: Saved) -> Bool {
  if not @slot.has_failed or not gains_a_report(was, @slot.value) { return false }

  // This doesn't use `set`, which would write over another tab's work.
  @slot.change(saved => saved = copy was)
  true
}

pub fn erase() {
  await take_turn(() => {
    @slot.set(Saved { book: Book() })

    // That saves nothing if the log can't be read, since the slot takes it to be empty already.
    for key in [storage_key, unread_key, replaced_key] { _ = Storage.set(:unsent, key, none) }
  })

  announce.stop()
}
