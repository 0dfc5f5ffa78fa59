// Saying what a change did, and offering to undo it.
part of store

// Makes a change and announces it. If it isn't made, this returns why.
pub fn attempt(done: Str, make_change: pure fn(edit Book) fails Refusal | Setback) -> Text? {
  made = await change(make_change) catch setback { return setback.message() }
  announce(done, made)
  none
}

// Says what was done, and offers to undo it until the next change.
pub action announce(done: Text, made: Change) {
  restart if running

  if await toasts.show_with_button("{done}{shift_note(made.shifted)}", "Undo", kind: :success) {
    await undo(made) catch _ { toasts.show(Setback.overtaken(:undo).message()) }
  }
}

fn shift_note(shifted: Int) -> Text {
  if shifted == 0 { return "" }
  " {shifted.with_noun("unreported entry", "unreported entries")} shifted to another grant."
}

fn undo(made: Change) {
  _ = await change(book => {
    if book != made.after { fail Setback.overtaken(:undo) }
    go_back(edit book, made.before)
  })
}
