// Making a backup, and restoring one.
part of store

pub live backed_up_on = @slot.value.backed_up_on
pub live wants_backup = @slot.value.wants_backup()
pub live restored = @slot.value.restored

pub fn wants_backup_of(id: GrantId, number: Int) -> Bool { @slot.value.wants_backup_of(id, number) }

pub fn download_backup() {
  day = calendar.today
  await save(saved => saved.note_backup(day))
  Files.download(File([json.encode(@slot.value)], "help-log-{day}.json"))

  // A tab with a change that it couldn't save doesn't hear what other tabs have saved since.
  if @slot.has_failed
      and read_backup(Storage.get(:unsent, storage_key) else "") is some(stored)
      and not keeps_real_reports(stored, @slot.value) {
    toasts.show(
      "That backup lacks a report that another tab has sent. Reload, and download another.",
      kind: :error,
      duration: 0s,
    )
  }
}

pub fn read_backup(text: Str) -> Saved? { json.try_decode<Saved>(text) }

// It takes the place of the book that's showing, and not of one that another tab saves meanwhile.
pub fn restore(backup: Saved) {
  (day, seen) = (calendar.today, @book)
  await save(saved => {
    if saved.book != seen { fail Setback.overtaken(:restore) }
    saved.restore(backup, day)
  })

  announce.stop()
}

pub fn dismiss_restored() { await save(saved => saved.restored = none) }
