// A saved log that can't be read, which is kept for someone to mend.
part of store

// Before a slot saves over text that it can't read, or can read only in part, it copies it here.
const unread_key = "help-log.unread"
const replaced_key = "help-log.replaced"

live set_aside_slot = storage.slot(unread_key, Text(""), from_text: as_it_is, area: :unsent)

pub live is_unreadable = @slot.is_unreadable

// A log that couldn't be read, and that another has since replaced.
pub live set_aside = @set_aside_slot.found

fn as_it_is(text: Str) -> Text? { text }

pub fn download_unreadable() { download_stored(storage_key) }

pub fn download_set_aside() { download_stored(unread_key) }

fn download_stored(key: Str) {
  Files.download(File([Storage.get(:unsent, key) else ""], "help-log-unreadable.json"))
}

pub fn discard_set_aside() {
  await take_turn(() => _ = Storage.set(:unsent, unread_key, none))
}
