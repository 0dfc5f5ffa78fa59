// Logging help, correcting it and claiming it under a grant.
part of book

fn Entry.release(edit self) {
  @grant = none
  @hold = :free
  @shift = none
}

// A new entry is under no grant until it's assigned to one.
pub fn Book.log(edit self, help: Help, today: Date) -> EntryId {
  claim succeeds == (help.day <= today and @nicknames.has(help.nickname))
  claim if fails { identical(self, old self) } else { @entries.get(result) == Entry { help } }
  claim every id, entry in old @entries { @entries.get(id) == entry }
  claim if succeeds {
    not (old @entries).has(result) and keeps_other_entries(old self, self, result)
  }

  @check_help(help, today)
  id = EntryId(@next_id)
  @next_id += 1
  @entries[id] = Entry { help }
  id
}

// The entry keeps its grant if that still covers it.
pub fn Book.correct(edit self, id: EntryId, help: Help, today: Date) {
  claim if fails { identical(self, old self) } else { @entries.get(id)?.help == help }
  claim succeeds == (old @is_unreported(id) and help.day <= today and @nicknames.has(help.nickname))
  claim keeps_other_entries(old self, self, id)
  claim if succeeds {
    spec was = old @entries[id]
    @entries[id]
      == if was.grant is some(grant) and not @grants[grant].can_take(help) {
        Entry { help }
      } else {
        Entry { ..was, help }
      }
  }

  var entry = @changeable_entry(id)
  @check_help(help, today)
  entry.help = help
  if not @is_allowed(help, entry.grant) { entry.release() }
  @entries[id] = entry
}

pub fn Book.remove_entry(edit self, id: EntryId) {
  claim if fails { identical(self, old self) } else { not @entries.has(id) }
  claim succeeds == old @is_unreported(id)
  claim keeps_other_entries(old self, self, id)

  _ = @changeable_entry(id)
  @entries.swap_remove(id)
}

// Puts an entry under a grant, if it's free to move.
pub fn Book.assign(edit self, id: EntryId, grant: GrantId, today: Date) {
  claim if fails { identical(self, old self) }
  claim succeeds
    == ((old @entries).get(id) is some(entry)
      and entry.hold == :free
      and @grants.get(grant) is some(it)
      and it.can_take(entry.help))
  claim if succeeds {
    old @entries[id].hold == :free
      and @entries[id] == Entry { ..old @entries[id], grant, shift: @entries[id].shift }
  }

  claim keeps_other_entries(old self, self, id)

  entry = @changeable_entry(id)
  if entry.hold != :free { fail Refusal.pinned }
  if not @is_allowed(entry.help, grant) { fail Refusal.ineligible }
  @entries[id] = Entry {
    ..entry,
    grant,
    shift: entry.grant.map(from => Shift { from, day: today }),
  }
}

// Puts an entry under a grant, or under none, until it's handed back.
pub fn Book.pin(edit self, id: EntryId, grant: GrantId?) {
  claim if fails {
    identical(self, old self)
  } else {
    @entries[id].grant == grant and @entries[id].hold == :by_hand
  }

  claim keeps_other_entries(old self, self, id)
  claim if grant is none { succeeds == old @is_unreported(id) }

  // An unreported entry is never refused by an open grant that covers it.
  claim if (old @entries).get(id) is some(entry) and not entry.is_reported() and grant is some(to) {
    succeeds == (@grants.get(to) is some(it) and it.terms.covers(entry.help) and not it.is_closed())
  }

  entry = @changeable_entry(id)
  if not @is_allowed(entry.help, grant) { fail Refusal.ineligible }
  @entries[id] = Entry { help: entry.help, grant, hold: :by_hand }
}

pub fn Book.unpin(edit self, id: EntryId) {
  claim succeeds == old @is_unreported(id)
  claim if fails {
    identical(self, old self)
  } else {
    @entries[id] == Entry { ..old @entries[id], hold: :free }
  }

  claim keeps_other_entries(old self, self, id)

  entry = @changeable_entry(id)
  @entries[id] = Entry { ..entry, hold: :free }
}

spec fn Book.is_unreported(self, id: EntryId) -> Bool {
  @entries.get(id)?.hold is some(:free | :by_hand)
}

fn Book.changeable_entry(self, id: EntryId) -> Entry {
  entry = @entries.get(id) else fail Refusal.gone
  if entry.is_reported() { fail Refusal.already_reported }
  entry
}

fn Book.check_help(self, help: Help, today: Date) {
  if help.day > today { fail Refusal.in_the_future }
  if not @nicknames.has(help.nickname) { fail Refusal.gone }
}

fn Book.is_allowed(self, help: Help, grant: GrantId?) -> Bool {
  id = grant else return true
  @grants.get(id) is some(found) and found.can_take(help)
}

pub fn Book.entries_newest_first(self) -> List<EntryId> {
  @entries.keys().sorted_by(id => (@entries[id].help.day, Int(id))).reversed()
}
