// The nicknames that households go by, and merging those that turn out to be one household.
part of book

// Capitals and extra spaces don't make a different nickname.
pub fn Book.find_nickname(self, name: Str) -> NicknameId? {
  wanted = name_key(name)
  for id, nickname in @nicknames {
    if name_key(nickname.name) == wanted { return id }
  }

  none
}

// Finds a nickname, or adds it if it hasn't been used before.
pub fn Book.nickname_for(edit self, name: Name) -> NicknameId {
  if @find_nickname(name) is some(known) { return known }
  id = NicknameId(@next_id)
  @next_id += 1
  @nicknames[id] = Nickname { name, household: id }
  id
}

pub fn Book.household_of(self, id: NicknameId) -> NicknameId {
  claim if @nicknames.has(id) { result == @nicknames[id].household }

  @nicknames.get(id)?.household else id
}

pub fn Book.household_name(self, id: NicknameId) -> Text { @nicknames[@household_of(id)].name }

pub fn Book.rename(edit self, id: NicknameId, name: Name) {
  nickname = @nicknames.get(id) else fail Refusal.gone
  if @find_nickname(name) is some(owner) and owner != id { fail Refusal.name_taken }
  @nicknames[id] = Nickname { ..nickname, name }
}

// A household that was helped before the log began is never new.
pub fn Book.set_helped_before_log(edit self, household: NicknameId, was_helped: Bool) {
  for _, edit nickname in @nicknames {
    if nickname.household == household { nickname.was_helped_before_log = was_helped }
  }
}

pub fn Book.merge(edit self, duplicate: NicknameId, kept: NicknameId) {
  claim succeeds == (@nicknames.has(duplicate) and @nicknames.has(kept))
  claim identical(@entries, old @entries)

  // Every nickname of the duplicate joins the other household, and no other nickname moves.
  claim if succeeds {
    every id, was in old @nicknames {
      @household_of(id)
        == if was.household == old @household_of(duplicate) {
          old @household_of(kept)
        } else {
          was.household
        }
    }
  }

  from = (@nicknames.get(duplicate) else fail Refusal.gone).household
  into = (@nicknames.get(kept) else fail Refusal.gone).household
  for _, edit nickname in @nicknames {
    if nickname.household == from { nickname.household = into }
  }
}

// Takes back a merge, by making a nickname a household of its own again.
pub fn Book.separate(edit self, id: NicknameId) {
  claim if succeeds { @household_of(id) == id }
  claim identical(@entries, old @entries)

  nickname = @nicknames.get(id) else fail Refusal.gone
  @nicknames[id] = Nickname { ..nickname, household: id }
}

// Forgets the households that have no entries, such as one that was only ever a typing mistake.
pub fn Book.forget_unused_households(edit self) {
  claim identical(@entries, old @entries)

  used = @households_in(@entries.values())
  @nicknames.retain((_, nickname) => used.has(nickname.household))
  prove every id, nickname in old @nicknames {
    @nicknames.get(id) == if used.has(nickname.household) { some(nickname) } else { none }
  }

  prove every id, nickname in @nicknames {
    (old @nicknames).get(id) == nickname and used.has(nickname.household)
  }
}
