// The nicknames that households go by, and merging those that turn out to be one household.
part of book

// Capitals and extra spaces don't make a different nickname.
pub fn Book.find_nickname(self, name: Str) -> NicknameId? {
  claim if result is some(id) {
    @nicknames.has(id) and name_key(@nicknames[id].name) == name_key(name)
  }

  claim if result is none {
    every _, it in @nicknames { name_key(it.name) != name_key(name) }
  }

  wanted = name_key(name)
  for id, nickname in @nicknames {
    if name_key(nickname.name) == wanted { return id }
  }

  none
}

// Finds a nickname, or adds it if it hasn't been used before.
pub fn Book.nickname_for(edit self, name: Name) -> NicknameId {
  claim @nicknames.has(result) and name_key(@nicknames[result].name) == name_key(name)

  // A name that's in use never starts a second household.
  claim if any _, it in old @nicknames { name_key(it.name) == name_key(name) } {
    identical(self, old self)
  } else {
    not (old @nicknames).has(result) and @nicknames[result] == Nickname { name, household: result }
  }

  claim keeps_other_nicknames(old self, self, result)

  @find_nickname(name) else @add_nickname(name)
}

// The caller has just looked the name up, which is too slow in a large book to do twice.
fn Book.add_nickname(edit self, name: Name) -> NicknameId {
  claim not (old @nicknames).has(result)
    and @nicknames.get(result) == Nickname { name, household: result }
  claim keeps_other_nicknames(old self, self, result)

  id = NicknameId(@next_id)
  @next_id += 1
  @nicknames[id] = Nickname { name, household: id }
  id
}

pub fn Book.household_of(self, id: NicknameId) -> NicknameId {
  claim if @nicknames.has(id) { result == @nicknames[id].household }

  @nicknames.get(id)?.household else id
}

pub fn Book.household_name(self, id: NicknameId) -> Text { @nicknames[@household_of(id)].name }

pub fn Book.rename(edit self, id: NicknameId, name: Name) {
  claim if fails {
    identical(self, old self)
  } else {
    @nicknames[id] == Nickname { ..old @nicknames[id], name, old_names: @nicknames[id].old_names }
  }

  // It forgets no name that the nickname has had, and is the last to have given its name up.
  claim if succeeds {
    spec was = old @nicknames[id]
    spec given_up = OldName { name: was.name, order: old @next_order() }
    @nicknames[id].old_names
      == if name_key(was.name) == name_key(name) {
        was.old_names
      } else {
        was.old_names + [given_up]
      }
  }

  claim keeps_other_nicknames(old self, self, id)
  claim has_same_counts(old self, self)

  // It never gives two nicknames the same name, which would split a household's later entries.
  claim if has_distinct_names(old self) { has_distinct_names(self) }

  // It's refused only for a nickname that has gone, or for a name that another one has.
  claim if (old @nicknames).has(id) and fails {
    any other, it in @nicknames { other != id and name_key(it.name) == name_key(name) }
  }

  nickname = @nicknames.get(id) else fail Refusal.gone
  if @find_nickname(name) is some(owner) and owner != id { fail Refusal.name_taken }
  var renamed = Nickname { ..copy nickname, name }
  if name_key(name) != name_key(nickname.name) {
    renamed.old_names.push(OldName { name: nickname.name, order: @next_order() })
  }

  @nicknames[id] = renamed
  proof counts_follow_from_households(old self, self)
}

pub fn Book.was_helped_before_log(self, household: NicknameId) -> Bool {
  @nicknames.any((_, it) => it.household == household and it.was_helped_before_log)
}

// A household that was helped before the log began is never new.
pub fn Book.set_helped_before_log(edit self, household: NicknameId, was_helped: Bool) {
  claim identical(@entries, old @entries) and identical(@grants, old @grants)
  claim every id, was in old @nicknames {
    @nicknames.get(id)
      == if was.household == household {
        Nickname { ..was, was_helped_before_log: was_helped }
      } else {
        was
      }
  }

  for _, edit nickname in @nicknames {
    if nickname.household == household { nickname.was_helped_before_log = was_helped }
  }
}

pub fn Book.merge(edit self, duplicate: NicknameId, kept: NicknameId) {
  claim succeeds == (@nicknames.has(duplicate) and @nicknames.has(kept))
  claim if fails { identical(self, old self) }
  claim identical(@entries, old @entries) and identical(@grants, old @grants)
  claim if succeeds {
    every other: NicknameId {
      other == old @household_of(duplicate)
        or other == old @household_of(kept)
        or counts_as_before(old self, self, other)
    }
  }

  // Every nickname of the duplicate joins the other household, and no other nickname moves.
  claim if succeeds {
    every id, was in old @nicknames {
      @household_of(id)
        == if was.household == old @household_of(duplicate) {
          old @household_of(kept)
        } else {
          was.household
        }
    }
  }

  from = (@nicknames.get(duplicate) else fail Refusal.gone).household
  into = (@nicknames.get(kept) else fail Refusal.gone).household
  for _, edit nickname in @nicknames {
    if nickname.household == from { nickname.household = into }
  }
}

// Takes back a merge, by making a nickname a household of its own again.
pub fn Book.separate(edit self, id: NicknameId) {
  claim succeeds == (old @nicknames).has(id)
  claim if fails {
    identical(self, old self)
  } else {
    @nicknames[id] == Nickname { ..old @nicknames[id], household: id }
  }

  claim keeps_other_nicknames(old self, self, id)

  // Only the nickname and the household that it left can count differently.
  claim every other: NicknameId {
    other == id or other == old @household_of(id) or counts_as_before(old self, self, other)
  }

  nickname = @nicknames.get(id) else fail Refusal.gone
  @nicknames[id] = Nickname { ..copy nickname, household: id }
}

// Forgets the households that have no entries, such as one that was only ever a typing mistake.
pub fn Book.forget_unused_households(edit self) {
  claim identical(@entries, old @entries) and identical(@grants, old @grants)
  claim has_same_counts(old self, self)

  // A household that has any entry keeps all of its nicknames, even those that have none.
  claim every id, was in old @nicknames {
    @nicknames.get(id)
      == if old @is_reached(was.household, @entries.values()) { some(was) } else { none }
  }

  used = @households_in(@entries.values())
  @nicknames.retain((_, nickname) => used.has(nickname.household))
  prove every id, nickname in old @nicknames {
    @nicknames.get(id) == if used.has(nickname.household) { some(nickname) } else { none }
  }

  prove every id, nickname in @nicknames {
    (old @nicknames).get(id) == nickname and used.has(nickname.household)
  }

  prove every id, nickname in @nicknames {
    @nicknames.get(nickname.household)?.household == nickname.household
  } by {
    prove (old @nicknames).get(id) == nickname
    prove (old @nicknames).get(nickname.household)?.household == nickname.household
    prove @nicknames.get(nickname.household) == (old @nicknames).get(nickname.household)
  }

  prove every _, entry in @entries {
    @nicknames.get(entry.help.nickname) == (old @nicknames).get(entry.help.nickname)
  }

  prove every _, entry in @entries {
    @household_of(entry.help.nickname) == old @household_of(entry.help.nickname)
  }

  prove every household in used {
    every day: Date {
      @is_returning(household, day) == old @is_returning(household, day)
    }
  }

  proof counts_follow_from_households(old self, self)
}
