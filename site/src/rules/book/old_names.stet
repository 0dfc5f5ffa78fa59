// The names that nicknames had before they were renamed, which a spreadsheet may still use.
part of book

// Of two names, the one that was given up later has the higher `order`.
pub data OldName is Json { name: Name, order: Int }

spec fn Nickname.was_called(self, name: Str) -> Bool {
  any it in @old_names { name_key(it.name) == name_key(name) }
}

// In a file, a name means whoever has it now, or else whoever had it last.
fn Book.meant_by(self, name: Str) -> NicknameId? {
  if @find_nickname(name) is some(now) { now } else { @last_called(name) }
}

// A name that means nobody starts a household.
pub fn nickname_in_file(edit book: Book, name: Name) -> NicknameId {
  claim is_nickname(book, result, name)
  claim if is_unused(old book.nicknames, name) and old book.last_called(name) is some(last) {
    result == last
  }

  claim identical(book.grants, old book.grants) and identical(book.entries, old book.entries)
  claim if any _, it in old book.nicknames {
    name_key(it.name) == name_key(name) or it.was_called(name)
  } {
    identical(book, old book)
  }

  claim every id: NicknameId {
    every other: Text {
      not is_nickname(old book, id, other) or is_nickname(book, id, other)
    }
  }

  if book.meant_by(name) is some(known) { return known }
  found = book.add_nickname(name)

  // Nobody has had this name, so adding it takes no old name from anyone.
  prove every _, it in old book.nicknames {
    every other: Text {
      if it.was_called(other) { name_key(other) != name_key(name) }
    }
  }

  prove every id, it in old book.nicknames { book.nicknames.get(id) == it }
  found
}

pub spec fn is_nickname(book: Book, id: NicknameId, name: Str) -> Bool {
  book.nicknames.has(id) and answers_to(book.nicknames, id, name)
}

// It has that name, or else had it and nobody has it now.
spec fn answers_to(nicknames: Map<NicknameId, Nickname>, id: NicknameId, name: Str) -> Bool {
  opaque
  nicknames.get(id) is some(it)
    and (name_key(it.name) == name_key(name) or it.was_called(name) and is_unused(nicknames, name))
}

spec fn is_unused(nicknames: Map<NicknameId, Nickname>, name: Str) -> Bool {
  every _, it in nicknames { name_key(it.name) != name_key(name) }
}

// A name in a file that `had_it` has given up. Its rows go to `means`, which may be the same one.
pub data OldNameUse { name: Text, had_it: NicknameId, means: NicknameId }

// What someone should know of the old names in a file, before it's brought in.
pub data OldNameUses {
  // Each still means the nickname that gave it up.
  renames: List<OldNameUse>,
  // Each has gone to another household, so the first one's help could come in again.
  warnings: List<OldNameUse>,
}

pub fn Book.old_names_among(self, names: [Name]) -> OldNameUses {
  in_file = Set.of(names.map(name => name_key(name)))
  var found = Map<(Text, NicknameId), OldNameUse>()
  for id, nickname in @nicknames {
    for it in nickname.old_names {
      key = name_key(it.name)
      if not in_file.has(key) or key == name_key(nickname.name) { continue }
      means = @meant_by(it.name) else panic("this nickname had it")
      found[(key, id)] = OldNameUse { name: it.name, had_it: id, means }
    }
  }

  uses = found.values()
  OldNameUses {
    renames: uses.filter(it => it.had_it == it.means),
    warnings: uses.filter(it => @household_of(it.had_it) != @household_of(it.means)),
  }
}

// Of the nicknames that have given a name up, the last to do so.
fn Book.last_called(self, name: Str) -> NicknameId? {
  claim if result is some(id) {
    @nicknames.has(id) and @nicknames[id].was_called(name)
  } else {
    every _, it in @nicknames { not it.was_called(name) }
  }

  claim if result is some(id) {
    any it in @nicknames[id].old_names {
      name_key(it.name) == name_key(name)
        and every _, other in @nicknames { none_later(other.old_names, name, it) }
    }
  }

  wanted = name_key(name)
  var last: (NicknameId, OldName)? = none
  for id, nickname in @nicknames {
    invariant if last is some((found, it)) {
      @nicknames.has(found) and @nicknames[found].old_names.has(it) and name_key(it.name) == wanted
    }

    invariant every done, other in @nicknames {
      _rest.has(done) or none_later(other.old_names, name, last?.1)
    }

    spec before = last
    for at, it in nickname.old_names {
      invariant if before is some((_, was)) { last is some((_, now)) and was.order <= now.order }
      invariant none_later(nickname.old_names[..at], name, last?.1)

      if name_key(it.name) != wanted { continue }
      if last is some((_, latest)) and latest.order >= it.order { continue }
      last = (id, it)
    }
  }

  last?.0
}

// None of these is that name, given up after `latest`, or at all if there's no `latest`.
spec fn none_later(old_names: [OldName], name: Str, latest: OldName?) -> Bool {
  every it in old_names {
    if name_key(it.name) == name_key(name) { latest is some(last) and it.order <= last.order }
  }
}

fn Book.next_order(self) -> Int {
  claim every _, nickname in @nicknames {
    every it in nickname.old_names { it.order < result }
  }

  (@nicknames.values().flat_map(nickname => nickname.old_names).map(it => it.order).max() else 0)
    + 1
}
