// The nicknames that households go by.
part of book

// Capitals and extra spaces don't make a different nickname.
pub fn Book.find_nickname(self, name: Str) -> NicknameId? {
  wanted = name_key(name)
  for id, nickname in @nicknames {
    if name_key(nickname.name) == wanted { return id }
  }

  none
}

// Finds a nickname, or adds it if it hasn't been used before.
pub fn Book.nickname_for(edit self, name: Name) -> NicknameId {
  if @find_nickname(name) is some(known) { return known }
  id = NicknameId(@next_id)
  @next_id += 1
  @nicknames[id] = Nickname { name }
  id
}
