// The areas that the book has heard of.
part of book

pub fn Book.areas(self) -> List<Text> {
  var areas = Set<Text>()
  for _, grant in @grants { areas.extend(grant.terms.areas) }
  for _, entry in @entries { areas.add(entry.help.area) }
  areas.into_list().sorted()
}

// Eligibility compares areas exactly, so one that's typed takes the spelling that's already in use.
pub fn Book.area_named(self, typed: Str) -> Name? {
  wanted = name_key(typed)
  Name.of(@areas().first_where(area => name_key(area) == wanted) else tidy(typed))
}
