// The areas that the book has heard of.
part of book

pub fn Book.areas(self) -> List<Text> {
  claim every area: Text { result.has(area) == @has_area(area) }

  var areas = Set<Text>()
  for _, grant in @grants {
    invariant every area: Text {
      areas.has(area) == any id, it in @grants { not _rest.has(id) and it.terms.areas.has(area) }
    }

    areas.extend(grant.terms.areas)
  }

  spec of_grants = areas
  for _, entry in @entries {
    invariant every area: Text {
      areas.has(area)
        == (of_grants.has(area)
          or any id, it in @entries { not _rest.has(id) and it.help.area == area })
    }

    areas.add(entry.help.area)
  }

  prove every area: Text { areas.has(area) == @has_area(area) }
  areas.into_list().sorted()
}

// Eligibility compares areas exactly, so one that's typed takes the spelling that's already in use.
pub fn Book.area_named(self, typed: Str) -> Name? {
  // So no help is ineligible merely for its capitals or its spaces.
  claim if result is some(name)
      and (any area: Text { @has_area(area) and name_key(area) == name_key(typed) }) {
    @has_area(name) and name_key(name) == name_key(typed)
  }

  wanted = name_key(typed)
  Name.of(@areas().first_where(area => name_key(area) == wanted) else tidy(typed))
}

spec fn Book.has_area(self, area: Str) -> Bool {
  (any _, grant in @grants { grant.terms.areas.has(area) })
    or (any _, entry in @entries { entry.help.area == area })
}
