// The areas that the book has heard of.
part of book

pub fn Book.areas(self) -> List<Text> {
  claim every area: Text { result.has(area) == @has_area(area) }

  var areas = Set<Text>()
  for _, grant in @grants {
    invariant every area: Text {
      areas.has(area) == any id, it in @grants { not _rest.has(id) and it.terms.areas.has(area) }
    }

    areas.extend(grant.terms.areas)
  }

  spec of_grants = areas
  for _, entry in @entries {
    invariant every area: Text {
      areas.has(area)
        == (of_grants.has(area)
          or any id, it in @entries { not _rest.has(id) and it.help.area == area })
    }

    areas.add(entry.help.area)
  }

  prove every area: Text { areas.has(area) == @has_area(area) }
  areas.into_list().sorted()
}

// The areas to suggest while one is being typed.
pub fn Book.areas_containing(self, typed: Str) -> List<Text> {
  wanted = area_key(typed)
  @areas().filter(area => area_key(area).contains(wanted))
}

// Eligibility compares areas exactly, so one that's typed takes the spelling that's already in use.
pub fn Book.area_named(self, typed: Str) -> Name? {
  // So no help is ineligible merely for its capitals, spaces, accents or punctuation.
  claim if result is some(name)
      and (any area: Text { @has_area(area) and area_key(area) == area_key(typed) }) {
    @has_area(name)
  }

  // Nor is it put in some other area.
  claim if result is some(name) { name == tidy(typed) or area_key(name) == area_key(typed) }

  // An older log may have two spellings of one area, and each can still be typed.
  claim if @has_area(typed) { result == Name.of(typed) }
  claim if result is some(name)
      and (any area: Text { @has_area(area) and name_key(area) == name_key(typed) }) {
    @has_area(name) and name_key(name) == name_key(typed)
  }

  areas = @areas()
  if areas.has(typed) { return Name.of(typed) }

  // A blank is turned down here, since it has the same key as an area that's all punctuation.
  tidied = try Name.of(tidy(typed))
  wanted = area_key(typed)
  spellings = areas.filter(area => area_key(area) == wanted)
  Name.of(
    spellings.first_where(area => name_key(area) == name_key(typed))
      else spellings.first_where(area => @grants.any((_, grant) => grant.terms.areas.has(area)))
      else spellings.first()
      else tidied
  )
}

spec fn Book.has_area(self, area: Str) -> Bool {
  (any _, grant in @grants { grant.terms.areas.has(area) })
    or (any _, entry in @entries { entry.help.area == area })
}
