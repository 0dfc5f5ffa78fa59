// What the log knows of each household, gathered from the entries under all of its nicknames.
import time { Date }
import ./book { Book }
import ./help { Help, NicknameId }

pub data Household {
  id: NicknameId,
  name: Text,
  other_names: List<Text> = [],
  was_helped_before_log: Bool = false,
  // This is where it lived when it was last helped.
  area: Text,
  first_helped: Date,
  last_helped: Date,
  visits: Int = 0,
  parcels: Int = 0,
}

// A household with no entries is left out.
pub fn all_households(book: Book) -> Map<NicknameId, Household> {
  var found = Map<NicknameId, Household>()
  for entry in reverse book.entries_newest_first() {
    Help { nickname, day, area, kind, .. } = book.entries[entry].help
    id = book.household_of(nickname)
    edit household = found.get_or_insert_by(id, () => {
      Household { id, name: book.nicknames[id].name, area, first_helped: day, last_helped: day }
    })

    (household.last_helped, household.area) = (day, area)
    match kind {
      :visit => household.visits += 1
      :parcel => household.parcels += 1
    }
  }

  for id, nickname in book.nicknames {
    edit household = found.get(nickname.household) else continue
    if id != nickname.household { household.other_names.push(nickname.name) }
    if nickname.was_helped_before_log { household.was_helped_before_log = true }
  }

  found
}

pub fn Household.names(self) -> List<Text> { [@name] + @other_names }
