// A made-up charity to look around in. Its history is played through the same book as a real one,
// and it's dated from today, so it never goes stale.
import random
import time { Date }
import ./book { Book }
import ./help { Help, Kind }
import ./sharing { share_out }
import ./terms { Targets, Terms }

const days_of_history = 280

const areas = ["Riverside", "Old Town", "Hilltop", "Riverside", "Old Town", "The Meadows"]

// They're listed in the order in which they first came for help.
const nicknames: List<Text> = [
  "Blue door", "The twins", "Mr Pickle", "Corner flat", "Nan and Jo", "Top floor", "Ginger cat",
  "Rose porch", "Bus driver", "Piano house", "Two spaniels", "Lock keeper", "Yellow van",
  "Chess man", "Baker's lane", "Night nurse", "Apple tree", "Tall Sam", "Wind chimes",
  "Over the chemist", "Red scooter", "Quiet Ida", "New baby", "Allotment Al", "Green gate",
  "Three boys", "The knitter", "Old forge", "Postie", "Sunflowers", "Narrowboat", "Parrot lady",
  "End terrace", "Student Kit", "Mrs Marigold", "Garden gnomes", "The painter", "Caravan",
  "Grandad Lou", "Back lane", "Fiddle player", "Pear Cottage",
]

pub fn example_book(today: Date) -> Book {
  var book = Book(), rng = random.new(7)
  for terms in example_grants(today) { _ = book.add_grant(terms) }
  for age in reverse 1..=days_of_history {
    day = days_from(today, -age)
    known = 12 + (nicknames.size - 12) * (days_of_history - age) / days_of_history
    first = rng.below(known)
    for turn in 0..rng.below(4) {
      household = (first + turn * 5) % known
      kind = if rng.below(10) < 6 { Kind.parcel } else { Kind.visit }
      give(edit book, day, nicknames[household], kind, areas[household % areas.size])
    }

    // The reports of the last two weeks are left for the visitor to send.
    if age > 14 { send_due_reports(edit book, day) } else { share_out(edit book, day) }
  }

  // These two are slips, for the visitor to merge.
  give(edit book, days_from(today, -9), "Ginger kat", :parcel, "Riverside")
  give(edit book, days_from(today, -4), "Twins", :visit, "Old Town")
  share_out(edit book, today)
  book
}

fn example_grants(today: Date) -> List<Terms> {
  [
    Terms {
      name: "Riverside Community Fund",
      start: days_from(today, -230),
      end: days_from(today, 134),
      areas: ["Riverside", "Old Town"],
      targets: Targets { households: 30, visits: 125, parcels: 125 },
    },
    Terms {
      name: "Full Table Trust",
      start: days_from(today, -98),
      end: days_from(today, 175),
      kinds: [:parcel],
      targets: Targets { households: 45, new_households: 14, parcels: 270 },
    },
    Terms {
      name: "Hilltop Parish Council",
      start: days_from(today, -145),
      end: days_from(today, 37),
      areas: ["Hilltop", "Old Town"],
      targets: Targets { households: 14, new_households: 13, visits: 42 },
    },
  ]
}

fn days_from(day: Date, days: Int) -> Date { day.plus_days(days) else panic("the clock is wrong") }

fn give(edit book: Book, day: Date, name: Str, kind: Kind, area: Str) {
  help = Help { day, nickname: book.nickname_for(name), kind, area }
  _ = book.log(help, day) catch _ { panic("the example's help was refused") }
}

fn send_due_reports(edit book: Book, day: Date) {
  for id in book.grants.keys() {
    if book.grants[id].next_period_end() != day { continue }
    share_out(edit book, day)
    book.send_report(id, book.draft_report(id, day, day, author: "Kitchen Table Aid")) catch _ {
      panic("the example's report was refused")
    }
  }
}
