// Which spellings are one area.
import unicode
import ./book { Book }
import ./fixtures { give }

// A name is drawn as words of letters, and each spelling of it dresses those up in its own way.
type Letter = e | n | one
type Gap = space | stop | comma | hyphen | spaced_hyphen
type Apostrophe = straight | opening | closing
type Accent = composed | combining
data Dress { is_capital: Bool, accent: Accent?, apostrophe: Apostrophe?, gap: Gap }
data Plain { letter: Letter, ends_word: Bool }

table glyph(letter: Letter, accent: Accent?) -> Str {
  :e   | some(:composed)  => "ë"
  :e   | some(:combining) => "e\u{301}"
  :e   | none             => "e"
  :n   | some(:composed)  => "ñ"
  :n   | some(:combining) => "n\u{303}"
  :n   | none             => "n"
  :one | _                => "1"
}

fn spelled(name: [Plain; 3], dresses: [Dress; 3]) -> Text {
  var text = ""
  for index, plain in name {
    dress = dresses[index]
    letter = glyph(plain.letter, dress.accent)
    text.add(if dress.is_capital { unicode.upper(letter) } else { letter })
    if dress.apostrophe is some(it) { text.add(["'", "‘", "’"][Int(it)]) }
    if plain.ends_word { text.add([" ", ". ", ",", "-", " - "][Int(dress.gap)]) }
  }

  text.trim()
}

test "two spellings are one area just when they have the same letters in the same words" (
  name: [Plain; 3],
  change: Plain?,
  dresses: [[Dress; 3]; 2],
) {
  other = [name[0], change else name[1], name[2]]
  (in_use, typed) = (spelled(name, dresses[0]), spelled(other, dresses[1]))
  var book = Book()
  _ = give(edit book, "2027-02-11", "Ann", area: in_use)
  expect book.area_named(typed) == if other == name { in_use } else { typed }
}
