// Guesses which nicknames are the same household. Only a person decides that they are.
import text_search
import ./household { Household }

const fillers: List<Text> = ["the", "a", "and", "mr", "mrs", "ms", "miss", "family"]

// Short names, such as Jo and Mo, are too easily one letter apart.
const shortest_with_a_slip = 5

// What's left of a nickname without its capitals, accents, punctuation, spaces and fillers.
pub type Outline { letters: List<Char>, digits: List<Char> }

pub fn Outline.of(name: Str) -> Outline {
  var letters = List<Char>()
  for word in text_search.fold(name).replace("-", " ").words() {
    if fillers.has(word.replace(".", "")) { continue }
    for letter in word.chars {
      if letter is not '\'' | '’' | '.' | ',' | '&' { letters.push(letter) }
    }
  }

  Outline { letters, digits: letters.filter(it => it.is_digit()) }
}

// Flat 2 and Flat 3 are one slip apart, but they're neighbors and not duplicates.
pub fn Outline.is_like(self, other: Outline) -> Bool {
  if @letters.is_empty() or @digits != other.digits { return false }
  @letters == other.letters
    or min(@letters.size, other.letters.size) >= shortest_with_a_slip
      and is_one_slip_apart(@letters, other.letters)
}

// A slip is a letter that's wrong, missing or extra, or two that are swapped.
fn is_one_slip_apart(a: [Char], b: [Char]) -> Bool {
  if (a.size - b.size).abs() > 1 { return false }
  start = a.common_prefix(b).size
  end = a[start..].common_suffix(b[start..]).size
  (left, right) = (a[start..a.size - end], b[start..b.size - end])
  (left.size <= 1 and right.size <= 1) or (left.size == 2 and left.reversed() == right)
}

pub fn lookalike(name: Str, households: [Household]) -> Household? {
  outline = Outline.of(name)
  households.first_where(it => it.names().any(known => Outline.of(known).is_like(outline)))
}

// The one with the longer history is the one to keep.
pub data Pair { kept: Household, duplicate: Household }

// Two households in different areas aren't suggested, however alike their names.
pub fn likely_duplicates(households: [Household]) -> List<Pair> {
  var pairs = List<Pair>()
  for _, neighbors in households.sorted_by(it => it.first_helped).group_by(it => it.area) {
    outlines = neighbors.map(it => it.names().map(name => Outline.of(name)))
    for later in 0..neighbors.size {
      for earlier in 0..later {
        if outlines[earlier].any(a => outlines[later].any(b => a.is_like(b))) {
          pairs.push(Pair { kept: neighbors[earlier], duplicate: neighbors[later] })
        }
      }
    }
  }

  pairs
}
