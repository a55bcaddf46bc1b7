// The order of the words under the grid, which is the same for every language.
import unicode
import ./words { letters_of }

// A place in the alphabet is some steps after a letter, and before the next one in Unicode.
type Place = (Char, Int)

// Words are compared by the places of their letters. On a tie, the first letter that differs
// decides: a plain one first, and otherwise Unicode's order.
pub fn alphabetical_key(label: Str) -> (List<Place>, List<(Bool, Char)>) {
  letters = letters_of(label)
  (
    letters.flat_map(c => read_as(c)).map(c => place_of(c)),
    letters.map(c => (read_as(c) != [c], c)),
  )
}

// Returns the plain letters that this one is listed as.
fn read_as(c: Char) -> List<Char> {
  if c == 'Œ' { return ['O', 'E'] }
  if place_of(c) != (c, 0) { return [c] }

  // Unicode also splits a Korean syllable, but into letters and not accents.
  parts = unicode.nfd("{c}").char_list()
  if parts[1..].any(part => unicode.is_letter(part)) { [c] } else { [parts[0]] }
}

// These are letters of their own, which stand just after another.
fn place_of(c: Char) -> Place {
  match c {
    'Ł' => ('L', 1)
    'Ñ' => ('N', 1)
    'Ґ' => ('Г', 1)
    'Є' => ('Е', 1)
    'І' => ('И', 1)
    'Ї' => ('И', 2)
    'Й' => ('И', 3)
    else => (c, 0)
  }
}
