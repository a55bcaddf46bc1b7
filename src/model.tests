// A slow solver that's written from the spec's words, and calls none of the program's functions.
import ./squares { Square }

pub fn touches(a: Square, b: Square) -> Bool {
  (a.row == b.row and (a.column - b.column).abs() == 1)
    or (a.column == b.column and (a.row - b.row).abs() == 1)
}

fn readings(grid: Map<Square, Char>, word: [Char], so_far: [Square]) -> List<List<Square>> {
  if so_far.size == word.size {
    (head, tail) = (so_far[0], so_far[so_far.size - 1])
    is_repeat = word.reversed() == word and (tail.row, tail.column) < (head.row, head.column)
    return if is_repeat { [] } else { [copy so_far] }
  }

  var found = List<List<Square>>()
  for square, letter in grid {
    if letter != word[so_far.size] or so_far.has(square) { continue }
    if so_far.last() is some(last) and not touches(last, square) { continue }
    found.append(readings(grid, word, so_far + [square]))
  }

  found
}

fn ways_to_cover(left: [Square], paths: [List<Square>]) -> Int {
  first = left.first() else return 1
  paths
    .filter(path => path.has(first) and path.all(square => left.has(square)))
    .sum(path => ways_to_cover(left.filter(square => not path.has(square)), paths))
}

pub data Solved { trail_count: Int, covering_count: Int }

pub fn solve(grid: Map<Square, Char>, words: [List<Char>]) -> Solved {
  paths = words.flat_map(word => readings(grid, word, []))
  Solved { trail_count: paths.size, covering_count: ways_to_cover(grid.keys(), paths) }
}

// Says whether some step of the path goes another way than the step before it.
pub fn turns_a_corner(path: [Square]) -> Bool {
  for at in 2..path.size {
    if (path[at].row == path[at - 1].row) != (path[at - 1].row == path[at - 2].row) { return true }
  }

  false
}

// Says whether paths of some of these lengths can fill the squares, by trying every way.
pub fn can_lay(left: [Square], lengths: [Int], must_bend: Bool) -> Bool {
  if left.is_empty() { return true }
  length = lengths.first() else return false
  blank = Map.of(left, square => (square, Char('A')))
  can_lay(left, lengths[1..], must_bend)
    or readings(blank, List.filled(length, Char('A')), []).any(path => {
      (not must_bend or length < 3 or turns_a_corner(path))
        and can_lay(left.filter(square => not path.has(square)), lengths[1..], must_bend)
    })
}

// Each of A to Z, followed by all of its accented forms but Ñ. These are from Python's tables.
const families: List<Text> = [
  "AÀÁÂÃÄÅĀĂĄǍǞǠǺȀȂȦḀẠẢẤẦẨẪẬẮẰẲẴẶ",
  "BḂḄḆ",
  "CÇĆĈĊČḈ",
  "DĎḊḌḎḐḒ",
  "EÈÉÊËĒĔĖĘĚȄȆȨḔḖḘḚḜẸẺẼẾỀỂỄỆ",
  "FḞ",
  "GĜĞĠĢǦǴḠ",
  "HĤȞḢḤḦḨḪ",
  "IÌÍÎÏĨĪĬĮİǏȈȊḬḮỈỊ",
  "JĴ",
  "KĶǨḰḲḴ",
  "LĹĻĽḶḸḺḼ",
  "MḾṀṂ",
  "NŃŅŇǸṄṆṈṊ",
  "OÒÓÔÕÖŌŎŐƠǑǪǬȌȎȪȬȮȰṌṎṐṒỌỎỐỒỔỖỘỚỜỞỠỢ",
  "PṔṖ",
  "RŔŖŘȐȒṘṚṜṞ",
  "SŚŜŞŠȘṠṢṤṦṨ",
  "TŢŤȚṪṬṮṰ",
  "UÙÚÛÜŨŪŬŮŰŲƯǓǕǗǙǛȔȖṲṴṶṸṺỤỦỨỪỬỮỰ",
  "VṼṾ",
  "WŴẀẂẄẆẈ",
  "XẊẌ",
  "YÝŶŸȲẎỲỴỶỸ",
  "ZŹŻŽẐẒẔ",
]

// Returns what a square shows for this capital with --no-accents.
pub fn plain(letter: Char) -> Char {
  family = families.first_where(family => family.contains("{letter}")) else return letter
  family.char_list()[0]
}

// A to Z and some other letters in alphabetical order, each followed by accented forms that have
// the same place. Œ has no place of its own.
pub const alphabet: List<Text> = [
  "AÀÅ", "B", "C", "D", "EÉỆ", "F", "G", "H", "I", "J", "K", "LĽ", "Ł", "M", "NŃ", "Ñ", "OÔƠ", "P",
  "Q", "R", "S", "T", "U", "V", "W", "X", "Y", "Z", "ÆǼ", "ØǾ", "ΑΆἈ", "Β", "ΩΏ", "Ђ", "Ј", "А",
  "ГЃ", "Ґ", "Д", "ЕЀЁ", "Є", "Ж", "ИЍӢ", "І", "Ї", "Й", "КЌ", "УЎ", "Ф", "ა", "かが", "中", "가",
  "각",
]

fn places_of(letters: [Char]) -> List<Int> {
  letters
    .flat_map(letter => "{letter}".replace("Œ", "OE").char_list())
    .map(
      letter => alphabet.find_where(forms => forms.contains("{letter}")) else panic("it's listed")
    )
}

// Says whether the first word has to be listed before the second. They're of the letters above.
pub fn comes_before(first: Str, second: Str) -> Bool {
  [a, b] = [first, second].map(word => word.char_list().filter(c => not " -'’".contains("{c}")))
    else panic("there are two")
  if places_of(a) != places_of(b) { return places_of(a) < places_of(b) }
  for at, letter in a {
    if letter == b[at] { continue }
    if alphabet.any(forms => forms.starts_with("{letter}")) { return true }
    if alphabet.any(forms => forms.starts_with("{b[at]}")) { return false }
    return letter < b[at]
  }

  false
}

pub fn in_alphabetical_order(take words: List<Text>) -> List<Text> {
  words.sort_with((first, second) => comes_before(first, second))
  words
}
