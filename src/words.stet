// Reads the teacher's list of words.
import unicode
import ./casing { in_capitals }

const separators = ascii_set(",\t")

// `label` is what the sheet's list shows, and `letters` is what goes in the squares. A starred word
// has to be on the sheet.
pub type Word {
  pub readonly label: Text,
  pub readonly letters: List<Char>,
  pub readonly is_starred: Bool,
  pub readonly hides_accents: Bool = false,
} where letters.size > 0
  // The squares hold what the list shows, without its spaces, hyphens and apostrophes.
  claim @hides_accents or @letters == spelling_of(@label)

  // Hiding accents keeps a square for each letter, and can only turn one into a plain A to Z.
  claim @letters.size == spelling_of(@label).size and every at, c in spelling_of(@label) {
    @letters[at] == c or (c is not 'Ñ' | 'A'..='Z' and @letters[at] is 'A'..='Z')
  }

  // No square holds a digit, a mark or an invisible character.
  claim every c in @letters { unicode.is_letter(c) and not unicode.is_default_ignorable(c) }

spec fn spelling_of(label: Str) -> [Char] { label.char_list().filter(c => not takes_no_square(c)) }

spec fn takes_no_square(c: Char) -> Bool { c == ' ' or c == '-' or c == '\'' or c == '’' }

// Their labels differ only in spaces, hyphens or the kind of apostrophe.
spec fn is_same_word(a: Word, b: Word) -> Bool { bare(a.label) == bare(b.label) }

spec fn bare(label: Str) -> [Char] {
  label.char_list().filter(c => c != ' ' and c != '-').map(c => if c == '’' { '\'' } else { c })
}

// It isn't Ñ or one of A to Z, but Unicode splits it into one of those and some marks.
pub spec fn has_accent_to_hide(c: Char) -> Bool {
  c is not 'Ñ' | 'A'..='Z' and base_of(c) is 'A'..='Z'
}

spec fn base_of(c: Char) -> Char { unicode.nfd("{c}").char_list().first() else c }

pub spec fn shown_plain(c: Char) -> Char {
  if has_accent_to_hide(c) { base_of(c) } else { c }
}

pub spec fn are_plain(words: [Word]) -> Bool {
  every word in words {
    every c in word.letters { not has_accent_to_hide(c) }
  }
}

pub spec fn are_among(chosen: [Word], given: [Word]) -> Bool {
  every word in chosen { given.has(word) }
}

pub data NotAWord { line_number: Int, entry: Text }

// Returns none unless the entry is made of letters, perhaps with spaces, hyphens or apostrophes,
// and perhaps with a star before it.
pub fn Word.parse(entry: Str) -> Word? {
  spelling = entry.strip_prefix("*") else entry
  label = in_capitals(unicode.words(spelling).join(" "))
  letters = letters_of(label)
  if letters.is_empty() or not letters.all(is_visible_letter) { return none }
  Word { label, letters, is_starred: entry.starts_with("*") }
}

pub fn letters_of(label: Str) -> List<Char> {
  label.char_list().filter(c => c is not ' ' | '-' | '\'' | '’')
}

// Takes the accents out of the word's squares, and leaves them in its label.
pub fn Word.with_accents_hidden(self) -> Word {
  claim result.hides_accents and result.label == @label and result.is_starred == @is_starred
  claim result.letters == @letters.map(c => shown_plain(c))

  // No accent is left to give the word away.
  claim every c in result.letters { not has_accent_to_hide(c) }

  Word { ..self, letters: @letters.map(c => unaccented(c)), hides_accents: true }
}

// Only A to Z lose their accents, and Ñ is a letter of its own.
fn unaccented(c: Char) -> Char {
  claim result == shown_plain(c)

  base = unicode.nfd("{c}").char_list()[0]
  if base is 'A'..='Z' and c != 'Ñ' { base } else { c }
}

pub fn letter_count(words: [Word]) -> Int { words.sum(word => word.letters.size) }

// Unicode counts a few blank fillers as letters.
fn is_visible_letter(c: Char) -> Bool {
  unicode.is_letter(c) and not unicode.is_default_ignorable(c)
}

// Reads words that are parted by commas, tabs or line breaks, and skips lines that begin with #.
pub fn parse_list(text: Str) -> List<Word> {
  claim if succeeds {
    every word in result { not word.hides_accents }
  }

  var entries = List<Word>()
  for index, line in lines_of(text) {
    if line.trim().starts_with("#") { continue }
    for part in line.split_in(separators) {
      entry = unicode.trim(part)
      if entry.is_empty() { continue }
      word = Word.parse(entry) else fail NotAWord { line_number: index + 1, entry }
      entries.push(word)
    }
  }

  without_repeats(entries)
}

// Of two entries for one word, it keeps the first, which is starred if either is.
fn without_repeats(entries: [Word]) -> List<Word> {
  // No entry is lost, and nor is its star.
  claim every entry in entries {
    any word in result {
      is_same_word(word, entry) and if entry.is_starred { word.is_starred }
    }
  }

  // No word is there twice, so none can be both on the sheet and left out.
  claim every i in 0..result.size {
    every j in 0..i { not is_same_word(result[j], result[i]) }
  }

  // Accents are only hidden once the list has been read.
  claim if entries.all(entry => not entry.hides_accents) {
    result.all(word => not word.hides_accents)
  }

  var words = List<Word>(), positions = Map<List<Char>, Int>()
  for done, entry in entries {
    invariant every key, at in positions { 0 <= at < words.size and bare(words[at].label) == key }
    invariant every at, word in words { positions.get(bare(word.label)) == at }
    invariant every earlier in entries[..done] {
      positions.get(bare(earlier.label)) is some(at)
        and if earlier.is_starred { words[at].is_starred }
    }

    identity = entry.identity()
    if positions.get(identity) is some(at) {
      if entry.is_starred { words[at].is_starred = true }
    } else {
      positions[identity] = words.size
      words.push(entry)
    }
  }

  words
}

// Its apostrophes tell WE'LL from WELL, though their squares are the same.
fn Word.identity(self) -> List<Char> {
  claim result == bare(@label)

  @label.char_list().filter(c => c is not ' ' | '-').map(c => if c == '’' { '\'' } else { c })
}

// Returns the words of the list that weren't used, in the order they were typed.
pub fn left_out(list: [Word], used: [Word]) -> List<Word> {
  claim result == list.filter(word => not used.has(word))

  // No word goes missing in silence, and none is named that's on the sheet or was never given.
  claim every word in list { result.has(word) != used.has(word) }
  claim are_among(result, list)

  on_sheet = Set.of(used)
  list.filter(word => not on_sheet.has(word))
}

// Spreadsheets and word processors have other line breaks than LF. Word.parse would take one for a
// space, and so join two words into one that was never given.
fn lines_of(text: Str) -> List<Str> {
  text.lines().flat_map(line => unicode.split_where(line, is_line_break))
}

fn is_line_break(c: Char) -> Bool {
  c is '\r' | '\u{b}' | '\u{c}' | '\u{85}' | '\u{2028}' | '\u{2029}'
}
