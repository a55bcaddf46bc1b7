// How wide a text can be. The sheets ask for Verdana and then DejaVu Sans, and the reader may have
// neither, so each text has both a known width in DejaVu Sans and a guess at one in any font.
import unicode

pub type Weight = regular | bold

// Both are in ems, and a text needs room for each. The guess errs on the wide side for English, but
// is too narrow for a letter such as Щ.
pub data Width { dejavu: F64, guessed: F64 }

pub fn measure(text: Str, weight: Weight) -> Width {
  Width { dejavu: dejavu_ems(text, weight), guessed: guessed_ems(text) }
}

// Returns a width that's enough for either, in any font.
pub fn Width.wider(self, other: Width) -> Width {
  Width { dejavu: max(@dejavu, other.dejavu), guessed: max(@guessed, other.guessed) }
}

// An empty text has some width too.
fn guessed_ems(text: Str) -> F64 {
  broad = text.char_list().count(c => c is 'M' | 'W' | 'm' | 'w')
  0.5 + 0.72 * F64(unicode.display_width(text)) + 0.4 * F64(broad)
}

// Each line of these files has a width in hundredths of an em, a space, and characters that are no
// wider. They have the characters of English, and those that are wider than usual among the Latin,
// Greek, Cyrillic and Georgian letters and the symbols. Only the list is in regular print, so that
// file has just what a listed word can hold.
//
// The widths are the advances in the hmtx tables of DejaVuSans.ttf and DejaVuSans-Bold.ttf, version
// 2.37. They're rounded up, to the next hundredth for English and to a multiple of five for the
// rest. A few characters that kerning moves apart, such as the A of AA, were then given more.
//
// Nothing in the project generates the files, so edit them by hand. test/widths.stet checks them
// against the installed font, and names the characters and pairs that need more room.
const regular_file: Str = embed "widths/regular.txt"
const bold_file: Str = embed "widths/bold.txt"

const regular_widths = parse(regular_file)
const bold_widths = parse(bold_file)
const usual_width = 70

fn parse(file: Str) -> Map<Char, Int> {
  var widths = Map<Char, Int>()
  for line in file.lines() {
    (number, some(characters)) = line.cut(' ') else panic("a line has two parts")
    for c in characters.chars {
      widths[c] = number.to_int() else panic("a width is a number")
    }
  }

  widths
}

fn dejavu_ems(text: Str, weight: Weight) -> F64 {
  // A viewer joins an accent to its letter, which can make it wider.
  F64(unicode.nfc(text).char_list().sum(c => width_of(c, weight))) / 100.0
}

fn width_of(c: Char, weight: Weight) -> Int {
  listed = match weight {
    :regular => regular_widths.get(c)
    :bold => bold_widths.get(c)
  }

  // A tab or a line break is shown as a space.
  listed else if c.is_space() { usual_width } else { usual_width * unicode.char_width(c) }
}
