// How wide a text can be in DejaVu Sans. test/widths.stet checks this against the font.
import unicode

pub type Weight = regular | bold

// Each line of these files has a width in hundredths of an em, a space, and characters that are no
// wider, even with their kerning. They have the characters of English, and those that are wider
// than usual among the Latin, Greek, Cyrillic and Georgian letters and the symbols. Only the list
// is in regular print, so that file has just what a listed word can hold.
const regular_file: Str = embed "widths/regular.txt"
const bold_file: Str = embed "widths/bold.txt"

const regular_widths = parse(regular_file)
const bold_widths = parse(bold_file)
const usual_width = 70

fn parse(file: Str) -> Map<Char, Int> {
  var widths = Map<Char, Int>()
  for line in file.lines() {
    (number, some(characters)) = line.cut(' ') else panic("a line has two parts")
    for c in characters.chars {
      widths[c] = number.to_int() else panic("a width is a number")
    }
  }

  widths
}

pub fn dejavu_ems(text: Str, weight: Weight) -> F64 {
  // A viewer joins an accent to its letter, which can make it wider.
  F64(unicode.nfc(text).char_list().sum(c => width_of(c, weight))) / 100.0
}

fn width_of(c: Char, weight: Weight) -> Int {
  listed = match weight {
    :regular => regular_widths.get(c)
    :bold => bold_widths.get(c)
  }

  // A tab or a line break is shown as a space.
  listed else if c.is_space() { usual_width } else { usual_width * unicode.char_width(c) }
}
