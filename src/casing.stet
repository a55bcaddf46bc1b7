// Which case a letter is shown in. Unicode has capitals for Georgian, but it's normally written
// without them, and fonts lack them. So they're taken out of whatever is typed, and never put back.
import unicode

// In UTF-8, each Georgian capital begins with these. Looking for them is quick, even in a long
// list.
const georgian_capital_start: [u8; 2] = [0xe1, 0xb2]

// Returns typed text as the sheets and the messages may show it.
pub fn as_shown(take text: Text) -> Text {
  if not text.bytes.contains(georgian_capital_start) { return text }
  var shown = ""
  shown.reserve(text.size)
  for c in text.chars { shown.push_char(ordinary(c)) }

  shown
}

pub fn in_capitals(text: Str) -> Text { as_shown(unicode.nfc(unicode.upper(text))) }

// Georgian's capitals are in the same order as its ordinary letters. The two old church alphabets
// (Ⴀ, ⴀ) aren't among them, and are left alone.
fn ordinary(c: Char) -> Char {
  if c is not '\u{1c90}'..='\u{1cba}' | '\u{1cbd}'..='\u{1cbf}' { return c }
  Char.of(u32(Int(c) - 0x1c90 + 0x10d0)) else panic("it's an ordinary letter")
}
