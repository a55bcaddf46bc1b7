// Which case a letter is shown in. Unicode has capitals for Georgian, but it's normally written
// without them, and fonts lack them. So they're taken out of whatever is typed, and never put back.
import unicode

// Returns typed text as the sheets and the messages may show it.
pub fn as_shown(text: Str) -> Text {
  if not text.chars.any(is_georgian_capital) { return text }
  var shown = ""
  for c in text.chars {
    shown.push_char(if is_georgian_capital(c) { unicode.lower_char(c) } else { c })
  }

  shown
}

pub fn in_capitals(text: Str) -> Text { as_shown(unicode.nfc(unicode.upper(text))) }

// The two old church alphabets (Ⴀ, ⴀ) don't count, since DejaVu Sans has them.
fn is_georgian_capital(c: Char) -> Bool { c is '\u{1c90}'..='\u{1cbf}' }
