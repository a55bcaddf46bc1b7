import ./model

fn labels(text: Str) -> List<Text> { parse_list(text).map(word => word.label) }

test "words are parted by commas or lines, and comments and blanks are skipped" {
  expect labels("# Week 3\nant, bee,\r\n\n  Moth  \n") == ["ANT", "BEE", "MOTH"]
  expect labels("").is_empty()
}

test "every kind of line break parts two words, ends a comment and counts as one line" {
  end = each("\n", "\r\n", "\r", "\u{b}", "\u{c}", "\u{85}", "\u{2028}", "\u{2029}")
  expect labels("ant, bee{end}moth{end}") == ["ANT", "BEE", "MOTH"]
  expect labels("# Week 3{end}ant") == ["ANT"]
  expect parse_list("ant{end}b33") fails NotAWord { line_number: 2, .. }
}

test "cells that are pasted from a spreadsheet are a word each" {
  expect labels("# Week\t3\nbug\tgrub\t\tlady bug\r\n\tflea, tick\t\r\n")
    == ["BUG", "GRUB", "LADY BUG", "FLEA", "TICK"]
  expect parse_list("ant\tbee\nmoth\tb33") fails NotAWord { line_number: 2, entry: "b33" }
}

test "no unseen character but a space can join two words into one" {
  var joiners = List<Text>()
  for code in 0..=0x10ffff {
    c = Char.of(u32(code)) else continue
    is_unseen = unicode.is_default_ignorable(c)
      or unicode.category(c) is :control | :format | :line_separator | :paragraph_separator
    if not is_unseen { continue }
    read = labels("ant{c}bee") catch NotAWord { .. } { continue }
    if read != ["ANT", "BEE"] { joiners.push("U+{code.hex(4)}") }
  }

  expect joiners == []
}

test "spaces, hyphens and apostrophes are listed but take no square" {
  apostrophe = each("'", "’")
  word = Word.parse("cat{apostrophe}s  T-rex") else panic("it was refused")
  expect word.label == "CAT{apostrophe}S T-REX" and word.letters == "CATSTREX".char_list()
}

test "a letter whose capital is two letters is listed as two, and takes two squares" {
  word = Word.parse("straße") else panic("it was refused")
  expect word.label == "STRASSE" and word.letters == "STRASSE".char_list()
}

test "a word that's given twice is kept once" {
  expect labels("ladybug\nLady Bug\nLADY-BUG") == ["LADYBUG"]
}

test "words whose capitals would be the same can be told apart by typing the capitals" {
  expect labels("Maße, Masse, ılık, ilik") == ["MASSE", "ILIK"]
  expect labels("MAẞE, Masse, ılık, İLİK") == ["MAẞE", "MASSE", "ILIK", "İLİK"]
}

test "an accented letter takes one square, however it was typed" {
  expect Word.parse(each("araña", "aran\u{303}a"))?.letters == "ARAÑA".char_list()
}

test "anything but letters is refused, with its line" {
  entry = each("r2d2", "<b>", "--", "a\u{0}b", "a\u{3164}b", "🐛")
  expect parse_list("ant\n{entry}") fails NotAWord { line_number: 2, .. }
}

fn starred(text: Str) -> List<Text> {
  parse_list(text).filter(word => word.is_starred).map(word => word.label)
}

test "a star before an entry marks it, and takes no square" {
  text = "ant,{each("*", " * ", "*  \u{a0}")}sea horse\tbee\n*moth"
  expect labels(text) == ["ANT", "SEA HORSE", "BEE", "MOTH"]
  expect starred(text) == ["SEA HORSE", "MOTH"] and letter_count(parse_list(text)) == 18
}

test "a repeated word is starred if any of its entries is, and keeps its first spelling" {
  text =
    each("*lady bug, ant, ladybug", "lady bug, ant, *Ladybug, lady-bug", "*lady bug, ant, *ladybug")
  expect labels(text) == ["LADY BUG", "ANT"] and starred(text) == ["LADY BUG"]
}

test "a star anywhere else, two stars or a star alone is refused" {
  entry =
    each("bee*", "b*ee", "sea *horse", "*bee*", "-*bee", "**bee", "* *bee", "*", "* -", "*#bee")
  expect parse_list("ant\n{entry}, moth") fails NotAWord { line_number: 2, entry: shown }
    and shown == entry
}

test "hiding a word's accents changes only its squares, and only those of A to Z" {
  (entry, label, squares) = each(
    ("*crème brûlée", "CRÈME BRÛLÉE", "CREMEBRULEE"),
    ("éèêëçüệ", "ÉÈÊËÇÜỆ", "EEEECUE"),
    ("e\u{301}c\u{327}e\u{302}\u{323}ê\u{323}", "ÉÇỆỆ", "ECEE"),
    ("ñn\u{303}ńãõ", "ÑÑŃÃÕ", "ÑÑNAO"),
    ("œøłǿǽđйάё한", "ŒØŁǾǼĐЙΆЁ한", "ŒØŁǾǼĐЙΆЁ한"),
  )
  word = Word.parse(entry)?.with_accents_hidden() else panic("it was refused")
  expect word.label == label and word.letters == squares.char_list()
  expect word.is_starred == entry.starts_with("*")
}

test "every letter that can be typed is shown as the table of accents says" {
  set_time_limit(120s)
  var wrong = List<Text>(), changed = Set<Char>()
  for code in 0..=0x10ffff {
    c = Char.of(u32(code)) else continue
    if not unicode.is_letter(c) { continue }
    word = Word.parse("{c}") else continue
    shown = word.with_accents_hidden().letters
    if shown != word.letters.map(letter => model.plain(letter)) { wrong.push("U+{code.hex(4)}") }
    changed.extend(word.letters.filter(letter => not shown.has(letter)))
  }

  expect wrong == [] and changed.size == 241
}
