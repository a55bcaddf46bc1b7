// Both sheets list their words as they were spelled, in alphabetical order, and within the margins.
import server/scenarios
import /src/helpers { alphabets, contractions, wide_words }
import /src/puzzles { Level }
import ./tool { make_sheets, report, with_tool }

test "words with spaces, hyphens, apostrophes or accents are listed as given, and can be found"
    with scenarios {
  (level, seed) = (each(Level.all), each(1..4))
  with_tool(() => {
    // These have just 48 letters, so all of them are used.
    given = "lady  bug, T-rex, cat's eye, aran\u{303}a, été, d’or, Straße, ёж, zebra, ox, yak"
    expect make_sheets("- --level {level.name} --seed {seed}", given).words().join(", ")
      == "ARAÑA, CAT'S EYE, D’OR, ÉTÉ, LADY BUG, OX, STRASSE, T-REX, YAK, ZEBRA, ЁЖ"
  })
}

test "both sheets list their words in alphabetical order, with or without --no-accents"
    with scenarios {
  (given, arguments, footer, listed) = each(
    (
      contractions,
      "--level medium --seed 1",
      "12 words in 43 squares, medium, seed 1",
      "CANDY CAN’T DON’T DONUT IF I’LL I’M INTO IT WENT WE’RE WEST",
    ),
    (
      alphabets,
      "--level easy --seed 6",
      "18 words in 80 squares, easy, seed 6",
      "CŒUR CORDE CYGNE ÉCOLE ESCARGOT LUNE ŁAWKA NUBE ÑU ŒUF OISEAU ΑΕΤΌΣ ΆΛΟΓΟ ЕДА ЁЖ ЄНОТ ИГРА ЙОГУРТ",
    ),
  )
  option = each("", " --no-accents")
  with_tool(() => {
    sheets = make_sheets("- --size fit {arguments}{option}", given)
    expect sheets.stdout == report(footer) and sheets.words().join(" ") == listed
  })
}

test "wide letters stay within the margins, and clear of the next column" with scenarios {
  title = "ШИШКИ ШИНШИЛЛЫ И ЖУЖЖАЩИЕ МОШКИ ЮЖНЫХ ШИРОТ"
  (title_ems, word_ems) = (37.74, 8.61)  // These were measured in DejaVu Sans.
  with_tool(() => {
    sheets = make_sheets("- --size fit --seed 1 --title '{title}'", wide_words)
    expect sheets.stdout == report("18 words in 106 squares, easy, seed 1")
    for printed in [sheets.puzzle, sheets.key] {
      expect printed.title_size * title_ems <= 700.0
      word =
        printed.list.first_where(entry => entry.label == "ЗАЩИЩАЮЩИЙ") else panic("it's listed")
      end = word.start + word.size * word_ems
      expect end <= 750.0 and printed.list.all(other => other.left <= word.left or end < other.left)
    }
  })
}
