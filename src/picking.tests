import ./helpers { word }
import ./words { parse_list }

fn picked(list: Str, square_count: Size, allows_nesting: Bool) -> Text? {
  found = try pick(parse_list(list), square_count, allows_nesting)
  found.map(one => one.label).join(" ")
}

test "it passes over a word that would leave a gap" {
  expect picked("snail, moth, ant, spider", 10, false) == "MOTH SPIDER"
  expect picked("moth, wasp, spider", 9, false) is none
}

test "a word is never picked with its reverse" {
  allows_nesting = each(false, true)
  expect picked("wolf, flow, bear", 8, allows_nesting) == "WOLF BEAR"
  expect picked("wolf, flow", 8, allows_nesting) is none
}

test "a word holds another, either way round, only if that's allowed" {
  list = each("plant, ant", "pot, stops")
  expect picked(list, 8, false) is none
  expect picked(list, 8, true) is not none
}

type Length = Int where 1 <= it <= 9
type Total = Int where 0 <= it <= 45

test "words that don't clash are picked whenever any subset fits" (
  lengths: [Length; 6],
  total: Total,
) {
  list = List.filled_by(6, at => word("abcdef"[at..at + 1].repeat(lengths[at])))
  var fits = false
  for subset in 0..64 {
    if List.filled_by(6, at => ((subset >> at) & 1) * lengths[at]).sum() == total { fits = true }
  }

  expect can_fill(list, total) == fits
  expect (pick(list, total, false) is not none) == fits
}

fn other_reading(list: Str) -> Text? {
  (whole, parts) = try first_read_as_others(parse_list(list))
  "{whole.label}: {parts.map(part => part.label).join(" ")}"
}

test "a word that others spell end to end is found, even with a repeat or a reversal" {
  expect other_reading("ant, wolf, flow") == "WOLF: FLOW"
  expect other_reading("no, noon") == "NOON: NO NO"
  expect other_reading("flower, sunflower, sunflow, sun") == "SUNFLOWER: SUN FLOWER"
  expect other_reading(each("", "level", "sun, venus", "sun, sunflower, flow")) is none
}
