// Picks words whose lengths fill a shape.
import ./words { Word, are_among }

// Says whether some of the words have exactly this many letters between them.
pub fn can_fill(words: [Word], square_count: Size) -> Bool {
  var reached = List.filled_by(square_count + 1, total => total == 0)
  for word in words {
    if reached[square_count] { break }
    for total in reverse word.letters.size..square_count + 1 {
      if reached[total - word.letters.size] { reached[total] = true }
    }
  }

  reached[square_count]
}

// No word can cross a gap, so each piece of a shape needs words that fill just that piece. If the
// earlier pieces leave none for one, it picks for the whole, which the winder may yet share out.
// `sizes` are the squares that the needed words leave, and the result begins with those words.
pub fn pick_for_pieces(
  needed: [Word],
  spare: [Word],
  sizes: [Size],
  allows_nesting: Bool,
) -> List<Word>? {
  claim if result is some(picked) {
    picked.sum(word => word.letters.size) == needed.sum(word => word.letters.size) + sizes.sum()
      and are_among(needed, picked)
      and every word in picked { needed.has(word) or spare.has(word) }
  }

  var picked = copy needed
  for size in sizes {
    own = pick(spare, size, allows_nesting, picked)
      else return needed + (try pick(spare, sizes.sum(), allows_nesting, needed))
    picked.append(own)
  }

  picked
}

// Favors the earlier words, so shuffle them first. Where words clash, it may miss a choice that
// another order would find. With `allows_nesting`, one word may hold another, as PLANT holds ANT.
// It passes over the words that are `taken`, and any that clash with them.
fn pick(
  words: [Word],
  square_count: Size,
  allows_nesting: Bool,
  taken: [Word] = [],
) -> List<Word>? {
  claim if result is some(picked) {
    picked.sum(word => word.letters.size) == square_count
      and every word in picked { words.has(word) }
  }

  // choices[total] is the first choice that was found with that many letters.
  var choices = List<List<Word>?>()
  choices.push([])
  choices.grow_by(square_count, none)
  for word in words {
    invariant choices.size == square_count + 1 and are_choices(words, choices)

    if choices[square_count] is not none { break }
    if word.letters.size > square_count { continue }
    if taken.any(other => clash(word, other, allows_nesting)) { continue }
    for total in reverse word.letters.size..square_count + 1 {
      if choices[total] is not none { continue }
      others = choices[total - word.letters.size] else continue
      if others.any(other => clash(word, other, allows_nesting)) { continue }
      choices[total] = others + [word]
    }
  }

  choices[square_count]
}

spec fn are_choices(words: [Word], choices: [List<Word>?]) -> Bool {
  every total, choice in choices {
    if choice is some(picked) {
      picked.sum(word => word.letters.size) == total and every word in picked { words.has(word) }
    }
  }
}

// Returns two words that can't share a sheet, of which the first holds the second.
pub fn first_clash(words: [Word], allows_nesting: Bool) -> (Word, Word)? {
  for at, word in words {
    other = words[..at].first_where(earlier => clash(word, earlier, allows_nesting)) else continue
    return if word.letters.size > other.letters.size { (word, other) } else { (other, word) }
  }

  none
}

// Returns a word, and one or more others that its squares can be read as, end to end and each
// either way round. NOON reads as NO and NO, WOLF as FLOW, WELL as WE'LL, and with its accent
// hidden, CÔTE as CÔTÉ. They cover its squares wherever it goes, so no level allows them all on one
// sheet.
pub fn first_read_as_others(words: [Word]) -> (Word, List<Word>)? {
  for whole in words {
    if parts_of(whole, words) is some(parts) { return (whole, parts) }
  }

  none
}

fn parts_of(whole: Word, words: [Word]) -> List<Word>? {
  // spellings[length] spells that many of the whole's first letters.
  var spellings = List<List<Word>?>()
  spellings.push([])
  spellings.grow_by(whole.letters.size, none)
  for start in 0..whole.letters.size {
    before = spellings[start] else continue
    for part in words {
      end = start + part.letters.size
      if end > whole.letters.size or spellings[end] is not none or part == whole { continue }
      if holds(whole.letters[start..end], part.letters) { spellings[end] = before + [part] }
    }
  }

  spellings[whole.letters.size]
}

// No route can part such words. WOLF and FLOW can always trade places, and ANT is a false trail
// wherever PLANT goes.
fn clash(a: Word, b: Word, allows_nesting: Bool) -> Bool {
  if allows_nesting and a.letters.size != b.letters.size { return false }
  holds(a.letters, b.letters) or holds(b.letters, a.letters)
}

fn holds(outer: [Char], inner: [Char]) -> Bool {
  backward = inner.reversed()
  for end in inner.size..=outer.size {
    part = outer[end - inner.size..end]
    if part == inner or part == backward { return true }
  }

  false
}
