// Traces every way that a word can be read in a grid.
import ./effort { Effort }
import ./squares { Square, are_side_by_side }
import ./words { Word }

pub type Grid = Map<Square, Char>

// A place for a word, from its head to its tail.
pub data Trail { word: Word, path: List<Square> }

// The path reads as these letters, goes through side-by-side squares, and uses none of them twice.
pub spec fn spells(grid: Grid, path: [Square], letters: [Char]) -> Bool {
  path.size == letters.size
    and every i in 0..path.size { grid.get(path[i]) == letters[i] }
    and every i in 1..path.size { are_side_by_side(path[i - 1], path[i]) }
    and every i in 0..path.size {
      every j in 0..i { path[j] != path[i] }
    }
}

pub spec fn is_readable(grid: Grid, words: [Word], trail: Trail) -> Bool {
  words.has(trail.word) and spells(grid, trail.path, trail.word.letters)
}

pub spec fn has_only(trails: [Trail], words: [Word]) -> Bool {
  every trail in trails { words.has(trail.word) }
}

pub spec fn has_all(trails: [Trail], words: [Word]) -> Bool {
  every word in words {
    any trail in trails { trail.word == word }
  }
}

// A path of side-by-side squares can only reach another row and column by turning a corner.
pub spec fn bends(path: [Square]) -> Bool {
  any a in path {
    any b in path { a.row != b.row and a.column != b.column }
  }
}

pub spec fn all_bend(trails: [Trail]) -> Bool {
  every trail in trails { trail.path.size < 3 or bends(trail.path) }
}

pub fn trace_all(grid: Grid, words: [Word], edit effort: Effort) -> List<Trail> {
  claim if succeeds {
    every trail: Trail { result.has(trail) == is_readable(grid, words, trail) }
  }

  var found = List<Trail>()
  for word in words {
    for path in paths_spelling(grid, word.letters, edit effort) { found.push(Trail { word, path }) }
  }

  found
}

// These are all of the paths that spell the letters, and no others.
spec fn are_all_spellings(grid: Grid, paths: [List<Square>], letters: [Char]) -> Bool {
  every path in paths { spells(grid, path, letters) } and every path: List<Square> {
    if spells(grid, path, letters) { paths.has(path) }
  }
}

fn paths_spelling(grid: Grid, letters: [Char], edit effort: Effort) -> List<List<Square>> {
  require letters.size > 0
  claim if succeeds { are_all_spellings(grid, result, letters) }

  effort.spend(grid.size)
  var paths = starts(grid, letters[0])
  for length in 1..letters.size {
    // A word's start is spelled wherever the word is, so growing every start misses nothing.
    invariant are_all_spellings(grid, paths, letters[..length])

    effort.spend(4 * paths.size * length)
    paths = extended(grid, paths, letters[..length + 1])
  }

  paths
}

fn starts(grid: Grid, first: Char) -> List<List<Square>> {
  claim are_all_spellings(grid, result, [first])

  var paths = List<List<Square>>()
  for square, letter in grid {
    invariant every done, held in grid {
      if held == first and not _rest.has(done) { paths.has([done]) }
    }

    if letter == first { paths.push([square]) }
  }

  paths
}

// Given the paths that spell all but the last of the letters, returns those that spell them all.
fn extended(grid: Grid, paths: [List<Square>], letters: [Char]) -> List<List<Square>> {
  proved require letters.size > 1 and are_all_spellings(grid, paths, letters[..letters.size - 1])
  claim are_all_spellings(grid, result, letters)

  last = letters.size - 1
  var longer = List<List<Square>>()
  for at, path in paths {
    invariant every whole: List<Square> {
      if spells(grid, whole, letters) and paths[..at].has(whole[..last]) { longer.has(whole) }
    }

    longer.append(continuations(grid, path, letters))
  }

  longer
}

fn continuations(grid: Grid, path: [Square], letters: [Char]) -> List<List<Square>> {
  proved require letters.size > 1 and spells(grid, path, letters[..letters.size - 1])
  claim every whole in result { spells(grid, whole, letters) }
  claim every whole: List<Square> {
    if spells(grid, whole, letters) and whole[..path.size] == path { result.has(whole) }
  }

  steps = path[path.size - 1].neighbors()
    .filter(next => grid.get(next) == letters[path.size] and not path.has(next))
  longer = steps.map(next => path + [next])
  prove every whole: List<Square> {
    if spells(grid, whole, letters) and whole[..path.size] == path { longer.has(whole) }
  } by {
    prove are_side_by_side(path[path.size - 1], whole[path.size])
  }

  longer
}
