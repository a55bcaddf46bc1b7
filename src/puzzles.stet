// A finished puzzle, whose type carries the rules. Only `examine` can make one, so the code that
// picks and winds the words can't put an unfair grid on a sheet.
import ./coverings { are_apart, find_rival }
import ./effort { Effort }
import ./squares { Square }
import ./trails { Grid, Trail, is_readable, spells, trace_all }
import ./words { Word }

pub type Level = easy | medium | hard

pub type Puzzle {
  pub readonly level: Level,
  pub readonly grid: Grid,
  pub readonly words: List<Word>,
  pub readonly answer: List<Trail>,
  pub readonly false_trail_count: Size,
}
  // Every square belongs to exactly one word.
  claim is_covering(@grid, @words, @answer)

  // Each word is in the answer once, and no two of them would fill the same squares.
  claim @words == @answer.map(trail => trail.word) and have_different_letters(@words)

  // There's no other covering.
  claim every other: List<Trail> {
    if is_covering(@grid, @words, other) {
      every trail in other { is_in_place(@answer, trail) }
    }
  }

  // An easy sheet has no false trail.
  claim if @level is :easy {
    every trail: Trail {
      if is_readable(@grid, @words, trail) { is_in_place(@answer, trail) }
    }
  }

// A covering may use a word any number of times, so ruling out all the others says more.
spec fn is_covering(grid: Grid, words: [Word], trails: [Trail]) -> Bool {
  every trail in trails { is_readable(grid, words, trail) }
    and are_apart(trails)
    and every square, _ in grid {
      any trail in trails { trail.path.has(square) }
    }
}

// A palindrome reads the same from its tail, and that's still the same caterpillar.
spec fn is_in_place(answer: [Trail], trail: Trail) -> Bool {
  any laid in answer {
    trail.word == laid.word and (trail.path == laid.path or trail.path == laid.path.reversed())
  }
}

// This asks more than that the words differ, since WELL and WE'LL have the same letters.
spec fn have_different_letters(words: [Word]) -> Bool {
  every i in 0..words.size {
    every j in 0..i { words[j].letters != words[i].letters }
  }
}

// `flawed` holds the false trails that have to go.
pub type Verdict = sound(Puzzle) | flawed(List<Trail>)

// Writes the answer into the squares, and judges the grid that it makes. Panics unless the answer
// fills the squares, with words whose letters differ.
pub fn examine(squares: [Square], answer: [Trail], level: Level, edit effort: Effort) -> Verdict {
  claim if succeeds and result is :sound(puzzle) {
    puzzle.answer == answer
      and puzzle.level == level
      and every square: Square { puzzle.grid.has(square) == squares.has(square) }
  }

  grid = lettered(squares, answer)
  words = answer.map(trail => trail.word)
  readable = trace_all(grid, words, edit effort)
  if not is_layout(grid, readable, answer) or two_have_same_letters(words) {
    panic("the winder fills the shape, with words whose letters differ")
  }

  in_place = either_way(answer)
  false_trails = readable.filter(trail => not in_place.has(trail))
  if level is :easy and not false_trails.is_empty() { return :flawed(false_trails) }
  if find_rival(squares, readable, in_place, none, edit effort) is some(rival) {
    return :flawed([rival])
  }

  prove every other: List<Trail> {
    if is_covering(grid, words, other) {
      every trail in other { is_in_place(answer, trail) }
    }
  } by {
    prove every trail in other { readable.has(trail) }
    prove coverings.fills(other, squares, readable)
    prove every trail in other { in_place.has(trail) } by { prove grid.has(trail.path[0]) }
  }

  :sound(Puzzle { level, grid, words, answer, false_trail_count: false_trails.size })
}

fn lettered(squares: [Square], answer: [Trail]) -> Grid {
  claim every square: Square { result.has(square) == squares.has(square) }

  var letters = Map<Square, Char>()
  for trail in answer {
    for at, square in trail.path { letters[square] = trail.word.letters[at] }
  }

  // The grid has the shape's order, so that the order of a sheet's letters gives nothing away.
  var grid = Map<Square, Char>()
  for square in squares {
    grid[square] = letters.get(square) else panic("the winder leaves no square empty")
  }

  grid
}

fn is_layout(grid: Grid, readable: [Trail], answer: [Trail]) -> Bool {
  claim if result {
    every trail in answer { readable.has(trail) }
      and are_apart(answer)
      and every square, _ in grid {
        any trail in answer { trail.path.has(square) }
      }
  }

  owners = owners_of(answer)
  for at, trail in answer {
    if not readable.has(trail) or not trail.path.all(square => owners.get(square) == at) {
      return false
    }
  }

  grid.all((square, _) => owners.get(square) is some(at) and answer[at].path.has(square))
}

// Maps each square to the position of the last trail that's on it.
pub fn owners_of(trails: [Trail]) -> Map<Square, Int> {
  var owners = Map<Square, Int>()
  for at, trail in trails {
    for square in trail.path { owners[square] = at }
  }

  owners
}

fn two_have_same_letters(words: [Word]) -> Bool {
  claim result == not have_different_letters(words)

  for at, word in words {
    if words[..at].any(earlier => earlier.letters == word.letters) { return true }
  }

  false
}

fn either_way(answer: [Trail]) -> Set<Trail> {
  claim every trail in result { is_in_place(answer, trail) }

  var trails = Set<Trail>()
  for laid in answer {
    trails.add(laid)
    trails.add(Trail { ..laid, path: laid.path.reversed() })
  }

  trails
}
