// Short ways to write test data.
import ./effort { Effort }
import ./maker { make }
import ./puzzles { Level, Puzzle }
import ./shapes { Picture, Shape }
import ./squares { Square }
import ./trails { Grid, Trail }
import ./words { Word, parse_list }

pub fn word(text: Str) -> Word { Word.parse(text) else panic("not a word") }

pub fn plenty() -> Effort { Effort { steps_left: 1_000_000_000 } }

// Spaces part the rows, and a period is a hole.
pub fn grid_of(rows: Str) -> Grid {
  var grid = Map<Square, Char>()
  for row, line in rows.split(' ').list() {
    for column, letter in line.char_list() {
      if letter != '.' { grid[Square { row, column }] = letter }
    }
  }

  grid
}

// Each square is two digits, its row and its column, as in `trail("ant", "00 01 11")`.
pub fn trail(text: Str, places: Str) -> Trail {
  path = places.words().map(place => Square { row: place[0] - '0', column: place[1] - '0' })
  Trail { word: word(text), path }
}

pub const garden: Str = embed "../examples/garden.txt"

pub const days = "Monday, Tuesday, Wednesday, Thursday, Friday, Saturday, Sunday"
pub const planets = "Mercury, Venus, Earth, Mars, Jupiter, Saturn, Uranus, Neptune"

pub const months = "January, February, March, April, May, June, July, August, September, October, "
  + "November, December"

pub const school = "école, élève, cahier, règle, crayon, leçon, fenêtre"
pub const contractions = "I’m, I’ll, if, into, it, don’t, donut, we’re, went, west, can’t, candy\n"

pub const alphabets = "cygne, cœur, corde, œuf, oiseau, escargot, école, ñu, nube, ławka, lune, "
  + "ёж, еда, йогурт, игра, єнот, άλογο, αετός\n"

pub const wide_words =
  "защищающий, арбуз, еда, игра, йогурт, яблоко, банан, шиншилла, мошка, жужжащий, "
    + "широта, шишка, кошка, собака, лошадь, корова, медведь, белка\n"

pub fn sample(level: Level, seed: Int = 1) -> (Puzzle, Shape) {
  shape = Picture.leaf.shape(:medium)
  (make(parse_list(garden), shape.squares, level, seed), shape)
}
