// Chooses a picture's size, by trying each that's allowed until the words fill one.
import ./fitting { FitCount }
import ./maker { Refusal, is_as_asked }
import ./puzzles { Level, Puzzle }
import ./shapes { Picture, Scale, Shape }
import ./words { Word, are_among }

pub table Sizing | scale: Scale? {
  small          | Scale.small
  medium         | Scale.medium
  large          | Scale.large
  fit            | none
}

pub type NoPuzzle = cannot_fit(letters: Int) | cannot_fill(square_count: Int, refusal: Refusal)

// Returns the shapes to try for a list with this many letters, best first.
pub fn shapes_for(picture: Picture, size: Sizing?, letters: Int) -> List<Shape> {
  claim if succeeds and size is some(:fit) {
    every shape in result { shape.is_fitted }
  }

  if size is some(asked) {
    if asked.scale is some(scale) { return [picture.shape(scale)] }
    count = FitCount.of(letters) else fail NoPuzzle.cannot_fit(letters)
    return [picture.fitted(count)]
  }

  var choices = Scale.all.reversed().map(scale => picture.shape(scale))
  if FitCount.of(letters) is some(count) { choices.push(picture.fitted(count)) }
  choices
}

pub spec fn has_needed_words(puzzle: Puzzle, shape: Shape, list: [Word]) -> Bool {
  every word in list {
    if word.is_starred or shape.is_fitted { puzzle.words.has(word) }
  }
}

// Returns a puzzle in the first of the shapes that the words fill.
pub fn fill_first(choices: [Shape], list: [Word], level: Level, seed: Int) -> (Puzzle, Shape) {
  claim if succeeds and result is (puzzle, shape) {
    choices.has(shape)
      and is_as_asked(puzzle, shape.squares, level)
      and are_among(puzzle.words, list)
      and has_needed_words(puzzle, shape, list)
  }

  starred = list.filter(word => word.is_starred)
  var reason: NoPuzzle? = none
  for shape in choices {
    needed = if shape.is_fitted { list } else { starred[..] }
    puzzle = maker.make(list, shape.squares, level, seed, needed) catch refusal {
      // That a smaller shape can't hold the starred words says less than why a larger one failed.
      if refusal is :too_many_needed(_) and reason is not none { continue }
      reason = NoPuzzle.cannot_fill(shape.squares.size, refusal)

      // No shape can help.
      if refusal is :needed_read_as_others(_, _) | :needed_nested(_, _) { break }
      continue
    }

    return (puzzle, shape)
  }

  fail reason else panic("there's a shape to try")
}
