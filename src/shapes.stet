// The shapes that words can fill. Each is drawn as text, with # for a square.
import ./fitting { FitCount, fitted_drawing }
import ./squares { Square }

const leaves: Str = embed "shapes/leaf.txt"
const apples: Str = embed "shapes/apple.txt"
const butterflies: Str = embed "shapes/butterfly.txt"
const hearts: Str = embed "shapes/heart.txt"
const mushrooms: Str = embed "shapes/mushroom.txt"

const fitted_leaves: Str = embed "fitted/leaf.txt"
const fitted_apples: Str = embed "fitted/apple.txt"
const fitted_butterflies: Str = embed "fitted/butterfly.txt"
const fitted_hearts: Str = embed "fitted/heart.txt"
const fitted_mushrooms: Str = embed "fitted/mushroom.txt"

// `drawings` has one for each Scale, with blank lines between them. `series` is for other counts.
pub table Picture | drawings: Str | series: Str        | color: Str {
  leaf            | leaves        | fitted_leaves      | "#a8d68a"
  apple           | apples        | fitted_apples      | "#f2968a"
  butterfly       | butterflies   | fitted_butterflies | "#f8c06c"
  heart           | hearts        | fitted_hearts      | "#f5a9c4"
  mushroom        | mushrooms     | fitted_mushrooms   | "#dcb68e"
}

// These counts divide by 3, 4 and 6, which suits a list whose words are all of one length.
pub table Scale | square_count: Int {
  small         | 48
  medium        | 84
  large         | 120
}

// A stem or a feeler, which is only a decoration. It runs through its square in this direction.
pub data Stalk { square: Square, down: Int, across: Int }

// The squares are in reading order. A fitted shape was drawn to hold every word of a list.
pub data Shape { squares: List<Square>, stalks: List<Stalk>, color: Text, is_fitted: Bool = false }
  where squares.size > 0

pub type DrawingError = no_squares | unknown_mark(line_number: Int)

pub fn Shape.parse(drawing: Str, color: Str = Picture.leaf.color) -> Shape {
  var found = List<Square>(), stalks = List<Stalk>()
  for row, line in drawing.lines() {
    for column, mark in line.bytes {
      square = Square { row, column }
      match mark {
        '#' => found.push(square)
        '/' => stalks.push(Stalk { square, down: -1, across: 1 })
        '\\' => stalks.push(Stalk { square, down: 1, across: 1 })
        '|' => stalks.push(Stalk { square, down: 1, across: 0 })
        ' ' | '.' => {}
        else => fail DrawingError.unknown_mark(row + 1)
      }
    }
  }

  if found.is_empty() { fail DrawingError.no_squares }
  Shape { squares: found, stalks, color }
}

pub fn Picture.shape(self, scale: Scale) -> Shape {
  drawing = @drawings.split_text("\n\n").get(Int(scale)) else panic("each scale has a drawing")
  Shape.parse(drawing, @color) catch _ { panic("a built-in drawing is valid") }
}

pub fn Picture.fitted(self, count: FitCount) -> Shape {
  claim result.is_fitted

  drawing = fitted_drawing(@series, count)
  shape = Shape.parse(drawing, @color) catch _ { panic("a built-in drawing is valid") }
  Shape { ..shape, is_fitted: true }
}
