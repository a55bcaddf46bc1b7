import ./shapes { Shape, Stalk }
import ./squares { Square, pieces_of }

const series = embed "fitted/"

// Checks every picture at every count.
fn expect_of_all(is_right: fn(Str, Int, Shape) -> Bool) {
  var wrong = List<Text>()
  for (file, bytes) in series {
    for count in 30..=300 {
      shape = Shape.parse(fitted_drawing(bytes.utf8_lossy(), count))
      if not is_right(file.trim_suffix(".txt"), count, shape) { wrong.push("{file} at {count}") }
    }
  }

  expect wrong == []
}

test "letters become squares in alphabetical order, until the next drawing takes over" {
  (short, long) = ("#".repeat(30), "#".repeat(34))
  drawings = "/ba{short}ab\n\n{long}"
  expect fitted_drawing(drawings, 30) == "/  {short}  "
  expect fitted_drawing(drawings, 31) == "/ #{short}  "
  expect fitted_drawing(drawings, 33) == "/##{short}# "
  expect fitted_drawing(drawings, 34) == long
}

fn count_pieces(region: [Square]) -> Int { pieces_of(region, Set.of(region)).size }

test "a picture has just the squares that were asked for, in one piece with no holes" {
  expect_of_all((_, count, shape) => {
    filled = Set.of(shape.squares)
    around = List.filled_by(30 * 30, at => Square { row: at / 30 - 1, column: at % 30 - 1 })
    outside = around.filter(square => not filled.has(square))
    shape.squares.size == count
      and outside.size == around.size - count
      and count_pieces(shape.squares) == 1
      and count_pieces(outside) == 1
  })
}

// A word has to end in a dead end, and one of even length covers as many dark squares as light.
test "a picture has no dead end, and half of it is dark when it's colored as a chessboard" {
  expect_of_all((_, count, shape) => {
    filled = Set.of(shape.squares)
    dark = shape.squares.count(square => (square.row + square.column) % 2 == 0)
    (2 * dark - count).abs() <= 1
      and shape.squares.all(square => square.neighbors().count(next => filled.has(next)) >= 2)
  })
}

// Says whether the stalk leads to a square, one way or the other, with no gap.
fn is_joined(stalk: Stalk, shape: Shape) -> Bool {
  [1, -1].any(way => {
    var next = stalk.square
    while shape.stalks.has(Stalk { ..stalk, square: next }) {
      next = next.moved(way * stalk.down, way * stalk.across)
    }

    shape.squares.has(next)
  })
}

test "a picture keeps its stalk or its feelers, and they're joined to it" {
  expect_of_all((name, _, shape) => {
    slants = Set.of(shape.stalks.map(stalk => stalk.down)).size
    expected = match name {
      "leaf" | "apple" => 1
      "butterfly" => 2
      else => 0
    }

    slants == expected and shape.stalks.all(stalk => is_joined(stalk, shape))
  })
}

test "all but the leaf are the same left and right, but for an odd square" {
  expect_of_all((name, count, shape) => {
    columns = shape.squares.map(square => square.column).sorted()
    filled = Set.of(shape.squares)
    unmatched = shape.squares.count(square => {
      not filled.has(Square { ..square, column: columns[0] + columns[count - 1] - square.column })
    })

    name == "leaf" or unmatched == count % 2
  })
}
