const series = embed "fitted/"

test "a drawing has squares, holes and stalks" {
  shape = Shape.parse(" /\n#.#\r\n")
  expect shape.squares == [Square { row: 1, column: 0 }, Square { row: 1, column: 2 }]
  expect shape.stalks == [Stalk { square: Square { row: 0, column: 1 }, down: -1, across: 1 }]
}

test "a drawing with no squares or with a strange mark is refused" {
  expect Shape.parse(each("", "../")) fails :no_squares
  expect Shape.parse("##\n#x") fails :unknown_mark(2)
}

test "each picture has its scale's count of squares" {
  scale = each(Scale.all)
  expect each(Picture.all).shape(scale).squares.size == scale.square_count
}

// A word of even length covers as many dark squares as light, so a list of those needs this.
test "colored as a chessboard, half of each picture is dark" {
  shape = each(Picture.all).shape(each(Scale.all))
  expect 2 * shape.squares.count(square => (square.row + square.column) % 2 == 0)
    == shape.squares.size
}

test "a fitted picture comes from its own file, and keeps its color" {
  picture = each(Picture.all)
  (_, bytes) =
    series.first_where(((file, _)) => file == "{picture.name}.txt") else panic("it has a file")
  expect picture.series.bytes == bytes and picture.fitted(47).color == picture.shape(:small).color
}
