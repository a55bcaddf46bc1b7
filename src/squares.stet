// The squares of a grid, and which of them are side by side.

pub data Square { row: Int, column: Int }

pub spec fn are_side_by_side(a: Square, b: Square) -> Bool {
  (a.row - b.row).abs() + (a.column - b.column).abs() == 1
}

pub fn Square.moved(self, down: Int, across: Int) -> Square {
  Square { row: @row + down, column: @column + across }
}

pub fn Square.neighbors(self) -> [Square; 4] {
  claim every other: Square { result.has(other) == are_side_by_side(self, other) }

  [@moved(-1, 0), @moved(0, 1), @moved(1, 0), @moved(0, -1)]
}
