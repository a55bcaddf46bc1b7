// The squares of a grid, and which of them are side by side.

pub data Square { row: Int, column: Int }

pub spec fn are_side_by_side(a: Square, b: Square) -> Bool {
  (a.row - b.row).abs() + (a.column - b.column).abs() == 1
}

pub fn Square.moved(self, down: Int, across: Int) -> Square {
  Square { row: @row + down, column: @column + across }
}

pub fn Square.neighbors(self) -> [Square; 4] {
  claim every other: Square { result.has(other) == are_side_by_side(self, other) }

  [@moved(-1, 0), @moved(0, 1), @moved(1, 0), @moved(0, -1)]
}

// Groups the region's free squares by which are joined to which.
pub fn pieces_of(region: [Square], free: Set<Square>) -> List<List<Square>> {
  var pieces = List<List<Square>>(), unseen = copy free
  for first in region {
    if not unseen.swap_remove(first) { continue }
    var piece: List<Square> = [first], explored = 0
    while explored < piece.size {
      for next in piece[explored].neighbors() {
        if unseen.swap_remove(next) { piece.push(next) }
      }

      explored += 1
    }

    pieces.push(piece)
  }

  pieces
}
