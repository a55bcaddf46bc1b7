import ./helpers { sample }

test "caterpillars that touch have different colors" {
  (puzzle, _) = sample(:medium, each(0..10))
  colors = colors_for(puzzle.answer)
  owners = owners_of(puzzle.answer)
  for square, owner in owners {
    for other in square.neighbors().filter_map(next => owners.get(next)) {
      expect other == owner or colors[other] != colors[owner]
    }
  }
}
