import ./helpers { sample }
import ./model

test "a few heads are marked, and fewer on a harder sheet" {
  (level, share) = each((Level.easy, 3), (Level.medium, 5), (Level.hard, 10))
  (puzzle, shape) = sample(level)
  expect draw(puzzle, shape, "", "").count(`class="head"`) == puzzle.words.size.ceil_div(share)
}

test "the sheet has every square, and lists the words in alphabetical order" {
  (puzzle, shape) = sample(:easy)
  svg = draw(puzzle, shape, "", "")
  expect svg.count(`class="square"`) == 84
  labels = model.in_alphabetical_order(puzzle.words.map(word => word.label))
  places = labels.filter_map(label => svg.find_bytes(">{label}<"))
  expect places.size == puzzle.words.size and places.is_sorted()
}

test "a title can't add markup" {
  (puzzle, shape) = sample(:easy)
  expect draw(puzzle, shape, "Bugs & <grubs>", "").contains(">Bugs &amp; &lt;grubs&gt;<")
}
