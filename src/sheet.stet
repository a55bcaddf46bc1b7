// Draws the puzzle that the reader gets.
import markup
import ./page { Entry, Page, center, ink }
import ./puzzles { Level, Puzzle }
import ./shapes { Shape }
import ./squares { Square }

table words_per_head(level: Level) -> Int {
  :easy   => 3
  :medium => 5
  :hard   => 10
}

// Returns the squares that are marked as help, which are spread from the top to the bottom.
fn marked_heads(puzzle: Puzzle) -> List<Square> {
  claim every head in result {
    any trail in puzzle.answer { trail.path.first() == head }
  }

  heads =
    puzzle.answer.filter_map(trail => trail.path.first()).sorted_by(head => (head.row, head.column))
  count = heads.size.ceil_div(words_per_head(puzzle.level))
  var marked = List<Square>()
  for band in 0..count {
    marked.push(heads[(2 * band + 1) * heads.size / (2 * count)])
  }

  marked
}

const head_mark: Html = """
  <path class="head" d="M-12,-24Q-16,-42 -31,-39M12,-24Q16,-42 31,-39" fill="none" stroke="{ink}" stroke-width="3"/>
  <circle cx="-32" cy="-39" r="5"/><circle cx="32" cy="-39" r="5"/>
  <circle cy="4" r="37" fill="#ffe98a" stroke="{ink}" stroke-width="3"/>
  """

pub fn draw(puzzle: Puzzle, shape: Shape, title: Str, footer: Str) -> Text {
  heads = marked_heads(puzzle)
  var picture = List<Html>()
  for square, letter in puzzle.grid {
    mark: Html = if heads.has(square) { head_mark } else { "" }
    picture.push("""
      <g class="square" transform="translate({center(square)})">
      <rect x="-50" y="-50" width="100" height="100" fill="white" stroke="#b4b8b0" stroke-width="2"/>
      {mark}<text y="19" font-size="48">{letter}</text></g>

      """)
  }

  Page {
    corner: "Name ______________________",
    title,
    instructions: [
      "Each word is a caterpillar that bends up, down, left or right, but never on a slant.",
      "Outline each one, and leave no letter over. No two caterpillars share a square.",
      "A head with feelers shows where a word begins.",
    ],
    picture,
    entries: puzzle.words.map(word => Entry { label: word.label, color: "white" }),
    footer,
  }.svg(shape)
}
