// Draws the answer key, with each word as a colored caterpillar.
import markup
import ./page { Entry, Page, center, ink }
import ./puzzles { Puzzle, owners_of }
import ./shapes { Shape }
import ./squares { Square }
import ./trails { Trail }

// These are all pale enough to read a dark letter on.
const palette: List<Text> = [
  "#ffd93b", "#6ec6ff", "#ff8a80", "#7ddc6a", "#c9a0ff", "#ffab40",
  "#5fe0cf", "#ff9ed8", "#d9ee6b", "#9fb0ff", "#fff3c9", "#cfa77f",
]

pub fn draw(puzzle: Puzzle, shape: Shape, title: Str, footer: Str) -> Text {
  colors = colors_for(puzzle.answer)
  var picture: List<Html> = [pale_squares(shape)], entries = List<Entry>()
  for at, trail in puzzle.answer {
    picture.push(caterpillar(trail, colors[at]))
    entries.push(Entry { label: trail.word.label, color: colors[at] })
  }

  Page {
    corner: "Answer key",
    title,
    instructions: ["Read each caterpillar from its head to its tail."],
    picture,
    entries,
    footer,
  }.svg(shape)
}

// These keep a green caterpillar from getting lost on a green leaf.
fn pale_squares(shape: Shape) -> Html {
  outlines = shape.squares.map(square => "M{center(square)}m-50,-50h100v100h-100z").join("")
  "<path d='{outlines}' fill='white' stroke='#e2e5de' stroke-width='2'/>\n"
}

// Each caterpillar gets the least used color that none of its neighbors has, if there is one.
fn colors_for(answer: [Trail]) -> List<Text> {
  owners = owners_of(answer)
  var colors = List<Text>()
  for trail in answer {
    var nearby = Set<Text>()
    for square in trail.path {
      for next in square.neighbors() {
        if owners.get(next) is some(owner) and owner < colors.size { nearby.add(colors[owner]) }
      }
    }

    color = palette.min_by(color => (nearby.has(color), colors.count(used => used == color)))
      else panic("there are colors")
    colors.push(color)
  }

  colors
}

fn caterpillar(trail: Trail, color: Str) -> Html {
  spine = trail.path.map(square => center(square)).join(" ")
  var segments = List<Html>()
  for at, square in trail.path {
    letter = trail.word.letters[at]
    body: Html = "<circle r='38' fill='{color}' stroke='{ink}' stroke-width='3'/><text y='16' font-size='44'>{letter}</text>"
    segment = if at == 0 { head(letter, color) } else { body }
    segments.push("<g class=\"square\" transform=\"translate({center(square)})\">{segment}</g>\n")
  }

  """
    <g class="caterpillar">
    <path d="{legs(trail.path)}" stroke="{ink}" stroke-width="11"/>
    <polyline points="{spine}" fill="none" stroke="{ink}" stroke-width="54"/>
    <polyline points="{spine}" fill="none" stroke="{color}" stroke-width="48"/>
    {segments}</g>

    """
}

// The face is upright whichever way the body goes, so that its letter is too.
fn head(letter: Char, color: Str) -> Html {
  """
    <g stroke="{ink}" stroke-width="3">
    <path d="M-22,-30Q-30,-52 -44,-47M22,-30Q30,-52 44,-47" fill="none"/>
    <circle cx="-44" cy="-47" r="4"/><circle cx="44" cy="-47" r="4"/>
    <circle r="44" fill="{color}"/>
    <circle cx="-14" cy="-28" r="10" fill="white"/><circle cx="14" cy="-28" r="10" fill="white"/>
    <circle cx="-13" cy="-27" r="3"/><circle cx="13" cy="-27" r="3"/>
    <path d="M-14,29Q0,40 14,29" fill="none"/></g>
    <text y="20" font-size="40" font-weight="bold">{letter}</text>
    """
}

// A pair of stubby legs sticks out from under the body between each segment and the next.
fn legs(path: [Square]) -> Text {
  var strokes = ""
  for at in 1..path.size {
    (across, down) = (path[at - 1].column - path[at].column, path[at - 1].row - path[at].row)
    strokes.add("M{center(path[at])}m{50 * across - 33 * down},{50 * down - 33 * across}")
    strokes.add("l{66 * down},{66 * across}")
  }

  strokes
}
