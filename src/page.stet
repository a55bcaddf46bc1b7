// What the puzzle and its key have in common: the page, the shape's backdrop and the word list.
import markup
import ./layout {
  Placement, label_start, line_font_size, margin, middle, place_list, scale_places, text_width,
  title_places, title_size,
}
import ./ordering { alphabetical_key }
import ./shapes { Shape }
import ./squares { Square }

pub const ink = "#26301f"

// The side of a square in the picture, which is then scaled to fit the page.
pub const side = 100

// A line of the word list, with the color of the dot beside it.
pub data Entry { label: Text, color: Text }

pub data Page {
  corner: Text,
  title: Text,
  instructions: List<Text>,
  picture: List<Html>,
  entries: List<Entry>,
  footer: Text,
}

// Returns the middle of a square, in the picture's units.
pub fn center(square: Square) -> Text { "{square.column * side},{square.row * side}" }

// The page fits on both A4 and US Letter.
pub fn Page.svg(self, shape: Shape) -> Text {
  var lines = List<Html>()
  for at, line in @instructions {
    lines.push("<text x='{middle}' y='{128 + 22 * at}' font-size='15'>{line}</text>\n")
  }

  sheet: Html = """
    <svg xmlns="http://www.w3.org/2000/svg" width="200mm" height="262.5mm" viewBox="0 0 800 1050"
      font-family="Verdana, 'DejaVu Sans', sans-serif" text-anchor="middle" fill="{ink}"
      stroke-linecap="round" stroke-linejoin="round">
    <rect width="800" height="1050" fill="white"/>
    <text x="{margin + text_width}" y="44" font-size="14" text-anchor="end">{@corner}</text>
    <text x="{middle}" y="96" font-size="{title_size(@title).to_fixed(title_places)}" font-weight="bold">{@title}</text>
    {lines}<svg x="{margin}" y="184" width="{text_width}" height="650" viewBox="{view_box(shape)}">
    {backdrop(shape)}
    {@picture}</svg>
    {word_list(@entries)}
    <text x="{middle}" y="1030" font-size="11" fill="#666">{@footer}</text>
    </svg>
    """
  sheet.xml() + "\n"
}

fn view_box(shape: Shape) -> Text {
  places = shape.squares + shape.stalks.map(stalk => stalk.square)
  (left, width) = span(places.map(square => square.column))
  (top, height) = span(places.map(square => square.row))
  "{left} {top} {width} {height}"
}

// Returns where these rows or columns start and how far they reach, with room for the backdrop.
fn span(positions: [Int]) -> (Int, Int) {
  sorted = positions.sorted()
  ((sorted[0] - 1) * side, (sorted[sorted.size - 1] - sorted[0] + 2) * side)
}

// Thick strokes between nearby squares run together, and smooth the shape's stepped edge.
fn backdrop(shape: Shape) -> Html {
  filled = Set.of(shape.squares)
  var body = "", stalks = ""
  for square in shape.squares {
    for (down, across) in [
      (0, 0),
      (0, 1),
      (1, 0),
      (1, 1),
      (1, -1),
      (1, 2),
      (1, -2),
      (2, 1),
      (2, -1),
    ] {
      if filled.has(square.moved(down, across)) {
        body.add("M{center(square)}l{across * side},{down * side}")
      }
    }
  }

  for stalk in shape.stalks {
    (x, y) = (stalk.across * side, stalk.down * side)
    stalks.add("M{center(stalk.square)}m{-x / 2},{-y / 2}l{x},{y}")
  }

  """
    <path d="{body}" fill="none" stroke="{shape.color}" stroke-width="176"/>
    <path d="{stalks}" fill="none" stroke="#6b4f2e" stroke-width="22"/>
    """
}

// The list is in alphabetical order, so that its order is no clue.
fn word_list(entries: [Entry]) -> List<Html> {
  sorted = entries.sorted_by(entry => alphabetical_key(entry.label))
  var lines = List<Html>()
  for at, place in place_list(sorted.map(entry => entry.label)) {
    lines.push(list_line(sorted[at], place))
  }

  lines
}

fn list_line(entry: Entry, place: Placement) -> Html {
  """
    <g transform="translate({place.x.to_fixed(1)},{place.y.to_fixed(1)}) scale({place.scale.to_fixed(scale_places)})">
    <circle cx="8" cy="-7" r="8" fill="{entry.color}" stroke="{ink}" stroke-width="1.5"/>
    <text class="word" x="{label_start}" font-size="{line_font_size}" text-anchor="start">{entry.label}</text></g>

    """
}
