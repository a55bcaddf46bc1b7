// What the puzzle and its key have in common: the page, the shape's backdrop and the word list.
import markup
import unicode
import ./ordering { alphabetical_key }
import ./shapes { Shape }
import ./squares { Square }
import ./widths { dejavu_ems }

pub const ink = "#26301f"

// The side of a square in the picture, which is then scaled to fit the page.
pub const side = 100

const margin = 50
const text_width = 700
const list_top = 850
const list_height = 160

// A line of the word list, with the color of the dot beside it.
pub data Entry { label: Text, color: Text }

pub data Page {
  corner: Text,
  title: Text,
  instructions: List<Text>,
  picture: List<Html>,
  entries: List<Entry>,
  footer: Text,
}

// Returns the middle of a square, in the picture's units.
pub fn center(square: Square) -> Text { "{square.column * side},{square.row * side}" }

// The page fits on both A4 and US Letter.
pub fn Page.svg(self, shape: Shape) -> Text {
  var lines = List<Html>()
  for at, line in @instructions {
    lines.push("<text x='400' y='{128 + 22 * at}' font-size='15'>{line}</text>\n")
  }

  sheet: Html = """
    <svg xmlns="http://www.w3.org/2000/svg" width="200mm" height="262.5mm" viewBox="0 0 800 1050"
      font-family="Verdana, 'DejaVu Sans', sans-serif" text-anchor="middle" fill="{ink}"
      stroke-linecap="round" stroke-linejoin="round">
    <rect width="800" height="1050" fill="white"/>
    <text x="{margin + text_width}" y="44" font-size="14" text-anchor="end">{@corner}</text>
    <text x="400" y="96" font-size="{title_size(@title).to_fixed(2)}" font-weight="bold">{@title}</text>
    {lines}<svg x="{margin}" y="184" width="{text_width}" height="650" viewBox="{view_box(shape)}">
    {backdrop(shape)}
    {@picture}</svg>
    {word_list(@entries)}
    <text x="400" y="1030" font-size="11" fill="#666">{@footer}</text>
    </svg>
    """
  sheet.xml() + "\n"
}

fn title_size(title: Str) -> F64 {
  // A letter's ink can stick out a little past either end.
  measured = dejavu_ems(title, :bold) + 0.35
  largest = rounded_down(F64(text_width) / measured, 2)
  min(min(34.0, F64(text_width) / guessed_ems(title)), largest)
}

// The reader may have another font than DejaVu Sans, so a text also gets at least this much room,
// which errs on the wide side for English. An empty text has some width too.
fn guessed_ems(text: Str) -> F64 {
  broad = text.char_list().count(c => c is 'M' | 'W' | 'm' | 'w')
  0.5 + 0.72 * F64(unicode.display_width(text)) + 0.4 * F64(broad)
}

// For a limit that has to hold once a size has been printed with this many places.
fn rounded_down(size: F64, places: Int) -> F64 {
  (size * 10.0.powi(places)).floor() / 10.0.powi(places)
}

fn view_box(shape: Shape) -> Text {
  places = shape.squares + shape.stalks.map(stalk => stalk.square)
  (left, width) = span(places.map(square => square.column))
  (top, height) = span(places.map(square => square.row))
  "{left} {top} {width} {height}"
}

// Returns where these rows or columns start and how far they reach, with room for the backdrop.
fn span(positions: [Int]) -> (Int, Int) {
  sorted = positions.sorted()
  ((sorted[0] - 1) * side, (sorted[sorted.size - 1] - sorted[0] + 2) * side)
}

// Thick strokes between nearby squares run together, and smooth the shape's stepped edge.
fn backdrop(shape: Shape) -> Html {
  filled = Set.of(shape.squares)
  var body = "", stalks = ""
  for square in shape.squares {
    for (down, across) in [
      (0, 0),
      (0, 1),
      (1, 0),
      (1, 1),
      (1, -1),
      (1, 2),
      (1, -2),
      (2, 1),
      (2, -1),
    ] {
      if filled.has(square.moved(down, across)) {
        body.add("M{center(square)}l{across * side},{down * side}")
      }
    }
  }

  for stalk in shape.stalks {
    (x, y) = (stalk.across * side, stalk.down * side)
    stalks.add("M{center(stalk.square)}m{-x / 2},{-y / 2}l{x},{y}")
  }

  """
    <path d="{body}" fill="none" stroke="{shape.color}" stroke-width="176"/>
    <path d="{stalks}" fill="none" stroke="#6b4f2e" stroke-width="22"/>
    """
}

// The list is sorted, so that its order is no clue. The print shrinks until it all fits.
fn word_list(entries: [Entry]) -> List<Html> {
  if entries.is_empty() { return [] }

  // A line has a dot and then a word, and its column is at least half an em wider.
  line_ems = 1.2 + widest(entries, label => dejavu_ems(label, :regular))
  ems = max(line_ems + 0.5, 2.0 + widest(entries, guessed_ems))
  var size = 20.0
  while fitting(text_width, size * ems) * fitting(list_height, size * 1.5) < entries.size {
    size *= 0.95
  }

  rows = entries.size.ceil_div(fitting(text_width, size * ems))

  // A line is indented by an em, or less if it would come near the end of its column. Rounding the
  // scale may use up only half of that gap.
  gap = 0.3
  indent = min(1.0, ems - line_ems - gap)
  left = 400.0 - F64(entries.size.ceil_div(rows)) * size * ems / 2.0 + size * indent
  scale = min(size / 20.0, rounded_down(size / 20.0 * (ems - indent - gap / 2.0) / line_ems, 3))
  var lines = List<Html>()
  for at, entry in entries.sorted_by(entry => alphabetical_key(entry.label)) {
    x = left + F64(at / rows) * size * ems
    y = F64(list_top) + (F64(at % rows) * 1.5 + 1.0) * size
    lines.push("""
      <g transform="translate({x.to_fixed(1)},{y.to_fixed(1)}) scale({scale.to_fixed(3)})">
      <circle cx="8" cy="-7" r="8" fill="{entry.color}" stroke="{ink}" stroke-width="1.5"/>
      <text class="word" x="24" font-size="20" text-anchor="start">{entry.label}</text></g>

      """)
  }

  lines
}

fn widest(entries: [Entry], ems_of: fn(Str) -> F64) -> F64 {
  entries.map(entry => ems_of(entry.label)).max_by(ems => ems) else panic("there's an entry")
}

fn fitting(room: Int, length: F64) -> Int {
  (F64(room) / length).floor().to_int() else panic("the print has some size")
}
