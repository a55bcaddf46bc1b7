// Works out how large the title and the list are printed, and where each line of the list goes. The
// print shrinks until it fits. Lengths are in the page's units, unless they're said to be in ems.
import ./widths { Width, measure }

pub const margin = 50
pub const text_width = 700
pub const middle = margin + text_width / 2
const list_top = 850
const list_height = 160

// The markup has the title's size and a line's scale to this many decimal places.
pub const title_places = 2
pub const scale_places = 3

const largest_title_size = 34.0
const title_overhang = 0.35  // A letter's ink can stick out past either end, by this many ems.

pub fn title_size(title: Str) -> F64 {
  width = measure(title, :bold)
  by_guess = F64(text_width) / width.guessed
  by_dejavu = rounded_down(F64(text_width) / (width.dejavu + title_overhang), title_places)
  min(largest_title_size, min(by_guess, by_dejavu))
}

// A line of the list is a dot and then a label. It's drawn with these sizes, and then scaled down.
pub const line_font_size = 20.0
pub const label_start = 24.0

const line_spacing = 1.5  // This and the next four are in ems.

// A column is at least this much wider than a line in DejaVu Sans, and than the guess at a label.
const room_beside_line = 0.5
const room_beside_guess = 2.0

// A line is indented by less than usual if it would end within the gap before the next column.
const usual_indent = 1.0
const gap = 0.3

pub data Placement { x: F64, y: F64, scale: F64 }

// Returns a place for each label. They run down each column in turn, and the columns are centered.
pub fn place_list(labels: [Text]) -> List<Placement> {
  if labels.is_empty() { return [] }
  column = column_for(labels)
  font_size = column.largest_font_size(labels.size)
  rows = labels.size.ceil_div(column.count_across(font_size))
  list_width = F64(labels.size.ceil_div(rows)) * font_size * column.width
  left = F64(middle) - list_width / 2.0 + font_size * column.indent
  scale = column.scale_for(font_size)
  List.filled_by(labels.size, at => Placement {
    x: left + F64(at / rows) * font_size * column.width,
    y: F64(list_top) + (F64(at % rows) * line_spacing + 1.0) * font_size,
    scale,
  })
}

// What every column of the list is like, in ems.
data Column { width: F64, indent: F64, longest_line: F64 }

fn column_for(labels: [Text]) -> Column {
  var widest = Width { dejavu: 0.0, guessed: 0.0 }
  for label in labels { widest = widest.wider(measure(label, :regular)) }
  longest_line = label_start / line_font_size + widest.dejavu
  width = max(longest_line + room_beside_line, widest.guessed + room_beside_guess)
  Column { width, indent: min(usual_indent, width - longest_line - gap), longest_line }
}

fn Column.largest_font_size(self, line_count: Int) -> F64 {
  var font_size = line_font_size
  while @count_across(font_size) * count_down(font_size) < line_count { font_size *= 0.95 }
  font_size
}

fn Column.count_across(self, font_size: F64) -> Int { times_within(text_width, font_size * @width) }

fn count_down(font_size: F64) -> Int { times_within(list_height, font_size * line_spacing) }

// The markup rounds the scale, perhaps upward, and that may use up only half of the gap.
fn Column.scale_for(self, font_size: F64) -> F64 {
  exact = font_size / line_font_size
  limit = exact * (@width - @indent - gap / 2.0) / @longest_line
  min(exact, rounded_down(limit, scale_places))
}

fn times_within(room: Int, length: F64) -> Int {
  (F64(room) / length).floor().to_int() else panic("the print has some size")
}

// For a limit that has to hold once a size has been printed with this many places.
fn rounded_down(size: F64, places: Int) -> F64 {
  (size * 10.0.powi(places)).floor() / 10.0.powi(places)
}
