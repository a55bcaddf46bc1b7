// Reads a saved sheet back as a reader would see it, with none of the program's functions.
import html
import ./model
import ./squares { Square }

data Element { tag: html.Tag, text: Text = "", children: List<Element> = [] }

fn parse(svg: Str) -> Element {
  var open: List<Element> = [Element { tag: html.Tag { name: "document" } }]
  for token in html.tokens(svg) {
    match token {
      :start(tag) => if tag.is_self_closing {
        open[open.size - 1].children.push(Element { tag })
      } else {
        open.push(Element { tag })
      }
      :end(name) => {
        closed = open.pop() else panic("a tag is closed twice")
        expect closed.tag.name == name
        open[open.size - 1].children.push(closed)
      }
      :text(text) => open[open.size - 1].text.add(text)
      :comment(_) => {}
    }
  }

  expect open.size == 1
  open[0].only("svg")
}

fn Element.attribute(self, name: Str) -> Text { @tag.get(name) else "" }

fn Element.named(self, name: Str) -> List<Element> {
  @children.filter(child => child.tag.name == name)
}

fn Element.only(self, name: Str) -> Element {
  found = @named(name)
  expect found.size == 1
  found[0]
}

fn Element.descendants(self) -> List<Element> {
  @children + @children.flat_map(child => child.descendants())
}

fn Element.of_class(self, class: Str) -> List<Element> {
  @descendants().filter(inner => inner.attribute("class") == class)
}

fn square_at(point: Str) -> Square {
  [x, y] = point.split(',').filter_map(number => number.to_int()) else panic("it isn't a point")
  expect x % 100 == 0 and y % 100 == 0
  Square { row: y / 100, column: x / 100 }
}

// A head has feelers on the puzzle, and two white eyes on the key. Only the key has colors.
pub data Cell { square: Square, letter: Char, is_head: Bool, color: Text? }

fn cell_of(group: Element) -> Cell {
  [letter] = group.only("text").text.char_list() else panic("a square has one letter")
  fills = group.descendants()
    .filter(inner => inner.tag.name == "circle")
    .filter_map(circle => circle.tag.get("fill"))
  Cell {
    square: square_at(group.attribute("transform").trim_prefix("translate(").trim_suffix(")")),
    letter,
    is_head: group.of_class("head").size == 1 or fills.count(fill => fill == "white") == 2,
    color: fills.first().map(fill => "{fill}"),
  }
}

pub data Line { path: List<Square>, color: Text }
pub data Caterpillar { segments: List<Cell>, lines: List<Line> }

fn caterpillar_of(group: Element) -> Caterpillar {
  lines = group.named("polyline").map(line => Line {
    path: line.attribute("points").words().map(point => square_at(point)),
    color: line.attribute("stroke"),
  })

  Caterpillar { segments: group.of_class("square").map(square => cell_of(square)), lines }
}

// A line's dot begins at `left`, and its label at `start`, in print of this size.
pub data Listed { label: Text, dot: Text, left: F64, start: F64, size: F64 }

fn listed_of(row: Element) -> Listed {
  [x, _, scale] = row.numbers("transform") else panic("a line is moved and scaled")
  (dot, text) = (row.only("circle"), row.only("text"))
  radius = dot.numbers("r")[0] + dot.numbers("stroke-width")[0] / 2.0
  Listed {
    label: text.text,
    dot: dot.attribute("fill"),
    left: x + scale * (dot.numbers("cx")[0] - radius),
    start: x + scale * text.numbers("x")[0],
    size: scale * text.numbers("font-size")[0],
  }
}

pub fn Listed.letters(self, no_accents: Bool) -> List<Char> {
  letters = @label.char_list().filter(c => not " -'’".char_list().has(c))
  if no_accents { letters.map(letter => model.plain(letter)) } else { letters }
}

pub data Printed {
  cells: List<Cell>,
  caterpillars: List<Caterpillar>,
  list: List<Listed>,
  title_size: F64,
}

pub fn read_sheet(svg: Str) -> Printed {
  page = parse(svg)
  picture = page.only("svg")
  cells = picture.of_class("square").map(square => cell_of(square))
  title = page.named("text").first_where(text => text.attribute("font-weight") == "bold")
    else panic("it has no title")
  expect_in_view(cells, picture)
  expect_room_for_list(page.named("g"), picture)
  Printed {
    cells,
    caterpillars: picture.of_class("caterpillar").map(group => caterpillar_of(group)),
    list: page.named("g").map(row => listed_of(row)),
    title_size: title.numbers("font-size")[0],
  }
}

// A square that's outside the picture's viewBox would be cut off.
fn expect_in_view(cells: [Cell], picture: Element) {
  [left, top, width, height] = picture.attribute("viewbox")
      .words()
      .filter_map(number => number.to_int())
    else panic("it has no viewBox")
  for cell in cells {
    expect left + 50 <= 100 * cell.square.column <= left + width - 50
    expect top + 50 <= 100 * cell.square.row <= top + height - 50
  }
}

// Each line of the list begins on the page, between the picture and the footer, and clear of the
// lines above and below it.
fn expect_room_for_list(rows: [Element], picture: Element) {
  picture_end = picture.numbers("y")[0] + picture.numbers("height")[0]
  places = rows.map(row => row.numbers("transform"))
  for at, place in places {
    [x, y, scale] = place else panic("a line is moved and scaled")
    height = 20.0 * scale
    expect 0.0 < x < 800.0 and picture_end < y - height and y < 1015.0
    expect places[..at].all(other => other[0] != x or (other[1] - y).abs() >= height)
  }
}

fn Element.numbers(self, name: Str) -> List<F64> {
  @attribute(name).split_in(ascii_set("(), ")).filter_map(part => part.to_float())
}

fn Printed.squares(self) -> List<Square> { @cells.map(cell => cell.square) }

// Returns a line for each row, with a # for each square and a space for each gap.
pub fn Printed.outline(self) -> List<Text> {
  var rows = List<Text>()
  for square in @squares().sorted_by(square => square.column) {
    rows.grow_to(square.row + 1, "")
    rows[square.row] = rows[square.row].pad_end(square.column) + "#"
  }

  rows
}

fn Printed.grid(self) -> Map<Square, Char> {
  grid = Map.of(@cells, cell => (cell.square, cell.letter))
  expect grid.size == @cells.size
  grid
}

// Solves the printed puzzle from its printed list, and compares that with the key and the heads.
pub fn expect_fair_pair(puzzle: Printed, key: Printed, is_easy: Bool, no_accents: Bool) {
  listed = puzzle.list.map(entry => entry.letters(no_accents))
  solved = model.solve(puzzle.grid(), listed)
  expect solved.covering_count == 1
  expect not is_easy or solved.trail_count == listed.size

  expect key.grid() == puzzle.grid()
  expect key.list.map(entry => entry.label) == puzzle.list.map(entry => entry.label)
  expect key.caterpillars.map(body => body.letters()).sorted() == listed.sorted()
  expect key.caterpillars.sum(body => body.segments.size) == key.cells.size
  for body in key.caterpillars {
    entry = key.list.first_where(entry => entry.letters(no_accents) == body.letters())
      else panic("it's listed")
    expect_whole(body, entry.dot)
  }

  heads = puzzle.cells.filter(cell => cell.is_head)
  expect heads.size > 0
  for head in heads {
    expect key.caterpillars.any(body => body.segments[0].square == head.square)
  }

  // The puzzle gives nothing else away.
  expect puzzle.caterpillars.is_empty() and puzzle.list.all(entry => entry.dot == "white")
  expect puzzle.squares().map(square => (square.row, square.column)).is_sorted()
}

pub fn Caterpillar.letters(self) -> List<Char> { @segments.map(segment => segment.letter) }

pub fn Caterpillar.path(self) -> List<Square> { @segments.map(segment => segment.square) }

// It has one face, on its first letter, and one color. Its lines join its segments in order.
fn expect_whole(body: Caterpillar, color: Str) {
  path = body.path()
  for at, segment in body.segments {
    expect segment.is_head == (at == 0) and segment.color == color
    expect at == 0 or model.touches(path[at - 1], path[at])
  }

  expect body.lines.all(line => line.path == path) and body.lines.last()?.color == color
}
