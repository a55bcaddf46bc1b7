// Draws a picture with any number of squares, from a series of drawings that grow.
//
// The series runs from small to large, with blank lines between its drawings. Each has a # for the
// squares that it always has, and letters for those that it can add: first each a, then each b, and
// so on, until the next drawing takes over.

pub const fewest_squares = 30
pub const most_squares = 300

pub type FitCount = Int where fewest_squares <= it <= most_squares

// Returns a drawing with a # for each square, and no letters.
pub fn fitted_drawing(series: Str, count: FitCount) -> Text {
  drawing = series.split_text("\n\n").list().last_where(drawing => drawing.count("#") <= count)
    else panic("the first drawing has the fewest squares")
  var marks = copy drawing.bytes, extras = List<Int>()
  for at, mark in marks {
    if mark.is_letter() { extras.push(at) }
  }

  extras.sort_by(at => marks[at])
  added = count - drawing.count("#")
  for at in extras[..added] { marks[at] = '#' }
  for at in extras[added..] { marks[at] = ' ' }
  marks.into_text() else panic("only ASCII letters were replaced")
}
