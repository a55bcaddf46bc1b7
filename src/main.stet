// caterpillars WORDS --out FOLDER
import cli
import io
import system
import ./casing { as_shown }
import ./key
import ./maker { is_as_asked }
import ./puzzles { Level }
import ./refusals { explain }
import ./saving { save }
import ./shapes { Picture, Shape }
import ./sheet
import ./sizing { NoPuzzle, Sizing, fill_first, has_needed_words, shapes_for }
import ./words {
  Word, are_among, are_plain, has_accent_to_hide, left_out, letter_count, parse_list, shown_plain,
}

// Only `save` changes a file.
claim never uses files except [io.reader_or_stdin, io.Reader.read_all, save]

// It's only given two sheets that were drawn from one puzzle, each in its own place.
claim before save(_, puzzle_svg, key_svg) {
  any sheet.draw(puzzle, shape, _, _) returned drawn {
    drawn == puzzle_svg and any key.draw(solved, keyed, _, _) returned answers {
      answers == key_svg and identical(solved, puzzle) and keyed == shape
    }
  }
}

// Fills a shape with bending words, for a reader to outline. Put a * before a word that has to be
// on the sheet. Any words that are left out are named.
data Options {
  words: cli.FileOrDash,  // a file of words, parted by commas, tabs or lines, or - for stdin
  out: cli.File,          // the folder to save the sheets in
  shape: Picture?,        // (default: leaf)
  // 48, 84 or 120 squares, or fit to use every word of a list of 30 to 300 letters
  // (default: the largest of the three that the words fill, or else fit)
  size: Sizing?,
  drawing: cli.File?,  // a shape of your own, as text with a # for each square
  level: Level = :easy,
  // leave the accents off A to Z in the squares, so that É shows as E. Ñ stays Ñ,
  // and the words under the grid keep their accents
  no_accents: Bool,
  title: Text = "Caterpillars Made of Words",
  seed: Int?,  // make the sheet that has this seed at its foot again (default: a new one)
}
  where drawing is none or (shape is none and size is none),
    "--drawing can't go with --shape or --size"

Options is cli.Cli {
  words as "WORDS",
  out as "-o --out FOLDER",
  shape as "--shape",
  size as "--size",
  level as "--level"
}

// Each holds the message for the user.
type Failure = bad_input(Text) | not_saved(Text)

fn read_text(path: Path?, what: Str) -> Text {
  bytes = io.reader_or_stdin(path).read_all() catch e { fail Failure.bad_input("{e}") }
  text = bytes.utf8() else fail Failure.bad_input("the {what} isn't UTF-8 text")
  as_shown(text.trim_prefix("\u{feff}"))
}

// The accents go before any search, since a puzzle has to be fair by the letters that it shows.
fn read_words(path: Path?, no_accents: Bool) -> List<Word> {
  claim if succeeds {
    every word in result { word.hides_accents == no_accents }
  }

  claim if succeeds and no_accents { are_plain(result) }

  // It has the same words either way, with the same labels and stars, and only accents are hidden.
  claim if succeeds {
    any parse_list(_) returned parsed {
      result.size == parsed.size and every at, word in result {
        word.label == parsed[at].label
          and word.is_starred == parsed[at].is_starred
          and if no_accents { word.letters == parsed[at].letters.map(c => shown_plain(c)) }
      }
    }
  }

  text = read_text(path, "word list")
  list = parse_list(text) catch e {
    fail Failure.bad_input(
      "line {e.line_number} of the word list: \"{e.entry}\" isn't made of letters"
    )
  }

  if no_accents { list.map(word => word.with_accents_hidden()) } else { list }
}

fn read_drawing(path: Path) -> Shape {
  text = read_text(path, "drawing")
  Shape.parse(text) catch e {
    fail Failure.bad_input(match e {
      :no_squares => "the drawing has no squares. Write a # for each"
      :unknown_mark(line_number) =>
        "line {line_number} of the drawing: write # for a square, and a period or a space for a gap"
    })
  }
}

// Returns the shapes to try, best first.
fn shapes_asked_for(options: Options, letters: Int) -> List<Shape> {
  claim if succeeds and options.size is some(:fit) {
    every shape in result { shape.is_fitted }
  }

  if options.drawing is some(file) { return [read_drawing(file.path())] }
  shapes_for(options.shape else Picture.leaf, options.size, letters)
}

fn run(options: Options) {
  // What's drawn has only words that were read, in a shape and at a level that were asked for.
  claim before sheet.draw(drawn, outline, _, _) {
    is_as_asked(drawn, outline.squares, options.level)
      and (any read_words(_, _) returned given { are_among(drawn.words, given) })
      and any shapes_asked_for(_, _) returned choices { choices.has(outline) }
  }

  // It has every starred word, and every word at all if the shape is fitted.
  claim before sheet.draw(drawn, outline, _, _) {
    (any read_words(_, _) returned given { has_needed_words(drawn, outline, given) })
      and if options.size is some(:fit) { outline.is_fitted }
  }

  // Its words' accents are hidden just if that was asked for, and then no square has one.
  claim before sheet.draw(drawn, _, _, _) {
    (every word in drawn.words { word.hides_accents == options.no_accents })
      and if options.no_accents {
        every _, letter in drawn.grid { not has_accent_to_hide(letter) }
      }
  }

  // Each word that was read is either on the sheet or reported as left out, and never both.
  claim if succeeds { report_saved called }
  claim before report_saved(_, unused) {
    any read_words(_, _) returned given {
      are_among(unused, given) and any sheet.draw(drawn, _, _, _) returned _ {
        every word in given { unused.has(word) != drawn.words.has(word) }
      }
    }
  }

  list = read_words(options.words.path(), options.no_accents)
  seed = options.seed else Random.below(1_000_000)
  choices = shapes_asked_for(options, letter_count(list))
  (puzzle, shape) = fill_first(choices, list, options.level, seed)
  footer = "{puzzle.words.size.with_noun("word", "words")} in {shape.squares.size.with_noun("square", "squares")}, {options.level.name}, seed {seed}"
  title = as_shown(options.title)
  puzzle_svg = sheet.draw(puzzle, shape, title, footer)
  key_svg = key.draw(puzzle, shape, title, footer)
  save(options.out.path(), puzzle_svg, key_svg) catch e { fail Failure.not_saved("{e}") }
  report_saved(footer, left_out(list, puzzle.words))
}

fn report_saved(footer: Str, unused: [Word]) {
  Console.print("Saved puzzle.svg and key.svg: {footer}")
  if not unused.is_empty() {
    Console.print("Left out: {unused.map(word => word.label).join(", ")}")
  }
}

fn report_error(exit_code: u8, message: Str) -> u8 {
  io.report(exit_code, "caterpillars: {system.unquoted_line(message)}")
}

fn main() -> u8 {
  options = cli.read<Options>("caterpillars") catch e { return cli.report(e) }
  run(options) catch failure {
    return match failure {
      NoPuzzle(reason) => report_error(1, explain(reason))
      Failure(:bad_input(message)) => report_error(2, message)
      Failure(:not_saved(message)) => report_error(3, message)
    }
  }

  0
}
