// caterpillars WORDS --out FOLDER
import cli
import io
import system
import ./fitting { FitCount, fewest_squares, most_squares }
import ./key
import ./maker { Refusal, is_as_asked }
import ./puzzles { Level, Puzzle }
import ./saving { save }
import ./shapes { Picture, Scale, Shape }
import ./sheet
import ./words {
  Word, are_among, are_plain, has_accent_to_hide, left_out, letter_count, parse_list, shown_plain,
  with_ordinary_georgian,
}

// Only `save` changes a file.
claim never uses files except [io.reader_or_stdin, io.Reader.read_all, save]

// It's only given two sheets that were drawn from one puzzle, each in its own place.
claim before save(_, puzzle_svg, key_svg) {
  any sheet.draw(puzzle, shape, _, _) returned drawn {
    drawn == puzzle_svg and any key.draw(solved, keyed, _, _) returned answers {
      answers == key_svg and identical(solved, puzzle) and keyed == shape
    }
  }
}

table Sizing | scale: Scale? {
  small      | Scale.small
  medium     | Scale.medium
  large      | Scale.large
  fit        | none
}

// Fills a shape with bending words, for a reader to outline. Put a * before a word that has to be
// on the sheet. Any words that are left out are named.
data Options {
  words: cli.FileOrDash,  // a file of words, parted by commas, tabs or lines, or - for stdin
  out: cli.File,          // the folder to save the sheets in
  shape: Picture?,        // (default: leaf)
  // 48, 84 or 120 squares, or fit to use every word of a list of 30 to 300 letters
  // (default: the largest of the three that the words fill, or else fit)
  size: Sizing?,
  drawing: cli.File?,  // a shape of your own, as text with a # for each square
  level: Level = :easy,
  // leave the accents off A to Z in the squares, so that É shows as E. Ñ stays Ñ,
  // and the words under the grid keep their accents
  no_accents: Bool,
  title: Text = "Caterpillars Made of Words",
  seed: Int?,  // make the sheet that has this seed at its foot again (default: a new one)
}
  where drawing is none or (shape is none and size is none),
    "--drawing can't go with --shape or --size"

Options is cli.Cli {
  words as "WORDS",
  out as "-o --out FOLDER",
  shape as "--shape",
  size as "--size",
  level as "--level"
}

// Each holds the message for the user.
type Failure = no_puzzle(Text) | bad_input(Text) | not_saved(Text)

fn read_text(path: Path?, what: Str) -> Text {
  bytes = io.reader_or_stdin(path).read_all() catch e { fail Failure.bad_input("{e}") }
  text = bytes.utf8() else fail Failure.bad_input("the {what} isn't UTF-8 text")
  text.trim_prefix("\u{feff}")
}

// The accents go before any search, since a puzzle has to be fair by the letters that it shows.
fn read_words(path: Path?, no_accents: Bool) -> List<Word> {
  claim if succeeds {
    every word in result { word.hides_accents == no_accents }
  }

  claim if succeeds and no_accents { are_plain(result) }

  // It has the same words either way, with the same labels and stars, and only accents are hidden.
  claim if succeeds {
    any parse_list(_) returned parsed {
      result.size == parsed.size and every at, word in result {
        word.label == parsed[at].label
          and word.is_starred == parsed[at].is_starred
          and if no_accents { word.letters == parsed[at].letters.map(c => shown_plain(c)) }
      }
    }
  }

  text = read_text(path, "word list")
  list = parse_list(text) catch e {
    entry = with_ordinary_georgian(e.entry)
    fail Failure.bad_input(
      "line {e.line_number} of the word list: \"{entry}\" isn't made of letters"
    )
  }

  if no_accents { list.map(word => word.with_accents_hidden()) } else { list }
}

fn read_drawing(path: Path) -> Shape {
  text = read_text(path, "drawing")
  Shape.parse(text) catch e {
    fail Failure.bad_input(match e {
      :no_squares => "the drawing has no squares. Write a # for each"
      :unknown_mark(line_number) =>
        "line {line_number} of the drawing: write # for a square, and a period or a space for a gap"
    })
  }
}

// Returns the shapes to try, best first.
fn shapes_for(options: Options, letters: Int) -> List<Shape> {
  claim if succeeds and options.size is some(:fit) {
    every shape in result { shape.is_fitted }
  }

  if options.drawing is some(file) { return [read_drawing(file.path())] }
  picture = options.shape else Picture.leaf
  if options.size is some(size) {
    if size.scale is some(scale) { return [picture.shape(scale)] }
    count = FitCount.of(letters) else fail Failure.no_puzzle(
      "a fitted shape takes {fewest_squares} to {most_squares} letters, and the words have {letters}"
    )
    return [picture.fitted(count)]
  }

  var choices = Scale.all.reversed().map(scale => picture.shape(scale))
  if FitCount.of(letters) is some(count) { choices.push(picture.fitted(count)) }
  choices
}

spec fn has_needed_words(puzzle: Puzzle, shape: Shape, list: [Word]) -> Bool {
  every word in list {
    if word.is_starred or shape.is_fitted { puzzle.words.has(word) }
  }
}

fn fill_first(choices: [Shape], list: [Word], level: Level, seed: Int) -> (Puzzle, Shape) {
  claim if succeeds and result is (puzzle, shape) {
    choices.has(shape)
      and is_as_asked(puzzle, shape.squares, level)
      and are_among(puzzle.words, list)
      and has_needed_words(puzzle, shape, list)
  }

  starred = list.filter(word => word.is_starred)
  var message = ""
  for shape in choices {
    needed = if shape.is_fitted { list } else { starred[..] }
    puzzle = maker.make(list, shape.squares, level, seed, needed) catch refusal {
      // That a smaller shape can't hold the starred words says less than why a larger one failed.
      if refusal is :too_many_needed(_) and not message.is_empty() { continue }
      message = explain(refusal, letter_count(list), shape.squares.size)
      if refusal is :needed_compound(_, _) | :needed_nested(_, _) { break }  // No shape can help.
      continue
    }

    return (puzzle, shape)
  }

  fail Failure.no_puzzle(message)
}

fn explain(refusal: Refusal, letters: Int, square_count: Int) -> Text {
  reason: Text = match refusal {
    :too_many_needed(starred) =>
      "the starred words have {starred} letters. Star fewer, or use a larger shape"
    :needed_compound(whole, parts) => "{whole} can also be read as {parts.join(" and ")}, so they can't share a sheet at any level. "
      + "Take one off the list"
    :needed_nested(outer, inner) =>
      "{inner} can be read in {outer}, so they can't share an easy sheet. "
        + "The medium level allows them"
    :pieces_too_small =>
      "the starred words don't fit in its separate pieces. Star fewer, or draw larger pieces"
    :too_few_letters =>
      "the words have only {letters.with_noun("letter", "letters")}. Add some more"
    :no_exact_fit => "no choice of the words has just that many letters. Add some of other lengths"
    :no_fit_around_needed(left) =>
      "the starred words leave {left}, and no choice of the others has just that many letters. "
        + "Add some of other lengths"
    :words_clash(outer, inner) =>
      "{inner} can be read in {outer}, so they can't share this sheet. Add more words"
    :no_layout => "no fair layout was found. Try other words, another shape or another seed"
  }

  "can't fill {square_count.with_noun("square", "squares")}: {reason}"
}

fn run(options: Options) {
  // What's drawn has only words that were read, in a shape and at a level that were asked for.
  claim before sheet.draw(drawn, outline, _, _) {
    is_as_asked(drawn, outline.squares, options.level)
      and (any read_words(_, _) returned given { are_among(drawn.words, given) })
      and any shapes_for(_, _) returned choices { choices.has(outline) }
  }

  // It has every starred word, and every word at all if the shape is fitted.
  claim before sheet.draw(drawn, outline, _, _) {
    (any read_words(_, _) returned given { has_needed_words(drawn, outline, given) })
      and if options.size is some(:fit) { outline.is_fitted }
  }

  // Its words' accents are hidden just if that was asked for, and then no square has one.
  claim before sheet.draw(drawn, _, _, _) {
    (every word in drawn.words { word.hides_accents == options.no_accents })
      and if options.no_accents {
        every _, letter in drawn.grid { not has_accent_to_hide(letter) }
      }
  }

  // Each word that was read is either on the sheet or reported as left out, and never both.
  claim if succeeds { report_saved called }
  claim before report_saved(_, unused) {
    any read_words(_, _) returned given {
      are_among(unused, given) and any sheet.draw(drawn, _, _, _) returned _ {
        every word in given { unused.has(word) != drawn.words.has(word) }
      }
    }
  }

  list = read_words(options.words.path(), options.no_accents)
  seed = options.seed else Random.below(1_000_000)
  (puzzle, shape) = fill_first(shapes_for(options, letter_count(list)), list, options.level, seed)
  footer = "{puzzle.words.size.with_noun("word", "words")} in {shape.squares.size.with_noun("square", "squares")}, {options.level.name}, seed {seed}"
  title = with_ordinary_georgian(options.title)
  puzzle_svg = sheet.draw(puzzle, shape, title, footer)
  key_svg = key.draw(puzzle, shape, title, footer)
  save(options.out.path(), puzzle_svg, key_svg) catch e { fail Failure.not_saved("{e}") }
  report_saved(footer, left_out(list, puzzle.words))
}

fn report_saved(footer: Str, unused: [Word]) {
  Console.print("Saved puzzle.svg and key.svg: {footer}")
  if not unused.is_empty() {
    Console.print("Left out: {unused.map(word => word.label).join(", ")}")
  }
}

fn report_error(exit_code: u8, message: Str) -> u8 {
  io.report(exit_code, "caterpillars: {system.unquoted_line(message)}")
}

fn main() -> u8 {
  options = cli.read<Options>("caterpillars") catch e { return cli.report(e) }
  run(options) catch failure {
    return match failure {
      :no_puzzle(message) => report_error(1, message)
      :bad_input(message) => report_error(2, message)
      :not_saved(message) => report_error(3, message)
    }
  }

  0
}
