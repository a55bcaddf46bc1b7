// Measures titles and lists with the real DejaVu Sans, for every character that it has in the
// Latin, Greek, Cyrillic and Georgian alphabets, and for its punctuation and symbols.
import exec
import html
import io
import random
import system
import unicode
import /src/page { Entry, Page }
import /src/shapes { Shape }
import /src/words { Word }

const left_margin = 50.0
const right_margin = 750.0

// All lengths are in ems. A glyph's ink reaches from `left` to `right`.
data Glyph { id: Int, advance: F64, left: F64, right: F64 }
data Font { glyphs: Map<Char, Glyph>, kerning: Map<(Int, Int), F64> }

fn unsigned(file: [u8], at: Int) -> Int { Int(file.be16(at) else panic("the font is cut short")) }
fn signed(file: [u8], at: Int) -> Int { Int(i16.wrap(unsigned(file, at))) }
fn long(file: [u8], at: Int) -> Int { 65536 * unsigned(file, at) + unsigned(file, at + 2) }

fn table_start(file: [u8], name: Str) -> Int {
  long(file, 8 + (file.find_bytes(name) else panic("the font has that table")))
}

// Reads just as much of TrueType as DejaVu Sans needs.
fn Font.parse(file: [u8]) -> Font {
  [cmap, glyf, head, hhea, hmtx, kern, loca] = [
    "cmap", "glyf", "head", "hhea", "hmtx", "kern", "loca",
  ].map(name => table_start(file, name)) else panic("there are seven")
  em = F64(unsigned(file, head + 18))
  codes = List
      .filled_by(unsigned(file, cmap + 2), at => cmap + long(file, cmap + 8 + 8 * at))
      .first_where(start => unsigned(file, start) == 12)
    else panic("it maps all of Unicode")
  var glyphs = Map<Char, Glyph>(), kerning = Map<(Int, Int), F64>()
  for group in 0..long(file, codes + 12) {
    at = codes + 16 + 12 * group
    for code in long(file, at)..=long(file, at + 4) {
      id = long(file, at + 8) + code - long(file, at)
      outline = glyf + long(file, loca + 4 * id)
      is_blank = long(file, loca + 4 * id) == long(file, loca + 4 * id + 4)
      glyphs[Char.of(u32(code)) else panic("it's a character")] = Glyph {
        id,
        advance: F64(unsigned(file, hmtx + 4 * min(id, unsigned(file, hhea + 34) - 1))) / em,
        left: if is_blank { 0.0 } else { F64(signed(file, outline + 2)) / em },
        right: if is_blank { 0.0 } else { F64(signed(file, outline + 6)) / em },
      }
    }
  }

  for pair in 0..unsigned(file, kern + 10) {
    at = kern + 18 + 6 * pair
    kerning[(unsigned(file, at), unsigned(file, at + 2))] = F64(signed(file, at + 4)) / em
  }

  Font { glyphs, kerning }
}

// Returns a text's advance, and how far its ink sticks out past either end. Not every viewer kerns,
// so only the pairs that move apart count.
fn Font.measure(self, text: Str) -> (F64, F64) {
  glyphs = text.char_list().map(c => @glyphs.get(c) else panic("the font has it"))
  var advance = glyphs.sum(glyph => glyph.advance)
  for at in 1..glyphs.size {
    advance += max(0.0, @kerning.get((glyphs[at - 1].id, glyphs[at].id)) else 0.0)
  }

  last = glyphs[glyphs.size - 1]
  (advance, max(0.0, max(-glyphs[0].left, last.right - last.advance)))
}

// Returns each of the font's characters, and each pair of them that moves apart.
fn Font.samples(self) -> List<Text> {
  covered = @glyphs.filter((c, _) => {
    unicode.script(c) is :latin | :greek | :cyrillic | :georgian | :common
  })

  by_id = Map.of(covered.keys(), c => ((covered.get(c) else panic("it's a key")).id, c))
  pairs = @kerning.filter_map(((first, second), shift) => {
    if shift > 0.0 { "{try by_id.get(first)}{try by_id.get(second)}" } else { none }
  })

  covered.map((c, _) => "{c}") + pairs
}

fn tags_of(title: Str, labels: [Text]) -> List<html.Tag> {
  entries = labels.map(label => Entry { label, color: "white" })
  page = Page { corner: "", title, instructions: [], picture: [], entries, footer: "" }
  html.tokens(page.svg(Shape.parse("#"))).filter_map(token => {
    if token is :start(tag) { tag } else { none }
  })
}

fn numbers(tag: html.Tag, name: Str) -> List<F64> {
  (tag.get(name) else "").split_in(ascii_set("(), ")).filter_map(part => part.to_float())
}

fn title_fits(bold: Font, title: Str) -> Bool {
  tag = tags_of(title, []).first_where(tag => tag.get("font-weight") == "bold")
    else panic("it has a title")
  (advance, overhang) = bold.measure(title)
  (middle, size) = (numbers(tag, "x")[0], numbers(tag, "font-size")[0])
  reach = size * (advance / 2.0 + overhang)
  size > 0.0 and left_margin <= middle - reach and middle + reach <= right_margin
}

// Lists the word many times. Each line has to end before the next column's dot, or the margin.
fn list_fits(regular: Font, label: Str, count: Int) -> Bool {
  tags = tags_of("", List.filled(count, "{label}"))
  word = tags.first_where(tag => tag.get("class") == "word") else panic("it has a list")
  lines = tags.filter(tag => tag.name == "g").map(tag => numbers(tag, "transform"))
  (advance, overhang) = regular.measure(label)
  length = numbers(word, "x")[0] + numbers(word, "font-size")[0] * (advance + overhang)
  lines.all(line => {
    [x, _, scale] = line else panic("a line is moved and scaled")
    (rim, end) = (0.75 * scale, x + scale * length)
    scale > 0.0
      and left_margin <= x - rim
      and end <= right_margin
      and lines.all(other => other[0] <= x or end < other[0] - rim)
  })
}

// Returns none if the font isn't installed.
fn installed(pattern: Command) -> Font? {
  found = exec.output(pattern, timeout: 30s) catch _ { return none }
  Font.parse(io.read(system.any_path(try found.lines().first())))
}

fn main() -> u8 {
  (some(regular), some(bold)) = (
    installed("fc-list --format %\{file}\\n :postscriptname=DejaVuSans"),
    installed("fc-list --format %\{file}\\n :postscriptname=DejaVuSans-Bold"),
  ) else {
    io.save("{Env.get("SKIP_FILE") else return 1}", "DejaVu Sans isn't installed")
    return 0
  }

  var rng = random.new(1), titles = List<Text>(), words = List<Text>()
  for sample in bold.samples() {
    if not title_fits(bold, sample.repeat(rng.between(40, 400))) { titles.push(sample) }
  }

  for sample in regular.samples() {
    label = Word.parse("Ш{sample}Ш")?.label else continue
    if not label.char_list().all(c => regular.glyphs.has(c)) { continue }
    inner = label.trim_prefix("Ш").trim_suffix("Ш")
    if not [(rng.between(3, 15), rng.between(1, 40)), (rng.between(100, 300), 2)].all(
      ((length, count)) => list_fits(regular, inner.repeat(length), count)
    ) {
      words.push(inner)
    }
  }

  if titles.is_empty() and words.is_empty() { return 0 }
  Console.print(
    "{titles.size} kinds of title don't fit, such as those of {titles.first_items(20).join(" ")}"
  )
  Console.print(
    "{words.size} kinds of word don't fit, such as those of {words.first_items(20).join(" ")}"
  )
  1
}
