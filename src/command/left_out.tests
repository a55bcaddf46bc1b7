// Each word of the list is either on the sheet or named as left out, and never both.
import server/scenarios { write_file }
import /src/helpers { garden }
import ./tool { at_no_level, make_sheets, refusal, report, run_refused, with_tool }

test "the words that aren't on the sheet are named once, in capitals, in the order they were typed"
    with scenarios {
  with_tool(() => {
    footer = "2 words in 8 squares, easy, seed 1"
    given = "stag  beetle, ant, moth, Stagbeetle, bird's-nest, snail, Moth, aran\u{303}as"
    sheets = make_sheets("- --drawing box --seed 1", given)
    expect sheets.stdout == report(footer, left_out: "STAG BEETLE, MOTH, BIRD'S-NEST, ARAÑAS")
    expect sheets.words() == ["ANT", "SNAIL"] and not sheets.svgs.any(svg => svg.contains("MOTH"))
    expect make_sheets("- --drawing box --seed 1", "ant, snail, Ant").stdout == report(footer)
  })
}

test "of words that differ only in their apostrophes, one is on the sheet and the rest are named"
    with scenarios {
  (given, level, seed, unused, used) = each(
    ("well, *we'll, boat, snail\n", "easy", 1, "WELL, SNAIL", "BOAT WE'LL"),
    ("boys, boy's, *boys', boy’s, girl\n", "medium", 3, "BOYS, BOY'S", "BOYS' GIRL"),
  )
  with_tool(() => {
    sheets = make_sheets("- --drawing box --level {level} --seed {seed}", given)
    expect sheets.stdout == report("2 words in 8 squares, {level}, seed {seed}", left_out: unused)
    expect sheets.words().join(" ") == used
  })
}

test "if WELL and WE'LL both have to be on the sheet, it names them and saves nothing"
    with scenarios {
  (arguments, given, squares) = each(
    ("--size fit --level hard", "well, we'll, there, their, they're, where, wear, hear\n", 37),
    ("--size small", "{garden}*well, *we'll", 48),
  )
  with_tool(() => {
    expect run_refused("- {arguments} --seed 2", given)
      == refusal(1, "can't fill {squares} squares: WELL can also be read as WE'LL, {at_no_level}")
  })
}

test "entries with the same capitals are one word, whatever their spaces or kind of apostrophe"
    with scenarios {
  with_tool(() => {
    given = "Maße, *Masse, sea horse, Seahorse, don't, don’t, octopus, dolphin\n"
    sheets = make_sheets("- --size fit --seed 4", given)
    expect sheets.stdout == report("5 words in 31 squares, easy, seed 4")
    expect sheets.words() == ["DOLPHIN", "DON'T", "MASSE", "OCTOPUS", "SEA HORSE"]
  })
}

type Stem = boys | well
type Place = Int where 0 <= it <= 4
type Style = plain | capitals | curly | spaced | hyphenated

// An entry of a list. Its stem and the place of its apostrophe say which word it is.
data Typed { stem: Stem, apostrophe: Place?, style: Style, is_starred: Bool }

fn Typed.word(self) -> Text {
  var word = @stem.name.upper_ascii()
  if @apostrophe is some(at) { word.insert(at, "'") }
  word
}

fn Typed.text(self) -> Text {
  lower = @word().lower_ascii()
  spelling: Text = match @style {
    :plain => lower
    :capitals => @word()
    :curly => lower.replace("'", "’")
    :spaced => "{lower[..2]} {lower[2..]}"
    :hyphenated => "{lower[..3]}-{lower[3..]}"
  }

  if @is_starred { "*{spelling}" } else { spelling }
}

test "each word is on the sheet or named, however it was typed, and no star is lost" (
  entries: [Typed; 4],
) with scenarios {
  (given, starred) = (
    Set.of(entries.map(entry => entry.word()) + ["CRAB", "NEWT", "FROG", "DUCK"]),
    entries.filter(entry => entry.is_starred),
  )
  with_tool(() => {
    write_file("boxes", "##.##.##.##\n##.##.##.##\n")
    list = "{entries.map(entry => entry.text()).join(", ")}, crab, newt, frog, duck"
    if starred.any(a => starred.any(b => a.stem == b.stem and a.apostrophe != b.apostrophe)) {
      expect run_refused("- --drawing boxes --seed 1", list).exit_code == 1
      return
    }

    sheets = make_sheets("- --drawing boxes --seed 1", list)
    named = sheets.stdout.lines()[1].trim_prefix("Left out: ")
    [used, unused] = [sheets.words().join(","), "{named}"].map(names => {
      names.replace(" ", "").replace("-", "").replace("’", "'").split(',').map(name => "{name}")
    }) else panic("there are two lists")

    expect (used + unused).sorted() == given.keys().sorted()
    expect starred.all(entry => used.has(entry.word()))
  })
}
