// The printed squares stand where the shape or the teacher's drawing puts them.
import server/scenarios { write_file }
import ./tool { make_sheets, refusal, report, run_refused, with_tool }

const drawings = embed "../shapes/"

// Reads a shape straight from its file, and leaves out its stalks.
fn outline_of(name: Str, position: Int) -> List<Text> {
  (_, bytes) = drawings.first_where(((file, _)) => file == "{name}.txt") else panic("it has a file")
  drawing =
    bytes.utf8_lossy().split_text("\n\n").list()[position].replace("/", " ").replace("\\", " ")
  drawing.trim_end().lines().map(row => "{row.trim_end()}")
}

test "the printed squares are those of the shape and the size that were asked for" with scenarios {
  set_time_limit(120s)
  name = each("leaf", "apple", "butterfly", "heart", "mushroom")
  (size, position) = each(("small", 0), ("medium", 1), ("large", 2))
  with_tool(() => {
    sheets = make_sheets("garden --shape {name} --size {size} --level medium --seed {position}")
    expect sheets.puzzle.outline() == outline_of(name, position)
  })
}

test "the default is a leaf, and a shape that's made smaller to fit is still that shape"
    with scenarios {
  with_tool(() => {
    expect make_sheets("garden --seed 1").puzzle.outline() == outline_of("leaf", 2)
    few = "mercury, venus, earth, mars, jupiter, saturn, uranus, neptune, moon, sun"
    expect make_sheets("- --shape mushroom --level medium --seed 1", few).puzzle.outline()
      == outline_of("mushroom", 0)
  })
}

test "a teacher can draw a shape, and is told what's wrong with a bad drawing" with scenarios {
  with_tool(() => {
    write_file("ring", "####\n#..#\n####\n")
    expect make_sheets("garden --drawing ring").stdout.contains("in 10 squares")
    expect run_refused("garden --drawing ring --size small").exit_code == 2
    expect run_refused("garden --drawing garden") == refusal(
      2,
      "line 1 of the drawing: write # for a square, and a period or a space for a gap",
    )
    write_file("blank", "...")
    expect run_refused("garden --drawing blank")
      == refusal(2, "the drawing has no squares. Write a # for each")
  })
}

test "the printed squares stand where a drawing put them" with scenarios {
  with_tool(() => {
    // This has a margin, a hole, an island and stalks, and no flip or turn leaves it the same.
    write_file("drawing", "\u{feff}\r\n..|/\r\n #####\r\n.#.###  ##\r\n #### \\ ##\r\n.##...\r\n")
    expect make_sheets("garden --drawing drawing --seed 1").puzzle.outline()
      == ["", "", " #####", " # ###  ##", " ####   ##", " ##"]
  })
}

test "words go round a ring that's drawn under a stalk" with scenarios {
  with_tool(() => {
    write_file("week3.txt", "\u{feff}# Week 3: ant, bee\r\nmoth\tladybug\r\n\r\nspider,\r\n")
    write_file("ring", "..|.\n####\n#..#\n####\n")
    sheets = make_sheets("week3.txt --drawing ring --seed 1")
    expect sheets.stdout == report("2 words in 10 squares, easy, seed 1", left_out: "LADYBUG")
    expect sheets.words() == ["MOTH", "SPIDER"]
    expect sheets.puzzle.outline() == ["", "####", "#  #", "####"]
    expect sheets.svgs.all(svg => svg.contains(`<path d="M200,0m0,-50l0,100"`))  // It's the stalk.
  })
}

test "a drawing of one row gets straight words" with scenarios {
  with_tool(() => {
    write_file("row", "#######\n")
    sheets = make_sheets("- --drawing row --level hard --seed 2", "ant, moth\n")
    expect sheets.stdout == report("2 words in 7 squares, hard, seed 2")
    expect sheets.words() == ["ANT", "MOTH"] and sheets.puzzle.outline() == ["#######"]
  })
}

test "a strange mark in a drawing is refused, with its line" with scenarios {
  with_tool(() => {
    write_file("marked", "####\n#x##\n")
    expect run_refused("- --drawing marked --seed 7", "ant, moth\n") == refusal(
      2,
      "line 2 of the drawing: write # for a square, and a period or a space for a gap",
    )
  })
}
