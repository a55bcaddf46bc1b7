// These tests run the real main on a simulated machine.
import server/scenarios { CommandResult, check_concurrent, read_file, run_command, write_file }
import ./helpers { garden }
import ./model
import ./squares { Square }

fn with_tool(scene: fn()) {
  scenarios.run(main, autostart: false, files: [("garden", garden)], scene)
}

fn refusal(exit_code: u8, message: Str) -> CommandResult {
  CommandResult { exit_code, stderr: "caterpillars: {message}\n" }
}

test "it takes the largest size that the words fill, unless it's told one" with scenarios {
  with_tool(() => {
    expect run_command("garden -o out").stdout.contains("in 120 squares, easy")
    expect run_command("garden -o out --size medium --level hard").stdout
      .contains("in 84 squares, hard")
    few = "\u{feff}mercury, venus, earth, mars, jupiter, saturn, uranus, neptune, moon, sun"
    expect run_command("- -o out --level medium", input: few).stdout.contains("in 48 squares")
    expect run_command("- -o out", input: few) == refusal(
      1,
      "can't fill 48 squares: SUN can be read in VENUS, so they can't share this sheet. Add more words",
    )
  })
}

test "the seed that's printed makes the same sheet again" with scenarios {
  with_tool(() => {
    report = run_command("garden -o first --shape heart").stdout
    seed = report.words().last() else panic("nothing was printed")
    expect run_command("garden -o again --shape heart --seed {seed}").stdout == report
    expect read_file("first/puzzle.svg") is some(svg) and read_file("again/puzzle.svg") == svg
  })
}

test "a run that can't make a sheet says why, and saves nothing" with scenarios {
  with_tool(() => {
    expect run_command("- -o out", input: "ant, bee")
      == refusal(1, "can't fill 48 squares: the words have only 6 letters. Add some more")
    expect run_command("- -o out", input: "ant\nb33")
      == refusal(2, `line 2 of the word list: "b33" isn't made of letters`)
    expect run_command("lost -o out") == refusal(2, `"lost": no such file or folder`)
    write_file("latin", [u8(0xe9)])
    expect run_command("latin -o out") == refusal(2, "the word list isn't UTF-8 text")
    expect run_command("garden -o out --shape blob").exit_code == 2
    expect run_command("garden -o garden").exit_code == 3
    expect read_file("out/puzzle.svg") is none and read_file("garden") == garden
  })
}

test "a run that can't make a sheet leaves the earlier ones alone" with scenarios {
  with_tool(() => {
    expect run_command("garden -o out --size small").exit_code == 0
    earlier = [read_file("out/puzzle.svg"), read_file("out/key.svg")]
    write_file("tee", "###\n.#.\n")
    expect run_command("- -o out --drawing tee", input: "ant, bee") == refusal(
      1,
      "can't fill 4 squares: no choice of the words has just that many letters. Add some of other lengths",
    )
    expect run_command("- -o out --drawing tee", input: "moth") == refusal(
      1,
      "can't fill 4 squares: no fair layout was found. Try other words, another shape or another seed",
    )
    expect run_command("- -o out", input: "b33").exit_code == 2
    expect [read_file("out/puzzle.svg"), read_file("out/key.svg")] == earlier
  })
}

test "a teacher can draw a shape" with scenarios {
  with_tool(() => {
    write_file("ring", "####\n#..#\n####\n")
    expect run_command("garden -o out --drawing ring").stdout.contains("in 10 squares")
    expect run_command("garden -o out --drawing ring --size small").exit_code == 2
    expect run_command("garden -o out --drawing garden") == refusal(
      2,
      "line 1 of the drawing: write # for a square, and a period or a space for a gap",
    )
    write_file("blank", "...")
    expect run_command("garden -o out --drawing blank")
      == refusal(2, "the drawing has no squares. Write a # for each")
  })
}

fn between(text: Str, opening: Str, closing: Str) -> Text {
  (text.cut_text(opening).1 else panic("it's missing")).cut_text(closing).0
}

fn drawn_letters(svg: Str) -> List<(Square, Char)> {
  svg.split_text(`class="square"`).list()[1..].map(part => {
    place = between(part, "translate(", ")").split(',').filter_map(number => number.to_int())
    letter = between(between(part, "<text", "/text>"), ">", "<").char_list()[0]
    (Square { row: place[1] / 100, column: place[0] / 100 }, letter)
  })
}

test "the printed puzzle has one answer, which the key and the heads show" with scenarios {
  level = each(Level.all)
  with_tool(() => {
    expect run_command("garden -o out --seed 7 --level {level.name}").exit_code == 0
    puzzle_svg = read_file("out/puzzle.svg") else panic("no puzzle")
    key_svg = read_file("out/key.svg") else panic("no key")
    grid = Map.of_pairs(drawn_letters(puzzle_svg))
    listed = puzzle_svg.split_text(`class="word"`)
      .list()[1..]
      .map(part => between(part, ">", "<").char_list())
    solved = model.solve(grid, listed)
    expect solved.covering_count == 1
    expect level is not :easy or solved.trail_count == listed.size

    bodies = key_svg.split_text(`class="caterpillar"`).list()[1..].map(part => drawn_letters(part))
    expect bodies.map(body => body.map(segment => segment.1)).sorted() == listed
    expect bodies.sum(body => body.size) == 120 and Map.of_pairs(drawn_letters(key_svg)) == grid
    for body in bodies {
      for at in 1..body.size { expect body[at].0.neighbors().has(body[at - 1].0) }
    }

    for at, part in puzzle_svg.split_text(`class="square"`).list()[1..] {
      if part.contains(`class="head"`) { expect bodies.any(body => body[0].0 == grid.keys()[at]) }
    }
  })
}

test "two runs into one folder leave a matching pair" with scenarios {
  with_tool(
    () => check_concurrent(
      "garden -o out --size small --seed 1",
      "garden -o out --size small --seed 2",
    )
  )
}

test "whatever fails, a key is never left beside another puzzle" with scenarios {
  with_tool(() => {
    for run in ["old --seed 1", "out --seed 1", "new --seed 2"] {
      expect run_command("garden --size small -o {run}").exit_code == 0
    }

    simulate(() => { _ = run_command("garden --size small -o out --seed 2") })
    expect read_file("out/key.svg") is none or ["old", "new"].any(folder => {
      ["puzzle.svg", "key.svg"].all(name => read_file("out/{name}") == read_file("{folder}/{name}"))
    })
  })
}
