// These tests run the real main on a simulated machine.
import server/scenarios { CommandResult, read_file, run_command, write_file }
import ./helpers { garden }

fn with_tool(scene: fn()) {
  scenarios.run(main, autostart: false, files: [("garden", garden)], scene)
}

fn refusal(exit_code: u8, message: Str) -> CommandResult {
  CommandResult { exit_code, stderr: "caterpillars: {message}\n" }
}

test "it takes the largest size that the words fill, unless it's told one" with scenarios {
  with_tool(() => {
    expect run_command("garden -o out").stdout.contains("in 120 squares, easy")
    expect run_command("garden -o out --size medium --level hard").stdout
      .contains("in 84 squares, hard")
    few = "\u{feff}mercury, venus, earth, mars, jupiter, saturn, uranus, neptune, moon, sun"
    expect run_command("- -o out --level medium", input: few).stdout.contains("in 48 squares")
    expect run_command("- -o out", input: few) == refusal(
      1,
      "can't fill 48 squares: SUN can be read in VENUS, so they can't share this sheet. Add more words",
    )
  })
}

test "the seed that's printed makes the same sheet again" with scenarios {
  with_tool(() => {
    report = run_command("garden -o first --shape heart").stdout
    seed = report.words().last() else panic("nothing was printed")
    expect run_command("garden -o again --shape heart --seed {seed}").stdout == report
    expect read_file("first/puzzle.svg") is some(svg) and read_file("again/puzzle.svg") == svg
  })
}

test "a run that can't make a sheet says why, and saves nothing" with scenarios {
  with_tool(() => {
    expect run_command("- -o out", input: "ant, bee")
      == refusal(1, "can't fill 48 squares: the words have only 6 letters. Add some more")
    expect run_command("- -o out", input: "ant\nb33")
      == refusal(2, `line 2 of the word list: "b33" isn't made of letters`)
    expect run_command("lost -o out") == refusal(2, `"lost": no such file or folder`)
    write_file("latin", [u8(0xe9)])
    expect run_command("latin -o out") == refusal(2, "the word list isn't UTF-8 text")
    expect run_command("garden -o out --shape blob").exit_code == 2
    expect run_command("garden -o garden").exit_code == 3
    expect read_file("out/puzzle.svg") is none and read_file("garden") == garden
  })
}
