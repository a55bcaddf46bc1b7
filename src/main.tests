// These tests run the real main on a simulated machine.
import file_details
import system { FakeDisk }
import server/scenarios {
  CommandResult, check_concurrent, main_host, read_file, run_command, write_file,
}
import ./helpers { alphabets, contractions, days, garden, months, planets, school, wide_words }
import ./printed { Printed, expect_fair_pair, read_sheet }

fn with_tool(scene: fn()) {
  scenarios.run(main, autostart: false, files: [("garden", garden)], scene)
}

fn refusal(exit_code: u8, message: Str) -> CommandResult {
  CommandResult { exit_code, stderr: "caterpillars: {message}\n" }
}

test "a run that can't make a sheet says why, and saves nothing" with scenarios {
  with_tool(() => {
    expect run_command("- -o out", input: "ant, bee")
      == refusal(1, "can't fill 48 squares: the words have only 6 letters. Add some more")
    expect run_command("- -o out", input: "ant\nb33")
      == refusal(2, `line 2 of the word list: "b33" isn't made of letters`)
    expect run_command("lost -o out") == refusal(2, `"lost": no such file or folder`)
    write_file("latin", [u8(0xe9)])
    expect run_command("latin -o out") == refusal(2, "the word list isn't UTF-8 text")
    expect run_command("garden -o out --shape blob").exit_code == 2
    expect run_command("garden -o garden").exit_code == 3
    expect read_file("out/puzzle.svg") is none and read_file("garden") == garden
  })
}

test "a run that can't make a sheet leaves the earlier ones alone" with scenarios {
  with_tool(() => {
    expect run_command("garden -o out --size small").exit_code == 0
    earlier = [read_file("out/puzzle.svg"), read_file("out/key.svg")]
    write_file("tee", "###\n.#.\n")
    expect run_command("- -o out --drawing tee", input: "ant, bee") == refusal(
      1,
      "can't fill 4 squares: no choice of the words has just that many letters. Add some of other lengths",
    )
    expect run_command("- -o out --drawing tee", input: "moth") == refusal(
      1,
      "can't fill 4 squares: no fair layout was found. Try other words, another shape or another seed",
    )
    expect run_command("- -o out", input: "b33").exit_code == 2
    expect [read_file("out/puzzle.svg"), read_file("out/key.svg")] == earlier
  })
}

// Runs the command, and returns the puzzle and the key that it saved, which have to be a fair pair.
fn print_sheets(arguments: Str, level: Level, seed: Int, input: Str = "") -> (Printed, Printed) {
  expect run_command(
    "{arguments} -o out --level {level.name} --seed {seed}",
    input: input,
  ).exit_code == 0
  saved_sheets(level, arguments.contains("--no-accents"))
}

fn saved_sheets(level: Level, no_accents: Bool = false) -> (Printed, Printed) {
  puzzle = read_sheet(read_file("out/puzzle.svg") else panic("no puzzle"))
  answers = read_sheet(read_file("out/key.svg") else panic("no key"))
  expect_fair_pair(puzzle, answers, level is :easy, no_accents)
  (puzzle, answers)
}

// Returns the words of the saved sheets, in alphabetical order.
fn saved_words(level: Level) -> List<Text> { saved_sheets(level).0.list.map(entry => entry.label) }

test "the printed puzzle has one answer, which the key and the heads show" with scenarios {
  level = each(Level.all)
  with_tool(() => {
    (puzzle, _) = print_sheets("garden", level, 7)
    expect puzzle.cells.size == 120
  })
}

test "so does a puzzle of rhymes, palindromes, tiny words or nested ones" with scenarios {
  list = each(
    "cat, hat, bat, mat, rat, sat, can, man, pan, ran, tan, cap, map, tap, ham, ram",
    "level, kayak, radar, noon, civic, eye, pup, mom, dad, tot, refer, madam, gig, bob",
    "a, I, ox, up, go, by, we, he, do, my, us, to, fox, elk, fly, jet, hut, cow, pen, red, rug, zoo",
    "sun, flower, sunflower, rain, bow, rainbow, lady, bug, lady bug, earth, worm, earthworm, "
      + "butter, fly, butterfly, bee, hive, beehive",
  )
  (level, seed) = (each(Level.all), each(1..3))
  with_tool(() => {
    _ = print_sheets("- --shape heart --size small", level, seed, list)
  })
}

test "words with spaces, hyphens, apostrophes or accents are listed as given, and can be found"
    with scenarios {
  (level, seed) = (each(Level.all), each(1..4))
  with_tool(() => {
    // These have just 48 letters, so all of them are used.
    given = "lady  bug, T-rex, cat's eye, aran\u{303}a, été, d’or, Straße, ёж, zebra, ox, yak"
    (puzzle, _) = print_sheets("-", level, seed, given)
    expect puzzle.list.map(entry => entry.label).join(", ")
      == "ARAÑA, CAT'S EYE, D’OR, ÉTÉ, LADY BUG, OX, STRASSE, T-REX, YAK, ZEBRA, ЁЖ"
  })
}

test "both sheets list their words in alphabetical order, with or without --no-accents"
    with scenarios {
  (given, level, seed, footer, listed) = each(
    (
      contractions,
      Level.medium,
      1,
      "12 words in 43 squares, medium, seed 1",
      "CANDY CAN’T DON’T DONUT IF I’LL I’M INTO IT WENT WE’RE WEST",
    ),
    (
      alphabets,
      Level.easy,
      6,
      "18 words in 80 squares, easy, seed 6",
      "CŒUR CORDE CYGNE ÉCOLE ESCARGOT LUNE ŁAWKA NUBE ÑU ŒUF OISEAU ΑΕΤΌΣ ΆΛΟΓΟ ЕДА ЁЖ ЄНОТ ИГРА ЙОГУРТ",
    ),
  )
  no_accents = each(false, true)
  with_tool(() => {
    option = if no_accents { " --no-accents" } else { "" }
    expect run_command(
      "- -o out --size fit --level {level.name} --seed {seed}{option}",
      input: given,
    ) == CommandResult { stdout: "Saved puzzle.svg and key.svg: {footer}\n" }
    expect saved_sheets(level, no_accents).0.list.map(entry => entry.label).join(" ") == listed
  })
}

test "Georgian is printed in its ordinary letters" with scenarios {
  with_tool(() => {
    write_file("box", "####\n####\n")
    expect run_command("- -o out --drawing box --seed 8", input: "კატა, ღორი, ძროხა, ᲙᲐᲢᲐ\n")
      == CommandResult {
        stdout: "Saved puzzle.svg and key.svg: 2 words in 8 squares, easy, seed 8\nLeft out: ძროხა\n",
      }

    expect saved_words(:easy) == ["კატა", "ღორი"]
  })
}

const georgian = "აბგდევზთიკლმნოპჟრსტუფქღყშჩცძწჭხჯჰჱჲჳჴჵჶჷჸჹჺჽჾჿ"
const georgian_capitals = "ᲐᲑᲒᲓᲔᲕᲖᲗᲘᲙᲚᲛᲜᲝᲞᲟᲠᲡᲢᲣᲤᲥᲦᲧᲨᲩᲪᲫᲬᲭᲮᲯᲰᲱᲲᲳᲴᲵᲶᲷᲸᲹᲺᲽᲾᲿ"

test "every Georgian letter is ordinary on the sheets and in the messages, in either form"
    with scenarios {
  at = each(0..georgian.char_count())
  (shown, typed) = (georgian.char_list()[at], each(georgian, georgian_capitals).char_list()[at])
  with_tool(() => {
    write_file("pair", "##")
    arguments = "- -o out --drawing pair --seed 1 --title a{typed}"
    expect run_command(arguments, input: "o{typed}, el{typed}").stdout.lines()[1]
      == "Left out: EL{shown}"
    expect saved_words(:easy) == ["O{shown}"]
    for name in ["puzzle", "key"] {
      expect read_file("out/{name}.svg") is some(svg) and svg.contains(">a{shown}<")
    }

    expect run_command("- -o out", input: "*o{typed}, *{typed}o").stderr
      .contains("O{shown} can also be read as {shown}O")
    expect run_command("- -o out", input: "o{typed}2")
      == refusal(2, "line 1 of the word list: \"o{shown}2\" isn't made of letters")
  })
}

test "wide letters stay within the margins, and clear of the next column" with scenarios {
  title = "ШИШКИ ШИНШИЛЛЫ И ЖУЖЖАЩИЕ МОШКИ ЮЖНЫХ ШИРОТ"
  (title_ems, word_ems) = (37.74, 8.61)  // These were measured in DejaVu Sans.
  with_tool(() => {
    expect run_command("- -o out --size fit --seed 1 --title '{title}'", input: wide_words)
      == CommandResult {
        stdout: "Saved puzzle.svg and key.svg: 18 words in 106 squares, easy, seed 1\n",
      }

    (puzzle, answers) = saved_sheets(:easy)
    for printed in [puzzle, answers] {
      expect printed.title_size * title_ems <= 700.0
      word =
        printed.list.first_where(entry => entry.label == "ЗАЩИЩАЮЩИЙ") else panic("it's listed")
      end = word.start + word.size * word_ems
      expect end <= 750.0 and printed.list.all(other => other.left <= word.left or end < other.left)
    }
  })
}

test "a sheet of one word still has a marked head" with scenarios {
  level = each(Level.all)
  with_tool(() => {
    write_file("dot", "#")
    (puzzle, _) = print_sheets("- --drawing dot", level, 1, "a")
    expect puzzle.cells.count(cell => cell.is_head) == 1
  })
}

test "two runs into one folder leave a matching pair" with scenarios {
  with_tool(
    () => check_concurrent(
      "garden -o out --size small --seed 1",
      "garden -o out --size small --seed 2",
    )
  )
}

test "a full disk doesn't cost the earlier puzzle its key" with scenarios {
  with_tool(() => {
    expect run_command("garden -o out --size small --seed 1").exit_code == 0
    main_host().edit_disk(disk => { disk.free_bytes = 0 })
    expect run_command("garden -o out --seed 2").exit_code == 3
    expect read_file("out/key.svg") is some(answers) and answers.contains("seed 1<")
  })
}

// Returns the name, the permissions and the text of each file in the folder.
fn files_in(folder: Path) -> List<(Text, Int?, Text)> {
  io.list_names(folder).map(name => {
    (name, file_details.metadata("{folder}/{name}", false)?.mode, io.read_text("{folder}/{name}"))
  })
}

test "a save replaces both sheets and keeps their permissions, or else changes nothing"
    with Fs, Disk, FileInfo, FileControl = FakeDisk.new() {
  (puzzle_mode, key_mode) = (each(0o644, 0o600, 0o444), each(0o644, 0o600, 0o444))
  room = each(0..=20)
  save("out", "old puzzle", "old key")
  file_details.chmod("out/puzzle.svg", puzzle_mode)
  file_details.chmod("out/key.svg", key_mode)
  Fs.free_bytes = room
  if room >= "new puzzle".size + "new key".size and puzzle_mode != 0o444 and key_mode != 0o444 {
    save("out", "new puzzle", "new key")
    expect files_in("out")
      == [("key.svg", key_mode, "new key"), ("puzzle.svg", puzzle_mode, "new puzzle")]
  } else {
    expect save("out", "new puzzle", "new key") fails io.Error { reason: :full | :denied, .. }
    expect files_in("out")
      == [("key.svg", key_mode, "old key"), ("puzzle.svg", puzzle_mode, "old puzzle")]
  }
}

// This disk can't sync a folder, so each sync that fails is one of a sheet.
test "if any sync of a new sheet fails, both old sheets stay"
    with Fs, Disk, FileInfo, FileControl = FakeDisk.new() {
  Fs.can_sync_folders = false
  save("out", "old puzzle", "old key")
  earlier = files_in("out")
  Fs.syncs_before_failure = each(0..10)
  save("out", "new puzzle", "new key") catch io.Error { .. } {
    expect Fs.has_met_fault and files_in("out") == earlier
    return
  }

  expect not Fs.has_met_fault
  expect files_in("out").map(((_, _, text)) => text) == ["new key", "new puzzle"]
}

test "whatever fails, a key is never left beside another puzzle" with scenarios {
  with_tool(() => {
    for run in ["old --seed 1", "out --seed 1", "new --seed 2"] {
      expect run_command("garden --size small -o {run}").exit_code == 0
    }

    simulate(() => { _ = run_command("garden --size small -o out --seed 2") })
    expect read_file("out/key.svg") is none or ["old", "new"].any(folder => {
      ["puzzle.svg", "key.svg"].all(name => read_file("out/{name}") == read_file("{folder}/{name}"))
    })
  })
}
