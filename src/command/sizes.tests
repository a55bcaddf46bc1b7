// Which size it takes, and what it does when the size is fit.
import server/scenarios
import /src/helpers { days, months, planets }
import /src/model
import /src/puzzles { Level }
import /src/shapes { Picture }
import ./tool { at_no_level, make_sheets, not_if_easy, refusal, report, run_refused, with_tool }

test "it takes the largest size that the words fill, unless it's told one" with scenarios {
  with_tool(() => {
    expect make_sheets("garden").stdout.contains("in 120 squares, easy")
    expect make_sheets("garden --size medium --level hard").stdout.contains("in 84 squares, hard")
    few = "\u{feff}mercury, venus, earth, mars, jupiter, saturn, uranus, neptune, moon, sun"
    expect make_sheets("- --level medium", few).stdout.contains("in 48 squares")
    expect run_refused("- --size small", few) == refusal(
      1,
      "can't fill 48 squares: SUN can be read in VENUS, so they can't share this sheet. Add more words",
    )
    expect run_refused("-", few)
      == refusal(1, "can't fill 54 squares: SUN can be read in VENUS, {not_if_easy}")
  })
}

test "with no size, the reason that's given is for the last size that held the starred words"
    with scenarios {
  with_tool(() => {
    expect run_refused("-", "*{"a".repeat(121)}, {"b".repeat(200)}").stderr
      .contains("can't fill 120 squares: the starred words have 121 letters")
    expect run_refused("-", "*{"a".repeat(80)}, {"b".repeat(250)}").stderr
      .contains("can't fill 84 squares: the starred words leave 4,")
  })
}

// Returns an English list as a sheet that has all of its words shows it.
fn as_listed(list: Str) -> List<Text> {
  model.in_alphabetical_order(list.split(',').map(entry => entry.trim().upper_ascii()))
}

test "with no size, it fits the shape to a list that fills none of the three" with scenarios {
  with_tool(() => {
    week = make_sheets("- --seed 2", "{days}\n")
    expect week.stdout == report("7 words in 50 squares, easy, seed 2")
    expect week.words() == as_listed(days)
    expect make_sheets("-", planets).stdout.contains("8 words in 47 squares")
    expect make_sheets("-", months).stdout.contains("in 48 squares")

    // These stars are too many for the small size, and the list is too short for the medium one.
    expect make_sheets("-", "*{months.replace(", ", ",*")}, spring").words()
      == as_listed("{months}, spring")
    expect run_refused("- --size small", days).exit_code == 1
  })
}

test "a fitted shape has a square for each letter of the list" with scenarios {
  (arguments, given, footer, used) = each(
    (
      "--shape heart --level hard --seed 1",
      months.replace(", ", "\n"),
      "12 words in 74 squares, hard, seed 1",
      as_listed(months),
    ),
    (
      "--shape mushroom --level easy --seed 3",
      "sea horse, man-of-war, *Seahorse, octopus, dolphin\n",
      "4 words in 30 squares, easy, seed 3",
      as_listed("sea horse, man-of-war, octopus, dolphin"),
    ),
    (
      "--shape apple --level medium --seed 6",
      "Sun, {planets}\n",
      "9 words in 50 squares, medium, seed 6",
      as_listed("Sun, {planets}"),
    ),
  )
  with_tool(() => {
    sheets = make_sheets("- --size fit {arguments}", given)
    expect sheets.stdout == report(footer) and sheets.words() == used
  })
}

test "the days, the planets and the months bend through every fitted picture, at every level"
    with scenarios {
  set_time_limit(120s)
  (given, picture, level) = (each(days, planets, months), each(Picture.all), each(Level.all))
  with_tool(() => {
    sheets = make_sheets("- --size fit --shape {picture.name} --level {level.name} --seed 1", given)
    squares = sheets.puzzle.cells.map(cell => cell.square)
    expect sheets.words() == as_listed(given)
    expect sheets.key.caterpillars.all(body => model.turns_a_corner(body.path()))
    expect squares == picture.fitted(squares.size).squares
    expect sheets.svgs[0].contains(picture.color)
  })
}

test "a fitted shape is refused if it can't have every word" with scenarios {
  with_tool(() => {
    for count in [0, 29, 301] {
      expect run_refused("- --size fit", "a".repeat(count))
        == refusal(1, "a fitted shape takes 30 to 300 letters, and the words have {count}")
    }

    expect run_refused("- --size fit --seed 6", "octopus, dolphin, sea horse, lobster\n")
      == refusal(1, "a fitted shape takes 30 to 300 letters, and the words have 29")
    expect run_refused("- --size fit --shape apple --seed 6", "Sun, {planets}\n")
      == refusal(1, "can't fill 50 squares: SUN can be read in VENUS, {not_if_easy}")
    expect run_refused("- --size fit", "{planets}, *wolf, flow")
      == refusal(1, "can't fill 55 squares: WOLF can also be read as FLOW, {at_no_level}")
    compounds = "sun, flower, sunflower, daisy, tulip, rose, poppy\n"
    expect run_refused("- --size fit --level hard --seed 4", compounds) == refusal(
      1,
      "can't fill 37 squares: SUNFLOWER can also be read as SUN and FLOWER, {at_no_level}",
    )
    expect run_refused("- --size fit --drawing box", days).exit_code == 2
  })
}

test "with no size, it leaves a word out to fill one of the three, before it would fit the shape"
    with scenarios {
  with_tool(() => {
    given = "butterfly, caterpillar, grasshopper, dragonfly, ant, ladybird, centipede, cricket, "
      + "beetle, spider, mosquito\n"
    expect make_sheets("- --shape butterfly --seed 3", given).stdout
      == report("10 words in 84 squares, easy, seed 3", left_out: "ANT")
  })
}
