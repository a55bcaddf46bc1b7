// A starred word is on the sheet, or else nothing is saved.
import server/scenarios { write_file }
import /src/helpers { garden, months }
import /src/puzzles { Level }
import ./tool { at_no_level, make_sheets, not_if_easy, refusal, report, run_refused, with_tool }

test "starred words are on both sheets, and their stars aren't" with scenarios {
  (arguments, given, printed, used) = each(
    (
      "--drawing tall --seed 4",
      "snail, moth, ant, *spider, ladybug, bee, Moth, stag beetle\n",
      report("3 words in 12 squares, easy, seed 4", left_out: "SNAIL, MOTH, LADYBUG, STAG BEETLE"),
      "ANT BEE SPIDER",
    ),
    (
      "--drawing box --seed 5",
      "worm, plant, ant, bee, snail\n* Ant\n",
      report("2 words in 8 squares, easy, seed 5", left_out: "WORM, PLANT, BEE"),
      "ANT SNAIL",
    ),
  )
  with_tool(() => {
    write_file("tall", "####\n####\n####\n")
    sheets = make_sheets("- {arguments}", given)
    expect sheets.stdout == printed and sheets.words().join(" ") == used
    expect not sheets.svgs.any(svg => svg.contains("*"))
  })
}

test "if the starred words don't fit, it gives the numbers and saves nothing" with scenarios {
  with_tool(() => {
    given = "*{months.replace(", ", "\n*")}\nspring, summer\n"
    expect run_refused("- --size small --seed 8", given) == refusal(
      1,
      "can't fill 48 squares: the starred words have 74 letters. Star fewer, or use a larger shape",
    )
    expect run_refused("- --drawing box", "*spider, ant, snail") == refusal(
      1,
      "can't fill 8 squares: the starred words leave 2, and no choice of the others has just that many letters. Add some of other lengths",
    )
  })
}

test "an entry with two stars is refused" with scenarios {
  with_tool(() => {
    expect run_refused("-", "ant, **bee")
      == refusal(2, `line 1 of the word list: "**bee" isn't made of letters`)
  })
}

test "starred words that can't share a sheet are named, with a level that allows them if any does"
    with scenarios {
  level = each(Level.all)
  with_tool(() => {
    for (given, reason) in [
      ("*sun, *venus, *wolf, *flow", "WOLF can also be read as FLOW"),
      ("*no, *noon", "NOON can also be read as NO and NO"),
      ("*sun, *flower, *sunflower", "SUNFLOWER can also be read as SUN and FLOWER"),
    ] {
      expect run_refused("- --level {level.name}", garden + given)
        == refusal(1, "can't fill 120 squares: {reason}, {at_no_level}")
    }

    // The second list is also too short, but more words wouldn't help it.
    for given in ["{garden}*sun, *venus", "*sun, *venus"] {
      expect run_refused("- --size small", given)
        == refusal(1, "can't fill 48 squares: SUN can be read in VENUS, {not_if_easy}")
    }
  })
}

test "starred words go in separate pieces, or else it says that they can't" with scenarios {
  with_tool(() => {
    write_file("eggs", "###.###.###\n###.###.###\n")

    // The pieces have squares enough for these, and more words wouldn't help.
    for given in [
      "*cricket",
      "{garden}*cricket",
      "*moth, *wasp, *flea, *tick",
      "*moth, *wasp, *flea, *tick, ox",
    ] {
      expect run_refused("- --drawing eggs", given) == refusal(
        1,
        "can't fill 18 squares: the starred words don't fit in its separate pieces. Star fewer, or draw larger pieces",
      )
    }

    used = make_sheets("- --drawing eggs --seed 1", "{garden}*dew, *spider, *moth, ox").words()
    expect ["DEW", "SPIDER", "MOTH", "OX"].all(label => used.has(label))
  })
}

test "a starred word that's longer than any piece is refused, though the others fill them"
    with scenarios {
  with_tool(() => {
    write_file("eggs", "###.###\n###.###\n")
    expect run_refused("- --drawing eggs --seed 5", "*cricket, snail, spider, beetle\n") == refusal(
      1,
      "can't fill 12 squares: the starred words don't fit in its separate pieces. Star fewer, or draw larger pieces",
    )
  })
}
