// The printed puzzle has one answer, which the key and the heads show. `make_sheets` checks that of
// every pair that it reads back, so these tests only give it lists that are hard to make fair.
import server/scenarios { write_file }
import /src/puzzles { Level }
import ./tool { make_sheets, with_tool }

test "the printed puzzle has one answer, which the key and the heads show" with scenarios {
  level = each(Level.all)
  with_tool(() => {
    expect make_sheets("garden --level {level.name} --seed 7").puzzle.cells.size == 120
  })
}

test "a puzzle of rhymes, palindromes, tiny words or nested ones has one answer" with scenarios {
  list = each(
    "cat, hat, bat, mat, rat, sat, can, man, pan, ran, tan, cap, map, tap, ham, ram",
    "level, kayak, radar, noon, civic, eye, pup, mom, dad, tot, refer, madam, gig, bob",
    "a, I, ox, up, go, by, we, he, do, my, us, to, fox, elk, fly, jet, hut, cow, pen, red, rug, zoo",
    "sun, flower, sunflower, rain, bow, rainbow, lady, bug, lady bug, earth, worm, earthworm, "
      + "butter, fly, butterfly, bee, hive, beehive",
  )
  (level, seed) = (each(Level.all), each(1..3))
  with_tool(() => {
    _ = make_sheets("- --shape heart --size small --level {level.name} --seed {seed}", list)
  })
}

test "a sheet of one word still has a marked head" with scenarios {
  level = each(Level.all)
  with_tool(() => {
    write_file("dot", "#")
    sheets = make_sheets("- --drawing dot --level {level.name} --seed 1", "a")
    expect sheets.puzzle.cells.count(cell => cell.is_head) == 1
  })
}
