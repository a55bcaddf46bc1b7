import ./helpers { garden, grid_of }
import ./model
import ./shapes { Picture, Scale }
import ./words { parse_list }

fn make_starred(list: Str, squares: [Square], level: Level, seed: Int = 1) -> Puzzle {
  given = parse_list(list)
  make(given, squares, level, seed, given.filter(word => word.is_starred))
}

fn expect_fair(list: Str, squares: [Square], level: Level, seed: Int = 1) -> Puzzle {
  given = parse_list(list)
  puzzle = make_starred(list, squares, level, seed)
  expect given.all(word => not word.is_starred or puzzle.words.has(word))
  solved = model.solve(puzzle.grid, puzzle.words.map(word => word.letters))
  expect solved.covering_count == 1
  expect level is not :easy or solved.trail_count == puzzle.words.size
  expect puzzle.grid.keys() == squares and puzzle.words.all(word => given.has(word))
  puzzle
}

fn expect_bends(puzzle: Puzzle) {
  for trail in puzzle.answer {
    expect trail.path.size < 3 or model.turns_a_corner(trail.path)
  }
}

test "every picture makes a fair puzzle of bending words, at every size and level" {
  set_time_limit(120s)
  squares = each(Picture.all).shape(each(Scale.all)).squares
  expect_bends(expect_fair(garden, squares, each(Level.all)))
}

test "rhyming words, which are full of false trails, are rerouted until they're fair" {
  rhymes = "cat,hat,bat,mat,rat,sat,can,man,pan,ran,tan,cap,map,tap,ham,ram"
  expect_bends(expect_fair(rhymes, Picture.leaf.shape(:small).squares, each(Level.all), each(1..4)))
}

test "a list of compounds and their parts makes a fair puzzle" {
  compounds = "sun,flower,sunflower,rain,bow,rainbow,butter,fly,butterfly,lady,bug,ladybug,"
    + "earth,worm,earthworm,bee,hive,beehive"
  _ = expect_fair(compounds, Picture.apple.shape(:small).squares, each(Level.all))
}

test "words of one or two letters don't stop the others from bending" {
  expect_bends(
    expect_fair("a, ox, elk, moth", grid_of("##### #####").keys(), each(Level.all), each(1..6))
  )
}

test "a narrow shape gets straight words" {
  _ = expect_fair("ant, moth", grid_of("#######").keys(), each(Level.all))
}

test "eight eggs of six squares are filled from a list with eight words of six letters" {
  animals = "badger,beaver,donkey,ferret,jaguar,lizard,monkey,parrot,"
    + "bear,crab,deer,duck,camel,eagle,horse,koala,buffalo,cheetah,elephant,flamingo"
  eggs = grid_of("###.###.###.### ###.###.###.### . ###.###.###.### ###.###.###.###").keys()
  expect_bends(expect_fair(animals, eggs, each(Level.all), each(1..4)))
}

// No two of these words share a letter, so every layout of them is fair.
fn words_of_lengths(lengths: [Int]) -> Text {
  var list = "", code = 0x4e00
  for length in lengths {
    for _ in 0..length {
      list.push_char(Char.of(u32(code)) else panic("these are Chinese characters"))
      code += 1
    }

    list.add(",")
  }

  list
}

test "a drawing in pieces is filled if its own words are on the list, whatever else is, starred or not" {
  set_time_limit(120s)
  (piece_count, spare_count) = (each(2, 4, 8, 12), each(0, 5, 60))
  var rng = random.new(each(0..10)), squares = List<Square>(), lengths = List<Int>()
  for piece in 0..piece_count {
    own = List.filled_by(rng.between(1, 2), _ => rng.between(3, 8))
    lengths.extend(own)

    // The piece is two squares wide, so its words can zigzag down it.
    for at in 0..own.sum() {
      squares.push(Square { row: at / 2, column: 3 * piece + at % 2 })
    }
  }

  own_count = lengths.size
  for _ in 0..spare_count { lengths.push(rng.between(3, 10)) }
  var entries = words_of_lengths(lengths).split(',').map(entry => "{entry}")
  share_starred = each(0.0, 0.3, 0.7, 1.0)
  for edit entry in entries[..own_count] {
    if rng.chance(share_starred) { entry.insert(0, "*") }
  }

  _ = expect_fair(entries.join(","), squares, :easy)
}

test "each drawing of 3 by 3 is filled if it can be, and by bending words if it can be" {
  set_time_limit(120s)
  list = "ox, fly, crab, snipe"  // No letter is repeated, so every layout is fair.
  for marks in 1..512 {
    squares = grid_of("### ### ###")
      .keys()
      .filter(square => ((marks >> (3 * square.row + square.column)) & 1) == 1)
    if model.can_lay(squares, [2, 3, 4, 5], false) {
      puzzle = expect_fair(list, squares, :easy)
      if model.can_lay(squares, [2, 3, 4, 5], true) { expect_bends(puzzle) }
    } else {
      expect make(parse_list(list), squares, :easy, 1) fails :no_exact_fit | :no_layout
    }
  }
}

test "a seed always makes the same puzzle, and another seed makes another" {
  (given, leaf) = (parse_list(garden), Picture.leaf.shape(:small).squares)
  expect make(given, leaf, :easy, 1).answer == make(given, leaf, :easy, 1).answer
  expect make(given, leaf, :easy, 1).answer != make(given, leaf, :easy, 2).answer
}

test "each refusal has its reason" {
  box = grid_of("#### ####").keys()
  expect make(parse_list("ant, moth"), box, :easy, 1) fails :too_few_letters(7)
  expect make(parse_list("ant, bee, fly"), box, :easy, 1) fails :no_exact_fit
  expect make(parse_list("ant, plant"), box, :easy, 1) fails :words_clash("PLANT", "ANT")
  expect make(parse_list("low, wolf, flow"), box, :hard, 1) fails :words_clash("WOLF", "FLOW")
  expect make(parse_list("aaa, aaaaa"), box, :medium, 1) fails :no_layout
}

test "a hard sheet has a false trail for at least every other word" {
  puzzle = expect_fair(garden, Picture.leaf.shape(:medium).squares, :hard, each(1..6))
  solved = model.solve(puzzle.grid, puzzle.words.map(word => word.letters))
  expect solved.trail_count - puzzle.words.size >= puzzle.words.size / 2
}

test "each large picture can be filled by words of one length, or by very long ones" {
  fours = "frog,toad,newt,fish,crab,wolf,bear,deer,duck,swan,goat,lamb,mole,moth,wasp,worm,"
    + "slug,seal,lion,lynx,hare,hawk,dove,crow,wren,gull,pony,mule,calf,foal,kiwi,puma"
  dinosaurs = "tyrannosaurus,triceratops,stegosaurus,velociraptor,brachiosaurus,diplodocus,"
    + "ankylosaurus,pterodactyl,iguanodon,allosaurus,spinosaurus,pachycephalosaurus,"
    + "parasaurolophus,apatosaurus"
  expect_bends(expect_fair(each(fours, dinosaurs), each(Picture.all).shape(:large).squares, :easy))
}

test "an easy poster is filled with bending words, however many false trails it starts with" {
  set_time_limit(120s)
  (side, longest) = each((22, 4), (26, 5))
  var rng = random.new(each(1..3)), list = ""
  for _ in 0..1000 {
    for _ in 0..rng.between(3, longest) { list.push("eeettaaooiinnsshrdlcumwfgypb"[rng.below(28)]) }

    list.add(",")
  }

  poster = List.filled_by(side * side, at => Square { row: at / side, column: at % side })
  expect_bends(make(parse_list(list), poster, :easy, 1))
}

test "starred words are on the sheet, at every size and level" {
  list = garden + "*chrysalis, *bud, *caterpillar, *dew, *plant"
  expect_bends(expect_fair(list, Picture.heart.shape(each(Scale.all)).squares, each(Level.all)))
}

test "a word that can't share the sheet with a starred one is left out" {
  (pair, level) = each(
    ("ant, *plant", Level.easy),
    ("plant, *ant", Level.easy),
    ("flow, *wolf", Level.hard),
    ("no, *noon", Level.medium),
  )
  box = grid_of("#### ####").keys()
  puzzle = expect_fair("{pair}, ox, fly, crab, squid", box, level, each(1..9))
  expect not puzzle.words.has(parse_list(pair)[0])
}

test "starred words may hold one another, unless the sheet is easy" {
  box = grid_of("#### #### ####").keys()
  _ = expect_fair("*sun, *venus, mars, moon", box, each(Level.medium, Level.hard), each(1..4))
}

test "a starred word is tried in each piece, since not every piece has a path for it" {
  tee_and_box = grid_of("###.## .#..##").keys()
  expect_bends(expect_fair("*moth, *i, crab, elk", tee_and_box, :easy, each(1..9)))
}

// A wing or a lobe can have too many squares of one chessboard color, though the whole doesn't.
test "words of four letters bend through every fitted picture, at every count" {
  set_time_limit(120s)
  picture = each(Picture.all)
  for count in 30..=300 {
    list = parse_list(words_of_lengths(List.filled(count / 4 - 1, 4) + [4 + count % 4]))
    expect_bends(make(list, picture.fitted(count).squares, :easy, 1, list))
  }
}

test "a fitted picture is filled by a list of long words" {
  set_time_limit(120s)
  lengths: List<Int> = [9, 10, 11, 12, 13, 14, 15]
  list = parse_list(words_of_lengths(lengths + lengths + lengths))
  expect_bends(make(list, each(Picture.all).fitted(252).squares, :easy, each(1..3), list))
}
