import ./helpers { grid_of, plenty }
import ./words { parse_list }

fn wound(rows: Str, list: Str, must_bend: Bool, seed: Int = 1) -> List<Trail>? {
  var rng = random.new(seed), effort = plenty()
  wind(grid_of(rows).keys(), parse_list(list), must_bend, edit rng, edit effort)
}

test "bending words fill a region that has a hole and an island" {
  rows = "####.## #.##.## ####... ####..."
  laid = wound(rows, "ant, moth, snail, cricket", true, each(0..20)) else panic("it gave up")
  used = laid.flat_map(trail => trail.path)
  expect laid.size == 4 and used.size == 19 and Set.of(used) == Set.of(grid_of(rows).keys())
  for trail in laid {
    expect trail.path.size == trail.word.letters.size and not is_straight(trail.path)
    for at in 1..trail.path.size { expect trail.path[at - 1].neighbors().has(trail.path[at]) }
  }
}

test "a single row can only be filled by straight words" {
  expect wound("#######", "ant, moth", true) is none
  expect wound("#######", "ant, moth", false) is not none
}

test "it gives up on a region that no word can wind through" {
  expect wound("### .#.", "moth", false) is none
}
