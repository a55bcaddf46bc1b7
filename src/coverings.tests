import ./effort { OutOfEffort }
import ./helpers { grid_of, plenty, trail }
import ./trails { trace_all }

fn rival_of(rows: Str, answer: [Trail], steps_left: Int = 10_000) -> Trail? {
  grid = grid_of(rows)
  var tracing = plenty(), effort = Effort { steps_left }
  candidates = trace_all(grid, answer.map(laid => laid.word), edit tracing)
  find_rival(grid.keys(), candidates, Set.of(answer), none, edit effort)
}

test "two words that can swap tails have a second covering" {
  rival = rival_of("ANT. .TAB", [trail("ant", "00 01 02"), trail("bat", "13 12 11")])
  expect rival == trail("ant", "00 01 11") or rival == trail("bat", "13 12 02")
}

test "a false trail that strands a letter isn't a covering" {
  expect rival_of("ANT OT. E..", [trail("ant", "00 01 02"), trail("toe", "11 10 20")]) is none
}

test "a covering that uses a word twice counts" {
  answer = [trail("in", "00 01"), trail("to", "02 03"), trail("into", "20 21 22 23")]
  expect rival_of("INTO .... INTO", answer) is not none
}

test "a search that's cut short doesn't say that there's no second covering" {
  expect rival_of(
    "ANT OT. E..",
    [trail("ant", "00 01 02"), trail("toe", "11 10 20")],
    16,
  ) fails OutOfEffort {}
}
