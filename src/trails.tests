import ./effort { OutOfEffort }
import ./helpers { grid_of, plenty, trail, word }

fn traced(rows: Str, text: Str) -> List<Trail> {
  var effort = plenty()
  trace_all(grid_of(rows), [word(text)], edit effort)
}

test "a word may bend, and run in any direction" {
  expect traced("TN XA", "ant") == [trail("ant", "11 01 00")]
  expect traced("ANT .T.", "ant") == [trail("ant", "00 01 02"), trail("ant", "00 01 11")]
}

test "a word can't go diagonally, cross a hole or use a square twice" {
  expect traced("AX. XNT", "ant").is_empty()
  expect traced("A.NT", "ant").is_empty()
  expect traced("EW", "ewe").is_empty()
}

test "a grid with billions of trails runs out of effort, and gives no partial list" {
  var effort = Effort { steps_left: 100_000 }
  expect trace_all(
    grid_of("AAAAAAA ".repeat(7)),
    [word("a".repeat(30))],
    edit effort,
  ) fails OutOfEffort {}
}
