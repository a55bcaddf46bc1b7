import ./helpers { grid_of, plenty, trail, word }
import ./model

fn verdict_on(answer: [Trail], level: Level) -> Verdict {
  var effort = plenty()
  examine(answer.flat_map(laid => laid.path), answer, level, edit effort)
}

test "a false trail that leads nowhere spoils only an easy sheet" {
  answer = [trail("ant", "00 01 02"), trail("toe", "11 10 20")]
  expect verdict_on(answer, :easy) is :flawed(found) and found == [trail("ant", "00 01 11")]
  expect verdict_on(answer, each(Level.medium, Level.hard)) is :sound(_)
}

test "a second covering spoils any sheet" {
  answer = [trail("ant", "00 01 02"), trail("bat", "13 12 11")]
  expect verdict_on(answer, each(Level.all)) is :flawed(_)
}

test "a palindrome may be read from either end, but another route is another answer" {
  level = each(Level.all)
  expect verdict_on([trail("ewe", "00 01 11")], level) is :sound(_)
  expect verdict_on([trail("papa", "00 01 11 10")], level) is :flawed(_)
}

test "the check of a layout finds a gap, an overlap, a jump and two words with the same letters" {
  grid = grid_of("AT TA")
  (top, left, bottom) = (trail("at", "00 01"), trail("at", "00 10"), trail("ta", "10 11"))
  readable = [top, left, bottom]
  expect is_layout(grid, readable, [top, bottom])
  expect not is_layout(grid, readable, [top])
  expect not is_layout(grid, readable, [top, left, bottom])
  expect not is_layout(grid, readable, [trail("aa", "00 11"), trail("tt", "01 10")])
  expect two_have_same_letters([word("lady bug"), word("ant"), word("ladybug")])
}

// With so few letters, false trails and second coverings are common.
type Letter = a | b | c | d
type Length = Int where 1 <= it <= 5

test "a grid is accepted exactly when the slow solver finds it fair" (
  letters: [Letter; 12],
  lengths: [Length; 12],
  level: Level,
) {
  zigzag = trail("a", "00 01 02 03 13 12 11 10 20 21 22 23").path
  var answer = List<Trail>(), start = 0
  for length in lengths {
    end = min(start + length, zigzag.size)
    if start == end { break }
    next = word(letters[start..end].map(letter => letter.name).join(""))
    if not answer.any(laid => laid.word == next) {
      answer.push(Trail { word: next, path: zigzag[start..end] })
    }

    start = end
  }

  grid = lettered(answer.flat_map(laid => laid.path), answer)
  solved = model.solve(grid, answer.map(laid => laid.word.letters))
  is_fair = solved.covering_count == 1 and (level is not :easy or solved.trail_count == answer.size)
  expect (verdict_on(answer, level) is :sound(_)) == is_fair
}
