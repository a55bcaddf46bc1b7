// Winds words through a region until it's full, by trial and error. It looks only at their lengths.
import random { Rng }
import ./effort { Effort }
import ./picking { can_fill }
import ./squares { Square, pieces_of }
import ./trails { Trail, all_bend, bends, has_all, has_only }
import ./words { Word }

const turns_per_word = 8
const tries_per_turn = 12
const most_undone = 4

// The words must have as many letters as the region has squares. Returns none if it gives up. With
// `must_bend`, each word of three letters or more turns a corner.
pub fn wind(
  region: [Square],
  words: [Word],
  must_bend: Bool,
  edit rng: Rng,
  edit effort: Effort,
) -> List<Trail>? {
  claim if succeeds and result is some(laid) { has_only(laid, words) and has_all(laid, words) }
  claim if succeeds and must_bend and result is some(laid) { all_bend(laid) }

  var winder = Winder { region, must_bend, free: Set.of(region), waiting: words }
  for _ in 0..turns_per_word * words.size {
    invariant winder.holds_only(words)
    invariant every word in words { winder.holds(word) }
    invariant if must_bend { winder.must_bend and all_bend(winder.laid) }

    if not winder.lay_one(edit rng, edit effort) {
      for _ in 0..rng.between(1, most_undone) { winder.undo() }
    }

    if winder.waiting.is_empty() { return winder.laid }
  }

  none
}

type Winder {
  region: [Square],
  must_bend: Bool,
  free: Set<Square>,
  waiting: List<Word>,
  laid: List<Trail> = [],
}

spec fn Winder.holds_only(self, words: [Word]) -> Bool {
  has_only(@laid, words) and every word in @waiting { words.has(word) }
}

spec fn Winder.holds(self, word: Word) -> Bool {
  @waiting.has(word) or any trail in @laid { trail.word == word }
}

// It fills the tightest corner of the smallest pocket, since that's where a dead end shows soonest.
fn Winder.lay_one(edit self, edit rng: Rng, edit effort: Effort) -> Bool {
  claim every words: List<Word> {
    if (old self).holds_only(words) { @holds_only(words) }
  }

  claim every word: Word {
    if (old self).holds(word) { @holds(word) }
  }

  claim if @must_bend and all_bend(old @laid) { all_bend(@laid) }

  pockets = @pockets()
  smallest = pockets.min_by(pocket => pocket.size) else panic("a waiting word has free squares")
  corner =
    smallest.min_by(square => (@exits(square, []), square.row)) else panic("no pocket is empty")
  for _ in 0..tries_per_turn {
    invariant every word: Word {
      if (old self).holds(word) { @holds(word) }
    }

    effort.spend(4 * @free.size)

    // Long words are the hardest to fit at the end, so they tend to go first.
    choice =
      rng.weighted(@waiting.map(word => F64(word.letters.size))) else panic("a word is waiting")
    path = @wander(corner, @waiting[choice].letters.size, edit rng) else continue
    if @must_bend and path.size > 2 and is_straight(path) { continue }
    for square in path { _ = @free.swap_remove(square) }
    @laid.push(Trail { word: @waiting.swap_remove(choice), path })
    if @pockets().all(pocket => can_fill(@waiting, pocket.size)) { return true }
    @undo()
  }

  false
}

fn Winder.undo(edit self) {
  claim every word: Word {
    if (old self).holds(word) { @holds(word) }
  }

  trail = @laid.pop() else return
  @free.extend(trail.path)
  @waiting.push(trail.word)
}

// Returns a random path of free squares that goes through `start`, or none if it gets stuck.
fn Winder.wander(self, start: Square, length: Int, edit rng: Rng) -> List<Square>? {
  var path: List<Square> = [start]
  while path.size < length {
    // Growing at both ends lets a word wrap round a corner, where otherwise it would end there.
    if rng.chance(0.2) or @exits(path[path.size - 1], path) == 0 { path.reverse() }
    steps = path[path.size - 1].neighbors().filter(next => @free.has(next) and not path.has(next))

    // It favors the squares that are about to be cut off.
    choice = try rng.weighted(steps.map(next => 0.4.powi(@exits(next, path))))
    path.push(steps[choice])
  }

  if rng.chance(0.5) { path.reverse() }
  path
}

fn Winder.exits(self, square: Square, path: [Square]) -> Int {
  square.neighbors().count(next => @free.has(next) and not path.has(next))
}

fn Winder.pockets(self) -> List<List<Square>> { pieces_of(@region, @free) }

fn is_straight(path: [Square]) -> Bool {
  claim result == not bends(path)

  path.all(square => square.row == path[0].row)
    or path.all(square => square.column == path[0].column)
}
