// Shares the needed words among the separate pieces of a shape. It looks only at their lengths.
import random { Rng }
import ./effort { Effort, OutOfEffort }
import ./words { Word, letter_count }

const steps_per_search = 2_000_000

// Returns how many squares of each piece to leave for the spare words, smallest first, since a
// small room has the fewest choices. If it finds no way to share the words out, it treats the shape
// as one piece.
pub fn rooms_left(sizes: [Size], needed: [Word], spare: [Word], edit rng: Rng) -> List<Size> {
  require letter_count(needed) <= sizes.sum()

  if needed.is_empty() { return sizes.sorted() }
  whole: List<Size> = [sizes.sum() - letter_count(needed)]
  if sizes.size == 1 { return whole }
  var counts = Map<Size, Int>()
  for word in spare { counts.increment(word.letters.size) }
  found = share(sizes, needed, counts, edit rng) catch OutOfEffort {} { none }
  (found else whole).sorted()
}

// Says whether it's certain that the pieces can't hold the needed words, whatever others are added.
pub fn cannot_hold(sizes: [Size], needed: [Word]) -> Bool {
  if needed.is_empty() or sizes.size == 1 { return letter_count(needed) > sizes.sum() }

  // Words of one letter would fill any gap.
  var rng = random.new(0)
  found = share(sizes, needed, Map.of_pairs([(1, sizes.sum())]), edit rng) catch OutOfEffort {} {
    return false
  }

  found is none
}

fn share(sizes: [Size], needed: [Word], spare: Map<Size, Int>, edit rng: Rng) -> List<Size>? {
  var search = Search { spare, dead_ends: Set(), effort: Effort { steps_left: steps_per_search } }
  lengths: List<Size> = needed.map(word => word.letters.size)
  start = Progress { gap: 0, pieces: sizes.sorted(), needed: lengths.sorted() }
  rooms = try search.finish(start, edit rng)
  copy rooms[1..]
}

// `gap` is what's empty of the piece that's being filled, and `pieces` haven't been begun. `needed`
// has the lengths that are still to place, and `spent` those of the spare words that were placed.
// The lists are sorted, so that two ways to the same point are seen to be the same.
data Progress { gap: Size, pieces: List<Size>, needed: List<Size>, spent: List<Size> = [] }

fn Progress.begun(self, size: Size) -> Progress {
  Progress { ..self, gap: size, pieces: without(@pieces, size) }
}

fn Progress.with_needed(self, length: Size) -> Progress {
  Progress { ..self, gap: @gap - length, needed: without(@needed, length) }
}

fn Progress.with_spare(self, length: Size) -> Progress {
  Progress { ..self, gap: @gap - length, spent: (@spent + [length]).sorted() }
}

// `spare` counts the spare words of each length.
type Search { spare: Map<Size, Int>, dead_ends: Set<Progress>, effort: Effort }

// Returns the number of spare letters that go in the gap, and then in each of the pieces.
fn Search.finish(edit self, now: Progress, edit rng: Rng) -> List<Size>? {
  @effort.spend(10 + now.pieces.size + now.needed.size + now.spent.size)
  if now.needed.sum() > now.gap + now.pieces.sum() or @dead_ends.has(now) { return none }
  found = if now.gap == 0 { @begin_piece(now, edit rng) } else { @add_word(now, edit rng) }
  if found is none { @dead_ends.add(now) }
  found
}

// The longest needed word has the fewest choices, so its piece goes next.
fn Search.begin_piece(edit self, now: Progress, edit rng: Rng) -> List<Size>? {
  smallest = now.pieces.first() else return [0]
  longest = now.needed.last() else return [0] + (try @finish(now.begun(smallest), edit rng))
  for size in choices(now.pieces.filter(size => size >= longest), edit rng) {
    if @finish(now.begun(size).with_needed(longest), edit rng) is some(rooms) { return [0] + rooms }
  }

  none
}

fn Search.add_word(edit self, now: Progress, edit rng: Rng) -> List<Size>? {
  unspent = @spare.filter((length, count) => now.spent.count(one => one == length) < count).keys()
  for length in choices((now.needed + unspent).filter(length => length <= now.gap), edit rng) {
    if now.needed.has(length) {
      if @finish(now.with_needed(length), edit rng) is some(rooms) { return rooms }
    } else if @finish(now.with_spare(length), edit rng) is some(rooms) {
      return [rooms[0] + length] + rooms[1..]
    }
  }

  none
}

// Returns each of the numbers once, in a random order.
fn choices(numbers: [Size], edit rng: Rng) -> List<Size> {
  var different = Set.of(numbers).keys()
  rng.shuffle(edit different)
  different
}

fn without(numbers: [Size], one: Size) -> List<Size> {
  at = numbers.find(one) else panic("it was chosen from these")
  numbers[..at] + numbers[at + 1..]
}
