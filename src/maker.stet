// Makes a puzzle: picks words, winds them, and reroutes them until the grid is fair.
import random { Rng }
import ./effort { Effort, OutOfEffort }
import ./picking { can_fill, first_clash, first_read_as_others, pick_for_pieces }
import ./puzzles { Level, Puzzle, Verdict, examine }
import ./sharing { cannot_hold, rooms_left }
import ./squares { Square, pieces_of }
import ./trails { Trail, all_bend, has_all, has_only }
import ./winding { wind }
import ./words { Word, are_among, left_out, letter_count }

const attempts = 60
const bending_attempts = 30  // The rest allow straight words, as a last resort for a narrow shape.
const windings_without_spares = 20
const decoy_tries_per_word = 100

pub type Refusal =
  | too_many_needed(letters: Int)
  | needed_read_as_others(whole: Text, parts: List<Text>)
  | needed_nested(outer: Text, inner: Text)
  | pieces_too_small
  | too_few_letters(letters: Int)
  | no_exact_fit
  | no_fit_around_needed(squares_left: Int)
  | words_clash(outer: Text, inner: Text)
  | no_layout

pub spec fn is_as_asked(puzzle: Puzzle, squares: [Square], level: Level) -> Bool {
  puzzle.level == level and every square: Square { puzzle.grid.has(square) == squares.has(square) }
}

// Uses all of the words that are `needed`, and as many of the others as it takes.
pub fn make(
  words: [Word],
  squares: [Square],
  level: Level,
  seed: Int,
  needed: [Word] = [],
) -> Puzzle {
  require squares.size > 0
  proved require are_among(needed, words)
  claim if succeeds { is_as_asked(result, squares, level) }

  // The sheet has only words that were given.
  claim if succeeds { are_among(result.words, words) }

  // It has every word that's needed.
  claim if succeeds { are_among(needed, result.words) }

  // A word is left straight only after 30 tries have found no layout in which they all bend. This
  // is README.md's number, so that lowering `bending_attempts` breaks the proof.
  claim if succeeds { all_bend(result.answer) or pick_for_pieces.calls.size > 30 }

  supply = checked_supply(words, needed, squares, level)
  match search(supply, squares, level, seed) {
    :found(puzzle) => puzzle
    :no_layout => fail Refusal.no_layout
    :no_pick => fail blame_clash(words, level)
  }
}

// The words that the attempts pick from, and the sizes of the pieces that they have to fill.
data Supply { needed: [Word], spare: List<Word>, piece_sizes: List<Size> }

// Refuses what no attempt could do. Trouble with the needed words comes first, since the advice for
// the rest is to add more words.
fn checked_supply(words: [Word], needed: [Word], squares: [Square], level: Level) -> Supply {
  room = Size.of(squares.size - letter_count(needed))
    else fail Refusal.too_many_needed(letter_count(needed))
  check_can_share(needed, level)
  piece_sizes: List<Size> = pieces_of(squares, Set.of(squares)).map(piece => piece.size)
  if cannot_hold(piece_sizes, needed) { fail Refusal.pieces_too_small }
  if letter_count(words) < squares.size { fail Refusal.too_few_letters(letter_count(words)) }
  spare = left_out(words, needed)
  if not can_fill(spare, room) {
    fail if needed.is_empty() { Refusal.no_exact_fit } else { Refusal.no_fit_around_needed(room) }
  }

  Supply { needed, spare, piece_sizes }
}

// Words that no level allows come first, so that another level is only suggested if it can help.
fn check_can_share(needed: [Word], level: Level) {
  if first_read_as_others(needed) is some((whole, parts)) {
    fail Refusal.needed_read_as_others(whole.label, parts.map(part => part.label))
  }

  if level is :easy and first_clash(needed, allows_nesting: false) is some((outer, inner)) {
    fail Refusal.needed_nested(outer.label, inner.label)
  }
}

// `no_pick` means that no attempt got as far as choosing its words.
type Outcome = found(Puzzle) | no_layout | no_pick

fn search(take supply: Supply, squares: [Square], level: Level, seed: Int) -> Outcome {
  var rng = random.new(seed), has_picked = false
  for number in 0..attempts {
    // Nested words make good decoys, but some lists work only without them, such as SUN, FLOWER and
    // SUNFLOWER. So every other attempt leaves them out.
    allows_nesting = level is not :easy and number % 2 == 0
    rng.shuffle(edit supply.spare)
    rooms = rooms_left(supply.piece_sizes, supply.needed, supply.spare, edit rng)
    picked = pick_for_pieces(supply.needed, supply.spare, rooms, allows_nesting) else continue
    has_picked = true
    var attempt = Attempt {
      squares,
      level,
      must_bend: number < bending_attempts,
      rng: random.stream(seed, number),
      effort: effort_for(squares.size),
    }

    // With no spare words there's no easier pick to go on to, and long words take many windings.
    windings = if supply.spare.is_empty() { windings_without_spares } else { 1 }
    found = attempt.run(picked, windings) catch OutOfEffort {} { none }
    if found is some(puzzle) {
      return :found(if level is :hard { attempt.with_decoys(puzzle) } else { puzzle })
    }
  }

  if has_picked { :no_layout } else { :no_pick }
}

// Some of the words have the right lengths, so if none could be picked, two of them have to clash.
fn blame_clash(words: [Word], level: Level) -> Refusal {
  (outer, inner) =
    first_clash(words, allows_nesting: level is not :easy) else panic("only a clash stops a pick")
  :words_clash(outer.label, inner.label)
}

// Both the number of reroutes and the cost of judging each one grow with the shape.
fn effort_for(square_count: Int) -> Effort {
  Effort { steps_left: 2_000_000 + 200 * square_count * square_count }
}

// One try with one choice of words.
type Attempt {
  squares: [Square],
  level: Level,
  must_bend: Bool,
  rng: Rng,
  effort: Effort,
  flaw_goal: Int? = none,  // Getting down to this many flaws earns fresh effort.
}

fn Attempt.run(edit self, words: [Word], windings: Int) -> Puzzle? {
  claim if succeeds and result is some(puzzle) { is_as_asked(puzzle, @squares, @level) }
  claim if succeeds and result is some(puzzle) { are_among(puzzle.words, words) }
  claim if succeeds and result is some(puzzle) { are_among(words, puzzle.words) }
  claim if succeeds and @must_bend and result is some(puzzle) { all_bend(puzzle.answer) }

  var answer = try @first_layout(words, windings)
  var proposal = copy answer, flaws = List<Trail>()
  loop {
    invariant has_only(answer, words) and has_only(proposal, words)
    invariant has_all(answer, words) and has_all(proposal, words)
    invariant if @must_bend { all_bend(answer) and all_bend(proposal) }

    match @judge(proposal) {
      :sound(puzzle) => return puzzle
      :flawed(found) => if flaws.is_empty() or @accepts(found.size - flaws.size) {
        answer = proposal
        flaws = found
      }
    }

    @renew_effort_if_halved(flaws.size)
    proposal = @rerouted(answer, flaws[@rng.below(flaws.size)])
  }
}

// A poster starts with hundreds of flaws, so a try gets fresh effort each time it halves them.
fn Attempt.renew_effort_if_halved(edit self, flaw_count: Int) {
  if @flaw_goal is some(goal) {
    if flaw_count > goal { return }
    @effort = effort_for(@squares.size)
  }

  @flaw_goal = flaw_count / 2
}

fn Attempt.first_layout(edit self, words: [Word], windings: Int) -> List<Trail>? {
  for _ in 0..windings {
    if wind(@squares, words, @must_bend, edit @rng, edit @effort) is some(laid) { return laid }
  }

  none
}

// The trails of one grid are all in memory at once, and a word such as AAAA… has billions. So no
// one grid gets all of the attempt's effort.
fn Attempt.judge(edit self, answer: [Trail]) -> Verdict {
  allowed = 500_000 + 2 * @squares.size * @squares.size
  var share = Effort { steps_left: allowed }
  verdict = examine(@squares, answer, @level, edit share)
  @effort.spend(allowed - share.steps_left)
  verdict
}

// A reroute that makes things worse is sometimes kept, or rhyming words get stuck with a flaw or
// two.
fn Attempt.accepts(edit self, added_flaws: Int) -> Bool {
  added_flaws <= 0 or @rng.chance(0.1.powi(added_flaws))
}

// Reroutes a fair puzzle toward one false trail for each word, keeping only the fair results.
fn Attempt.with_decoys(edit self, take puzzle: Puzzle) -> Puzzle {
  claim if is_as_asked(old puzzle, @squares, @level) { is_as_asked(result, @squares, @level) }
  claim are_among(result.words, (old puzzle).words) and are_among((old puzzle).words, result.words)
  claim if @must_bend and all_bend((old puzzle).answer) { all_bend(result.answer) }

  var best = puzzle
  for _ in 0..decoy_tries_per_word * best.answer.size {
    if best.false_trail_count >= best.answer.size { break }
    verdict = {
      proposal = @rerouted(best.answer, best.answer[@rng.below(best.answer.size)])
      @judge(proposal)
    } catch OutOfEffort {} {
      break
    }

    if verdict is :sound(next) and next.false_trail_count >= best.false_trail_count { best = next }
  }

  best
}

// Lifts a word that the trail crosses, with a few that are near it, and winds them afresh. If they
// won't go back another way, they stay as they were.
fn Attempt.rerouted(edit self, answer: [Trail], trail: Trail) -> List<Trail> {
  claim if succeeds { has_only(result, answer.map(laid => laid.word)) }
  claim if succeeds { has_all(result, answer.map(laid => laid.word)) }
  claim if succeeds and @must_bend and all_bend(answer) { all_bend(result) }

  var spot = trail.path[@rng.below(trail.path.size)], spots: List<Square> = [spot]
  for _ in 0..@rng.between(2, 10) {
    next = spot.neighbors()[@rng.below(4)]
    if @squares.has(next) { spot = next }
    spots.push(spot)
  }

  lifted = answer.filter(laid => crosses(laid, spots))
  region = lifted.flat_map(laid => laid.path)
  rewound = wind(region, lifted.map(laid => laid.word), @must_bend, edit @rng, edit @effort)
  answer.filter(laid => not crosses(laid, spots)) + (rewound else lifted)
}

fn crosses(trail: Trail, spots: [Square]) -> Bool { spots.any(spot => trail.path.has(spot)) }
