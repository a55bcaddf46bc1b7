// Searches for a second way to cover the grid.
import ./effort { Effort }
import ./squares { Square }
import ./trails { Trail }

pub spec fn are_apart(trails: [Trail]) -> Bool {
  every i in 0..trails.size {
    every j in 0..trails.size {
      every square in trails[i].path { i == j or not trails[j].path.has(square) }
    }
  }
}

// Each open square is under a trail of the covering that's also one of the candidates.
pub spec fn fills(covering: [Trail], open: [Square], candidates: [Trail]) -> Bool {
  every square in open {
    any trail in covering { trail.path.has(square) and candidates.has(trail) }
  }
}

// Wherever the covering lies on an open square, it's the same as the answer.
pub spec fn agrees(covering: [Trail], open: [Square], answer: Set<Trail>) -> Bool {
  every trail in covering {
    every square in open {
      if trail.path.has(square) { answer.has(trail) }
    }
  }
}

// Looks for candidates that cover the open squares with no overlap, and aren't all in the answer.
// Returns one of them that isn't. `stray` is such a trail that's been laid already, if there is
// one.
pub fn find_rival(
  open: [Square],
  candidates: [Trail],
  answer: Set<Trail>,
  stray: Trail?,
  edit effort: Effort,
) -> Trail? {
  claim if succeeds and result is none {
    every covering: List<Trail> {
      if are_apart(covering) and fills(covering, open, candidates) {
        stray is none and agrees(covering, open, answer)
      }
    }
  }

  if open.is_empty() { return stray }
  effort.spend(open.size + candidates.sum(trail => trail.path.size))
  tightest = least_covered(open, candidates)
  for at, laid in candidates {
    invariant every covering: List<Trail> {
      every tried in candidates[..at] {
        if tried.path.has(tightest)
            and covering.has(tried)
            and are_apart(covering)
            and fills(covering, open, candidates) {
          stray is none and agrees(covering, open, answer)
        }
      }
    }

    if not laid.path.has(tightest) { continue }
    still_open = open.filter(square => not laid.path.has(square))
    still_fit = candidates.filter(trail => not overlap(trail, laid))
    next_stray: Trail? = if answer.has(laid) { stray } else { laid }
    rival = find_rival(still_open, still_fit, answer, next_stray, edit effort)
    if rival is not none { return rival }
    prove every covering: List<Trail> {
      if covering.has(laid) and are_apart(covering) and fills(covering, open, candidates) {
        stray is none and agrees(covering, open, answer)
      }
    } by {
      the_rest_is_filled(covering, laid, open, candidates, still_open, still_fit)

      // So the search of what's left speaks for this covering too.
      prove next_stray is none and agrees(covering, still_open, answer)
    }
  }

  none
}

// Branching on the square with the fewest choices makes the forced moves first.
fn least_covered(open: [Square], candidates: [Trail]) -> Square {
  require open.size > 0
  claim open.has(result)

  var choices = Map<Square, Int>()
  for trail in candidates {
    for square in trail.path { choices.increment(square) }
  }

  open.min_by(square => choices.get(square) else 0) else panic("there's an open square")
}

fn overlap(a: Trail, b: Trail) -> Bool { a.path.any(square => b.path.has(square)) }

// Once one trail of a covering is laid, its other trails still fit, and cover what's left.
proof fn the_rest_is_filled(
  covering: [Trail],
  laid: Trail,
  open: [Square],
  candidates: [Trail],
  still_open: [Square],
  still_fit: [Trail],
) {
  require covering.has(laid), are_apart(covering), fills(covering, open, candidates)
  require every square in still_open { open.has(square) and not laid.path.has(square) }
  require every trail in candidates { overlap(trail, laid) or still_fit.has(trail) }
  claim fills(covering, still_open, still_fit)
}
