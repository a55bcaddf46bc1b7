// Tells the teacher why there's no puzzle, and what to try.
import ./fitting { fewest_squares, most_squares }
import ./maker { Refusal }
import ./sizing { NoPuzzle }

pub fn explain(no_puzzle: NoPuzzle) -> Text {
  match no_puzzle {
    :cannot_fit(letters) => "a fitted shape takes {fewest_squares} to {most_squares} letters, and the words have {letters}"
    :cannot_fill(square_count, refusal) =>
      "can't fill {square_count.with_noun("square", "squares")}: {reason_for(refusal)}"
  }
}

fn reason_for(refusal: Refusal) -> Text {
  match refusal {
    :too_many_needed(starred) =>
      "the starred words have {starred} letters. Star fewer, or use a larger shape"
    :needed_read_as_others(whole, parts) => "{whole} can also be read as {parts.join(" and ")}, so they can't share a sheet at any level. "
      + "Take one off the list"
    :needed_nested(outer, inner) =>
      "{inner} can be read in {outer}, so they can't share an easy sheet. "
        + "The medium level allows them"
    :pieces_too_small =>
      "the starred words don't fit in its separate pieces. Star fewer, or draw larger pieces"
    :too_few_letters(letters) =>
      "the words have only {letters.with_noun("letter", "letters")}. Add some more"
    :no_exact_fit => "no choice of the words has just that many letters. Add some of other lengths"
    :no_fit_around_needed(left) =>
      "the starred words leave {left}, and no choice of the others has just that many letters. "
        + "Add some of other lengths"
    :words_clash(outer, inner) =>
      "{inner} can be read in {outer}, so they can't share this sheet. Add more words"
    :no_layout => "no fair layout was found. Try other words, another shape or another seed"
  }
}
