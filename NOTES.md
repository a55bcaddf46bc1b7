# Notes

## Rules that must always hold
These hold for every sheet, whether it's fitted, starred or neither. With `--no-accents`, they go by the letters that the squares show.

1. Every square of the shape belongs to exactly one caterpillar. Each word on the sheet is in the answer once, spelled from head to tail through side-by-side squares.
2. There's only one way to cover the grid with the sheet's words, even if I ignore the marked heads or use a word twice. Another route through a word's own squares is a second way, unless it's just a palindrome read from its tail.
3. On an easy sheet, I can't spell one of its words anywhere but in its right place. A word that was left out doesn't count, so it may hold PLANT when ANT was in my list.
4. The sheet has only words that I gave. Each of those is either on it or named as left out, and never both.
5. Every needed word is on the sheet, or else nothing is saved. A word is needed if I starred it or the shape is fitted.
6. The key and the marked heads show the answer to the grid that's printed.
7. With `--no-accents`, no square shows an accent on A to Z, except in Ñ, and the listed words keep all of theirs.
8. A seed makes the same puzzle from one version to the next. With the same words and options, it gives the same grid, heads and answer.
9. Both sheets list their words in the alphabetical order that README.md gives, whatever order I typed them in.

## Other rules
- Any kind of line break parts two words, including a lone CR and a word processor's soft break. Spaces don't, however many there are.
- An entry is refused if it has anything but letters, spaces, hyphens, apostrophes and one `*` before it, or has no letter. An invisible filler isn't a letter. Nor is a combining mark that doesn't join its letter, even on A to Z with `--no-accents`, as in Yoruba Ẹ́.
- A repeated word keeps its first entry's spelling, and is starred if any of its entries is. Words that differ in their apostrophes or accents each have their own star.
- Georgian's two old church alphabets (Ⴀ, ⴀ) don't become ordinary letters. A word that's typed in either is printed in the first.
- A word never shares a sheet with others that spell it end to end, each either way round, so NO and NOON don't. On an easy sheet, it doesn't share with one that it holds either way round.
- With no `--size` or `--drawing`, if every size fails, it gives the reason for the last that had room for the starred words, or for large if none had. It tries fit last, and only if the list has 30 to 300 letters.
- Of several reasons to refuse a shape, it gives the first of these. It doesn't advise adding words for any of them.
  1. A fitted list has too few or too many letters, or the starred words have more letters than the shape has squares. It gives the numbers.
  2. No level lets the needed words share a sheet. It names them.
  3. They can't share an easy sheet. It names them, and says that the medium level allows them.
  4. They can't be shared among a drawing's pieces.
- A fitted shape is one piece with no holes, and has its picture's color and any stalk or feelers. All but the leaf are the same left and right, but for one square at most.
- The number of marked heads is rounded up, so there's always one.
- Alphabetical order ignores accents in every alphabet, so Japanese が is listed as か. On a tie, Œ isn't a plain letter, so COEUR comes before CŒUR.
- The print of the title and the list shrinks until it fits, with no lower limit. The sheets ask for Verdana and then DejaVu Sans.
