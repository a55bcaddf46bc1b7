# Notes

## Open questions
- Is a "listed word" one on the sheet, or any in the teacher's file? It's taken to be one on the sheet, since the reader sees no other, and only those have a right place. So an easy sheet may hold PLANT when ANT was in the file and wasn't picked.
- Does a second covering have to use each word once? It's taken not to, which is the stricter reading: a grid is also rerouted if it can be covered by using one word twice and leaving out another. So SUN, FLOWER and SUNFLOWER are never all on one sheet.

## Rules that must always hold
1. Every square of the shape belongs to exactly one caterpillar, and no letter is left over.
2. Each word on the sheet is in the answer once, spelled from head to tail through side-by-side squares.
3. There's only one way to cover the grid with the sheet's words, even if I ignore the marked heads.
4. On an easy sheet, I can't spell a whole listed word anywhere but in its right place.
5. The sheet has only words that I gave.
6. The key and the marked heads show the answer to the grid that's printed.

## Other rules
- Words are printed in capitals, and listed in alphabetical order. Spaces, hyphens and apostrophes (' and ’) are listed but take no square. The marks ʼ and ʻ, which some languages use as letters, do take one.
- Any kind of line break parts two words, including a lone CR and a word processor's soft break. Spaces don't, however many there are.
- An entry with anything else that isn't a letter is refused. That includes an invisible filler, and a combining mark that doesn't join its letter into one character, as in most Hindi or Thai words.
- Entries with the same letters count as one word, and the first is kept.
- A word and its reverse (WOLF, FLOW) never share a sheet. Nor, on an easy sheet, do a word and one that holds it either way round (ANT and PLANT, SUN and VENUS).
- Another route through a word's own squares counts as a second answer, unless it's just a palindrome read from its tail.
- Every word of three letters or more bends, unless 30 tries find no such layout, as in a shape that's one row. Then any number of them may be straight.
- The number of marked heads is rounded up, so there's always one.
- A run replaces puzzle.svg and key.svg in its folder. They keep their permissions. If it can't make a puzzle, if there's no room for both new sheets beside the old, or if either is read-only or a link, it leaves them alone. A crash or a disk error while they're being swapped may leave a puzzle with no key.
