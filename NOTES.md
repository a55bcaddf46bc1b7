# Notes

## Rules that must always hold
1. Every square of the shape belongs to exactly one caterpillar, and no letter is left over.
2. Each word on the sheet is in the answer once, spelled from head to tail through side-by-side squares.
3. There's only one way to cover the grid with the sheet's words, even if I ignore the marked heads.
4. On an easy sheet, I can't spell a whole listed word anywhere but in its right place.
5. The sheet has only words that I gave.
6. The key and the marked heads show the answer to the grid that's printed.
7. Every word that I starred, and on a fitted shape every word that I gave, is on the sheet, or else nothing is saved.
8. Each word of my list is either on the sheet or named as left out, and never both. WELL and WE'LL are two words.
9. Fitted and starred sheets keep every rule that other sheets keep. So do `--no-accents` sheets, by the letters that their squares show.
10. With `--no-accents`, no square shows an accent on A to Z, except in Ñ, and the listed words keep all of theirs.
11. A seed and options give the same grid, heads and answer as in earlier versions, unless my list has words that differ only in their apostrophes. The alphabetical order, the size and placing of text, and Georgian's letters may differ.
12. Both sheets list their words in the order that README.md gives, whatever order I typed them in, with or without `--no-accents`.

## Other rules
- A title that's typed in Georgian capitals gets ordinary letters. Georgian's two old church alphabets (Ⴀ, ⴀ) don't, and print as Ⴀ.
- Words are printed in capitals, except in Georgian. Spaces, hyphens and apostrophes (' and ’) are listed but take no square.
- In alphabetical order, an accent is any mark that Unicode can split from its letter, so Japanese が is listed as か. On a tie, Œ isn't a plain letter, so COEUR comes before CŒUR.
- Any kind of line break parts two words, including a lone CR and a word processor's soft break. Spaces don't, however many there are.
- An entry with anything else that isn't a letter is refused. That includes an invisible filler, and a combining mark that doesn't join its letter into one character, as in most Hindi or Thai words. `--no-accents` doesn't let such a mark in, even on A to Z, as in Yoruba Ẹ́.
- Entries with the same capitals, accents and apostrophes count as one word, with the first one's spelling. It's starred if any of them is.
- With `--no-accents`, words that differ only in their accents (CÔTE, CÔTÉ) are still two words, each with its own star. They could trade places, so they never share a sheet. Other clashes go by the plain letters too, so ÉTÉ can be read in TÊTE.
- One `*` before an entry stars it, with or without spaces after it. A star anywhere else, two stars or a star alone is refused.
- A "listed word" is one on the sheet. So an easy sheet may hold PLANT when ANT was in the file and was left out.
- A second covering counts even if it repeats a word. So SUN, FLOWER and SUNFLOWER are never all on one sheet, and nor are NO and NOON.
- A word and its reverse (WOLF, FLOW) never share a sheet. Nor, on an easy sheet, do a word and one that holds it either way round (ANT and PLANT, SUN and VENUS).
- Another route through a word's own squares counts as a second answer, unless it's just a palindrome read from its tail.
- Every word of three letters or more bends, unless 30 tries find no such layout, as in a shape that's one row. Then any number of them may be straight, with no warning.
- There's no language option, and letters that only look alike, such as Latin C and Cyrillic С, count as different.
- The search may give up where a puzzle exists, as in a diamond or another shape with many points.
- A fitted shape has as many squares as the list has letters, from 30 to 300. It's one piece with no holes, and has its picture's color and any stalk or feelers. All but the leaf are the same left and right, but for one square at most.
- With no `--size` or `--drawing`, it tries large, medium and small, and then fit if the list has 30 to 300 letters. If all fail, it gives the reason for the last that had room for the starred words, or for large if none had.
- A word is needed if it's starred or the size is fit. An unstarred word that can't share the sheet with a starred one is left out, unless the size is fit.
- If needed words can't share a sheet, it names them, and says if the medium level allows them. Words that no level allows are named first. Too many letters for the shape, or too few for fit, is reported ahead of that, even for `*well, *we'll`.
- If the starred words have more letters than the shape has squares, it gives both numbers, before any other reason. If they can't be shared among a drawing's pieces, it says so. It doesn't advise adding words when the needed words are the trouble.
- A second line, such as `Left out: MOTH, SEA HORSE`, names the words that aren't on the sheet, in the order I typed them. The sheets don't show it.
- The print of the title and the list shrinks until it fits, with no lower limit. The sheets ask for Verdana and then DejaVu Sans, and only the widths of DejaVu Sans are known.
- The number of marked heads is rounded up, so there's always one.
- A run replaces puzzle.svg and key.svg in its folder. They keep their permissions. If it can't make a puzzle, if either new sheet can't be written or synced beside the old, or if either old one is read-only or a link, it leaves them alone.
