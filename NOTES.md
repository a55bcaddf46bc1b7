# Notes

## Open questions
- Is a "listed word" one on the sheet, or any in the teacher's file? It's taken to be one on the sheet, since the reader sees no other, and only those have a right place. So an easy sheet may hold PLANT when ANT was in the file and wasn't picked.
- Does a second covering have to use each word once? It's taken not to, which is the stricter reading: a grid is also rerouted if it can be covered by using one word twice and leaving out another. So SUN, FLOWER and SUNFLOWER are never all on one sheet.
- Where not every word can bend, is a sheet with straight words better than none? It's taken to be, with no warning and no limit on how many. The garden list in a ring that's one square wide can come out with all 7 straight. It could instead refuse, warn, or keep as many bent as it can.
- Which languages must it suit? It isn't told the list's language, and a `--language` option would settle these:
  - Capitals are Unicode's defaults, so Turkish "kedi" prints as KEDI and not KEDİ, unless it's typed in capitals. Greek "πρωτεΐνη" is refused.
  - An accented letter is listed after its plain one. That suits Ñ, but puts French ÉCOLE after ESCARGOT.
  - The marks ʼ and ʻ take a square. That suits Hawaiian, but not an English DONʼT that was typed with one.
- Should a list that mixes alphabets be refused? Letters that only look alike, such as Latin C and Cyrillic С, count as different. So an easy sheet of English and Russian words usually has trails that look false.
- Must it fill any drawing that can be filled? It's taken that it may give up. A shape with many points, such as a diamond, needs many words of odd length, and it doesn't pick for that. One list filled a diamond of 61 squares with 17 seeds of 20.

## Rules that must always hold
1. Every square of the shape belongs to exactly one caterpillar, and no letter is left over.
2. Each word on the sheet is in the answer once, spelled from head to tail through side-by-side squares.
3. There's only one way to cover the grid with the sheet's words, even if I ignore the marked heads.
4. On an easy sheet, I can't spell a whole listed word anywhere but in its right place.
5. The sheet has only words that I gave.
6. The key and the marked heads show the answer to the grid that's printed.

## Other rules
- Words are printed in capitals, and listed in alphabetical order. Spaces, hyphens and apostrophes (' and ’) are listed but take no square.
- Any kind of line break parts two words, including a lone CR and a word processor's soft break. Spaces don't, however many there are.
- An entry with anything else that isn't a letter is refused. That includes an invisible filler, and a combining mark that doesn't join its letter into one character, as in most Hindi or Thai words.
- Entries with the same letters count as one word, and the first is kept.
- A word and its reverse (WOLF, FLOW) never share a sheet. Nor, on an easy sheet, do a word and one that holds it either way round (ANT and PLANT, SUN and VENUS).
- Another route through a word's own squares counts as a second answer, unless it's just a palindrome read from its tail.
- Every word of three letters or more bends, unless 30 tries find no such layout, as in a shape that's one row. Then any number of them may be straight.
- The number of marked heads is rounded up, so there's always one.
- A run replaces puzzle.svg and key.svg in its folder. They keep their permissions. If it can't make a puzzle, if there's no room for both new sheets beside the old, or if either is read-only or a link, it leaves them alone. A crash or a disk error while they're being swapped may leave a puzzle with no key.
