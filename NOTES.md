# Notes

## Open questions
- Is a "listed word" one on the sheet, or any in the teacher's file? It's taken to be one on the sheet, since the reader sees no other, and only those have a right place. So an easy sheet may hold PLANT when ANT was in the file and wasn't picked.
- Does a second covering have to use each word once? It's taken not to, which is the stricter reading: a grid is also rerouted if it can be covered by using one word twice and leaving out another. So SUN, FLOWER and SUNFLOWER are never all on one sheet.

## Rules that must always hold
1. Every square of the shape belongs to exactly one caterpillar, and no letter is left over.
2. Each word on the sheet is in the answer once, spelled from head to tail through side-by-side squares.
3. There's only one way to cover the grid with the sheet's words, even if I ignore the marked heads.
4. On an easy sheet, I can't spell a whole listed word anywhere but in its right place.
5. The sheet has only words that I gave.
6. The key and the marked heads show the answer to the grid that's printed.
