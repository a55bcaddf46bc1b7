# Reviews

## 2027-01-09, at 2fcacf1
One small bug, in the order of the printed list. I found no unfair puzzle, wrong key, lost word or panic.

### What I tried
- About 7,000 runs on classroom lists (rhymes, compounds, sight words, palindromes, long names, French, Spanish, Russian, Hawaiian), with stars, `--no-accents`, and every shape, size and level. A solver of my own read back both sheets of each puzzle, and checked the single covering, false trails, heads, key and "Left out" line.
- Drawings from one square to 50 by 50, with rows, frames, diamonds, stray squares and up to 12 pieces, and a list of 100,000 words. The slowest run took 15 s.
- Odd titles and seeds, quoted CSV, UTF-16, pipes, links, and the program's own output as its list.
- Saving over a link, a folder and a pipe, a write that fails partway, and six runs at once. I couldn't try a read-only sheet, since I ran as root.

### Bug: the list under the grid isn't in alphabetical order
Run `echo 'LIST' | tmp/main - --out tmp/order --seed 1`. Both sheets have the same order.

| LIST | Right | Printed |
|-|-|-|
| `арбуз, еда, ёж, игра, йогурт, яблоко, банан` | … ЕДА, ЁЖ, ИГРА, ЙОГУРТ … | … ЁЖ, ЕДА, ЙОГУРТ, ИГРА … |
| `αγελάδα, άλογο, αετός, ελάφι, έλατο, γάτα, ζέβρα` | ΑΓΕΛΆΔΑ, ΑΕΤΌΣ, ΆΛΟΓΟ … | ΆΛΟΓΟ, ΑΓΕΛΆΔΑ, ΑΕΤΌΣ … |
| `cœur, cygne, corde, œuf, oiseau, zèbre, poule` | CŒUR, CORDE, CYGNE, ŒUF, OISEAU, POULE, ZÈBRE | CORDE, CYGNE, CŒUR, OISEAU, POULE, ZÈBRE, ŒUF |

NOTES.md says that words are "listed in alphabetical order". README.md's one exception is that "an accented letter is listed after its plain one", and the first two rows put it before. Polish ŁAWKA also comes after ZEBRA, and Ukrainian ЄНОТ and ІНДИК before АНАНАС. The puzzles are still fair.

For the owner: a new order would change the files that old seeds make from such lists, which the last ticket says must stay the same.

### Known gaps, for the owner to decide
README.md or NOTES.md names each of these, and each could hurt a teacher.
1. **Turkish words can merge.** `ılık, ilik, kedi, köpek, balık, tavşan, aslan, kuş` with `--seed 1` makes a sheet of seven words. The first two both become ILIK, and nothing is named as left out.
2. **Words can be straight with no warning,** on a built-in shape, though the sheet says that each one bends. `lap, mad, fat, cat, tag, sad, can, wag, pat, dad, bag, ran, mat, rat, tap, map, bad, rag, sat` with `--shape butterfly` had 2 to 10 straight words on every seed from 1 to 20. Thirty such words on the medium leaf had some on 9 seeds of 40, and none on the rest.
3. **It gives up on some drawings in many pieces** when there are no spare words. Of 500 that I built from known words, it refused 17 whose pieces it can each fill alone. All had 7 pieces or more, and another seed worked for 14.
4. **Wide letters can run off the page.** In DejaVu Sans, `--title 'ШИШКИ ШИНШИЛЛЫ И ЖУЖЖАЩИЕ МОШКИ ЮЖНЫХ ШИРОТ'` is cut off at both ends, and ЗАЩИЩАЮЩИЙ in the list runs into the next column's dot.

I also noticed that a large drawing's list is too small to read on A4: about 5 points at 30 by 30, and 3 points at 50 by 50.
