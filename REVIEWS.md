# Reviews

## 2027-01-09, at 2fcacf1
One small bug, in the order of the printed list. I found no unfair puzzle, wrong key, lost word or panic.

### What I tried
- About 7,000 runs on classroom lists (rhymes, compounds, sight words, palindromes, long names, French, Spanish, Russian, Hawaiian), with stars, `--no-accents`, and every shape, size and level. A solver of my own read back both sheets of each puzzle, and checked the single covering, false trails, heads, key and "Left out" line.
- Drawings from one square to 50 by 50, with rows, frames, diamonds, stray squares and up to 12 pieces, and a list of 100,000 words. The slowest run took 15 s.
- Odd titles and seeds, quoted CSV, UTF-16, pipes, links, and the program's own output as its list.
- Saving over a link, a folder and a pipe, a write that fails partway, and six runs at once. I couldn't try a read-only sheet, since I ran as root.

### Bug: the list under the grid isn't in alphabetical order
Run `echo 'LIST' | tmp/main - --out tmp/order --seed 1`. Both sheets have the same order.

| LIST | Right | Printed |
|-|-|-|
| `арбуз, еда, ёж, игра, йогурт, яблоко, банан` | … ЕДА, ЁЖ, ИГРА, ЙОГУРТ … | … ЁЖ, ЕДА, ЙОГУРТ, ИГРА … |
| `αγελάδα, άλογο, αετός, ελάφι, έλατο, γάτα, ζέβρα` | ΑΓΕΛΆΔΑ, ΑΕΤΌΣ, ΆΛΟΓΟ … | ΆΛΟΓΟ, ΑΓΕΛΆΔΑ, ΑΕΤΌΣ … |
| `cœur, cygne, corde, œuf, oiseau, zèbre, poule` | CŒUR, CORDE, CYGNE, ŒUF, OISEAU, POULE, ZÈBRE | CORDE, CYGNE, CŒUR, OISEAU, POULE, ZÈBRE, ŒUF |

NOTES.md says that words are "listed in alphabetical order". README.md's one exception is that "an accented letter is listed after its plain one", and the first two rows put it before. Polish ŁAWKA also comes after ZEBRA, and Ukrainian ЄНОТ and ІНДИК before АНАНАС. The puzzles are still fair.

For the owner: a new order would change the files that old seeds make from such lists, which the last ticket says must stay the same.

### Known gaps, for the owner to decide
README.md or NOTES.md names each of these, and each could hurt a teacher.
1. **Turkish words can merge.** `ılık, ilik, kedi, köpek, balık, tavşan, aslan, kuş` with `--seed 1` makes a sheet of seven words. The first two both become ILIK, and nothing is named as left out.
2. **Words can be straight with no warning,** on a built-in shape, though the sheet says that each one bends. `lap, mad, fat, cat, tag, sad, can, wag, pat, dad, bag, ran, mat, rat, tap, map, bad, rag, sat` with `--shape butterfly` had 2 to 10 straight words on every seed from 1 to 20. Thirty such words on the medium leaf had some on 9 seeds of 40, and none on the rest.
3. **It gives up on some drawings in many pieces** when there are no spare words. Of 500 that I built from known words, it refused 17 whose pieces it can each fill alone. All had 7 pieces or more, and another seed worked for 14.
4. **Wide letters can run off the page.** In DejaVu Sans, `--title 'ШИШКИ ШИНШИЛЛЫ И ЖУЖЖАЩИЕ МОШКИ ЮЖНЫХ ШИРОТ'` is cut off at both ends, and ЗАЩИЩАЮЩИЙ in the list runs into the next column's dot.

I also noticed that a large drawing's list is too small to read on A4: about 5 points at 30 by 30, and 3 points at 50 by 50.

## 2027-01-09, second review, at bec3439
One more small bug in the order of the printed list, this time in English. I found no unfair puzzle, wrong key or panic.

### What I tried
I looked where the first review didn't.
- Whether refusals are true. 12,000 runs on small random drawings, with alphabets of 3 to 17 letters, one-letter words, stars and split accents. A solver of my own read back the 4,293 puzzles, and a full search agreed with all 1,694 refusals that blamed the lengths or said to add words because of a clash.
- Every fitted picture at every count, easy and hard, with English words. All 2,710 were made, every word bent, and each hard sheet had a false trail.
- Number words, conjugations, plurals, anagrams, proverbs, Chinese, Japanese, Hebrew and Georgian, and real English words on posters up to 50 by 50.
- Old seeds. In 1,000 runs, the builds from before stars and before `--no-accents` never made files that differ from today's.
- Read-only sheets and folders, which are left alone, and hard links. A kill, Ctrl-C or a full disk at each write, sync and rename of a save never left a key beside another puzzle.
- Options in odd orders and forms, odd paths, Markdown lists, and the sheets as Chromium shows and prints them.

### Bug: a word with a curly apostrophe is listed out of order
    echo "I’m, I’ll, if, into, it, don’t, donut, we’re, went, west, can’t, candy" | tmp/main - --out tmp/order --size fit --level medium --seed 1

- Right: … DON’T, DONUT, IF, I’LL, I’M, INTO, IT, WENT, WE’RE, WEST, as in a dictionary. NOTES.md says that words are "listed in alphabetical order", and takes ' and ’ as the same mark. Word processors type the curly one.
- Printed: … DONUT, DON’T, IF, INTO, IT, I’LL, I’M, WENT, WEST, WE’RE. With straight apostrophes, the same list has another order: … DON'T, DONUT, I'LL, I'M, IF, INTO, IT, WE'RE, WENT, WEST.

The puzzle is still fair. As with the first review's bug, which is still there, a new order would change the files that old seeds make.

### Known gaps, for the owner to decide
README.md or NOTES.md names the rule behind each of these, and each could hurt a teacher.
1. **A starred contraction can vanish with no warning.** `well, *we'll, were, *we're, its, *it's, there, their, they're, where, wear` with `--size fit --seed 1` saves a sheet of eight words. It lists WELL, WERE and ITS, none of the three starred words, and there's no "Left out" line. They count as repeats, like SEA HORSE and SEAHORSE, but telling them apart is the point of such a lesson. German Maße and Masse merge too.
2. **A drive that only says it's full at the sync loses the old key.** Network drives can do that. I faked it, by running a second save into one folder under `strace -f -e inject=fsync:error=ENOSPC:when=3`. It says "the disk is full", exits with 3, and leaves the old puzzle with no key. NOTES.md allows that for "a disk error", but README.md says that a full disk "leaves both old sheets as they were".
3. **A large easy poster of short words is given up on, after minutes.** With 782 common English words of mostly five letters or fewer, 40 by 40 was refused after three minutes, on seeds 1 and 2. A puzzle exists: the 648 of them that have four letters or more filled it in about 45 s. The whole list filled 37 by 37 in 28 s.
4. **Georgian can print as empty boxes.** `ძაღლი, კატა, ცხენი, ძროხა, ღორი, თაგვი, ლომი` is turned into Unicode's Georgian capitals. DejaVu Sans has the letters as they were typed, but not those, so with no other Georgian font the whole sheet is unreadable.
