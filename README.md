# Caterpillars Made of Words

This program makes word puzzles for a class. It fills a shape, such as a leaf, with a teacher's words, each of which bends through side-by-side squares like a caterpillar. The pupil outlines every word and leaves no letter over.

To make your first sheet, run these two commands in this folder:

    stet build
    tmp/main examples/garden.txt --out tmp/leaf --seed 1

The second one prints:

    Saved puzzle.svg and key.svg: 22 words in 120 squares, easy, seed 1
    Left out: APHID, BEETLE, CRICKET, DEW, LARVA, MEADOW, MONARCH, MOTH, NETTLE

The folder tmp/leaf now has two sheets, which you can open and print in a web browser. puzzle.svg is for the pupils, and has a few heads marked as help. key.svg shows each word as a colored caterpillar. Both fit on A4 or US Letter.

## Writing a list
Put your words in a text file, with commas, tabs or line breaks between them. A line that begins with `#` is skipped. To read the words from standard input, write `-` in place of the file's name.

Words are printed in capitals. Spaces, hyphens and apostrophes are shown in the list under the grid, but take no square. A word that you give twice counts once.

Give some words to spare, since the program picks those whose lengths fill the shape. It names the rest in the "Left out" line, in the order you typed them. That line isn't on the sheets.

**To be sure of some words,** put a `*` before each, as in `snail, *spider, * sea horse`. The other words fill the rest of the shape, and one that can't share the sheet with a starred word is left out. The sheets don't show the stars.

**To use every word,** add `--size fit`. That draws the shape with as many squares as the list has letters, which can be from 30 to 300.

    echo Monday, Tuesday, Wednesday, Thursday, Friday, Saturday, Sunday | tmp/main - --out tmp/days --size fit

## Choosing the sheet
| Option | What it does |
|-|-|
| `--shape` | Chooses `leaf`, `apple`, `butterfly`, `heart` or `mushroom`. The default is the leaf. |
| `--size` | Chooses `small`, `medium` or `large`, which have 48, 84 and 120 squares, or `fit`. The default is the largest of the three that the words fill, or else `fit`. |
| `--level` | Chooses how hard it is. A false trail spells one of the sheet's words in the wrong place. `easy`, the default, has none, and marks a third of the heads. `medium` allows them, and marks a fifth. `hard` seeks them out, and marks a tenth. |
| `--title` | Sets the heading of both sheets. |
| `--seed` | Makes a sheet again. Give the same words and options, and the seed at that sheet's foot. Without it, each run picks a new seed. |
| `--no-accents` | Leaves the accents out of the squares, as "Accents and other languages" explains. |
| `--drawing` | Uses a shape of your own. It can't go with `--shape` or `--size`. |

A drawing is a text file with `#` for a square, `.` or a space for a gap, and `/`, `\` or `|` for a stalk.

    tmp/main examples/garden.txt --out tmp/fish --drawing examples/fish.txt --seed 7

A large drawing is meant to be printed as a poster, since its list is too small to read on A4. A built-in shape usually takes well under a second to fill, and a drawing of 50 by 50 takes 5 to 20 seconds.

## When it can't make a sheet
It says why, and saves nothing. It exits with 1 if it can't make a puzzle of the words, and with 2 for bad input.

Some words can't share a sheet, which matters when both are starred or the size is `fit`. SUN can be read in VENUS, so they need the medium or hard level. No level allows WOLF with FLOW, or SUNFLOWER with both SUN and FLOWER. BOYS, BOY'S and BOYS' are three different words, but they'd fill the same squares, so no level allows two of them either.

The search is random and limited, so it may give up where a puzzle exists. That's likeliest with only very long words, or in a shape with many points, such as a diamond. Another seed may work. On a large drawing, giving up can take minutes.

## What's proved
The compiler proves these of every puzzle, whatever the words and options.
- There's only one way to cover the grid with the sheet's words, even if you ignore the heads or use a word twice. A palindrome that's read from its other end is the same caterpillar.
- On an easy sheet, none of its words can be spelled anywhere but in its right place.
- The puzzle has only words from your list. It has every starred word, and on a fitted shape it has every word.
- Each word of your list is either in the puzzle or counted as left out, and never both. Merging repeats loses no word and no star, and leaves no word there twice.
- A word's squares spell it as it's listed, less any spaces, hyphens and apostrophes, and less the accents that `--no-accents` hides.
- With `--no-accents`, no square has an accent on A to Z, except in Ñ. No other letter changes, and the listed words keep their accents. This trusts Unicode's tables to say what's an accent.
- If the puzzle is found in the first 30 tries, every word of three letters or more bends. After that, any of them may be straight, with no warning, even where they could all have bent.
- The grid has exactly the squares of its shape, and each marked head begins a word of the answer.
- Both sheets are drawn from the same puzzle, and no file is changed until both are drawn.

One more rule is checked on every run: each square belongs to exactly one word, and each chosen word is in the answer once, through side-by-side squares. The check is proved to let nothing else through. If it ever failed, the program would crash and save nothing.

## What's only tested
The proofs begin with the entries and the shape that were read, and end with the puzzle that's handed over to be drawn. These jobs around them are only tested:
- Reading your list, drawing and options, and choosing the shape and its size.
- Finding a puzzle at all, giving a hard sheet its false trails, and making the same puzzle from the same seed, even in a later version.
- Turning the puzzle into SVG, which includes how many heads are marked and the order of the list.
- Keeping Latin, Greek, Cyrillic and Georgian text within its room on the page, in the font DejaVu Sans.
- Saving the sheets, and printing the "Left out" line and the other messages.

Nothing checks the decoration, or how wide a text is in another font or alphabet. Whether a child would recognize each shape was judged by eye.

## Saving
A run replaces puzzle.svg and key.svg in its folder, and they keep their permissions. It exits with 3 if it can't save. Neither a failed save nor two runs at once can leave a key beside another puzzle.

Both new sheets are written and synced before the old ones are touched. So a full drive leaves the old ones as they were, and so does an old sheet that's read-only or a link. Then it removes the old key, replaces the puzzle and puts the new key in place. Only a failure during those last steps can leave a puzzle with no key: a kill, a crash or a power cut, or an error as it removes or renames a file or syncs the folder. To get the key back, run it with the same words and options, and the seed at the puzzle's foot.

## Accents and other languages
A pupil who sees the only Ç has found LEÇON without looking for it. With `--no-accents`, the squares of both sheets show A to Z without their accents, so É and Ệ are E, and Ç is C. The list under the grid and the messages keep theirs.

    echo école, élève, cahier, règle, crayon, leçon, fenêtre | tmp/main - --out tmp/school --size fit --no-accents

An accent is a mark that Unicode can split from its letter. Ñ stays Ñ, and every other letter stays as it is, such as Œ, Ø, Ł, Й and Ά. The puzzle is fair by the letters that it shows. So CÔTE and CÔTÉ are still two words but never share a sheet, and ÉTÉ can be read in TÊTE.

The program isn't told the list's language, which has these effects:
- Capitals are Unicode's defaults. Turkish "kedi" prints as KEDI and not KEDİ, unless it's typed in capitals. Greek "πρωτεΐνη" is refused.
- Georgian is printed in its ordinary letters, even if a word or the title is typed in capitals.
- Entries are one word if their capitals differ only in spaces, hyphens or the kind of apostrophe (' or ’). That includes Maße and Masse, or ılık and ilik. Typing MAẞE or İLİK keeps them apart.
- A word is refused if it has a combining mark that doesn't join its letter into one character, as most Hindi and Thai words do.
- The list under the grid has one alphabetical order for all languages. It goes letter by letter, skips spaces, hyphens and apostrophes, ignores accents and reads Œ as OE. Ł comes after L, Ñ after N, Ґ after Г, Є after Е, and І, Ї and Й after И. Other letters keep Unicode's order. On a tie, the first letter that differs decides, and a plain one comes first. So Swedish Å is listed as A, Belarusian Ў as У, and Æ and Ø come after Z.
- The marks ʼ and ʻ take a square. That suits Hawaiian, but not an English DONʼT that was typed with one.
- Letters that only look alike, such as Latin C and Cyrillic С, count as different, in the proofs too. So an easy sheet of English and Russian words usually has trails that look false.

## Changing the program
Start at src/main.stet, and read NOTES.md for the rules that a change has to keep. The tests of the whole command are in src/command, with a file for each rule. `stet prove` checks the proofs, and `stet test --scripts` runs the tests.
