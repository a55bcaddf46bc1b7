# Caterpillars Made of Words

Fills a shape with a teacher's words, each bending through side-by-side squares. The reader outlines every word and leaves no letter over. It saves `puzzle.svg`, with a few heads marked, and `key.svg`, with each word as a colored caterpillar. Both fit on A4 or US Letter.

    stet build
    tmp/main examples/garden.txt --out tmp/leaf
    tmp/main examples/garden.txt --out tmp/spring --shape butterfly --size medium --level hard --title "In the Garden"
    tmp/main examples/garden.txt --out tmp/fish --drawing examples/fish.txt --seed 7
    echo Monday, Tuesday, Wednesday, Thursday, Friday, Saturday, Sunday | tmp/main - --out tmp/days --size fit

Words are parted by commas, tabs or line breaks, and a line that begins with `#` is skipped. Give some to spare, since it picks those whose lengths fill the shape. `-` reads them from standard input. If any aren't on the sheet, it names them in a second line, such as `Left out: MOTH, SEA HORSE`.

| Option | |
|-|-|
| `--shape` | `leaf` (the default), `apple`, `butterfly`, `heart` or `mushroom` |
| `--size` | `small`, `medium` or `large`: 48, 84 or 120 squares. `fit` has a square for each letter of the list. The default is the largest of the three that it can fill, or else `fit` |
| `--drawing` | A text file with your own shape: `#` for a square, `.` or a space for a gap, and `/`, `\` or `\|` for a stalk |
| `--level` | `easy` (the default) has no false trails, and marks a third of the heads. `medium` allows false trails, and marks a fifth. `hard` seeks them out, and marks a tenth |
| `--no-accents` | Shows plain capitals in the squares, and the accents only in the list |
| `--title` | The heading of both sheets |
| `--seed` | With the same words and options, makes the sheet that has this seed at its foot again |

It exits with 1 if it can't make a puzzle of the words, 2 for bad input, and 3 if it can't save. A built-in shape usually takes well under a second, and a drawing of 50 by 50 takes 5 to 20 seconds. Giving up takes longer, and on a large drawing it can take minutes.

Both new sheets are written and synced before the old ones are touched, so a full drive leaves the old ones as they were. Then it removes the old key, replaces the puzzle and puts the new key in place. Only a failure during those last steps can leave a puzzle with no key: a kill, a crash or a power cut, or an error as it removes or renames a file or syncs the folder. To get the key back, run it with the same words and options, and the seed at the puzzle's foot.

## Words that have to be on the sheet
**All of them.** `--size fit` draws the picture with exactly as many squares as the list has letters, from 30 to 300. A repeated word counts once, and spaces, hyphens and apostrophes don't count. It can't go with `--drawing`.

**Some of them.** Put a `*` before a word, as in `snail, *spider, * sea horse`, and it will be on the sheet, in any size or drawing. The other words fill the rest, and one that can't share the sheet with a starred word is left out. The sheets don't show the stars.

If that can't be done, it says why and saves nothing. SUN can be read in VENUS, so they need the medium or hard level. No level allows WOLF with FLOW, or SUNFLOWER with both SUN and FLOWER.

Entries that differ only in case, spaces, hyphens or the kind of apostrophe (' or ’) are one word. Entries whose apostrophes differ, as in BOYS, BOY'S and BOYS', are different words, each with its own star. They'd fill the same squares, so they never share a sheet. If two have to be on it, it names both and saves nothing.

The fitted pictures are drawn as text in src/fitted, and src/fitting.stet says how they're read.

## Leaving the accents out of the squares
A pupil who sees the only Ç has found LEÇON without looking for it. With `--no-accents`, the squares of both sheets show A to Z without their accents: É, È, Ê and Ë as E, Ç as C, and Ệ as E. It goes with any shape, size, drawing or level, and with stars.

    echo école, élève, cahier, règle, crayon, leçon, fenêtre | tmp/main - --out tmp/school --size fit --no-accents

An accent is a mark that Unicode can split from its letter. Ñ stays Ñ, and every other letter stays as it is, such as Œ, Ø, Ł, Й and Ά. The words under the grid, the "Left out" line and the messages keep their accents.

The puzzle is fair by the letters that it shows. So CÔTE and CÔTÉ, which would look the same, never share a sheet. At least one is named as left out, and if both have to be on the sheet, it says so and saves nothing.

## Other languages
It isn't told the list's language, so:
- Capitals are Unicode's defaults. Turkish "kedi" prints as KEDI and not KEDİ, unless it's typed in capitals. Greek "πρωτεΐνη" is refused.
- Georgian is printed in its ordinary letters, even if it's typed in capitals.
- Entries with the same capitals are one word, such as Maße and Masse, or ılık and ilik. Typing MAẞE or İLİK avoids that.
- A word is refused if it has a combining mark that doesn't join its letter into one character, as most Hindi and Thai words do.
- The list under the grid has one order for all languages. It goes letter by letter, skips spaces, hyphens and apostrophes, ignores accents and reads Œ as OE. Ł comes after L, Ñ after N, Ґ after Г, Є after Е, and І, Ї and Й after И. Other letters keep Unicode's order. On a tie, the first letter that differs decides, and a plain one comes first. So Swedish Å is listed as A, Belarusian Ў as У, and Æ and Ø come after Z.
- The marks ʼ and ʻ take a square. That suits Hawaiian, but not an English DONʼT that was typed with one.
- Letters that only look alike, such as Latin C and Cyrillic С, count as different. So an easy sheet of English and Russian words usually has trails that look false.

## What's proved
These hold for every puzzle that it makes, including fitted, starred and `--no-accents` ones. Reading the entries of your list, reading your shape, and turning the puzzle into SVG, are only tested. Letters of different alphabets count as different, even if they look alike.
- There's only one way to cover the grid with the sheet's words, even if you ignore the heads or use a word twice. A palindrome that's read from its other end is the same caterpillar.
- If you ask for an easy sheet, none of its words can be spelled anywhere but in its right place. That a hard sheet has false trails, and how many heads each level marks, are only tested.
- The puzzle has only words from your list.
- It has every starred word, and on a fitted shape it has every word.
- Each word of your list is either in the puzzle or counted as left out, and never both. Printing the "Left out" line is only tested.
- Merging repeats loses no word and no star, and leaves no word there twice. A repeat has the same capitals, but for spaces, hyphens or the kind of apostrophe. That it adds no word or star is only tested.
- A word's squares spell it as it's listed under the grid, less any spaces, hyphens and apostrophes, and less the accents that `--no-accents` hides.
- With `--no-accents`, no square has an accent on A to Z, except in Ñ. No other letter changes, and the listed words keep their accents. This trusts Unicode's tables to say what's an accent.
- If the puzzle is found in the first 30 tries, every word of three letters or more bends. After that, any of them may be straight, with no warning, even where they could all have bent.
- The grid has exactly the squares of its shape, and each marked head begins a word of the answer.
- The puzzle sheet and the key are drawn from the same puzzle, and no file is changed until both are drawn.

## What's checked on every run
Every square belongs to exactly one word, and each chosen word is in the answer once, through side-by-side squares. The check is proved to let nothing else through. If it ever failed, the command would crash and save nothing.

## What's only tested
- That it finds a puzzle at all. The search is random and limited, so it may give up where one exists. On every drawing of 3 by 3, with one list, it fills the shape and bends the words whenever a slow search can. It also fills drawings of up to 12 pieces that were built from known answers, with or without stars, and easy posters of short words. It fits the days, the planets and the months in every picture at every level, and words of four letters at every count, with all of them bending. Lists of only very long words are the likeliest to be given up on.
- That a hard sheet has false trails.
- That each fitted picture, at every count, has just that many squares, in one piece with no holes, with its stalk or feelers, and the same left and right where it should be. Whether a child would know it was judged by eye.
- The text of the "Left out" line, the reasons that it gives for a refusal, and the order in which it tries the sizes.
- That lists, stars, drawings and options are read rightly, and that the printed squares stand where `--shape`, `--size` or `--drawing` put them.
- That the SVG files show that puzzle and its answer. Tests read both back for every shape, size and level, and for several lists and seeds. They solve the printed grid from the printed list with a separate solver, and check the marked heads, each caterpillar's letters, line, face and color, and its dot in the list.
- The order of the list under the grid. Drawn lists in several alphabets are compared with a separate model of the rule.
- That in DejaVu Sans, a Latin, Greek, Cyrillic or Georgian title or listed word stays within the margins and clear of the next column. A script measures every such letter with the installed font, and is skipped if there's none.
- That Unicode's tables give the right plain capital. Every letter that can be typed is compared with a separate table.
- That a seed makes the same sheets again, and that one from an earlier version makes the same grid, heads and answer, unless the list has words that differ only in their apostrophes. Also that `--no-accents` changes nothing for a list with no accents, and how many heads are marked.
- That each sheet is saved under its own name, and that a failed save, or two runs at once, never leaves a key beside another puzzle. A read-only sheet, or a disk with no room for the new sheets, leaves both old sheets as they were, even if it only says so at a sync.

Nothing checks the decoration (the backdrop, stalks and legs), or how wide a text is in another font or alphabet.
