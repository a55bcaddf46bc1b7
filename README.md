# Caterpillars Made of Words

Fills a shape with a teacher's words, each bending through side-by-side squares. The reader outlines every word and leaves no letter over. It saves `puzzle.svg`, with a few heads marked, and `key.svg`, with each word as a colored caterpillar. Both fit on A4 or US Letter.

    stet build
    tmp/main examples/garden.txt --out tmp/leaf
    tmp/main examples/garden.txt --out tmp/spring --shape butterfly --size medium --level hard --title "In the Garden"
    tmp/main examples/garden.txt --out tmp/fish --drawing examples/fish.txt --seed 7

Words are parted by commas, tabs or line breaks, and a line that begins with `#` is skipped. Give some to spare, since it picks those whose lengths fill the shape. `-` reads them from standard input.

| Option | |
|-|-|
| `--shape` | `leaf` (the default), `apple`, `butterfly`, `heart` or `mushroom` |
| `--size` | `small`, `medium` or `large`: 48, 84 or 120 squares. The default is the largest that it can fill |
| `--drawing` | A text file with your own shape: `#` for a square, `.` or a space for a gap, and `/`, `\` or `\|` for a stalk |
| `--level` | `easy` (the default) has no false trails, and marks a third of the heads. `medium` allows false trails, and marks a fifth. `hard` seeks them out, and marks a tenth |
| `--title` | The heading of both sheets |
| `--seed` | With the same words and options, makes the sheet that has this seed at its foot again |

It exits with 1 if it can't make a puzzle of the words, 2 for bad input, and 3 if it can't save. A built-in shape usually takes well under a second, and a drawing of 50 by 50 takes 5 to 20 seconds. Giving up takes longer, and on a large drawing it can take minutes.

## What's proved
These hold for every puzzle that it makes. The proofs start from the list and the shape as they were read, and stop at the puzzle that's handed over to be drawn. Letters of different alphabets count as different, even if they look alike.
- There's only one way to cover the grid with the sheet's words, even if you ignore the heads or use a word twice. A palindrome that's read from its other end is the same caterpillar.
- On an easy sheet, no word of the sheet's list can be spelled anywhere but in its right place.
- The puzzle has only words from the list, and has the level that you asked for.
- A word's squares hold just what its line in the list says, less the spaces, hyphens and apostrophes.
- Every word of three letters or more bends, unless the first 30 tries all failed. That doesn't say that no such layout exists.
- The grid has exactly the squares of its shape, and each square that's chosen for a head begins a word of the answer.
- The two sheets that it saves were drawn from that one puzzle. It changes no file until both are drawn.

## What's checked on every run
Every square belongs to exactly one word, and each chosen word is in the answer once, through side-by-side squares. The check is proved to let nothing else through. If it ever failed, the command would crash and save nothing.

## What's only tested
- That it finds a puzzle at all. The search is random and limited, so it may give up where one exists. On every drawing of 3 by 3, with one list, it fills the shape and bends the words whenever a slow search can. It also fills drawings of up to 12 pieces that were built from known answers, and easy posters of short words.
- That a hard sheet has false trails.
- That lists, drawings and options are read rightly, and that the printed squares stand where `--shape`, `--size` or `--drawing` put them.
- That the SVG files show that puzzle and its answer. Tests read both back for every shape, size and level, and for several lists and seeds. They solve the printed grid from the printed list with a separate solver, and check the marked heads, each caterpillar's letters, line, face and color, and its dot in the list.
- That a seed makes the same sheets again, and how many heads are marked.
- That each sheet is saved under its own name, and that a failed save, or two runs at once, never leaves a key beside another puzzle. A full disk or a read-only sheet leaves both old sheets as they were.

Nothing checks the decoration (the backdrop, stalks and legs), or how wide a text is in your font.
