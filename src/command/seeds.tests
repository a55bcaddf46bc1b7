// A seed makes the same puzzle again, from one version to the next.
import codec
import sha256
import server/scenarios { write_file }
import /src/helpers { alphabets, contractions, school, wide_words }
import ./tool { Sheets, make_sheets, report, with_tool }

test "the seed that's printed makes the same sheets again" with scenarios {
  with_tool(() => {
    first = make_sheets("garden --shape heart")
    seed = first.stdout.lines()[0].words().last() else panic("nothing was printed")
    again = make_sheets("garden --shape heart --seed {seed}", folder: "again")
    expect again.stdout == first.stdout and again.svgs == first.svgs
    expect first.svgs.all(svg => svg.contains(", easy, seed {seed}<"))
  })
}

test "the first example in README.md prints what it shows" with scenarios {
  with_tool(() => {
    expect make_sheets("garden --seed 1").stdout == report(
      "22 words in 120 squares, easy, seed 1",
      left_out: "APHID, BEETLE, CRICKET, DEW, LARVA, MEADOW, MONARCH, MOTH, NETTLE",
    )
  })
}

// Each digest below is of the files that an earlier version saved. A change to the page's look may
// need new ones, but the grid, the heads and the answer have to stay as they are.
fn digest_of(sheets: Sheets) -> Text { codec.hex(sha256.sha256(sheets.svgs.join("")))[..16] }

test "an old seed makes the same two files from an English list" with scenarios {
  (arguments, digest) = each(
    ("--level easy --seed 1", "23af70bec7d934af"),
    ("--shape heart --size small --level medium --seed 2", "184d92ef63fb3dcc"),
    ("--shape apple --size medium --level hard --seed 3", "e53787420c686b83"),
    ("--drawing eggs --seed 4", "70f3e748f3ac3b9d"),
  )
  with_tool(() => {
    write_file("eggs", "###.####.#####\n###.####.#####\n")
    expect digest_of(make_sheets("garden {arguments}")) == digest
  })
}

test "an old seed makes the same two files from a list with accents, which stay in its squares"
    with scenarios {
  (given, arguments, printed, digest) = each(
    (
      "{school}\n",
      "--size fit --seed 7",
      report("7 words in 39 squares, easy, seed 7"),
      "702eb52e9e0933c8",
    ),
    (
      "{school}, côte, côté, pêche, péché, *été, tête\n",
      "--level hard --seed 8",
      report("10 words in 48 squares, hard, seed 8", left_out: "FENÊTRE, CÔTÉ, PÊCHE"),
      "c35d91ae0b642f31",
    ),
  )
  with_tool(() => {
    sheets = make_sheets("- {arguments}", given)
    expect sheets.stdout == printed and digest_of(sheets) == digest
    expect sheets.svgs[0].contains(">Ç<")
  })
}

test "an old seed makes the same two files from contractions, or from other alphabets"
    with scenarios {
  (given, arguments, digest) = each(
    (contractions, "--size fit --level medium --seed 1", "a50237bd9c16000f"),
    (alphabets, "--size fit --seed 6", "929153f2bc94ce08"),
    (wide_words, "--size fit --seed 1", "98e2c89db5b10ae8"),
    ("კატა, ღორი, ძროხა, ᲙᲐᲢᲐ", "--drawing box --seed 8", "4a69e3099a88c2cc"),
  )
  with_tool(() => {
    expect digest_of(make_sheets("- {arguments}", given)) == digest
  })
}
