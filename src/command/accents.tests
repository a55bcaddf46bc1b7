// --no-accents takes the accents off A to Z in the squares, and the puzzle is fair without them.
import server/scenarios { write_file }
import /src/helpers { days, school }
import /src/puzzles { Level }
import ./tool {
  Sheets, at_no_level, make_sheets, not_if_easy, refusal, report, run_refused, with_tool,
}

// Returns what each caterpillar of the key spells.
fn spellings(sheets: Sheets) -> Set<Text> {
  Set.of(sheets.key.caterpillars.map(body => body.letters().map(letter => "{letter}").join("")))
}

test "--no-accents takes the accents out of the squares, and nowhere else" with scenarios {
  (arguments, given, printed, listed, spelled) = each(
    (
      "--size fit --no-accents --seed 1",
      "{school}\n",
      report("7 words in 39 squares, easy, seed 1"),
      "CAHIER, CRAYON, ÉCOLE, ÉLÈVE, FENÊTRE, LEÇON, RÈGLE",
      "CAHIER CRAYON ECOLE ELEVE FENETRE LECON REGLE",
    ),
    (
      "--no-accents --shape heart --level hard --seed 2",
      "araña\nárbol\njardín\npingüino\ncorazón\nniño\n",
      report("6 words in 35 squares, hard, seed 2"),
      "ARAÑA, ÁRBOL, CORAZÓN, JARDÍN, NIÑO, PINGÜINO",
      "ARAÑA ARBOL CORAZON JARDIN NIÑO PINGUINO",
    ),
    (
      "--drawing box --no-accents --seed 3",
      "plátano, *maíz, limón, piña, Maíz\n",
      report("2 words in 8 squares, easy, seed 3", left_out: "PLÁTANO, LIMÓN"),
      "MAÍZ, PIÑA",
      "MAIZ PIÑA",
    ),
    (
      "--size fit --shape apple --level medium --no-accents --seed 4",
      "cœur, smørrebrød, Łódź, йогурт, crème brûlée\n",
      report("5 words in 35 squares, medium, seed 4"),
      "CŒUR, CRÈME BRÛLÉE, ŁÓDŹ, SMØRREBRØD, ЙОГУРТ",
      "CREMEBRULEE CŒUR SMØRREBRØD ŁODZ ЙОГУРТ",
    ),
  )
  with_tool(() => {
    sheets = make_sheets("- {arguments}", given)
    expect sheets.stdout == printed and sheets.words().join(", ") == listed
    expect spellings(sheets) == Set.of(spelled.words().map(word => "{word}"))
  })
}

test "--no-accents changes nothing for a list that has none to hide" with scenarios {
  (given, arguments, footer) = each(
    ("{days}\n", "--seed 5", "7 words in 50 squares, easy, seed 5"),
    (
      "{days}, niño, cœur",
      "--size fit --level hard --title Été --seed 1",
      "9 words in 58 squares, hard, seed 1",
    ),
  )
  with_tool(() => {
    usual = make_sheets("- {arguments}", given)
    plain = make_sheets("- --no-accents {arguments}", given, folder: "plain")
    expect usual.stdout == report(footer) and plain.stdout == report(footer)
    expect plain.svgs == usual.svgs
  })
}

test "--no-accents takes no value, and refuses the same entries" with scenarios {
  with_tool(() => {
    for entry in ["leçon 2", "ẹ\u{301}ja"] {
      expect run_refused("- --no-accents --seed 6", "école, {entry}\n")
        == refusal(2, "line 1 of the word list: \"{entry}\" isn't made of letters")
    }

    expect run_refused("garden --no-accents=true").exit_code == 2
  })
}

test "a sheet with no accents has one answer, though its words are more alike without them"
    with scenarios {
  (level, seed) = (each(Level.all), each(1..6))
  with_tool(() => {
    given = "côte, côté, cote, pâte, pâté, été, tête, fête, bête, thé, rêver, mère, père, "
      + "pré, près, âne, année, mûr, mur, pêche, péché, épée, écrit, tirée"
    _ = make_sheets("- --size small --no-accents --level {level.name} --seed {seed}", given)
  })
}

test "of words that differ only in their accents, one is on the sheet and the other is named"
    with scenarios {
  (given, used, unused) = each(("esta, *está", "ESTÁ", "ESTA"), ("*esta, está", "ESTA", "ESTÁ"))
  (level, seed) = (each(Level.all), each(1..4))
  with_tool(() => {
    write_file("boxes", "##.##\n##.##\n")
    arguments = "- --drawing boxes --no-accents --level {level.name} --seed {seed}"
    sheets = make_sheets(arguments, "{given}, niño")
    expect sheets.stdout.lines()[1] == "Left out: {unused}"
    expect sheets.words() == [used, "NIÑO"] and spellings(sheets) == Set.of(["ESTA", "NIÑO"])
  })
}

test "words that clash without their accents are named with them" with scenarios {
  with_tool(() => {
    for (arguments, given, reason) in [
      (
        "--size fit",
        "{school}, côte, côté",
        "47 squares: CÔTE can also be read as CÔTÉ, {at_no_level}",
      ),
      (
        "--drawing box --level hard",
        "*côte, *côté",
        "8 squares: CÔTE can also be read as CÔTÉ, {at_no_level}",
      ),
      (
        "--drawing box --level medium",
        "côte, côté",
        "8 squares: CÔTÉ can be read in CÔTE, so they can't share this sheet. Add more words",
      ),
      ("--size fit", "{school}, été, tête", "46 squares: ÉTÉ can be read in TÊTE, {not_if_easy}"),
    ] {
      expect run_refused("- --no-accents {arguments}", given) == refusal(1, "can't fill {reason}")
    }
  })
}
