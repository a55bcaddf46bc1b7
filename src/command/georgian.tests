// Georgian is shown in its ordinary letters, even if it's typed in capitals.
import server/scenarios { write_file }
import ./tool { make_sheets, refusal, report, run_refused, with_tool }

test "Georgian is printed in its ordinary letters" with scenarios {
  with_tool(() => {
    sheets = make_sheets("- --drawing box --seed 8", "კატა, ღორი, ძროხა, ᲙᲐᲢᲐ\n")
    expect sheets.stdout == report("2 words in 8 squares, easy, seed 8", left_out: "ძროხა")
    expect sheets.words() == ["კატა", "ღორი"]
  })
}

const georgian = "აბგდევზთიკლმნოპჟრსტუფქღყშჩცძწჭხჯჰჱჲჳჴჵჶჷჸჹჺჽჾჿ"
const georgian_capitals = "ᲐᲑᲒᲓᲔᲕᲖᲗᲘᲙᲚᲛᲜᲝᲞᲟᲠᲡᲢᲣᲤᲥᲦᲧᲨᲩᲪᲫᲬᲭᲮᲯᲰᲱᲲᲳᲴᲵᲶᲷᲸᲹᲺᲽᲾᲿ"

test "every Georgian letter is ordinary on the sheets and in the messages, in either form"
    with scenarios {
  at = each(0..georgian.char_count())
  (shown, typed) = (georgian.char_list()[at], each(georgian, georgian_capitals).char_list()[at])
  with_tool(() => {
    write_file("pair", "##")
    sheets = make_sheets("- --drawing pair --seed 1 --title a{typed}", "o{typed}, el{typed}")
    expect sheets.stdout.lines()[1] == "Left out: EL{shown}" and sheets.words() == ["O{shown}"]
    expect sheets.svgs.all(svg => svg.contains(">a{shown}<"))
    expect run_refused("-", "*o{typed}, *{typed}o").stderr
      .contains("O{shown} can also be read as {shown}O")
    expect run_refused("-", "o{typed}2")
      == refusal(2, "line 1 of the word list: \"o{shown}2\" isn't made of letters")
  })
}
