import ./printed { read_sheet }

test "every word of a long list has its own place on the page" {
  (count, length) = (each(1, 5, 6, 31, 500), each(1, 8, 40))
  entries = List.filled_by(count, at => Entry {
    label: "{"W".repeat(length)}{at.zero_pad(3)}",
    color: "white",
  })

  sheet = Page { corner: "", title: "", instructions: [], picture: [], entries, footer: "" }
  expect read_sheet(sheet.svg(Shape.parse("#"))).list.map(entry => entry.label)
    == entries.map(entry => entry.label)
}
