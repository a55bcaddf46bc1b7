import random
import ./model
import ./printed { Printed, read_sheet }

fn print_page(title: Str, labels: [Text]) -> Printed {
  entries = labels.map(label => Entry { label, color: "white" })
  sheet = Page { corner: "", title, instructions: [], picture: [], entries, footer: "" }
  read_sheet(sheet.svg(Shape.parse("#")))
}

fn listed(labels: [Text]) -> List<Text> { print_page("", labels).list.map(entry => entry.label) }

test "every word of a long list has its own place on the page" {
  (count, length) = (each(1, 5, 6, 31, 500), each(1, 8, 40))
  labels = List.filled_by(count, at => "{"W".repeat(length)}{at.zero_pad(3)}")
  expect listed(labels) == labels
}

// Each list is made of a few letters that are neighbors, so that it's full of ties and prefixes.
test "the list is in alphabetical order, whatever order its words come in" {
  neighbors = List.filled_by(model.alphabet.size - 2, at => model.alphabet[at..at + 3].join(""))
    + ["OÔƠŒEÉ", "OŒEFP", model.alphabet.join("")]
  letters = each(neighbors).char_list()
  var rng = random.new(each(0..3)), labels = Map<List<Char>, Text>()
  for _ in 0..60 {
    word = List.filled_by(rng.between(1, 3), _ => letters[rng.below(letters.size)])
    labels[word] =
      word.map(letter => "{letter}{["", "", " ", "-", "'", "’"][rng.below(6)]}").join("")
  }

  list = listed(labels.values())
  expect list.sorted() == labels.values().sorted() and listed(labels.values().reversed()) == list
  for at in 1..list.size { expect model.comes_before(list[at - 1], list[at]) }
}

// These are about the widest English that has no M or W.
test "an English title or word is printed as large as one of narrow letters" {
  title = each(
    "OUR SECOND GRADE HUNT FOR BUGS AND GRUBS",
    "“Good Dog!” — Our Neighborhood’s Hounds and Pups",
  )
  (label, count) =
    (each("GROUNDHOG", "HOUND", "DOUGHNUT", "UNDERGROUND"), each(1, 16, 21, 26, 31, 40, 60))
  wide = print_page(title, List.filled(count, "{label}"))
  narrow = print_page("i".repeat(title.char_count()), List.filled(count, "I".repeat(label.size)))
  expect wide.title_size == narrow.title_size and wide.list[0].size == narrow.list[0].size
}

test "an English title is made smaller if it would cross the margins" {
  ems = 29.07  // This was measured in DejaVu Sans.
  expect 680.0 < ems * print_page("GROUNDHOG DAY AROUND OUR SCHOOL GROUNDS", []).title_size <= 700.0
}
