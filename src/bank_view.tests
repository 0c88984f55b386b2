import ./steering { word_of }

// Garden 1's bank is CURLY, JAR, NEAT and WHEEL. Returns what's drawn of it in the chosen styles.
fn styled_after(draft: Str, is_chosen: fn(Style) -> Bool) -> Text {
  var app = App.new(1)
  for letter in word_of(draft) { app.type_letter(letter) }
  rows = draw(app, (30, 8))
    .runs()[2..]
    .map(row => row.filter(run => is_chosen(run.style)).map(run => run.text.trim()).join(""))
  rows.filter(text => not text.is_empty()).join(" ")
}

test "only the words that don't begin with the draft fade" {
  (draft, faded) = each(
    ("", ""),
    ("wh", "CURLY↰↑↱↰↱ JAR↰↑↱ NEAT↱↑↑↱"),
    ("jars", "CURLY↰↑↱↰↱ JAR↰↑↱ NEAT↱↑↑↱ WHEEL↱↰↑↑↰"),
  )
  expect styled_after(draft, style => style.dim) == faded
}

test "the draft is marked in a word that begins with it" {
  (draft, marked) = each(("", ""), ("wh", "WH"), ("jar", "JAR"), ("jars", ""), ("ea", ""))
  expect styled_after(draft, style => style.reverse) == marked
}

test "a letter and its arrow have the color of their turn" {
  expect styled_after("", style => style.color == :cyan) == "CL↰↰ J↰ HL↰↰"
  expect styled_after("", style => style.color == :magenta) == "RY↱↱ R↱ NT↱↱ W↱"
}
