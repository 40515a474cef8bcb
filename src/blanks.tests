fn site(value: Str) -> Values { Map.of_pairs([(copy "site", copy value)]) }

expect fill(`At {{site}}, {{ Site }}.`, site("Kiln Lane")) == "At Kiln Lane, Kiln Lane."
expect fill(`{{{site}}}`, site("A")) == `{A}`
expect fill(`{{weather}} {{}} {{site} {{site`, site("A")) == `{{weather}} {{}} {{site} {{site`
expect fill(`{{site}}`, site(`{{site}}!`)) == `{{site}}!`
expect find_all(`é{{Größe}}`) == [Blank { start: 2, end: 13, name: "größe" }]

table Piece | text: Str {
  open      | `{`
  close     | `}`
  twice     | `{{`
  blank     | `{{site}}`
  word      | "é"
}

test "filling agrees with a plain replacement" (pieces: List<Piece>) {
  text = pieces.map(piece => piece.text).join("")
  expect fill(text, site("A")) == text.replace(`{{site}}`, "A")
}

test "with no values, any text is left as it is" (text: Text) { expect fill(text, Map()) == text }
