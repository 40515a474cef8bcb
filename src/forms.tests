fn named(name: Str, date: Str = "2027-01-09") -> Values {
  Map.of_pairs([(copy "name", copy name), (copy "date", copy date)])
}

fn filled(file: Str, contents: Str, name: Str) -> Text {
  Form(file, contents.bytes).fill(named(name)).utf8_lossy()
}

expect filled("Notes", `Re: {{name}}`, "A & B") == "Re: A & B"
expect filled("a.HTML", `<b>{{name}}</b>`, "A & <B>") == "<b>A &#38; &#60;B&#62;</b>"
expect filled("a.pdf", `%PDF {{name}}`, "A") == `%PDF {{name}}`

test "a name stays in its own cell of a CSV file" {
  expect filled("a.csv", `x,{{name}},y`, "Roof") == "x,Roof,y"
  expect filled("a.csv", `x,Re {{name}},y`, `6" pipe, east`) == `x,"Re 6"" pipe, east",y`
  expect filled("a.csv", `"a,{{name}}",y`, `6"`) == `"a,6""",y`
  expect filled("a.csv", `x;{{name}};y`, "a,b") == "x;a,b;y"
  expect filled("a.csv", "\u{feff}\{\{name}},y\r\n", "a,b") == "\u{feff}\"a,b\",y\r\n"
}

test "an inch mark, tabs or decimal commas don't spoil a CSV file" {
  (form, expected) = each(
    ("6\" pipe,\{\{name}}\nBolts,9\n", "6\" pipe,\"a,b\"\nBolts,9\n"),
    ("Job\t\{\{name}}\nBolts\t9\n", "Job\ta,b\nBolts\t9\n"),
    ("Job;\{\{name}}\nSizes;1,5 or 2,5\n", "Job;a,b\nSizes;1,5 or 2,5\n"),
  )
  expect filled("a.csv", form, "a,b") == expected
}

test "a file is copied exactly when there's nothing to fill in" (contents: List<u8>, text: Text) {
  file = each("a.txt", "a.csv", "a.xml", "a.jpg")
  expect Form(file, contents).fill(Map()) == contents
  expect Form(file, text.bytes).fill(Map()) == text.bytes
}

test "the edition changes only when the filled form would" {
  form = Form("a", `{{name}}`.bytes)
  expect form.edition(named("A")) != form.edition(named("B"))
  expect form.edition(named("A")) == form.edition(named("A", "2030-01-01"))
  expect form.edition(named("A")) != Form("a", `{{name}}!`.bytes).edition(named("A"))
}
