fn named(name: Str, date: Str = "2027-01-09") -> Values {
  Map.of_pairs([(copy "name", copy name), (copy "date", copy date)])
}

fn filled(file: Str, contents: Str, name: Str) -> Text {
  Form(file, contents.bytes).fill(named(name)).utf8_lossy()
}

expect filled("Notes", `Re: {{name}}`, "A & B") == "Re: A & B"
expect filled("a.HTML", `<b>{{name}}</b>`, "A & <B>") == "<b>A &#38; &#60;B&#62;</b>"
expect filled("a.pdf", `%PDF {{name}}`, "A") == `%PDF {{name}}`

test "a name stays in its own cell of a CSV file" {
  expect filled("a.csv", `x,{{name}},y`, "Roof") == "x,Roof,y"
  expect filled("a.csv", `x,Re {{name}},y`, `6" pipe, east`) == `x,"Re 6"" pipe, east",y`
  expect filled("a.csv", `"a,{{name}}",y`, `6"`) == `"a,6""",y`
  expect filled("a.csv", `x;{{name}};y`, "a,b") == "x;a,b;y"
  expect filled("a.csv", "\u{feff}\{\{name}},y\r\n", "a,b") == "\u{feff}\"a,b\",y\r\n"
}

test "an inch mark, tabs or decimal commas don't spoil a CSV file" {
  (form, expected) = each(
    ("6\" pipe,\{\{name}}\nBolts,9\n", "6\" pipe,\"a,b\"\nBolts,9\n"),
    ("Job\t\{\{name}}\nBolts\t9\n", "Job\ta,b\nBolts\t9\n"),
    ("Job;\{\{name}}\nSizes;1,5 or 2,5\n", "Job;a,b\nSizes;1,5 or 2,5\n"),
  )
  expect filled("a.csv", form, "a,b") == expected
}

table Cell     | written: Str      | means: Str {
  word         | "Bolts"           | "Bolts"
  empty        | ""                | ""
  inch_mark    | `6" pipe`         | `6" pipe`
  blank        | `Re {{name}}`     | `Re {{name}}`
  marked_blank | `6" {{name}}`     | `6" {{name}}`
  quoted       | "\"a,;\t\"\"\n\"" | "a,;\t\"\n"
  quoted_blank | `"a"",{{name}}"`  | `a",{{name}}`
  punctuated   | "1?5?6?7"         | "1?5?6?7"
}

table Separator | mark: Str | other: Str {
  comma         | ","       | ";"
  semicolon     | ";"       | ","
  tab           | "\t"      | ","
}

// Reads cells as a spreadsheet does, for which a quote is special only at the start of one.
fn read_cells(text: Str, separator: Separator) -> List<Text> {
  var cells: List<Text> = [""], is_quoted = false, may_open = true
  for c in text.chars {
    if c == '"' and (is_quoted or may_open) {
      if not is_quoted and not cells[cells.size - 1].is_empty() { cells[cells.size - 1].push('"') }
      (is_quoted, may_open) = (not is_quoted, true)
    } else if not is_quoted and ("{c}" == separator.mark or c == '\n') {
      cells.push("")
      may_open = true
    } else {
      cells[cells.size - 1].push_char(c)
      may_open = false
    }
  }

  cells
}

test "whatever is in a CSV form, filling it changes only the cells that have blanks" (
  rows: List<[Cell; 2]>,
  separator: Separator,
) {
  name = each("Roof", `6" pipe`, "a,b;c\td", "a\nb")
  table_rows = [[Cell.word, Cell.blank]] + rows
  form = table_rows.map(row => row.map(cell => copy cell.written).join(separator.mark)).join("\n")
  cells = table_rows.flat_map(row => row.map(cell => cell.means.replace("?", separator.other)))
  expect read_cells(filled("a.csv", form.replace("?", separator.other), name), separator)
    == cells.map(cell => cell.replace(`{{name}}`, name))
}

test "a file is copied exactly when there's nothing to fill in" (contents: List<u8>, text: Text) {
  file = each("a.txt", "a.csv", "a.xml", "a.jpg")
  expect Form(file, contents).fill(Map()) == contents
  expect Form(file, text.bytes).fill(Map()) == text.bytes
}

test "the edition changes only when the filled form would" {
  form = Form("a", `{{name}}`.bytes)
  expect form.edition(named("A")) != form.edition(named("B"))
  expect form.edition(named("A")) == form.edition(named("A", "2030-01-01"))
  expect form.edition(named("A")) != Form("a", `{{name}}!`.bytes).edition(named("A"))
}

test "no two sets of values have one edition, whatever slashes and NULs are in them" {
  form = Form("a", `{{name}} {{date}}`.bytes)
  values = ["", "/", "\0", "\0s", "\0n", "s", "a/", "/a", "a"]
  var editions = Set.of([form.edition(Map())])
  for name in values {
    expect editions.add(form.edition(Map.of_pairs([(copy "name", copy name)])))
    for date in values { expect editions.add(form.edition(named(name, date))) }
  }
}

test "an edition with no details is the one that earlier versions recorded" {
  text = `{{name}} {{client}} {{date}}`
  expect Form("a", text.bytes).edition(named("A\\B")) == digest("{digest(text)}/A\\B/\0/2027-01-09")
}
