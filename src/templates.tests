import file_details
import system { FakeDisk }

with Fs, Disk, FileInfo, FileControl = FakeDisk.new()

fn load_with(files: [(Str, Str)]) -> Catalog {
  for (path, text) in files { Fs.files["root/Templates/{path}"] = text.bytes }
  load(io.Folder.open_to_read("root"))
}

fn Catalog.choice(self, path: Str) -> Str? { @templates[(try best(@fits(path))).index].name }

test "a template is its folder's contents, without the patterns and the litter" {
  catalog = load_with([
    ("A/applies-to.txt", "\u{feff}# For inspections\r\n\r\n*/Inspections/* \r\n"),
    ("A/Forms/Checklist.txt", ""),
    ("A/Forms/.~lock.Checklist.txt#", ""),
    ("A/Thumbs.db", ""),
    ("A/.git/config", ""),
    ("Draft/Notes.txt", ""),
    ("About.txt", ""),
  ])
  expect catalog.templates[0].entries.map(entry => entry.source) == ["Forms", "Forms/Checklist.txt"]
  expect catalog.choice("Site/Inspections/1") == "A"
    and catalog.warnings.map(it => it.path) == ["Templates/Draft"]
}

test "the most precise pattern wins, and then the first template by name" {
  catalog = load_with([
    ("Any/applies-to.txt", "*/Inspections/*"),
    ("Copy of any/applies-to.txt", "*/Inspections/*"),
    ("Pour/applies-to.txt", "Pours/*\n*/Inspections/* concrete*"),
  ])
  expect catalog.choice("Site/Inspections/1 Roof") == "Any"
  expect catalog.choice("Site/Inspections/2 Concrete slab") == "Pour"
  expect catalog.choice("Pours/3") == "Pour"
  expect catalog.choice("Site/Deliveries/1") is none
  expect catalog.choice(".Trash/Inspections/1") is none
}

test "a pattern's blank takes the place of a built-in one" {
  date = time.Date.of(2027, 1, 9) else panic("it's a date")
  catalog = load_with([("A/applies-to.txt", "*/Pour *\n*/On \{\{date}}")])
  text = `{{parent}}|{{name}}|{{date}}`
  for (path, expected) in [
    ("S/Pour 1", "S|Pour 1|2027-01-09"),
    ("S/On Friday", "S|On Friday|Friday"),
  ] {
    expect blanks.fill(text, catalog.fits(path)[0].values(path, date)) == expected
  }
}

test "a mistake in a pattern is reported with its line" {
  expect load_with([("A/applies-to.txt", "a\nb//c")]) fails Mistake {
    path: "Templates/A/applies-to.txt",
    message: "line 2: there's a slash with no name beside it",
  }
}

test "a link can't bring another file into a template" {
  _ = load_with([("A/applies-to.txt", "*")])
  file_details.make_symlink("/etc/shadow", "root/Templates/A/Notes.txt")
  expect load_with([]) fails Mistake { path: "Templates/A/Notes.txt", .. }
}

test "a document that can't be read is copied as it is, with a warning" {
  catalog = load_with([("A/applies-to.txt", "*"), ("A/Form.docx", `not a ZIP {{name}}`)])
  expect catalog.warnings.map(it => it.path) == ["Templates/A/Form.docx"]
  expect catalog.templates[0].entries[0].form?.fill(Map()) == `not a ZIP {{name}}`.bytes
}
