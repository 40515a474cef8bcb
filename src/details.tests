fn sheet(folder: Str, pairs: [(Text, Text)]) -> Sheet {
  Sheet { folder, details: Frozen.of(Map.of_pairs(pairs)) }
}

const text = `{{name}}, {{client}}, {{address}}`

fn filling(folder: Str, sheets: [Sheet]) -> Filling {
  Filling(Map.of_pairs([(copy "name", copy "A: 1")]), folder, sheets, blanks.names_in(text))
}

test "the nearest sheet that gives a blank wins, but never over the folder's own value" {
  var sheets: List<Sheet> = [
    sheet("", [("client", "TBC"), ("address", "Leith")]),
    sheet("Quay", [("client", "Harbour"), ("name", "X")]),
    sheet("Quay/1", [("client", "Tenant")]),
    sheet("Quay/2/Photos", [("client", "Below")]),
  ]
  if each(true, false) { sheets.reverse() }
  (folder, client) =
    each(("Quay/1", "Tenant"), ("Quay/12", "Harbour"), ("Quay/2", "Harbour"), ("Quay 2/1", "TBC"))
  expect blanks.fill(text, filling(folder, sheets).in_forms) == "A: 1, {client}, Leith"
}

test "a detail gets hyphens in a name, and isn't filled into a sheet" {
  it = filling("Quay", [sheet("", [("client", `é/\:*?"<>|{{name}}`)])])
  expect blanks.fill(text, it.in_names) == `A: 1, é---------{{name}}, {{address}}`
  expect blanks.fill(text, it.inside(is_sheet: false)) == `A: 1, é/\:*?"<>|{{name}}, {{address}}`
  expect blanks.fill(text, it.inside(is_sheet: true)) == `A: 1, {{client}}, {{address}}`
}
