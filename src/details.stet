// What one folder's blanks are filled with: its own values, and the details from its sheets.
import ./blanks { Values }
import ./names

// `folder` is the path of the one that holds it.
pub data Sheet { folder: Text, details: Frozen<Values> }

pub type Filling {
  pub readonly own: Values,  // the pattern's blanks, and the built-in ones
  pub readonly in_forms: Values,
  pub readonly in_names: Values,
}

// Looks up only the blanks that are `used`, since a sheet may give thousands.
pub fn Filling.new(take own: Values, folder: Str, sheets: [Sheet], used: [Text]) -> Filling {
  var in_forms = copy own, in_names = copy own
  for name in used {
    if own.has(name) { continue }
    detail = nearest(sheets, folder, name) else continue
    in_names[name] = name_part(detail)
    in_forms[name] = detail
  }

  Filling { own, in_forms, in_names }
}

// Details are never filled into a sheet, or it could feed on itself.
pub fn Filling.inside(self, is_sheet: Bool) -> read Values {
  if is_sheet { @own } else { @in_forms }
}

fn nearest(sheets: [Sheet], folder: Str, name: Str) -> Text? {
  givers = sheets.filter(it => names.below(folder, it.folder) is not none and it.details.has(name))
  copy (try givers.max_by(it => it.folder.size)).details.get(name)
}

fn name_part(detail: Str) -> Text {
  var part = ""
  for c in detail.chars {
    part.push_char(if c is '/' | '\\' | ':' | '*' | '?' | '"' | '<' | '>' | '|' { '-' } else { c })
  }

  part
}
