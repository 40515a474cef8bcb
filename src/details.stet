// What one folder's blanks are filled with: its own values, and the details from its sheets.
import ./blanks { Values }
import ./names

// `folder` is the path of the one that holds it.
pub data Sheet { folder: Text, details: Frozen<Values> }

pub type Filling {
  pub readonly own: Values,  // the pattern's blanks, and the built-in ones
  pub readonly in_forms: Values,
  pub readonly in_names: Values,
}

// Whether the sheet is in the folder at `path`, or in one above it.
spec fn Sheet.covers(self, path: Str) -> Bool {
  @folder.is_empty()
    or (path.starts_with(@folder) and (path.size == @folder.size or path[@folder.size] == '/'))
}

// Whether `detail` is what the nearest sheet that gives `name` says, or none if no sheet does.
spec fn is_nearest(detail: Text?, name: Text, folder: Str, sheets: [Sheet]) -> Bool {
  if detail is none {
    every sheet in sheets { not (sheet.covers(folder) and sheet.details.has(name)) }
  } else {
    any sheet in sheets {
      sheet.covers(folder) and sheet.details.get(name) == detail and every other in sheets {
        if other.covers(folder) and other.details.has(name) {
          other.folder.size <= sheet.folder.size
        }
      }
    }
  }
}

// Looks up only the blanks that are `used`, since a sheet may give thousands.
pub fn Filling.new(take own: Values, folder: Str, sheets: [Sheet], used: [Text]) -> Filling {
  // The folder's own values always win, and then the nearest sheet.
  claim identical(result.own, old own)
  claim every name, value in old own {
    result.in_forms.get(name) == value and result.in_names.get(name) == value
  }

  claim every name in used {
    (old own).has(name) or is_nearest(result.in_forms.get(name), name, folder, sheets)
  }

  // Whatever sheets it's given, it has nothing from another site's or job's.
  claim every name, value in result.in_forms {
    (old own).has(name)
      or any sheet in sheets { sheet.covers(folder) and sheet.details.get(name) == value }
  }

  // Names have the same details, and none can lead a name into another folder.
  claim every name, value in result.in_names {
    (old own).has(name)
      or (result.in_forms.get(name) is some(detail)
        and value == name_part(detail)
        and not value.has('/'))
  }

  var in_forms = copy own, in_names = copy own
  for name in used {
    if own.has(name) { continue }
    detail = nearest(sheets, folder, name) else continue
    in_names[name] = name_part(detail)
    in_forms[name] = detail
  }

  Filling { own, in_forms, in_names }
}

// Details are never filled into a sheet, or it could feed on itself.
pub fn Filling.inside(self, is_sheet: Bool) -> read Values {
  if is_sheet { @own } else { @in_forms }
}

fn nearest(sheets: [Sheet], folder: Str, name: Text) -> Text? {
  claim is_nearest(result, name, folder, sheets)

  givers = sheets.filter(it => names.below(folder, it.folder) is not none and it.details.has(name))
  copy (try givers.max_by(it => it.folder.size)).details.get(name)
}

fn name_part(detail: Str) -> Text {
  claim not result.has('/')

  var part = ""
  for c in detail.chars {
    part.push_char(if c is '/' | '\\' | ':' | '*' | '?' | '"' | '<' | '>' | '|' { '-' } else { c })
  }

  part
}
