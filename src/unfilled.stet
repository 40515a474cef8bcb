// Finds the blanks that have no value in a folder's untouched forms and subfolders. They're looked
// for in the template, so those inside a value don't count.
part of furnisher

// Returns each blank's name once, in order.
fn Furnisher.unfilled_blanks(self) -> List<Text> {
  var found = Set<Text>()
  for key, entry in @entries {
    item = @bench.record.items.get(key) else continue
    var lacking = blanks.names_in(names.last(entry.source)).filter(name => @lacks(name))
    if entry.form is some(form) and not @is_sheet(entry) {
      lacking.append(form.blank_names.filter(name => @lacks(name)))
    }

    // Most forms have the same few blanks, so only one of them has to be read.
    if lacking.any(name => not found.has(name)) and @is_as_placed(item) { found.extend(lacking) }
  }

  found.keys().sorted()
}

fn Furnisher.lacks(self, name: Str) -> Bool { not @filling.in_forms.has(name) }

// Unlike for an update, it doesn't matter whether it's open. A shared one goes by its owner.
fn Furnisher.is_as_placed(self, item: Item) -> Bool {
  if item.is_displaced { return false }
  match item.origin {
    :form(written) => @bench.digest(item.path) == written.digest
    :subfolder(_) => @bench.has_subfolder(item.path)
    :theirs | :shared(_) => false
  } catch io.Error { reason: :missing | :denied, .. } {
    false
  }
}
