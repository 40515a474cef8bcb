// Recognizes a form that was renamed or moved in its template. Otherwise it would count as a new
// one, and be put back for those who had deleted it.
import ./blanks { Values }
import ./names
import ./records { Item, Record }
import ./templates { Entry, Template }

// What a new entry can share with an item that the template has dropped, the surest sign first.
type Likeness = same_path | same_name | same_contents

// Files each such item under its new key.
pub fn follow(edit record: Record, template: Template, values: Values) {
  keys = Set.of(template.entries.map(entry => entry.key()))
  var dropped = record.items.keys().filter(key => not keys.has(key))
  for likeness in Likeness.all {
    for entry in template.entries {
      if record.items.has(entry.key()) { continue }
      at = dropped.find_where(key => {
        record.items.get(key) is some(item) and is_like(likeness, entry, key, item, values)
      }) else continue

      item = record.items.swap_remove(dropped.remove(at)) else panic("it was just found")
      record.items[entry.key()] = item
    }
  }

  // Even an item that's left alone keeps up with the template's file, to be recognized later.
  for entry in template.entries {
    if edit record.items.get(entry.key()) is some(item) { item.original = entry.form?.original }
  }
}

fn is_like(likeness: Likeness, entry: Entry, key: Str, item: Item, values: Values) -> Bool {
  if (entry.form is none) != (item.original is none) { return false }
  match likeness {
    :same_path => blanks.fill(entry.source, values) == item.path
    :same_name => entry.form is not none and names.last(entry.source) == names.last(key)
    :same_contents => entry.form is some(form) and item.original == form.original
  }
}
