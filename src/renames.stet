// Works out which of a template's entries is which after it has been rearranged. Otherwise one
// could be put back for those who had deleted it, or be taken for another and be lost.
import ./blanks { Values }
import ./forms { Digest }
import ./item_keys
import ./names
import ./records { Placement, Record, Removed, Signature, tally }
import ./templates { Entry, Template }

// Files each item under the key that its entry has now.
pub fn follow(edit record: Record, template: Template, values: Values) {
  // However the matching goes, no item is lost, repeated or changed.
  claim records.same_placements(record.items, old record.items)
  claim record.folder == old record.folder and record.pending == old record.pending

  var matching = Matching { entries: template.entries, values, unmatched: traces(record) }
  matching.pair_subfolders()
  matching.pair_forms()

  var left = replace(edit record.items, Map())
  record.unplaced = Map()
  for entry in template.entries {
    invariant every placement: Placement {
      tally(record.items, placement) + tally(left, placement) == tally(old record.items, placement)
    }

    // Even an item that's left alone keeps up with its entry, to be recognized later.
    signature = entry.signature()
    if matching.matched.get(entry.key()) is some(trace)
        and left.swap_remove(trace.key) is some(item) {
      record.file(entry.key(), item.with_signature(signature))
    } else {
      record.unplaced[entry.key()] = signature
    }
  }

  dropped = left.entry_list().sorted_by(it => it.key[..])
  for at, it in dropped {
    invariant every placement: Placement {
      tally(record.items, placement)
          + dropped[at..].count(other => other.value.placement() == placement)
        == tally(old record.items, placement)
    }

    key = if item_keys.is_dropped(it.key) { it.key } else { item_keys.as_dropped(it.key) }
    record.file(key, it.value)
  }
}

// Follows the templates that a folder has left, in case it goes back. Otherwise all the changes to
// one would seem to have been made at once, and a form with a new name and contents would be new.
pub fn follow_former(edit record: Record, templates: [Template]) {
  require record.pending is none

  claim records.same_placements(record.items, old record.items)
  claim record.template == old record.template and record.folder == old record.folder

  (home, unplaced) = (copy record.template, copy record.unplaced)
  for template in templates {
    if template.name != home and record.items.any((_, item) => item.former.has(template.name)) {
      record.change_template(template.name)
      follow(edit record, template, Values())
    }
  }

  record.change_template(home)
  record.unplaced = unplaced
}

// Follows the subfolders that were removed, and their own templates, in case they're made again.
pub fn follow_removed(edit removed: List<Removed>, templates: [Template]) {
  for edit it in removed {
    for template in templates {
      if template.entries.first_where(entry => entry.stamp == it.stamp) is some(entry) {
        (it.template, it.key) = (template.name, entry.key())
      }
    }

    for template in templates {
      if template.name == it.template
          and template.entries.first_where(entry => entry.key() == it.key) is some(entry) {
        it.stamp = entry.stamp
      }

      if template.name == it.record.template { follow(edit it.record, template, Values()) }
    }

    follow_former(edit it.record, templates)
    follow_removed(edit it.record.removed, templates)
  }
}

// An entry, in terms of the template as the record last saw it.
data Trace {
  key: Text,
  signature: Signature,
  place: Text?,  // its path in that template, if its subfolder was there
  path: Text?,   // its path in the furnished folder
}

fn traces(record: Record) -> List<Trace> {
  placed = record.items.map((key, item) => Trace {
    key,
    signature: item.signature(),
    place: item_keys.source(key),
    path: record.path_of(key),
  })

  placed + record.unplaced.map((key, signature) => Trace {
    key,
    signature,
    place: item_keys.source(key),
    path: none,
  })
}

type Likeness = same_file | same_contents | same_place | same_path | same_name

fn is_like(likeness: Likeness, new: Trace, earlier: Trace) -> Bool {
  match likeness {
    :same_file => new.signature.stamp == earlier.signature.stamp
    :same_contents => new.signature.original == earlier.signature.original
    :same_place => new.place == earlier.place
    :same_path => new.path is not none and new.path == earlier.path
    :same_name => names.last(item_keys.source(new.key)) == names.last(item_keys.source(earlier.key))
  }
}

type Matching {
  entries: [Entry],
  values: read Values,
  unmatched: List<Trace>,
  matched: Map<Text, Trace> = Map(),  // by the entries' keys
}

fn Matching.pair_subfolders(edit self) {
  _ = @pair([:same_file], is_subfolder)

  // Each subfolder that's matched gives places to those in it.
  while @pair([:same_place], is_subfolder)
    or @pair([:same_path], is_subfolder)
    or @pair_unstamped() {}
}

// In an earlier version's record, a subfolder is known by its forms, if no other has the same ones.
fn Matching.pair_unstamped(edit self) -> Bool {
  for entry in @entries {
    if entry.form is not none or @matched.has(entry.key()) { continue }
    unstamped = @unmatched.filter(it => is_subfolder(it) and it.signature.stamp is none)
    if unstamped.is_empty() { break }
    forms = @entries.filter_map(it => if names.parent(it.source) == entry.source {
      it.form?.original
    } else {
      none
    })

    [only] =
      unstamped.filter(it => not forms.is_empty() and @forms_in(it) == Set.of(forms)) else continue
    @unmatched.retain(it => it.key != only.key)
    @matched[entry.key()] = only
    return true
  }

  false
}

fn Matching.forms_in(self, subfolder: Trace) -> Set<Digest> {
  inside = @unmatched.filter(
    it => names.parent(item_keys.source(it.key)) == item_keys.source(subfolder.key)
  )
  Set.of(inside.filter_map(it => it.signature.original))
}

fn is_subfolder(trace: Trace) -> Bool { trace.signature.original is none }

fn Matching.pair_forms(edit self) {
  _ = @pair([:same_contents, :same_file], trace => not is_subfolder(trace))

  // The surest signs come first. Contents outrank names, since a name can pass to another form. But
  // a form that was dropped earlier mustn't take the entry of one that was only just revised.
  @pair_by_contents(is_dropped: false)
  @pair_forms_by([:same_place], is_dropped: false)
  @pair_by_contents(is_dropped: true)
  @pair_by_name(is_dropped: false)
  @pair_forms_by([:same_place], is_dropped: true)
  @pair_by_name(is_dropped: true)
}

fn Matching.pair_by_contents(edit self, is_dropped: Bool) {
  @pair_forms_by([:same_contents, :same_place], is_dropped)
  @pair_forms_by([:same_contents, :same_name], is_dropped)
  @pair_forms_by([:same_contents], is_dropped)
}

fn Matching.pair_by_name(edit self, is_dropped: Bool) {
  @pair_forms_by([:same_path], is_dropped)
  @pair_forms_by([:same_name], is_dropped)
}

fn Matching.pair_forms_by(edit self, signs: [Likeness], is_dropped: Bool) {
  _ = @pair(
    signs,
    trace => not is_subfolder(trace) and item_keys.is_dropped(trace.key) == is_dropped,
  )
}

// Gives each unmatched entry the first candidate that shows all the signs. Returns whether any got
// one.
fn Matching.pair(edit self, signs: [Likeness], is_candidate: fn(Trace) -> Bool) -> Bool {
  count = @matched.size
  for entry in @entries {
    if @unmatched.is_empty() { break }
    if @matched.has(entry.key()) { continue }
    new = @trace(entry)
    at = @unmatched.find_where(earlier => {
      is_subfolder(earlier) == is_subfolder(new)
        and is_candidate(earlier)
        and signs.all(sign => is_like(sign, new, earlier))
    }) else continue

    @matched[new.key] = @unmatched.remove(at)
  }

  @matched.size > count
}

fn Matching.trace(self, entry: Entry) -> Trace {
  (above, name) = (names.parent(entry.source), names.last(entry.source))
  parent = @matched.get(item_keys.of_subfolder(above))
  place: Str? = if above.is_empty() { "" } else { parent?.place }
  path: Str? = if above.is_empty() { "" } else { parent?.path }
  Trace {
    key: entry.key(),
    signature: entry.signature(),
    place: place.map(it => names.join(it, name)),
    path: path.map(it => names.join(it, blanks.fill(name, @values))),
  }
}
