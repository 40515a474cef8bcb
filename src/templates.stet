// The templates, as read from the Templates folder, and the choice of one for a folder.
import io
import time
import unicode
import ./blanks { Values }
import ./forms { Form }
import ./identity { Stamp }
import ./item_keys
import ./names
import ./patterns { Pattern }
import ./records { Signature }

// The file in each template that has its patterns, one on each line.
pub const patterns_file = "applies-to.txt"

// A form, or else a subfolder. `source` is its path in the template, which may have blanks.
pub data Entry { source: Text, form: Form?, stamp: Stamp }

pub fn Entry.signature(self) -> Signature { Signature { original: @form?.original, stamp: @stamp } }

// What a folder's record files the entry under.
pub fn Entry.key(self) -> Text {
  if @form is none { item_keys.of_subfolder(@source) } else { @source }
}

// A subfolder comes before the entries that are in it.
pub data Template {
  name: Text,
  patterns: List<Pattern>,
  entries: List<Entry>,
  blank_names: List<Text>,  // each blank that's in an entry or its name, once
}

fn blanks_of(entries: [Entry]) -> List<Text> {
  in_names = entries.flat_map(it => blanks.names_in(it.source))
  Set.of(in_names + entries.flat_map(it => it.form?.blank_names else [])).keys()
}

// `warnings` are the mistakes that don't keep the other templates from being used.
pub data Catalog { templates: List<Template> = [], warnings: List<Mistake> = [] }

pub data Mistake { path: Text, message: Text }

// A template that fits a folder: its position in the catalog, and what its pattern found.
pub data Fit { index: Size, precision: Int, found: Values }

// Returns every way in which a template fits the folder at `path`.
pub fn Catalog.fits(self, path: Str) -> List<Fit> {
  var fits = List<Fit>()
  if names.is_hidden(path) { return fits }
  for index, template in @templates {
    for pattern in template.patterns {
      found = pattern.fit(path) else continue
      fits.push(Fit { index, precision: pattern.precision(), found })
    }
  }

  fits
}

// Returns the most precise fit, and of equal ones the first.
pub fn best(fits: [Fit]) -> Fit? { fits.min_by(fit => -fit.precision) }

// Returns the value of each blank for the folder at `path`, which was first furnished on `date`.
pub fn Fit.values(self, path: Str, date: time.Date) -> Values {
  var values = Values()
  values["name"] = unicode.nfc(names.last(path))
  values["parent"] = unicode.nfc(names.last(names.parent(path)))
  values["date"] = "{date}"
  for name, value in @found { values[name] = value }
  values
}

// Reads all the templates. One mistake fails them all, or the folders that were meant for the
// broken template could get another.
pub fn load(root: io.Folder) -> Catalog {
  var catalog = Catalog {}
  for entry in root.list(names.templates) {
    if entry.stat.kind is not :folder or is_ignored(entry.name) { continue }
    path = names.join(names.templates, entry.name)
    template_patterns = load_patterns(root, names.join(path, patterns_file))
    if template_patterns.is_empty() {
      message = "not used, since it has no pattern in {patterns_file}"
      catalog.warnings.push(Mistake { path, message })
      continue
    }

    entries = load_entries(root, path)
    for it in entries {
      if it.form?.is_unreadable() != true { continue }
      message = "copied with no blanks filled, since it's damaged, encrypted or in the ZIP64 format"
      catalog.warnings.push(Mistake { path: names.join(path, it.source), message })
    }

    catalog.templates.push(Template {
      name: entry.name,
      patterns: template_patterns,
      blank_names: blanks_of(entries),
      entries,
    })
  }

  catalog
}

fn load_patterns(root: io.Folder, path: Str) -> List<Pattern> {
  text = root.read_text(path) catch io.Error { reason: :missing, .. } { "" }
  var found = List<Pattern>()
  for index, line in text.trim_prefix("\u{feff}").lines() {
    if line.is_blank() or line.starts_with("#") { continue }
    pattern = patterns.parse(line.trim()) catch mistake {
      fail Mistake { path, message: "line {index + 1}: {mistake.message}" }
    }

    found.push(pattern)
  }

  found
}

fn load_entries(root: io.Folder, top: Str) -> List<Entry> {
  var entries = List<Entry>()
  for entry in root.walk(top, path => not is_ignored(names.last(path))) {
    name = names.last(entry.name)
    if entry.name == patterns_file or is_ignored(name) { continue }

    // An editor's copy of a form would be taken for the form itself, under a new name.
    if entry.stat.kind is :file and names.is_editor_copy(name) { continue }
    path = names.join(top, entry.name)
    form: Form? = match entry.stat.kind {
      :folder => none
      :file => Form(name, root.read(path))
      else => fail Mistake { path, message: "a template can hold only files and folders" }
    }

    entries.push(Entry { source: entry.name, form, stamp: identity.stamp(root, path, entry.stat) })
  }

  entries
}

// Hidden files, and what editors and file managers leave behind, are no part of a template.
pub fn is_ignored(name: Str) -> Bool {
  name.starts_with(".")
    or name.ends_with("~")
    or names.is_editor_lock(name)
    or names.is_litter(name)
}
