// A template's subfolder may be furnished in turn, so several records can have an item at one path.
// This finds the others that do. Paths are below the folder that's being furnished.
import io
import ./blanks { Values }
import ./details { Filling, Sheet }
import ./identity { FolderId }
import ./item_keys
import ./ledger { Ledger }
import ./names
import ./nesting
import ./records { Item, Origin, Record }
import ./renames
import ./sheets
import ./templates { Catalog }
import ./workbench

// A furnished folder. Its `path` is below the root.
pub data Relative { folder: FolderId, path: Text }

pub data Kin {
  root: read io.Folder,
  catalog: read Catalog,
  path: Str,  // of the folder that's being furnished, below the root
  above: List<Relative> = [],
  sheets: [Sheet] = [],  // those that it reads
}

// Another record's item.
pub data Holder {
  relative: Relative,
  item: Item,
  goal: Text?,  // where its template wants it, if that's anywhere in this folder
}

// Whether the template of `record` can give anything to the folder at `path` below its own.
pub fn reaches(record: Record, path: Str) -> Bool {
  record.holder(path) is not none
    or (record.pending is some(step) and names.below(path, step.item.path) is not none)
}

// Returns the others' items that are at `path`, or were until someone deleted them.
pub fn Kin.holders(self, folder: io.Folder, path: Str, edit book: Ledger) -> List<Holder> {
  @items_around(folder, path, edit book).filter(it => {
    not it.item.is_displaced and it.place() == names.join(@path, path)
  })
}

// Whether another's item would be at `path`, but was deleted while it had an earlier name.
pub fn Kin.was_deleted(self, folder: io.Folder, path: Str, edit book: Ledger) -> Bool {
  @items_around(folder, path, edit book).any(it => {
    it.goal == path and (it.item.is_displaced or not @root.exists(it.place()))
  })
}

// Whether a person made `folder`, the one being furnished, where an outer template gives one.
pub fn Kin.is_remade(self, folder: FolderId, book: Ledger) -> Bool {
  not @above.is_empty()
    and not nesting.is_template_made(folder, @above.map(it => record_of(it, book)))
}

// Returns the record of a furnished subfolder that another template removed from `path`.
pub fn Kin.removed_from(self, folder: io.Folder, path: Str, book: Ledger) -> Record? {
  for relative in @above + @inside(folder, path, book) {
    for it in reverse record_of(relative, book).removed {
      if names.join(relative.path, it.path) == names.join(@path, path) { return it.record }
    }
  }

  none
}

// The subfolder at `path` has been made again, so `inner` would go stale in any other record.
pub fn Kin.forget_removed(self, folder: io.Folder, path: Str, inner: Record, edit book: Ledger) {
  // Those records lose no item.
  claim before Ledger.save(ledger, saved) {
    ledger.records.get(saved.folder) is some(earlier) and records.keeps_items(earlier, none, saved)
  }

  for relative in @above + @inside(folder, path, book) {
    var record = record_of(relative, book)
    record.forget_removed(inner)
    if record != record_of(relative, book) { book.save(record) }
  }
}

fn Holder.place(self) -> Text { names.join(@relative.path, @item.path) }

// Returns all the items of the other furnished folders that `path` is in.
fn Kin.items_around(self, folder: io.Folder, path: Str, edit book: Ledger) -> List<Holder> {
  var found = List<Holder>()
  for relative in @above + @inside(folder, path, book) {
    // A record says where its items are only once its last step has been concluded.
    if record_of(relative, book).pending is not none {
      opened = identity.open(@root, relative.path, relative.folder)
        else fail @root.error(relative.path, :changed)
      _ = workbench.finish_pending_step(opened, record_of(relative, book), edit book)
    }

    found.append(@items_of(relative, record_of(relative, book)))
  }

  found
}

// These are looked for on the disk, since the furnishing may have just moved them.
fn Kin.inside(self, folder: io.Folder, path: Str, book: Ledger) -> List<Relative> {
  var found = List<Relative>()
  for above in names.ancestors(path) {
    if above.is_empty() { continue }
    id = identity.at(folder, above) else continue
    if book.records.has(id) {
      found.push(Relative { folder: id, path: names.join(@path, above) })
    }
  }

  found
}

fn record_of(relative: Relative, book: Ledger) -> Record {
  book.records.get(relative.folder) else panic("a relative is furnished")
}

// The goals come from the templates as they are now, so it doesn't matter whose turn comes first. A
// folder that its template no longer fits wants its items where they are, as any does those that
// it spares.
fn Kin.items_of(self, relative: Relative, take record: Record) -> List<Holder> {
  fits = @catalog.fits(relative.path)
    .filter(fit => @catalog.templates[fit.index].name == record.template)
  values = templates.best(fits).map(fit => {
    used = @catalog.templates[fit.index].blank_names
    own = fit.values(relative.path, record.date)
    Filling(own, relative.path, @sheets + @sheets_down_to(relative.path), used).in_names
  })

  if @catalog.templates.first_where(it => it.name == record.template) is some(template) {
    renames.follow(edit record, template, values else Values())
  }

  var holders = List<Holder>()
  for key, item in record.items {
    place = names.join(relative.path, item.path)
    if item.is_spared and not item.is_displaced and @root.exists(place) {
      holders.push(Holder { relative, item, goal: copy names.below(place, @path) })
      continue
    }

    home = if values is some(known) { record.home_of(item_keys.source(key), known) } else { none }
    wanted = names.join(relative.path, home else item.path)
    goal: Text? = if item_keys.is_dropped(key) { none } else { copy names.below(wanted, @path) }
    holders.push(Holder { relative, item, goal })
  }

  holders
}

// Returns the sheets below this folder that the one at `path` reads. An inner folder's sheet
// mustn't hold up this one, so any that can't be read for now is left out.
fn Kin.sheets_down_to(self, path: Str) -> List<Sheet> {
  ([path] + names.ancestors(path)).filter_map(folder => {
    if folder.size <= @path.size { return none }
    :found(contents) = sheets.look_in(@root, folder) else return none
    Sheet { folder, details: contents.details }
  })
}

// Changes where another record says that its item came from.
pub fn Holder.set_origin(self, origin: Origin, edit book: Ledger) {
  // That record loses no item.
  claim before Ledger.save(_, saved) {
    (old book).records.get(saved.folder) is some(earlier)
      and records.keeps_items(earlier, none, saved)
  }

  if @item.origin == origin { return }
  var record = record_of(@relative, book)
  record.set_origin(record.holder(@item.path) else panic("it's the holder"), origin)
  book.save(record)
}
