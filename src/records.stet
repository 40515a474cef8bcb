// What was put into one furnished folder. An item stays in the record after someone deletes it,
// which is what keeps it from being put back.
import json { Json }
import time
import ./blanks { Values }
import ./forms { Digest }
import ./identity { FolderId, Stamp }
import ./item_keys
import ./names

pub data Record {
  folder: FolderId,
  path: Text,  // where the folder was when its template was chosen
  template: Text,
  date: time.Date,                 // when it was first furnished
  items: Map<Text, Item> = Map(),  // by their keys, which item_keys.stet describes
  // The template's other entries as they were last seen, so that none is taken for a renamed item.
  unplaced: Map<Text, Signature> = Map(),
  // A step that was about to be taken. Only the disk can say whether it was.
  pending: Step? = none,
  met_requests: List<Stamp> = [],  // those that are still there, so that they don't ask again
  removed: List<Removed> = [],     // the latest last
}

// A furnished subfolder that the watcher removed, and may make again. The first three say which
// template's entry it was last seen to be.
pub data Removed { template: Text, key: Text, stamp: Stamp?, path: Text, record: Record }

pub Record is Json { is_saved = true }

// Only an add is for an item that isn't in the record.
pub fn Record.is_sound(self) -> Bool {
  step = @pending else return true
  step.kind is :add or @items.has(step.key)
}

// What a template's entry is recognized by, whatever it's called.
pub data Signature { original: Digest?, stamp: Stamp? }

pub data Item {
  path: Text,            // below the furnished folder
  original: Digest?,     // of the template's file as it was last seen, or none for a subfolder
  stamp: Stamp? = none,  // of the template's file or subfolder. Earlier versions kept none.
  origin: Origin,
  // It was deleted and its path went to another item, so whatever is there now isn't this one.
  is_displaced: Bool = false,
  // What it was in each template that its folder has left, by the template's name.
  former: Map<Text, Filing> = Map(),
  // It was there when a request changed its folder's template, and isn't as the new one wants.
  is_spared: Bool = false,
}

// What was put in the folder and where, which is what shows that it has been edited or deleted.
pub spec data Placement { path: Text, origin: Origin, is_displaced: Bool }

pub spec fn Item.placement(self) -> Placement {
  Placement { path: @path, origin: @origin, is_displaced: @is_displaced }
}

pub spec fn tally(items: Map<Text, Item>, placement: Placement) -> Int {
  items.entry_list().count(entry => entry.value.placement() == placement)
}

// No item has been lost, repeated or changed, whatever keys they have.
pub spec fn same_placements(items: Map<Text, Item>, others: Map<Text, Item>) -> Bool {
  every placement: Placement { tally(items, placement) == tally(others, placement) }
}

pub data Filing { key: Text, signature: Signature }

pub fn Item.is_form(self) -> Bool { @original is not none }

pub fn Item.signature(self) -> Signature { Signature { original: @original, stamp: @stamp } }

pub fn Item.with_signature(self, signature: Signature) -> Item {
  Item { ..self, original: signature.original, stamp: signature.stamp }
}

// `theirs` is something that already had the name, and so stands in for the template's item.
// `shared` is the same, but is known to be a form that a nested template put there.
pub type Origin = form(Written) | subfolder(FolderId) | theirs | shared(Written)

pub fn Origin.is_own(self) -> Bool { self is :form(_) | :subfolder(_) }

pub fn Origin.for_owner(self) -> Origin {
  if self is :shared(written) { :form(written) } else { self }
}

pub fn Origin.for_onlooker(self) -> Origin {
  if self is :form(written) | :shared(written) { :shared(written) } else { :theirs }
}

pub data Written { edition: Digest, digest: Digest }

// One change to a furnished folder. `item` is the item as it will be, or for a withdrawal as it
// was. `inner` is the record of the furnished subfolder that it removes or makes again.
pub data Step { kind: StepKind, key: Text, item: Item, inner: Box<Record>? = none }

pub type StepKind = add | replace | move | withdraw

// Whether every item of `earlier` is still in `later`, unless `step` withdraws it.
pub spec fn keeps_items(earlier: Record, step: Step?, later: Record) -> Bool {
  every key, _ in earlier.items {
    later.items.has(key) or (step is some(it) and it.kind is :withdraw and it.key == key)
  }
}

// Whether `record` is for the subfolder that `step` makes again, and has all the removed one's
// items.
pub spec fn is_handed_on(step: Step?, record: Record) -> Bool {
  step is some(it)
    and it.kind is :add
    and it.item.origin == :subfolder(record.folder)
    and it.inner is some(inner)
    and identical(record.items, inner.value.items)
}

// Notes that `step` was taken.
pub fn Record.apply(edit self, step: Step) {
  // An item is forgotten only when it's withdrawn.
  claim every key: Text {
    if (old @items).has(key) and not (step.kind is :withdraw and key == step.key) {
      @items.has(key)
    }
  }

  claim if step.kind is not :withdraw { @items.get(step.key) == step.item }
  claim @pending == old @pending

  // A furnished subfolder's record is kept when the subfolder is removed.
  claim if step.kind is :withdraw and step.inner is some(inner) {
    @removed.last() is some(kept) and identical(kept.record, inner.value)
  }

  if step.kind is :withdraw {
    _ = @items.swap_remove(step.key)
    if step.inner is some(inner) { @keep_removed(step.key, step.item, inner.value) }
    return
  }

  if step.inner is some(inner) { @forget_removed(inner.value) }
  if step.kind is :add | :move { @displace(step.item.path) }
  if step.kind is :move and @items.get(step.key) is some(before) {
    @move_contents(before.path, step.item.path)
  }

  @place(step.key, step.item)
}

fn Record.keep_removed(edit self, key: Str, subfolder: Item, inner: Record) {
  @removed.push(Removed {
    template: @template,
    key: item_keys.before_dropping(key),
    stamp: subfolder.stamp,
    path: subfolder.path,
    record: inner,
  })
}

pub fn Record.forget_removed(edit self, inner: Record) { @removed.retain(it => it.record != inner) }

pub fn Record.place(edit self, key: Str, take item: Item) {
  _ = @unplaced.swap_remove(key)
  @items[key] = item
}

pub fn Record.set_origin(edit self, key: Str, take origin: Origin) {
  if edit @items.get(key) is some(item) { item.origin = origin }
}

// Keeps a furnishing from changing any item that's already in the record.
pub fn Record.spare_all(edit self) {
  claim every _, item in @items { item.is_spared }
  claim same_placements(@items, old @items)
  claim identical(self, Record { ..old self, items: @items })

  for _, edit item in @items { item.is_spared = true }
}

pub fn Record.stop_sparing(edit self, key: Str) {
  if edit @items.get(key) is some(item) { item.is_spared = false }
}

// Leaves an item's file to the other records that have it.
pub fn Record.let_go(edit self, key: Str) {
  item = @items.swap_remove(key) else return
  if not item_keys.is_dropped(key) { @unplaced[key] = item.signature() }
}

// Files an item under `key`, or as a dropped one if that's taken.
pub fn Record.file(edit self, key: Str, take item: Item) {
  claim every placement: Placement {
    tally(@items, placement)
      == tally(old @items, placement) + if (old item).placement() == placement { 1 } else { 0 }
  }

  claim identical(self, Record { ..old self, items: @items })

  var free = copy key
  while @items.has(free) { free = item_keys.as_dropped(free) }
  @items[free] = item
}

// Another template may take an item for one of its own forms. So each item is given back what it
// was in the template `name`, or a deleted form could be new again when its folder returns.
pub fn Record.change_template(edit self, name: Str) {
  require @pending is none

  claim same_placements(@items, old @items)
  claim @template == name and @folder == old @folder and @pending is none

  if name == @template { return }

  // Those that return have the first call on their keys.
  before = replace(edit @items, Map()).entry_list().sorted_by(it => not it.value.former.has(name))
  for at, entry in before {
    invariant every placement: Placement {
      tally(@items, placement) == before[..at].count(it => it.value.placement() == placement)
    }

    var item = copy entry.value
    present = Filing { key: entry.key, signature: item.signature() }
    item.former[@template] = present
    filing = item.former.swap_remove(name) else present
    @file(filing.key, item.with_signature(filing.signature))
  }

  (@template, @unplaced) = (name, Map())
}

// A step goes only where there's nothing, so any item that was there or below has been deleted.
fn Record.displace(edit self, path: Str) {
  claim every key: Text { @items.has(key) == (old @items).has(key) }

  for _, edit item in @items {
    if names.below(item.path, path) is not none { item.is_displaced = true }
  }
}

fn Record.move_contents(edit self, from: Str, to: Str) {
  claim every key: Text { @items.has(key) == (old @items).has(key) }

  for _, edit item in @items {
    if item.is_displaced { continue }
    if names.below(item.path, from) is some(rest) { item.path = names.join(to, rest) }
  }

  for edit it in @removed {
    if names.below(it.path, from) is some(rest) { it.path = names.join(to, rest) }
  }
}

// Where an item is, or was until someone deleted it. That's none once the path is another's.
pub fn Record.path_of(self, key: Str) -> Str? {
  item = try @items.get(key)
  if item.is_displaced { none } else { item.path }
}

// Where the template's entry at `source` belongs. That's in its subfolder, even if that couldn't be
// given its own new name.
pub fn Record.home_of(self, source: Str, values: Values) -> Text? {
  (above, name) = (names.parent(source), blanks.fill(names.last(source), values))
  if above.is_empty() {
    name
  } else {
    names.join(try @path_of(item_keys.of_subfolder(above)), name)
  }
}

// Whether `path` is that of the item `key`, or is below it.
pub fn Record.is_in(self, path: Str, key: Str) -> Bool {
  @path_of(key) is some(top) and names.below(path, top) is not none
}

// Returns the key of the item whose path this is.
pub fn Record.holder(self, path: Str) -> Text? {
  for key, item in @items {
    if item.path == path and not item.is_displaced { return key }
  }

  none
}
