// In a tree that was restored or moved to another disk, every folder has a new identity. So what
// was known of each has to be found again by its path.
import ./census { Census }
import ./identity { FolderId }
import ./ledger { Ledger }
import ./names
import ./records { Record }
import ./tree { Tree }

// Whether `path` is where emptying the root leaves things, or may put them.
fn is_stray(path: Str) -> Bool { names.is_hidden(path) or path.split('/').has("lost+found") }

// A backup may be unpacked into the same root. Then all but its strays are new, even Templates.
pub fn was_restored(earlier: Census, tree: Tree, templates: FolderId) -> Bool {
  if tree.id_at("") != earlier.root() { return true }
  earlier.templates() is some(known) and known != templates and earlier.folders().all(id => {
    path = tree.path_of(id) else return true
    path.is_empty() or is_stray(path) or (earlier.path_of(id) is some(was) and is_stray(was))
  })
}

// Gives each folder the standing and the record that it had under its old identity. In `census`,
// every request is taken to have come with its folder, until that's found again.
pub fn carry_over(earlier: Census, tree: Tree, edit census: Census, edit book: Ledger) {
  new_ids = find_again(earlier, tree, book)
  for old_id, id in new_ids {
    census.set(id, earlier.standing(old_id) else panic("it came from the census"))

    // A restored request has a new stamp, so a folder's all count or none does.
    if id == old_id or earlier.brought(old_id).is_empty() {
      census.note_brought(id, earlier.brought(old_id))
    }

    if book.records.has(id) { continue }
    var record = Record { ..(book.records.get(old_id) else continue), folder: id }

    // The nesting rule knows the subfolders by their identities.
    for _, edit item in record.items {
      if item.origin is :subfolder(made) and new_ids.get(made) is some(now) {
        item.origin = :subfolder(now)
      }
    }

    book.save(record)
  }
}

// Returns the identity that each folder of the census has now.
fn find_again(earlier: Census, tree: Tree, book: Ledger) -> Map<FolderId, FolderId> {
  var new_ids = Map<FolderId, FolderId>(), last_seen = List<(FolderId, Text)>()
  var unseen = List<Record>()
  for id in earlier.folders() {
    if tree.path_of(id) is some(path) {
      new_ids[id] = id

      // One that's in the trash gives way to a restored one at the path that it had.
      if not is_stray(path) { continue }
    }

    if earlier.path_of(id) is some(path) {
      last_seen.push((id, path))
    } else if book.records.get(id) is some(record) {
      unseen.push(record)
    }
  }

  // An earlier version's census has no paths. Those in its records may have been reused, so the
  // latest is preferred.
  for record in reverse unseen.sorted_by(it => it.date) {
    last_seen.push((record.folder, record.path))
  }

  // A folder that went just before the watcher stopped may have left its path to another.
  last_seen.sort_by(((id, _)) => earlier.standing(id) == :ordinary)
  var taken = Set.of(new_ids.keys())
  for (old_id, path) in last_seen {
    if tree.id_at(path) is some(id) and taken.add(id) { new_ids[old_id] = id }
  }

  new_ids
}
