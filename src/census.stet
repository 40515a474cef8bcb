// Every folder that the watcher has made up its mind about, so that a later run can tell which
// ones are new.
import bytes { Bytes }
import io
import ./identity { FolderId, Stamp }
import ./ledger
import ./names

pub type Standing =
  | ordinary  // It was there before the first run, or the first version passed it over.
  | fresh     // Someone made it, and it's waiting for a name that a template fits.
  // It was furnished, or may have been before the records were lost. Without a record it gets
  // nothing, since any form that's missing may have been deleted.
  | needs_record
  | copied
  | moved
  | in_use  // Someone made it, and it was put to use with no template.

pub Standing is Bytes { needs_record as "furnished" }

data Saved {
  root: FolderId,
  standings: Map<FolderId, Standing> = Map(),
  complete_at: Moment? = none,  // the last time that it had every folder in the tree
  // These two are for a restored tree. Earlier versions kept neither.
  templates: FolderId? = none,
  paths: Map<FolderId, Text> = Map(),           // where each folder was last seen
  brought: Map<FolderId, List<Stamp>> = Map(),  // the requests that came with their folders
}

Saved is Bytes { is_saved = true }

pub type Census { saved: Saved, pub readonly has_changed: Bool = false }

fn path() -> Text { names.join(names.state, "census") }

pub fn Census.new(root: FolderId) -> Census { Census { saved: Saved { root }, has_changed: true } }

// Returns none before the first run.
pub fn load(root: io.Folder) -> Census? {
  contents = root.read(path()) catch io.Error { reason: :missing, .. } { return none }
  saved = bytes.try_decode<Saved>(contents) else fail ledger.Damaged { path: root.name_of(path()) }
  Census { saved }
}

pub fn Census.save(edit self, root: io.Folder) {
  root.save(path(), bytes.encode(@saved))
  @has_changed = false
}

pub fn Census.root(self) -> FolderId { @saved.root }
pub fn Census.templates(self) -> FolderId? { @saved.templates }
pub fn Census.path_of(self, id: FolderId) -> Str? { try @saved.paths.get(id) }
pub fn Census.standing(self, id: FolderId) -> Standing? { try @saved.standings.get(id) }
pub fn Census.folders(self) -> List<FolderId> { @saved.standings.keys() }

pub fn Census.set(edit self, id: FolderId, standing: Standing) {
  if @standing(id) != standing { @has_changed = true }
  @saved.standings[id] = standing
}

pub fn Census.note_templates(edit self, id: FolderId) {
  @saved.templates = id
  @has_changed = true
}

pub fn Census.note_path(edit self, id: FolderId, path: Str) {
  claim @standing(id) == (old self).standing(id)

  if @standing(id) is none or @path_of(id) == path { return }
  @saved.paths[id] = path
  @has_changed = true
}

// Returns the requests that don't count, since they came with the folder.
pub fn Census.brought(self, id: FolderId) -> List<Stamp> { @saved.brought.get(id) else [] }

pub fn Census.note_brought(edit self, id: FolderId, take stamps: List<Stamp>) {
  if stamps == @brought(id) { return }
  if stamps.is_empty() { _ = @saved.brought.swap_remove(id) } else { @saved.brought[id] = stamps }
  @has_changed = true
}

pub fn Census.forget(edit self, id: FolderId) {
  _ = @saved.paths.swap_remove(id)
  _ = @saved.brought.swap_remove(id)
  if @saved.standings.swap_remove(id) is not none { @has_changed = true }
}

// Returns none if the clock has since been put back past that time.
pub fn Census.complete_at(self, now: Moment) -> Moment? {
  time = try @saved.complete_at
  if time <= now { time } else { none }
}

// This alone isn't worth a save, since an older time only catches fewer moves.
pub fn Census.mark_complete(edit self, now: Moment) { @saved.complete_at = now }
