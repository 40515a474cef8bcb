// A map of the folders below the root. Linux's events say only where to look again, since by the
// time one is read the folder may have moved on.
import io
import tasks
import ./identity { FolderId }
import ./names
import ./requests

type Node { id: FolderId, children: Set<Text> }

pub type Tree {
  nodes: Map<Text, Node> = Map(),
  paths: Map<FolderId, Text> = Map(),
  // The folders that couldn't be read, and why. They aren't in the map.
  pub readonly unreadable: Map<Text, Text> = Map(),
  // The folders that may have a request. Each stays here until it's found to have none.
  with_request: Set<FolderId> = Set(),
}

pub fn Tree.new() -> Tree { Tree {} }

pub fn Tree.id_at(self, path: Str) -> FolderId? { @nodes.get(path)?.id }
pub fn Tree.path_of(self, id: FolderId) -> Str? { try @paths.get(id) }

pub fn Tree.may_have_request(self, id: FolderId) -> Bool { @with_request.has(id) }

// Notes a file that's at `path`, or was until just now. A folder that isn't in the map yet will be
// scanned.
pub fn Tree.note_file(edit self, path: Str) {
  if requests.is_request_name(names.last(path)) and @id_at(names.parent(path)) is some(id) {
    @with_request.add(id)
  }
}

pub fn Tree.forget_request(edit self, id: FolderId) { @with_request.swap_remove(id) }

// Returns the folder at `top` and all those below it, each before its children.
pub fn Tree.folders_from(self, top: Str) -> List<(Text, FolderId)> {
  var found = List<(Text, FolderId)>(), waiting: List<Str> = [top]
  while waiting.pop() is some(path) {
    node = @nodes.get(path) else continue
    found.push((path, node.id))
    for child in node.children { waiting.push(child) }
  }

  found
}

// Looks again at these paths and everything below them. Returns each folder that was there or is
// there now.
pub fn Tree.refresh(edit self, root: io.Folder, changed: Set<Text>) -> Set<FolderId> {
  tops = Set.of(changed.map(path => @first_unknown(path)))
  var seen = Set<FolderId>()
  for top in tops {
    if names.is_inside_any(top, tops) { continue }
    @forget(top, edit seen)
    @scan(root, top, edit seen)
  }

  seen
}

// Returns the highest folder on the way to `path` that isn't in the map, or else `path`.
fn Tree.first_unknown(self, path: Str) -> Text {
  names.ancestors(path).filter(above => not @nodes.has(above)).last() else path
}

fn Tree.forget(edit self, top: Str, edit seen: Set<FolderId>) {
  for (path, id) in @folders_from(top) {
    _ = @nodes.swap_remove(path)
    if @path_of(id) == path { _ = @paths.swap_remove(id) }  // It may have been found elsewhere.
    seen.add(id)
  }

  if edit @nodes.get(names.parent(top)) is some(parent) { parent.children.swap_remove(top) }
  @unreadable.retain((path, _) => names.below(path, top) is none)
}

fn Tree.scan(edit self, root: io.Folder, top: Str, edit seen: Set<FolderId>) {
  var waiting: List<Text> = [top]
  while waiting.pop() is some(path) {
    if is_reserved(path) { continue }
    (id, entries) = look_at(root, path) catch e {
      if path.is_empty() or tasks.is_canceled() { fail e }
      if e.reason is not :missing | :not_folder | :link { @unreadable[path] = "{e.reason}" }
      continue
    }

    if edit @nodes.get(names.parent(path)) is some(parent) { parent.children.add(path) }
    @nodes[path] = Node { id, children: Set() }
    @paths[id] = path
    seen.add(id)
    for entry in entries {
      if entry.stat.kind is :folder {
        waiting.push(names.join(path, entry.name))
      } else if requests.is_request_name(entry.name) {
        @with_request.add(id)
      }
    }
  }
}

fn look_at(root: io.Folder, path: Str) -> (FolderId, List<io.Entry>) {
  if path.is_empty() { return (identity.of(root), root.list()) }
  folder = root.subfolder(path)
  (identity.of(folder), folder.list())
}

fn is_reserved(path: Str) -> Bool {
  path == names.templates or path == names.state or names.last(path) == names.draft
}
