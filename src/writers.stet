// Whether another program is at work on a file.
import io
import ./names

// Linux can't always tell. Then only the file's events show that it's being written. A document
// that's merely open in an editor doesn't count, since it may stay that way for days. Nor does the
// editor's lock file, or the old version that Word keeps open.
pub fn is_being_written(folder: io.Folder, path: Str) -> Bool {
  if names.is_editor_lock(names.last(path)) or names.last(path).starts_with("~WRL") { return false }
  {
    folder.is_open_for_writing(path) == true and not has_editor_lock(folder, path)
  } catch io.Error { reason: :missing | :denied | :link | :not_folder, .. } {
    false
  }
}

// Whether it would be unsafe to replace the file, as it is whenever Linux can't tell.
pub fn may_be_open(folder: io.Folder, path: Str) -> Bool {
  folder.is_open_for_writing(path) != false or has_editor_lock(folder, path)
}

fn has_editor_lock(folder: io.Folder, path: Str) -> Bool {
  folder.list_names(names.parent(path))
    .any(name => names.is_editor_lock_for(name, names.last(path)))
}
