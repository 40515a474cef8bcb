// Tells a fresh folder from one that was copied or moved in.
import io
import ./census { Standing }
import ./names

// What's in a folder, at any depth.
pub data Survey { has_files: Bool = false, is_being_written: Bool = false }

pub fn survey(folder: io.Folder) -> Survey {
  var found = Survey {}

  // A subfolder that can't be read may have anything in it.
  for entry in folder.walk("", _ => true, (_, _) => found.has_files = true) {
    if entry.stat.kind is :folder or names.is_litter(names.last(entry.name)) { continue }
    found.has_files = true
    if is_being_written(folder, entry.name) { return Survey { ..found, is_being_written: true } }
  }

  found
}

// Linux can't always tell. Then only the file's events show that it's being written.
pub fn is_being_written(folder: io.Folder, path: Str) -> Bool {
  is_open = folder.is_open_for_writing(path) catch io.Error {
    reason: :denied | :link | :not_folder,
    ..,
  } {
    none
  }

  is_open == true
}

pub fn is_empty(folder: io.Folder) -> Bool { folder.list_names().all(names.is_litter) }

// What's known of a new folder once all around it has gone quiet.
pub data Evidence {
  came_with_files: Bool,  // in it, or anywhere in the tree of new folders that it's part of
  is_empty: Bool,
}

pub fn judge(evidence: Evidence) -> Standing {
  if evidence.came_with_files or not evidence.is_empty { :copied } else { :fresh }
}
