// A request is a file by which someone asks for its folder to be furnished.
import io
import ./identity { Stamp }
import ./names

pub fn is_request_name(name: Str) -> Bool { name.lower_ascii() is "furnish me" | "furnish me.txt" }

// Whether a request in the folder at `path` means anything.
pub fn are_allowed_in(path: Str) -> Bool { not path.is_empty() and not names.is_hidden(path) }

// Returns none unless there's a request called `name`.
pub fn stamp_of(folder: io.Folder, name: Str) -> Stamp? {
  if not is_request_name(name) { return none }
  stat = try folder.stat(name)
  if stat.kind is :file { identity.stamp(folder, name, stat) } else { none }
}

pub fn all_in(folder: io.Folder) -> List<Stamp> {
  folder.list_names().filter_map(name => stamp_of(folder, name))
}
