// A request is a file by which someone asks for its folder to be furnished.
import io
import ./names

pub fn is_request_name(name: Str) -> Bool { name.lower_ascii() is "furnish me" | "furnish me.txt" }

// Whether a request in the folder at `path` means anything.
pub fn count_in(path: Str) -> Bool { not path.is_empty() and not names.is_hidden(path) }

pub fn is_request(folder: io.Folder, name: Str) -> Bool {
  is_request_name(name) and folder.stat(name)?.kind == :file
}

pub fn is_any_in(folder: io.Folder) -> Bool {
  folder.list_names().any(name => is_request(folder, name))
}
