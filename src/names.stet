// Relative paths, and the names that have a special meaning. A path's names are separated by
// slashes, and "" is the folder that it's relative to.
import system
import unicode

// These three are at the top of the watched tree.
pub const templates = "Templates"
pub const state = ".furnish"
pub const report = "Furnishing report.txt"

// Where a form or a subfolder is prepared, at the top of the folder that's being furnished.
pub const draft = ".furnish-draft"

// The file in any folder that gives details for the forms in it and below it.
pub const sheet = "Form details.txt"

pub fn join(folder: Str, name: Str) -> Text {
  if folder.is_empty() { name } else if name.is_empty() { folder } else { "{folder}/{name}" }
}

pub fn parent(path: Str) -> Str {
  if path.cut_last('/') is (before, some(_)) { before } else { "" }
}

pub fn last(path: Str) -> Str { path.cut_last('/').1 else path }

// Returns the folders above `path`, from its parent up to "".
pub fn ancestors(path: Str) -> List<Str> {
  var found = List<Str>(), at = path
  while not at.is_empty() {
    at = parent(at)
    found.push(at)
  }

  found
}

pub fn is_inside_any(path: Str, folders: Set<Text>) -> Bool {
  ancestors(path).any(above => folders.has(above))
}

// Whether `path` is hidden, or is in a hidden folder.
pub fn is_hidden(path: Str) -> Bool { path.split('/').any(name => name.starts_with(".")) }

// Returns the rest of `path` if it's `folder` or is below it.
pub fn below(path: Str, folder: Str) -> Str? {
  if folder.is_empty() { return path }
  rest = try path.strip_prefix(folder)
  if rest.is_empty() { rest } else { rest.strip_prefix("/") }
}

// Whether a form or a subfolder can be given this name.
pub fn is_usable(name: Str) -> Bool {
  name is not "" | "." | ".."
    and name != draft
    and not name.has('\0')
    and system.raw_name_bytes(name).size <= 255
}

// What file managers call a folder until someone names it.
const placeholders: List<Text> = [
  "new folder",
  "untitled folder",
  "unnamed folder",
  "neuer ordner",
  "unbenannter ordner",
  "nouveau dossier",
  "dossier sans titre",
  "dossier sans nom",
  "nueva carpeta",
  "carpeta sin título",
  "nuova cartella",
  "cartella senza titolo",
  "nova pasta",
  "pasta sem título",
  "nieuwe map",
  "naamloze map",
  "nowy folder",
  "ny mapp",
  "ny mappe",
  "новая папка",
  "新建文件夹",
  "新しいフォルダー",
]

// Whether `name` is a placeholder, with or without a counter as in "New folder (2)". `others` are
// more placeholders, which the operator gave.
pub fn is_placeholder(name: Str, others: [Text]) -> Bool {
  key = placeholder_key(name)
  placeholders.has(key) or others.any(other => placeholder_key(other) == key)
}

fn placeholder_key(name: Str) -> Text {
  counter = ascii_set("0123456789() ")
  unicode.lower(unicode.nfc(name.trim_end_chars(counter)))
}

// Whether a file manager leaves such a file in a folder that it has merely shown.
pub fn is_litter(name: Str) -> Bool {
  name.lower_ascii() is ".ds_store" | "._.ds_store" | "thumbs.db" | "desktop.ini" | ".directory"
}

// Whether an editor keeps such a file beside a document that it has open.
pub fn is_editor_lock(name: Str) -> Bool {
  name.starts_with(".~lock.")
    or name.starts_with("~$")
    or (name.starts_with(".") and name.cut_last('.').1 is some("swp" | "swo" | "swn" | "kate-swp"))
}

// Whether an editor gives this name to a version that it's saving, or to the one that it replaced.
pub fn is_editor_copy(name: Str) -> Bool {
  name.cut_last('.').1?.lower_ascii() is some("tmp" | "bak" | "wbk" | "xlk")
    or (name.starts_with("#") and name.ends_with("#"))
}

// Whether `lock` shows that LibreOffice, Microsoft Office or Vim has `document` open.
pub fn is_editor_lock_for(lock: Str, document: Str) -> Bool {
  if lock == ".~lock.{document}#" or lock == ".{document}.swp" { return true }

  // Word writes the prefix over the first one or two characters of a long name.
  rest = lock.strip_prefix("~$") else return false
  document.strip_suffix(rest) is some(start) and start.char_count() <= 2
}
