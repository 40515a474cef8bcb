// A folder's record files each item under a key, which is its entry's path in the template. A
// subfolder's key ends in a slash. A dropped item's begins with one or more, so that no entry has
// it.
import ./names

pub fn of_subfolder(source: Str) -> Text { "{source}/" }
pub fn is_subfolder(key: Str) -> Bool { key.ends_with("/") }

// If the key is already a dropped item's, this gives another.
pub fn as_dropped(key: Str) -> Text { "/{key}" }

pub fn is_dropped(key: Str) -> Bool { key.starts_with("/") }

// Returns the key that the item had while its template still gave it.
pub fn before_dropping(key: Str) -> Str { key.trim_start_chars("/") }

// Returns the path that the item has in its template, or last had.
pub fn source(key: Str) -> Str { key.trim_chars("/") }

// Returns the key of the subfolder that the item is in. At the top, that's one which no item has.
pub fn parent(key: Str) -> Text { of_subfolder(names.parent(source(key))) }

// Returns the keys of all the subfolders that the item is in, from its parent up.
pub fn ancestors(key: Str) -> List<Text> {
  names.ancestors(source(key)).map(it => of_subfolder(it))
}

expect is_subfolder(as_dropped(of_subfolder("a/b"))) and not is_subfolder(as_dropped("a/b"))
expect is_dropped(as_dropped("a")) and not is_dropped(of_subfolder("a"))
expect before_dropping(as_dropped(as_dropped("a/b/"))) == "a/b/"
expect source(as_dropped(of_subfolder("a/b"))) == "a/b" and parent("a/b/") == "a/"
