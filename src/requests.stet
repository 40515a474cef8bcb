// A request is a file by which someone asks for its folder to be furnished.
import io
import ./identity { Stamp }
import ./names

pub fn is_request_name(name: Str) -> Bool { name.lower_ascii() is "furnish me" | "furnish me.txt" }

// Whether a request in the folder at `path` means anything.
pub fn are_allowed_in(path: Str) -> Bool { not path.is_empty() and not names.is_hidden(path) }

// Returns none unless there's a request called `name`.
pub fn stamp_of(folder: io.Folder, name: Str) -> Stamp? {
  if not is_request_name(name) { return none }
  stat = try folder.stat(name)
  if stat.kind is :file { identity.stamp(folder, name, stat) } else { none }
}

pub fn all_in(folder: io.Folder) -> List<Stamp> {
  folder.list_names().filter_map(name => stamp_of(folder, name))
}

// All that decides whether a folder's requests count.
pub data Requests {
  found: List<Stamp> = [],    // in the folder now
  brought: List<Stamp> = [],  // those that came with the folder, as the census says
  met: List<Stamp> = [],      // those that have been met, as its record says
}

// What a folder's requests come to. If it has two, the one that's further down here decides.
pub type Status =
  | absent
  | met
  | came_with_folder  // It may have been met before, and the missing forms may have been deleted.
  | unmet             // Someone is asking.

pub fn Requests.status(self) -> Status {
  claim (result is :unmet) == any it in @found { not @brought.has(it) and not @met.has(it) }

  if @counting().any(it => not @met.has(it)) { return :unmet }
  if @found.any(it => @brought.has(it)) { return :came_with_folder }
  if @found.is_empty() { :absent } else { :met }
}

// Returns those that a person made, whether or not they have been met.
pub fn Requests.counting(self) -> List<Stamp> { @found.filter(it => not @brought.has(it)) }

// One that has gone is forgotten, so that it asks again if it's put back.
pub fn Requests.still_met(self) -> List<Stamp> { @met.filter(it => @counting().has(it)) }
