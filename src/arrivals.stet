// Tells a fresh folder from one that was copied or moved in.
import io
import ./bursts { Span }
import ./census { Standing }
import ./identity { FolderId, Stamp }
import ./names
import ./requests
import ./writers

// What's in a folder, at any depth. `open_file` is the path of one that's being written.
pub data Survey { has_files: Bool = false, open_file: Text? = none }

pub fn survey(folder: io.Folder) -> Survey {
  var found = Survey {}

  // A subfolder that can't be read may have anything in it.
  for entry in folder.walk("", _ => true, (_, _) => found.has_files = true) {
    if not is_contents(entry) { continue }
    found.has_files = true
    if writers.is_being_written(folder, entry.name) {
      return Survey { ..found, open_file: entry.name }
    }
  }

  found
}

// Whether there's a file at any depth, other than in the subfolders for which `is_left_out` is
// true.
pub fn has_files_beside(folder: io.Folder, is_left_out: fn(Str) -> Bool) -> Bool {
  var is_unreadable = false
  entries = folder.walk("", path => not is_left_out(path), (_, _) => is_unreadable = true)
  is_unreadable or entries.any(is_contents)
}

fn is_contents(entry: io.Entry) -> Bool {
  entry.stat.kind is not :folder and not names.is_litter(names.last(entry.name))
}

pub fn is_empty(folder: io.Folder) -> Bool { folder.list_names().all(names.is_litter) }

// A request doesn't count here, or it couldn't be taken back.
pub fn is_in_use(folder: io.Folder) -> Bool {
  folder.list_names().any(it => not names.is_litter(it) and requests.stamp_of(folder, it) is none)
}

// How a new folder turned up.
pub data Arrival {
  appeared: Span,
  came_with: FolderId?,  // the outermost of the new folders that it turned up in
  was_moved_in: Bool = false,
  was_named: Bool = false,  // by a person, while it was empty
  // The requests that it had as it was moved in, which go in the census when it's judged. A copy's
  // aren't known until then.
  brought: List<Stamp>? = none,
}

// What's known of a new folder as a person names it, or else once all around it has gone quiet.
pub data Evidence {
  was_moved_in: Bool,
  came_with_files: Bool,  // in it, or anywhere in the tree of new folders that it's part of
  is_empty: Bool,
  born: Moment?,
  modified: Moment,
  // Any folder that was in the tree at this time has been judged already.
  last_census: Moment?,
}

// Disks keep coarser times than the clock does.
const clock_slack = 2s

pub fn judge(evidence: Evidence) -> Standing {
  // A folder that was moved in, or came with anything, is never taken for a fresh one.
  claim if result is :fresh {
    not evidence.was_moved_in and not evidence.came_with_files and evidence.is_empty
  }

  // Nor is one whose times show that it existed before it turned up.
  claim if result is :fresh and evidence.born is some(born) {
    born - evidence.modified <= 2s
      and (evidence.last_census is none
        or (evidence.last_census is some(time) and time - born <= 2s))
  }

  // An empty folder that was just made where it stands is always fresh.
  claim if not evidence.was_moved_in and not evidence.came_with_files and evidence.is_empty {
    result is :fresh
      or (evidence.born is some(born)
        and (evidence.modified < born or (evidence.last_census is some(time) and born < time)))
  }

  if evidence.was_moved_in { return :moved }
  if evidence.born is some(born) {
    // It was made somewhere else, or the watcher would have seen it then.
    if evidence.last_census is some(time) and time - born > clock_slack { return :moved }

    // A copy that keeps the original's times seems to have been changed before it was made.
    if born - evidence.modified > clock_slack { return :copied }
  }

  if evidence.came_with_files or not evidence.is_empty { :copied } else { :fresh }
}
