// Spots what's moved in from outside the tree. Linux reports a move within the tree as two events
// with the same number, and a move from outside as the second one alone.
import unix
import ./names

pub type Moves {
  // For each move whose second half hasn't come, whether it's of a folder that was from outside.
  departures: Map<Int, Bool> = Map(),
  // Where the folders from outside are, until the watcher has looked at them.
  from_outside: Set<Text> = Set(),
}

pub fn Moves.new() -> Moves { Moves {} }

// Whether a change that has yet to be noticed is a file's arrival from outside.
pub fn Moves.brings_file(self, change: unix.Change) -> Bool {
  not change.is_folder and change.kind is :moved_here and not @departures.has(change.move_id)
}

pub fn Moves.notice(edit self, path: Str, change: unix.Change) {
  if change.was_listed { return }
  if change.kind is :moved_away {
    @departures[change.move_id] = @from_outside.swap_remove(path)
  } else if change.kind is :moved_here {
    is_from_outside = @departures.swap_remove(change.move_id) != false
    if is_from_outside and change.is_folder { @from_outside.add(path) }
  } else if change.kind is :removed {
    @from_outside.swap_remove(path)
  }
}

// Whether the folder at `path` came from outside, by itself or inside another.
pub fn Moves.is_from_outside(self, path: Str) -> Bool {
  @from_outside.has(path) or names.is_inside_any(path, @from_outside)
}

// A folder that hasn't been found has moved again, and those events are still to be read.
pub fn Moves.forget_found(edit self, is_found: fn(Str) -> Bool) {
  @from_outside.retain(path => not is_found(path))
}
