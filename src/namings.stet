// Spots a folder that's made under a placeholder name, and given a real one while it's empty.
// People do that, and copiers don't.
//
// Linux reports what goes into a folder only once that's watched. So the order of its events is
// trusted only after the folder has been seen to be empty. Failing that, it has to be empty still.
import unix
import ./identity { FolderId }
import ./names

data Candidate {
  seen_empty: FolderId? = none,  // which folder it was, once it has been seen to be empty
  contents: Set<Text> = Set(),   // what has gone in since then, until it was named
  is_named: Bool = false,
}

pub type Namings {
  candidates: Map<Text, Candidate> = Map(),  // by their paths
  departure: (Int, Candidate)? = none,       // the first half of a move, and its number
}

pub fn Namings.new() -> Namings { Namings {} }

pub fn Namings.has(self, path: Str) -> Bool { @candidates.has(path) }

// Follows a new folder that has a placeholder name, even if it wasn't seen to be made.
pub fn Namings.follow(edit self, path: Str) { _ = @candidates.get_or_insert(path, Candidate {}) }

pub fn Namings.notice(edit self, path: Str, change: unix.Change, is_unnamed: fn(Str) -> Bool) {
  name = names.last(path)
  if edit @candidates.get(names.parent(path)) is some(parent) and not parent.is_named {
    if change.kind is :created | :moved_here and not names.is_litter(name) {
      parent.contents.add(name)
    } else if change.kind is :removed | :moved_away {
      parent.contents.swap_remove(name)
    }
  }

  if not change.is_folder { return }
  if change.kind is :created and is_unnamed(path) {
    @candidates[path] = Candidate {}
  } else if change.kind is :moved_away | :removed {
    if @candidates.get(path) is some(it) { @departure = (change.move_id, it) }
    @candidates.retain((other, _) => names.below(other, path) is none)
  } else if change.kind is :moved_here and @departure is some((number, it)) {
    if number != change.move_id { return }
    @candidates[path] = Candidate { ..it, is_named: it.is_named or not is_unnamed(path) }
  }
}

// Notes what was found at a candidate's path, and returns whether it was named while it was empty.
pub fn Namings.look(edit self, path: Str, id: FolderId, is_empty: Bool) -> Bool {
  claim if result {
    (old @candidates).get(path) is some(it)
      and it.is_named
      and (is_empty or (it.seen_empty == id and it.contents.is_empty()))
  }

  candidate = copy @candidates.get(path) else return false
  if candidate.is_named {
    _ = @candidates.swap_remove(path)
    return is_empty or (candidate.seen_empty == id and candidate.contents.is_empty())
  }

  if is_empty { @candidates[path] = Candidate { seen_empty: id } }
  false
}

pub fn Namings.forget_judged(edit self, is_judged: fn(Str) -> Bool) {
  @candidates.retain((path, _) => not is_judged(path))
}
