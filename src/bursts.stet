// Follows the bursts of writing below each folder. Some copiers, such as rsync, make all their
// folders first and then fill them in turn. So an empty folder that turned up as a burst began may
// belong to that copy, until the burst ends.
import unix
import ./names

type Burst {
  began: MonotonicTime,
  latest: MonotonicTime,
  file: Text,  // the latest to be written
  is_file_closed: Bool,
}

// `gap` is the silence that ends a burst.
pub type Bursts { gap: Duration, by_folder: Map<Text, Burst> = Map() }

// A folder that turns up later than this in a burst is taken to be someone else's.
const lead_time = 1s

pub fn Bursts.new(gap: Duration) -> Bursts { Bursts { gap } }

pub fn Bursts.notice(edit self, path: Str, change: unix.Change, now: MonotonicTime) {
  if change.is_folder or change.kind is not :created | :written | :closed_after_write { return }

  // The watch makes up a close for each file that it finds by listing a folder.
  is_file_closed = change.kind is :closed_after_write and not change.was_listed
  for above in names.ancestors(path) {
    var began = now
    if @by_folder.get(above) is some(burst) {
      is_resumed = burst.file == path and not burst.is_file_closed
      if is_resumed or now - burst.latest < @gap { began = burst.began }
    }

    @by_folder[above] = Burst { began, latest: now, file: path, is_file_closed }
  }
}

// Whether a copy that's still going on may have made the folder that `appeared` at `path`. A burst
// that has stalled goes on for as long as its file is open.
pub fn Bursts.may_own<E>(
  self,
  path: Str,
  appeared: MonotonicTime,
  now: MonotonicTime,
  is_open: fn(Str) -> Bool fails E,
) -> Bool {
  for above in names.ancestors(path) {
    burst = @by_folder.get(above) else continue
    if not (appeared - lead_time <= burst.began <= appeared + @gap) { continue }
    if now - burst.latest < @gap or is_open(burst.file) { return true }
  }

  false
}

// Call this only when no folder is waiting to be judged.
pub fn Bursts.forget_quiet(edit self, now: MonotonicTime) {
  @by_folder.retain((_, burst) => now - burst.latest < @gap)
}
