// Follows the bursts of writing below each folder. Some copiers, such as rsync, make all their
// folders first and then fill them in turn. So an empty folder that turned up as a burst began may
// belong to that copy, until the burst ends.
import unix
import ./names

// `folder_appeared` is when its folder turned up if that's new, and otherwise when it began.
type Burst { began: MonotonicTime, latest: MonotonicTime, folder_appeared: MonotonicTime }

pub type Bursts {
  gap: Duration,  // the silence that ends a burst
  by_folder: Map<Text, Burst> = Map(),
  unclosed: Map<Text, MonotonicTime> = Map(),  // when each such file was last noted
}

// A folder that turns up later than this in a burst is taken to be someone else's.
const lead_time = 1s

pub fn Bursts.new(gap: Duration) -> Bursts { Bursts { gap } }

fn is_write(change: unix.Change) -> Bool {
  not change.is_folder and change.kind is :created | :written | :closed_after_write
}

// `appeared` says when a folder turned up, if it has yet to be judged.
pub fn Bursts.notice(
  edit self,
  path: Str,
  change: unix.Change,
  now: MonotonicTime,
  appeared: fn(Str) -> MonotonicTime?,
) {
  if not is_write(change) { return }

  // The watch makes up a close for each file that it finds by listing a folder.
  @note_file(path, change.kind is :closed_after_write and not change.was_listed, now)
  for above in names.ancestors(path) {
    if not @by_folder.has(above) {
      folder_appeared = appeared(above) else now
      @by_folder[above] = Burst { began: now, latest: now, folder_appeared }
    }
  }
}

// Keeps the bursts above a file going.
pub fn Bursts.note_file(edit self, path: Str, is_closed: Bool, now: MonotonicTime) {
  if is_closed { _ = @unclosed.swap_remove(path) } else { @unclosed[path] = now }
  for above in names.ancestors(path) {
    if edit @by_folder.get(above) is some(burst) { burst.latest = now }
  }
}

// Returns the files that have gone quiet, but weren't seen to be closed.
pub fn Bursts.stalled_files(self, now: MonotonicTime) -> List<Text> {
  @unclosed.filter_map((file, noted) => if now - noted < @gap { none } else { file })
}

pub fn Bursts.forget_quiet(edit self, now: MonotonicTime) {
  @unclosed.retain((_, noted) => now - noted < @gap)
  @by_folder.retain((_, burst) => now - burst.latest < @gap)
}

// Whether a copy that's still going on may have made a folder that `appeared`. Every burst counts,
// since other writing may hide the copy's start in the folders above it. So does one that began
// later in a folder that turned up with this one, which was waiting its turn too.
pub fn Bursts.may_own(self, appeared: MonotonicTime) -> Bool {
  (from, to) = (appeared - lead_time, appeared + @gap)
  @by_folder.any((_, burst) => from <= burst.began <= to or from <= burst.folder_appeared <= to)
}
