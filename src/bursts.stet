// Follows the bursts of writing below each folder. Some copiers, such as rsync, make all their
// folders first and then fill them in turn. So an empty folder that turned up as a burst began may
// belong to that copy, until the burst ends.
import unix
import ./names

// When something happened. Events carry no times, so it's only known to have been `after` they were
// last read, and `by` the time that it was noticed. Those are far apart if the watcher was held up.
pub data Span { after: MonotonicTime, by: MonotonicTime }

fn Span.meets(self, other: Span) -> Bool { other.after <= @by and @after <= other.by }

// `folder_appeared` is when its folder turned up if that's new, and otherwise when it began.
type Burst { began: Span, latest: MonotonicTime, folder_appeared: Span }

pub type Bursts {
  gap: Duration,  // the silence that ends a burst
  by_folder: Map<Text, Burst> = Map(),
  unclosed: Map<Text, MonotonicTime> = Map(),  // when each such file was last noted
  // Files such as logs, which have stayed open since before the folders that are yet to be judged.
  long_open: Set<Text> = Set(),
}

// A folder that turns up later than this in a burst is taken to be someone else's.
const lead_time = 1s

pub fn Bursts.new(gap: Duration) -> Bursts { Bursts { gap } }

// Whether writing that's still going on may have begun, or is in a folder that may have turned up,
// between a second before `appeared` and the settle time after it.
pub spec fn Bursts.holds(self, appeared: Span) -> Bool {
  any _, burst in @by_folder {
    (appeared.after - 1s <= burst.began.by and burst.began.after <= appeared.by + @gap)
      or (appeared.after - 1s <= burst.folder_appeared.by
        and burst.folder_appeared.after <= appeared.by + @gap)
  }
}

fn is_write(change: unix.Change) -> Bool {
  not change.is_folder and change.kind is :created | :written | :closed_after_write
}

// `appeared` says when a folder turned up, if it has yet to be judged.
pub fn Bursts.notice(
  edit self,
  path: Str,
  change: unix.Change,
  now: Span,
  appeared: fn(Str) -> Span?,
) {
  // Nothing that's written releases a folder.
  claim every time: Span {
    if (old self).holds(time) { @holds(time) }
  }

  // When writing begins in a folder, it holds those that turned up around then, or with that one.
  claim if not change.is_folder and change.kind is :created | :written | :closed_after_write {
    every above in names.ancestors(path) {
      @by_folder.get(above) is some(burst)
        and burst.latest == now.by
        and ((old @by_folder).has(above)
          or (burst.began == now and burst.folder_appeared == (appeared(above) else now)))
    }
  }

  if not is_write(change) { return }

  // The watch makes up a close for each file that it finds by listing a folder.
  @note_file(path, change.kind is :closed_after_write and not change.was_listed, now.by)
  folders = names.ancestors(path)
  for at, above in folders {
    invariant every folder in folders[..at] { @by_folder.has(folder) }
    invariant every folder: Text {
      if (old @by_folder).has(folder) { @by_folder.has(folder) }
    }

    invariant every folder in folders {
      if @by_folder.get(folder) is some(burst) {
        burst.latest == now.by
          and ((old @by_folder).has(folder)
            or (burst.began == now and burst.folder_appeared == (appeared(folder) else now)))
      }
    }

    if not @by_folder.has(above) {
      folder_appeared = appeared(above) else now
      @by_folder[above] = Burst { began: now, latest: now.by, folder_appeared }
    }
  }
}

// Keeps the bursts above a file going.
pub fn Bursts.note_file(edit self, path: Str, is_closed: Bool, now: MonotonicTime) {
  claim @gap == old @gap
  claim @unclosed.has(path) == not is_closed
  claim every folder: Text {
    match (old @by_folder).get(folder) {
      none => not @by_folder.has(folder)
      some(burst) => @by_folder.get(folder)
        == if names.ancestors(path).has(folder) { Burst { ..burst, latest: now } } else { burst }
    }
  }

  if is_closed { _ = @unclosed.swap_remove(path) } else { @unclosed[path] = now }
  for above in names.ancestors(path) {
    if edit @by_folder.get(above) is some(burst) { burst.latest = now }
  }
}

// Returns the files that have gone quiet, but weren't seen to be closed.
pub fn Bursts.stalled_files(self, now: MonotonicTime) -> List<Text> {
  @unclosed.filter_map((file, noted) => if now - noted < @gap { none } else { file })
}

// Sets aside a stalled file, so that more writes to it aren't taken for the start of a copy.
pub fn Bursts.set_aside(edit self, path: Str) { @long_open.add(path) }

// Whether `change` is just another write to a file that was set aside. Anything else but a change
// of its metadata means that it has been closed or replaced.
pub fn Bursts.is_routine(edit self, path: Str, change: unix.Change) -> Bool {
  if change.kind is not :written | :metadata_changed { @long_open.swap_remove(path) }
  @long_open.has(path)
}

// When a burst will have been quiet for the gap. It has to be forgotten then, or it would hide the
// start of the next.
pub fn Bursts.next_end(self) -> MonotonicTime? {
  (try @by_folder.map((_, burst) => burst.latest).min()) + @gap
}

pub fn Bursts.forget_quiet(edit self, now: MonotonicTime) {
  // A burst ends when it has been quiet for the gap, and not before.
  claim every folder, burst in old @by_folder {
    @by_folder.get(folder) == if now - burst.latest < @gap { some(burst) } else { none }
  }

  @unclosed.retain((_, noted) => now - noted < @gap)
  @by_folder.retain((_, burst) => now - burst.latest < @gap)
}

// Whether a copy that's still going on may have made a folder that `appeared`. Every burst counts,
// since other writing may hide the copy's start in the folders above it. So does one that began
// later in a folder that turned up with this one, which was waiting its turn too.
pub fn Bursts.may_own(self, appeared: Span) -> Bool {
  claim result == @holds(appeared)

  window = Span { after: appeared.after - lead_time, by: appeared.by + @gap }
  @by_folder.any((_, burst) => burst.began.meets(window) or burst.folder_appeared.meets(window))
}
