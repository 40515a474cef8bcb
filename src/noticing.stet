// Reads Linux's events. They only keep the map of the tree up to date and make folders due.
part of watcher

// An empty list means that every change so far has been passed on. `heard_at` is the time up to
// which they have been read, and silence counts only until then: the watcher may be held up at any
// point, as by a slow disk.
pub fn Watcher.notice(edit self, changes: [unix.Change], heard_at: MonotonicTime) {
  claim before Census.set(_, id, _) {
    last nesting.is_template_made(id) returned true
      or (last Namings.look(_, _, id, _) returned true and last arrivals.judge returned :fresh)
  }

  if changes.is_empty() {
    @moves = Moves()
    if @newcomers.is_empty() {
      @census.mark_complete(Clock.now() - (Clock.monotonic() - heard_at))
    }
  }

  @forget_reusable_ids(changes)

  // A sheet counts as changed no later than its folders, so that it's quiet by their turns.
  began = Clock.monotonic()
  var changed = Set<Text>(), moved = Set<Text>(), with_changed_sheets = Set<Text>()
  for change in changes {
    path = system.decode_file_name(change.name)
    if change.kind is :watch_ended { fail @root.error("", :missing) }
    if change.kind is :events_lost {
      changed.add("")
      @namings = Namings()
      @shelf.read_when_quiet()
    } else if names.below(path, names.templates) is not none {
      @shelf.stir(edit @report)
    } else if names.last(path) == names.draft {
      @moves.notice(path, change)  // So a form that's put in place doesn't come from outside.
    } else {
      is_reshaped = change.is_folder and change.kind is not :metadata_changed
      if is_reshaped or @tree.unreadable.has(path) { changed.add(path) }
      if names.last(path) == names.sheet { with_changed_sheets.add(names.parent(path)) }
      if not change.is_folder { @tree.note_file(path) }
      @stir_around(path)

      // A moved folder's files are listed as if they had been written.
      if change.is_folder and change.kind is :moved_here { moved.add(path) }
      was_only_moved = change.was_listed and names.is_inside_any(path, moved)
      if not (was_only_moved or @bursts.is_routine(path, change)) { @notice_writing(path, change) }

      // Some copiers write each file elsewhere, and then move it in.
      if @moves.brings_file(change) {
        @notice_writing(path, unix.Change { id: change.id, kind: :closed_after_write })
      }

      @moves.notice(path, change)
      @namings.notice(
        path,
        change,
        it => names.is_placeholder(names.last(it), @options.placeholders),
      )
    }
  }

  @forget_ended_bursts(heard_at)
  @look_again(changed)
  @notice_put_back(changes)
  for folder in with_changed_sheets { @stir_sheet(folder, began) }
  @heard_at = heard_at
}

// With no time of birth, the next new folder may have a removed one's identity. If any folder has
// moved too, the map may not show which was removed, and it's safer to keep every record.
fn Watcher.forget_reusable_ids(edit self, changes: [unix.Change]) {
  if changes.any(it => it.is_folder and it.kind is :moved_away | :moved_here) { return }
  for change in changes {
    if not change.is_folder or change.kind is not :removed { continue }
    for (path, id) in @tree.folders_from(system.decode_file_name(change.name)) {
      // Until a step has been concluded, a power cut could still undo it.
      if id.born is not none or @is_in_pending_step(path, id) { continue }
      @census.forget(id)
      _ = @newcomers.swap_remove(id)
      @book.forget(id) catch e { Log.line("{e}") }
    }
  }
}

fn Watcher.since_last_heard(self) -> Span { Span { after: @heard_at, by: Clock.monotonic() } }

fn Watcher.notice_writing(edit self, path: Str, change: unix.Change) {
  @bursts.notice(
    path,
    change,
    @since_last_heard(),
    folder => @newcomers.get(try @tree.id_at(folder))?.appeared,
  )
}

// While a folder may have to be held back, a burst that has stalled goes on until its files are
// closed. One that's found closed counts as written just now, since its events may still be to
// come. With no folder to hold back, one that's still open is set aside.
fn Watcher.forget_ended_bursts(edit self, heard_at: MonotonicTime) {
  for file in @bursts.stalled_files(heard_at) {
    is_open = writers.is_being_written(@root, file) catch _ { true }
    if not @newcomers.is_empty() {
      @bursts.note_file(file, not is_open, Clock.monotonic())
    } else if is_open {
      @bursts.set_aside(file)
    }
  }

  @bursts.forget_quiet(heard_at)
}

fn Watcher.look_again(edit self, changed: Set<Text>) {
  for id in @tree.refresh(@root, changed) {
    @forget_sheet(id)
    if @tree.path_of(id) is some(path) {
      if @census.standing(id) is not none {
        @census.note_path(id, path)
      } else if not @book.records.has(id) {
        @greet(copy path, id)
      } else if not nesting.is_template_made(id, @records_above(path)) {
        // It's back from outside the tree. If it can't be read, that's reported at its turn.
        @discount_requests(copy path, id) catch _ {}
      }
    }

    @stir(id)
  }

  @moves.forget_found(path => @tree.id_at(path) is not none)
  @namings.forget_judged(path => @tree.id_at(path) is some(id) and not @newcomers.has(id))
  unreadable = @tree.unreadable.map((path, why) => Line {
    section: :problems,
    path,
    remark: "can't be read: {why}",
  })

  if not unreadable.is_empty() { @retry_later() }
  @report.set(:unreadable_folders, unreadable)
}

// Even an ordinary folder's changes count in a furnished one, where it may stand for a subfolder.
fn Watcher.stir_around(edit self, path: Str) {
  var is_in_furnished = false
  for above in names.ancestors(path).reversed() + [path] {
    id = @tree.id_at(above) else continue
    if is_in_furnished { @note_activity(id) } else { @stir(id) }
    if @book.records.has(id) { is_in_furnished = true }
  }
}

fn Watcher.stir(edit self, id: FolderId) {
  if not @is_dormant(id) or @tree.path_of(id) is none { @note_activity(id) }
}

fn Watcher.note_activity(edit self, id: FolderId) {
  now = Clock.monotonic()
  @agenda.stir(id, now)
  if @tree.may_have_request(id) and not @book.records.has(id) {
    @agenda.hurry(id, now + @options.settle * request_patience)
  }
}
