// Follows each new folder from when it turns up until it's judged fresh, a copy or a move.
part of watcher

fn Watcher.greet(edit self, path: Str, id: FolderId) {
  if nesting.is_template_made(id, @records_above(path)) { return @set_standing(id, :fresh) }
  var arrival = copy @newcomers.get(id) else {
    if @is_unnamed(path) { @namings.follow(path) }
    Arrival { appeared: @since_last_heard(), came_with: @new_tree_around(path) }
  }

  // A folder that can't be read is reported when it's judged.
  if @moves.is_from_outside(path) {
    arrival.was_moved_in = true
    arrival.brought = @requests_in(path, id) catch _ { none }
  }

  if @namings.has(path) and (@is_fresh_from_naming(path, id, arrival) catch _ { false }) {
    // One that's in a new tree has to wait, to see whether that's a copy.
    if arrival.came_with is none { return @set_standing(id, :fresh) }
    arrival.was_named = true
  }

  @newcomers[id] = arrival
}

fn Watcher.new_tree_around(self, path: Str) -> FolderId? {
  parent = try @tree.id_at(names.parent(path))
  (try @newcomers.get(parent)).came_with else parent
}

fn Watcher.is_in_newcomer(self, path: Str) -> Bool {
  @tree.id_at(names.parent(path)) is some(parent) and @newcomers.has(parent)
}

fn Watcher.is_fresh_from_naming(edit self, path: Str, id: FolderId, arrival: Arrival) -> Bool {
  claim if succeeds and result { not arrival.was_moved_in }

  folder = identity.open(@root, path, id) else return false
  if not @namings.look(path, id, arrivals.is_empty(folder)) { return false }
  named = Arrival { ..arrival, was_named: true }
  arrivals.judge(@evidence(folder, id, named, came_with_files: false)) is :fresh
}

// Folders that arrive inside one another are judged together, when the outermost has settled.
fn Watcher.judge_arrival(edit self, top: Str, top_id: FolderId) {
  // No folder is judged while a copy that may have made it is going on, or while a file is being
  // written in its tree. It's judged on how it arrived, and on what that whole tree has in it,
  // except that the files in a folder that a person named don't count against that one.
  claim before Watcher.set_standing(_, id, standing) {
    (old @newcomers).get(id) is some(arrival)
      and not (old self).is_busy(top_id)
      and not (old @bursts).holds(arrival.appeared)
      and last arrivals.survey returned contents
      and contents.open_file is none
      and (standing is not :fresh
        or (not arrival.was_moved_in
          and if arrival.was_named {
            last Watcher.came_with_copy(_, arrival, _) returned false
          } else {
            not contents.has_files
          }))
  }

  // A copy or a move has its requests noted as it's judged: those that it was moved in with, or
  // else all that it has.
  claim before Watcher.set_standing(watcher, id, standing) {
    standing is :fresh or match (old @newcomers).get(id)?.brought {
      some(stamps) => watcher.census.brought(id) == stamps
      none => last requests.all_in returned found and watcher.census.brought(id) == found
    }
  }

  if @is_busy(top_id) { return @hold_back(top, top_id) }

  // An inner folder needs no more turns until then, so the work doesn't grow as a copy does.
  if @is_in_newcomer(top) {
    if @was_named(top_id) or @tree.may_have_request(top_id) { return @list_as_held(top, top_id) }
    return @unlist(top_id)
  }

  folders = @tree.folders_from(top)
  if folders.any(((_, id)) => @may_be_part_of_copy(id)) { return @hold_back(top, top_id) }
  contents = arrivals.survey(identity.open(@root, top, top_id) else return)
  if contents.open_file is not none { return @hold_back(top, top_id) }

  // Each gets its turn, even if a failure leaves it to be judged then.
  for (_, id) in folders {
    if @newcomers.has(id) { @agenda.call(id, Clock.monotonic()) }
  }

  named = Set.of(folders.map(((_, id)) => id).filter(id => @was_named(id)))
  for (path, id) in folders {
    invariant every other: FolderId {
      if @newcomers.get(other) is some(it) { (old @newcomers).get(other) == it }
    }

    arrival = @newcomers.get(id) else continue
    folder = identity.open(@root, path, id) else continue
    has_files = if arrival.was_named { @came_with_copy(arrival, named) } else { contents.has_files }
    standing = arrivals.judge(@evidence(folder, id, arrival, has_files))
    if standing is not :fresh {
      @census.note_brought(id, arrival.brought else requests.all_in(folder))
    }

    @set_standing(id, standing)
  }
}

fn Watcher.evidence(
  self,
  folder: io.Folder,
  id: FolderId,
  arrival: Arrival,
  came_with_files: Bool,
) -> Evidence {
  Evidence {
    was_moved_in: arrival.was_moved_in,
    came_with_files,
    is_empty: arrival.was_named or arrivals.is_empty(folder),
    born: id.birth(),
    modified: file_details.metadata_of(folder).modified.moment(),
    last_census: @census.complete_at(Clock.now()),
  }
}

fn Watcher.was_named(self, id: FolderId) -> Bool { @newcomers.get(id)?.was_named == true }

// Whether the tree that a named folder turned up in has files that aren't in any such folder. Its
// new name may have taken it out of that tree.
fn Watcher.came_with_copy(self, arrival: Arrival, named: Set<FolderId>) -> Bool {
  top = @tree.path_of(arrival.came_with else return false) else return false
  arrivals.has_files_beside(
    @root.subfolder(top),
    path => @tree.id_at(names.join(top, path)) is some(id) and named.has(id),
  )
}

fn Watcher.may_be_part_of_copy(self, id: FolderId) -> Bool {
  @newcomers.get(id) is some(arrival) and @bursts.may_own(arrival.appeared)
}

fn Watcher.hold_back(edit self, top: Str, id: FolderId) {
  @list_as_held(top, id)
  @agenda.call(id, @settled_time())
}

// The wait has no limit, so it's in the report if it keeps anything from a template, or holds up a
// request.
fn Watcher.list_as_held(edit self, top: Str, id: FolderId) {
  var warnings = CopyWarnings {}
  if @tree.may_have_request(id) {
    warnings.none_fits = @shelf.catalog()?.fits(top).is_empty() == true
    match @warning_time(id) {
      some(time) if time > @heard_at => @agenda.call(id, time)
      some(_) => warnings.request_came_with_folder = true
      none => {}
    }
  }

  @list(id, :may_be_copy(warnings))
}

fn Watcher.set_standing(edit self, id: FolderId, standing: Standing) {
  @census.set(id, standing)
  _ = @newcomers.swap_remove(id)
  @unlist(id)
}
