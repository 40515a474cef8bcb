// Follows the requests. One doesn't change its folder's standing until it's met, so removing it is
// all that it takes to take it back.
//
// Each turn asks `find_requests` whether any counts. The rest of this file keeps the census's list
// of those that came with their folders, which `judge_arrival` begins for a copy or a move.
part of watcher

// How many settle times activity may put off a request's turn. It has to be in the report in ten.
const request_patience = 5

// The tree knows only where a request may be, so each turn looks. Returns none if the folder has
// moved.
fn Watcher.find_requests(edit self, path: Str, id: FolderId) -> Requests? {
  // A request that came with its folder is known as such for as long as it's found.
  claim if succeeds and result is some(asked) {
    asked.brought == @census.brought(id) and every it in asked.found {
      @census.brought(id).has(it) == (old @census).brought(id).has(it)
    }
  }

  var found = List<Stamp>()
  if requests.are_allowed_in(path) {
    found = try @requests_in(path, id)
    @census.note_brought(id, @census.brought(id).filter(it => found.has(it)))
  }

  if found.is_empty() { @tree.forget_request(id) }
  Requests { found, brought: @census.brought(id), met: @met_requests(id) }
}

fn Watcher.met_requests(self, id: FolderId) -> List<Stamp> {
  @book.records.get(id)?.met_requests else []
}

// Right after a scan, this finds a hidden folder's requests too. Returns none if the folder has
// moved.
fn Watcher.requests_in(self, path: Str, id: FolderId) -> List<Stamp>? {
  if not @tree.may_have_request(id) { return List<Stamp>() }
  requests.all_in(try identity.open(@root, path, id))
}

// Takes the requests in a folder that has just been scanned, and that it hasn't had met, to have
// come with it.
fn Watcher.discount_requests(edit self, path: Str, id: FolderId) {
  found = @requests_in(path, id) else return
  met = @met_requests(id)
  @census.note_brought(id, found.filter(it => not met.has(it)))
}

// With no census to say which folders are old, any may have turned up with its request.
fn Watcher.discount_all_requests(edit self) {
  for (path, id) in @tree.folders_from("") { @discount_requests(path, id) }
}

// A request that's moved away and back keeps its stamp, so only the events show that it asks again.
fn Watcher.notice_put_back(edit self, changes: [unix.Change]) {
  var departures = Map<Int, Text>()  // the folder that each request was in, by its move's number
  for change in changes {
    if change.was_listed or change.kind is not :created | :moved_here | :moved_away { continue }
    path = system.decode_file_name(change.name)
    if not requests.is_request_name(names.last(path)) { continue }
    folder = names.parent(path)
    if change.kind is :moved_away {
      departures[change.move_id] = folder
    } else if departures.get(change.move_id) != folder and @tree.id_at(folder) is some(id) {
      if @census.brought(id).is_empty() { continue }

      // One that can't be read stays in the report.
      stamp = requests.stamp_of(@root.subfolder(folder), names.last(path)) catch _ { continue }
      @census.note_brought(id, @census.brought(id).filter(it => it != stamp))
    }
  }
}

// Returns when to say that a request won't count, in a folder that's yet to be judged. That's only
// worth it if the wait is long, since asking again does nothing until it's over.
fn Watcher.warning_time(self, id: FolderId) -> MonotonicTime? {
  arrival = try @newcomers.get(id)
  if arrival.was_named or arrival.brought?.is_empty() == true { return none }
  arrival.appeared.by + @options.settle * request_patience
}

// Whether the folder needs no turns, since it was passed over and nobody has asked for its forms.
fn Watcher.is_dormant(self, id: FolderId) -> Bool {
  @census.standing(id) == :ordinary and not @book.records.has(id) and not @tree.may_have_request(id)
}

// An earlier run's records are all lost, so any request may be one that it met. Meeting that again
// would put deleted forms back.
fn Watcher.distrust_requests(edit self) {
  for (path, id) in @tree.folders_from("") {
    if @find_requests(path, id)?.status() != :absent { @set_standing(id, :needs_record) }
  }
}
