// Follows the requests. One doesn't change its folder's standing until it's met, so removing it is
// all that it takes to take it back.
part of watcher

// How many settle times activity may put off a request's turn. It has to be in the report in ten.
const request_patience = 5

// The tree knows only where a request may be, so each turn looks. Returns none if the folder has
// moved.
fn Watcher.find_requests(edit self, path: Str, id: FolderId) -> List<Stamp>? {
  var found = List<Stamp>()
  if not @tree.asking.has(id) { return found }
  if requests.count_in(path) { found = requests.all_in(try identity.open(@root, path, id)) }
  if found.is_empty() { @tree.forget_request(id) }
  found
}

// Whether the folder needs no turns, since it was passed over and nobody has asked for its forms.
fn Watcher.is_dormant(self, id: FolderId) -> Bool {
  @census.standing(id) == :ordinary and not @book.records.has(id) and not @tree.asking.has(id)
}

// Says why a folder's request isn't met. One with no request isn't listed.
fn Watcher.turn_down(edit self, id: FolderId, remark: Str) {
  if @tree.asking.has(id) { @remark_on(id, :folders, remark) } else { @report.set(:folder(id), []) }
}

fn Watcher.why_no_template(self, catalog: Catalog, path: Str) -> Str {
  if catalog.fits(path).is_empty() {
    "no template fits"
  } else if @is_unnamed(path) {
    "it's waiting for a name"
  } else {
    "a template made it, and a folder above it has the template that fits"
  }
}

// An earlier run's records are all lost, so any request may be one that it met. Meeting that again
// would put deleted forms back.
fn Watcher.distrust_requests(edit self) {
  for (path, id) in @tree.folders_from("") {
    if @find_requests(path, id)?.is_empty() != true { @set_standing(id, :furnished) }
  }
}
