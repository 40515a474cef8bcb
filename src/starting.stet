// Starts the watcher, and works out what has become of the tree since it last ran.
part of watcher

pub fn start(take root: io.Folder, take options: Options) -> Watcher {
  book = ledger.open(root)
  earlier = census.load(root)
  (root_id, templates_id) = (identity.of(root), identity.of(root.subfolder(names.templates)))
  var watcher = Watcher {
    root,
    agenda: Agenda(options.settle),
    bursts: Bursts(options.settle),
    heard_at: Clock.monotonic(),
    options,
    book,
    census: earlier else Census(root_id),
  }

  watcher.templates_due = watcher.settled_time()

  began = Clock.now()
  watcher.look_again(Set.of([copy ""]))
  if earlier is some(known) and not restores.was_restored(known, watcher.tree, templates_id) {
    watcher.find_stalled_copies()
  } else {
    watcher.census = Census(root_id)
    watcher.take_first_census(began)

    // After an earlier run, any folder may have turned up since.
    if earlier is not none or not watcher.book.records.is_empty() {
      for (path, id) in watcher.tree.folders_from("") { watcher.discount_requests(path, id) }
    }

    if earlier is some(known) {
      restores.carry_over(known, watcher.tree, edit watcher.census, edit watcher.book)
    } else if watcher.book.records.is_empty() and watcher.root.exists(names.report) {
      watcher.distrust_requests()
    }
  }

  watcher.census.note_templates(templates_id)

  // Some of these may have gone while the watcher wasn't running.
  for id in watcher.census.folders() { watcher.stir(id) }
  watcher.census.save(watcher.root)
  watcher
}

// A copy that stalled before the watch began has no events to show for it, but its file is open.
fn Watcher.find_stalled_copies(edit self) {
  for (top, id) in @tree.folders_from("") {
    if not @newcomers.has(id) or @is_in_newcomer(top) { continue }

    // A folder that can't be surveyed is reported when it's judged.
    contents = arrivals.survey(@root.subfolder(top)) catch _ { continue }
    file = contents.open_file else continue
    @notice_writing(names.join(top, file), unix.Change { id: 0, kind: :written })
  }
}

fn Watcher.take_first_census(edit self, began: Moment) {
  for (path, id) in @tree.folders_from("") {
    is_waiting = @is_unnamed(path)
      and identity.open(@root, path, id) is some(folder)
      and arrivals.is_empty(folder)
    @set_standing(id, if is_waiting { :fresh } else { :ordinary })
    @census.note_path(id, path)
  }

  @census.mark_complete(began)
}
