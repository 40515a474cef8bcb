// Starts the watcher, and works out what has become of the tree since it last ran.
part of watcher

// What there is to go by from an earlier run.
type Occasion =
  | first_run
  | restart
  | restore(Census)  // Every folder has a new identity. This is the census of the old ones.
  | census_lost      // The records are still there.
  | all_lost         // Only the report shows that there was an earlier run.

pub fn start(take root: io.Folder, take options: Options) -> Watcher {
  book = ledger.open(root)
  earlier = census.load(root)
  (root_id, templates_id) = (identity.of(root), identity.of(root.subfolder(names.templates)))
  var watcher = Watcher {
    root,
    shelf: Shelf(options.settle, retry_delay),
    agenda: Agenda(options.settle),
    bursts: Bursts(options.settle),
    heard_at: Clock.monotonic(),
    options,
    book,
    census: earlier else Census(root_id),
  }

  began = Clock.now()
  watcher.look_again(Set.of([copy ""]))
  match watcher.occasion(earlier, templates_id) {
    :first_run => watcher.take_first_census(root_id, began)
    :restart => watcher.find_stalled_copies()
    :restore(known) => {
      watcher.take_first_census(root_id, began)
      watcher.discount_all_requests()
      restores.carry_over(known, watcher.tree, edit watcher.census, edit watcher.book)
    }
    :census_lost => {
      watcher.take_first_census(root_id, began)
      watcher.discount_all_requests()
    }
    :all_lost => {
      watcher.take_first_census(root_id, began)
      watcher.distrust_requests()
    }
  }

  watcher.census.note_templates(templates_id)

  // Some of these may have gone while the watcher wasn't running.
  for id in watcher.census.folders() { watcher.stir(id) }
  watcher.census.save(watcher.root)
  watcher
}

// The tree has to have been scanned. `earlier` is the census that was saved.
fn Watcher.occasion(self, take earlier: Census?, templates: FolderId) -> Occasion {
  match take earlier {
    some(known) => if restores.was_restored(known, @tree, templates) {
      :restore(known)
    } else {
      :restart
    }
    none if not @book.records.is_empty() => :census_lost
    none => if @root.exists(names.report) { :all_lost } else { :first_run }
  }
}

// A copy that stalled before the watch began has no events to show for it, but its file is open.
fn Watcher.find_stalled_copies(edit self) {
  for (top, id) in @tree.folders_from("") {
    if not @newcomers.has(id) or @is_in_newcomer(top) { continue }

    // A folder that can't be surveyed is reported when it's judged.
    contents = arrivals.survey(@root.subfolder(top)) catch _ { continue }
    file = contents.open_file else continue
    @notice_writing(names.join(top, file), unix.Change { id: 0, kind: :written })
  }
}

// Starts a new census, in which every folder is an old one unless it's waiting for a name.
fn Watcher.take_first_census(edit self, root_id: FolderId, began: Moment) {
  @census = Census(root_id)
  for (path, id) in @tree.folders_from("") {
    is_waiting = @is_unnamed(path)
      and identity.open(@root, path, id) is some(folder)
      and arrivals.is_empty(folder)
    @set_standing(id, if is_waiting { :fresh } else { :ordinary })
    @census.note_path(id, path)
  }

  @census.mark_complete(began)
}
