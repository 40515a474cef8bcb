// A subfolder may have been furnished in turn, and then emptied by someone. If a template removes
// it, its record is kept for when it's made again, or all that was deleted would come back.
part of furnisher

// Returns the record that goes with a step that removes or makes the subfolder at `path`.
fn Furnisher.inner_record(
  self,
  kind: StepKind,
  entry: read Entry?,
  path: Str,
  edit book: Ledger,
) -> Record? {
  if kind is :withdraw {
    record = copy (try book.records.get(try identity.at(@bench.folder, path)))
    return workbench.finish_pending_step(@bench.folder.subfolder(path), record, edit book)
  }

  if kind is not :add { return none }
  @removed_as(try entry, path) else @kin.removed_from(@bench.folder, path, book)
}

// A removed subfolder is known by its stamp, or else by its place or its path.
fn Furnisher.removed_as(self, entry: Entry, path: Str) -> Record? {
  removed = @bench.record.removed
  if removed.last_where(it => it.stamp == entry.stamp) is some(same) { return same.record }
  removed.last_where(it => {
    (it.key == entry.key() or it.path == path)
      and not @entries.any((_, other) => other.stamp == it.stamp)
  })?.record
}
