// Decides whether a folder that's left alone, or has to wait, is in the report.
part of watcher

// Makes this all that the report says of the folder, or nothing if it isn't worth a line.
fn Watcher.list(edit self, id: FolderId, remark: Remark) {
  path = @tree.path_of(id) else panic("a folder that's gone has nothing to remark on")
  is_listed = @tree.may_have_request(id) or @is_worth_a_line(remark.condition(), path, id)
  @report.set(:folder(id), if is_listed { [remark.line(path)] } else { [] })
}

fn Watcher.unlist(edit self, id: FolderId) { @report.set(:folder(id), []) }

// A folder that waits for a sheet is always listed, and so are the forms that already were.
fn Watcher.list_as_awaiting(edit self, path: Str, id: FolderId, sheet: Str) {
  remark = Remark.sheet_awaited(sheet, is_furnished: @book.records.has(id))
  @report.put_off(id, remark.line(path))
}

fn Watcher.is_worth_a_line(self, condition: remarks.Condition, path: Str, id: FolderId) -> Bool {
  catalog = @shelf.catalog() else return condition is :always
  match condition {
    :always => true
    :if_template_fits => not catalog.fits(path).is_empty()
    :if_template_fits_any_inside =>
      @tree.folders_from(path).any(((inside, _)) => not catalog.fits(inside).is_empty())
    :if_it_could_have_template => @choose(catalog, path, id, none) is not none
    :only_on_request => false
  }
}
