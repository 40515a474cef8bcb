// Changes a furnished folder, one step at a time, while other people may be using it.
//
// Each step is prepared under the draft's name, saved in the record as pending, and then taken by
// one rename. `conclude` then works out from the disk alone whether it was taken, so the same code
// serves after a failure or a crash.
//
// A form is never written to or removed where it stands. It's swapped or moved to the draft's name,
// where nobody else will open it, and checked again there. If it was edited at the last moment,
// it's given back.
import codec
import file_details
import io
import sha256
import ./forms { Digest }
import ./identity
import ./ledger { Ledger }
import ./names { draft }
import ./plan { Condition }
import ./records { Item, Record, Step }
import ./writers

pub type Workbench { pub readonly folder: io.Folder, pub record: Record }

pub fn open(take folder: io.Folder, take record: Record, edit book: Ledger) -> Workbench {
  var bench = Workbench { folder, record }
  bench.tidy(edit book)
  bench
}

// For a folder that isn't about to be furnished. Returns its record, which then says where its
// items really are.
pub fn finish_pending_step(
  take folder: io.Folder,
  take record: Record,
  edit book: Ledger,
) -> Record {
  open(folder, record, edit book).record
}

// Finishes or undoes the step that a failure or a crash left.
pub fn Workbench.tidy(edit self, edit book: Ledger) {
  if @record.pending is not none or @has(draft) { _ = @conclude(edit book) }
}

// Prepares a form that has no earlier version.
pub fn Workbench.draft_form(self, contents: [u8]) {
  claim never uses files except [
    files.read,
    io.Folder.create_new,
    io.File.add,
    io.File.sync,
    io.File.close,
    io.Folder.sync,
    file_details.set_metadata,
  ]
  claim before io.Folder.create_new(_, path, _) { path == draft }

  file = @folder.create_new(draft, none)
  file.add(contents)
  @share_like_folder(file, 0o666)
  file.sync()
  file.close()
  @folder.sync()
}

// Prepares a new version of the form at `path`, with the same owner and permissions.
pub fn Workbench.draft_revision(self, path: Str, contents: [u8]) {
  claim never uses files except [io.Folder.stage]
  claim before io.Folder.stage(at: staged) { staged == draft }

  @folder.stage(path, contents, at: draft)
}

pub fn Workbench.draft_subfolder(self) -> identity.FolderId {
  claim never uses files except [files.read, io.Folder.make_folders, file_details.set_metadata]
  claim before io.Folder.make_folders(path: made_at) { made_at == draft }

  @folder.make_folders(draft)
  made = @folder.subfolder(draft)
  @share_like_folder(made, 0o3777)
  identity.of(made)
}

// Lets whoever may use the folder use what's put in it, as far as this user can arrange that.
fn Workbench.share_like_folder(self, made: any file_details.Opened, mode_mask: Int) {
  like = file_details.metadata_of(@folder)
  now = file_details.metadata_of(made)
  {
    file_details.set_metadata(made, mode: like.mode & mode_mask)
    if now.group != like.group { file_details.set_metadata(made, group: like.group) }
    if now.user != like.user { file_details.set_metadata(made, user: like.user) }
  } catch io.Error { reason: :denied | :unsupported, .. } {}
}

// Fails with :changed if someone else's change got in the way.
pub fn Workbench.take_step(edit self, step: Step, edit book: Ledger) {
  // The draft of an earlier step may hold someone's work.
  require @record.pending is none

  // Nothing is changed until the step has been saved.
  claim before Workbench.act(_, _) {
    any Ledger.save(_, saved) returned _ { saved.pending == step }
  }

  // No other item is dropped from the record, nor from any copy of it that's saved.
  claim records.keeps_items(old @record, step, @record)
  claim before Ledger.save(_, saved) {
    records.keeps_items(old @record, step, saved) or records.is_handed_on(step, saved)
  }

  claim if succeeds and step.kind is not :withdraw { @record.items.get(step.key) == step.item }

  book.save(Record { ..@record, pending: step })
  @record.pending = step
  @act(step) catch e {
    _ = @conclude(edit book)
    fail e
  }

  if not @conclude(edit book) { fail @folder.error(step.item.path, :changed) }
}

// These aren't durable until `conclude` syncs them.
fn Workbench.act(self, step: Step) {
  // A step takes nothing away but its own item.
  claim before io.Folder.swap(_, one, other, _) { one == draft and other == step.item.path }
  claim before io.Folder.remove_folder_if_empty(_, removed, _) { removed == step.item.path }
  claim before io.Folder.rename_new(_, from, _, _) {
    from == draft
      or if step.kind is :move {
        @record.items.get(step.key)?.path == from
      } else {
        step.kind is :withdraw and from == step.item.path
      }
  }

  path = step.item.path
  match step.kind {
    :add => @folder.rename_new(draft, path, durable: false)
    :replace => if not @folder.swap(draft, path, durable: false) {
      fail @folder.error(path, :unsupported)
    }
    :move => @folder.rename_new(@item_before(step).path, path, durable: false)
    :withdraw => if step.item.origin is :subfolder(_) {
      _ = @folder.remove_folder_if_empty(path, durable: false)
    } else {
      @folder.rename_new(path, draft, durable: false)
    }
  }
}

fn Workbench.item_before(self, step: Step) -> Item {
  @record.items.get(step.key) else panic("only an add is for an item that isn't in the record")
}

// Records whether the pending step was taken, and returns that. The draft is the evidence, so it's
// removed only when no saved step depends on it.
fn Workbench.conclude(edit self, edit book: Ledger) -> Bool {
  claim before io.Folder.remove(_, path, _) {
    path == draft and last Ledger.save(_, saved) returned _ and saved.pending is none
  }

  claim records.keeps_items(old @record, old @record.pending, @record)
  claim before Ledger.save(_, saved) {
    records.keeps_items(old @record, old @record.pending, saved)
      or records.is_handed_on(old @record.pending, saved)
  }

  // A subfolder that's made again gets the record that the step has for it.
  claim if succeeds and result and (old @record.pending) is some(step) {
    step.kind is not :add
      or step.inner is none
      or step.item.origin is not :subfolder(_)
      or any Ledger.save(_, saved) returned _ { records.is_handed_on(step, saved) }
  }

  var concluded = Record { ..@record, pending: none }, was_taken = false
  if @record.pending is some(step) {
    was_taken = @was_taken(step)
    @sync_above(step.item.path)
    if step.kind is :move { @sync_above(@item_before(step).path) }
    @folder.sync()
    if was_taken { concluded.apply(step) }
    if was_taken
        and step.kind is :add
        and (step.inner, step.item.origin) is (some(inner), :subfolder(made)) {
      book.save(Record { ..inner.value, folder: made })
    }
  }

  book.save(concluded)
  @record = concluded
  @folder.remove(draft)
  was_taken
}

fn Workbench.sync_above(self, path: Str) {
  above = names.parent(path)
  if not above.is_empty() and @has_subfolder(above) { @folder.sync(above) }
}

// When this returns, the draft holds nothing of anyone else's.
fn Workbench.was_taken(self, step: Step) -> Bool {
  path = step.item.path

  // A power cut can leave half of a rename, so that one file has both names.
  if step.kind is :move and not @has(draft) and @is_one_file(@item_before(step).path, path) {
    @folder.rename_new(@item_before(step).path, draft)
  }

  if @is_one_file(draft, path) {
    return step.kind is :add | :move
      or (step.kind is :replace and @holds_untouched(path, step.item))
  }

  match step.kind {
    :add => not @has(draft)
    :move => not @has(@item_before(step).path) and @has(path)
    :replace => {
      if not @has(draft) { return @holds_untouched(path, step.item) }
      if @holds_untouched(draft, @item_before(step)) { return true }
      if @holds_untouched(draft, step.item) { return false }
      if @holds_untouched(path, step.item) {
        _ = @folder.swap(draft, path)
        if @holds_untouched(draft, step.item) { return false }
      }

      @give_back(path)
      false
    }
    :withdraw => {
      if step.item.origin is :subfolder(_) { return not @has(path) }
      if not @has(draft) { return false }
      if @holds_untouched(draft, step.item) { return true }
      @give_back(path)
      false
    }
  }
}

// Moves someone's work from the draft's name back to `path`, or else to a new name that's easy to
// find.
fn Workbench.give_back(self, path: Str) {
  var at = copy path, copies = 0
  loop {
    @folder.rename_new(draft, at) catch io.Error {
      reason: :exists | :missing | :not_folder | :link,
      ..,
    } {
      if not @has(draft) { return }
      copies += 1
      at = "Recovered {copies} {names.last(path).last_bytes(200)}"
      continue
    }

    return
  }
}

pub fn Workbench.condition(self, item: Item) -> Condition {
  // Someone's own file never counts as untouched. Nor does another template's form, or what's at a
  // deleted item's path.
  claim if succeeds and result is :untouched { item.origin.is_own() and not item.is_displaced }

  // A form does only if it has the digest of what was written, and nobody may have it open.
  claim if succeeds and result is :untouched and item.origin is :form(written) {
    (any Workbench.digest(_, path) returned found { path == item.path and found == written.digest })
      and any writers.may_be_open(_, path) returned is_open { path == item.path and not is_open }
  }

  if item.is_displaced or not @has(item.path) { return :absent }
  match item.origin {
    :theirs | :shared(_) => :edited
    :subfolder(_) => if not @has_subfolder(item.path) {
      :edited
    } else if @has_open_file(item.path) {
      :in_use
    } else {
      :untouched
    }
    :form(written) => if @digest(item.path) != written.digest {
      :edited
    } else if writers.may_be_open(@folder, item.path) {
      :in_use
    } else {
      :untouched
    }
  }
}

// Writers are looked for first. Once a draft has none, its contents can't change.
fn Workbench.holds_untouched(self, path: Str, item: Item) -> Bool {
  :form(written) = item.origin else return false
  @has(path) and @folder.is_open_for_writing(path) == false and @digest(path) == written.digest
}

// Returns none for anything but a regular file.
pub fn Workbench.digest(self, path: Str) -> Digest? {
  if @stat(path)?.kind != :file { return none }
  var hash = sha256.Sha256.new()
  @folder.open(path).read_with(chunk => hash.add(chunk))
  codec.hex(hash.digest())
}

// Whether a file at any depth is open for writing, or is an editor's lock file.
fn Workbench.has_open_file(self, subfolder: Str) -> Bool {
  @folder.walk(subfolder, _ => true).any(entry => {
    names.is_editor_lock(names.last(entry.name))
      or @folder.is_open_for_writing(names.join(subfolder, entry.name)) == true
  })
}

// What's at `path`. Nothing behind a link is in the folder.
fn Workbench.stat(self, path: Str) -> io.Stat? {
  @folder.stat(path) catch io.Error { reason: :link, .. } { none }
}

fn Workbench.is_one_file(self, path: Str, other: Str) -> Bool {
  @stat(path) is some(first) and @stat(other) is some(second) and first.is_same_file(second)
}

pub fn Workbench.has(self, path: Str) -> Bool { @stat(path) is not none }
pub fn Workbench.has_subfolder(self, path: Str) -> Bool { @stat(path)?.kind == :folder }
pub fn Workbench.names_in(self, subfolder: Str) -> List<Text> { @folder.list_names(subfolder) }
