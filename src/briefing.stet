// Gives each folder the sheets that it reads. A sheet is read when it's first needed, and again
// once a change to it has settled, however busy its folder is. Sheets are known by their folders.
part of watcher

// How many settle times a sheet may keep changing before it's in the report.
const sheet_patience = 5

// A run of changes to a sheet, with less than the settle time between them.
data Rewrite { began: MonotonicTime, quiet_at: MonotonicTime }

// `awaiting` has the path of a sheet that's being written or can't be read.
type Briefing = ready(List<Sheet>) | awaiting(Text)

// Every sheet is looked at, so that one's problem doesn't hide another's.
fn Watcher.brief(edit self, path: Str) -> Briefing {
  // A folder waits unless its own sheet and each one above it is quiet, and absent or read. Then it
  // gets all of those that were read.
  claim if succeeds and result is :ready(found) {
    every folder in [path] + names.ancestors(path) { @accounts_for(folder, found) }
  }

  // And no others, nor one folder's details as another's.
  claim if succeeds and result is :ready(found) {
    every sheet in found {
      ([path] + names.ancestors(path)).has(sheet.folder) and @has_read(sheet)
    }
  }

  folders = [path] + names.ancestors(path)
  for folder in folders {
    id = @known_id(folder)
    if not @rewrites.has(id) and not @readings.has(id) { @read_sheet(folder, id) }
  }

  var found = List<Sheet>()
  for at, folder in folders {
    invariant every earlier in folders[..at] { @accounts_for(earlier, found) }

    id = @known_id(folder)
    is_quiet = not @rewrites.has(id)
    match @readings.get(id) {
      some(:absent) if is_quiet => {}
      some(:found(contents)) if is_quiet => found.push(Sheet { folder, details: contents.details })
      else => return :awaiting(names.join(folder, names.sheet))
    }
  }

  :ready(found)
}

spec fn Watcher.accounts_for(self, folder: Str, found: [Sheet]) -> Bool {
  @tree.id_at(folder) is some(id) and not @rewrites.has(id) and match @readings.get(id) {
    some(:absent) => true
    some(:found(contents)) => any sheet in found {
      sheet.folder == folder and identical(sheet.details, contents.details)
    }
    else => false
  }
}

spec fn Watcher.has_read(self, sheet: Sheet) -> Bool {
  @tree.id_at(sheet.folder) is some(id)
    and @readings.get(id) is some(:found(contents))
    and identical(sheet.details, contents.details)
}

fn Watcher.known_id(self, path: Str) -> FolderId {
  @tree.id_at(path) else panic("the tree has all that's above a folder")
}

// If the folder has moved there's no reading, and its events are still to come.
fn Watcher.read_sheet(edit self, path: Str, id: FolderId) {
  if path.is_empty() { return @note_sheet(path, id, sheets.look_in(@root, "")) }
  reading: Reading = {
    sheets.look_in(identity.open(@root, path, id) else return @forget_sheet(id), "")
  } catch e {
    if tasks.is_canceled() { fail e }
    :unreadable("{e.reason}")
  }

  @note_sheet(path, id, reading)
}

fn Watcher.note_sheet(edit self, path: Str, id: FolderId, take reading: Reading) {
  if reading is :unreadable(_) { @retry_later() }
  @report.set(:sheet(id), report.describe_sheet(path, reading))
  @readings[id] = reading
}

fn Watcher.forget_sheet(edit self, id: FolderId) {
  if @readings.swap_remove(id) is not none { @report.set(:sheet(id), []) }
}

// Notes a change to the sheet in the folder at `path`.
fn Watcher.stir_sheet(edit self, path: Str, now: MonotonicTime) {
  id = @tree.id_at(path) else return
  began = @rewrites.get(id)?.began else now
  @rewrites[id] = Rewrite { began, quiet_at: now + @options.settle }
  if now - began >= @options.settle * sheet_patience {
    @note_sheet(path, id, :unreadable("it keeps changing"))
  }
}

fn Watcher.next_quiet_sheet(self) -> MonotonicTime? { @rewrites.map((_, it) => it.quiet_at).min() }

fn Watcher.review_quiet_sheets(edit self) {
  for id in @rewrites.filter_map((id, it) => if it.quiet_at <= @heard_at { id } else { none }) {
    _ = @rewrites.swap_remove(id)
    @review_sheet(id)
  }
}

// No event comes when a disk recovers, or a folder's permissions let its sheet be read.
fn Watcher.review_unreadable_sheets(edit self) {
  for id in @readings.filter_map((id, it) => if it is :unreadable(_) { id } else { none }) {
    if not @rewrites.has(id) { @review_sheet(id) }
  }
}

// Reads a sheet again, and gives a turn to each folder that may read it.
fn Watcher.review_sheet(edit self, id: FolderId) {
  path = copy @tree.path_of(id) else return @forget_sheet(id)
  readers = @tree.folders_from(path)
    .map(((_, below)) => below)
    .filter(
      it => @book.records.has(it) or @census.standing(it) == :fresh or @tree.may_have_request(it)
    )
  if readers.is_empty() { return @forget_sheet(id) }
  @read_sheet(path, id)
  for reader in readers { @agenda.call(reader, Clock.monotonic()) }
}
