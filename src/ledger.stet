// The furnished folders' records, each in a file of its own below .furnish. They're kept outside
// the folders so that emptying a folder can't make it look new.
import io
import json
import ./identity { FolderId }
import ./names
import ./records { Record }

// `records` has only what's known to be on the disk.
pub type Ledger { folder: io.Folder, pub readonly records: Map<FolderId, Record> }
  claim every id, record in @records { record.folder == id }

pub data Damaged { path: Text }

pub Damaged is Shown {
  fn text(self) -> LogLine {
    "{@path} is damaged. Restore it, or remove it to go on without it"
  }
}

// Fails if any record is damaged, since without it a deleted form could be put back.
pub fn open(root: io.Folder) -> Ledger {
  path = names.join(names.state, "records")
  root.make_folders(path)
  var ledger = Ledger { folder: root.subfolder(path), records: Map() }
  for name in ledger.folder.list_names() {
    if name.starts_with(".") or not name.ends_with(".json") { continue }
    record = json.decode_saved<Record>(ledger.folder.read(name)) catch json.Error(_) {
      fail Damaged { path: ledger.folder.name_of(name) }
    }

    if not record.is_sound() { fail Damaged { path: ledger.folder.name_of(name) } }
    ledger.records[record.folder] = record
  }

  ledger
}

pub fn Ledger.save(edit self, record: Record) {
  // The claims that a step is saved first rest on this.
  claim if succeeds {
    any io.Folder.save(_, name, _) returned _ { name == file_name(record.folder) }
  }

  text = json.encode_deep(record) catch _ {
    fail @folder.error(file_name(record.folder), :too_large)
  }

  @folder.save(file_name(record.folder), text)
  @records[record.folder] = record
}

// Only for a folder that no longer exists.
pub fn Ledger.forget(edit self, id: FolderId) {
  if @records.swap_remove(id) is not none { @folder.remove(file_name(id)) }
}

fn file_name(id: FolderId) -> Text {
  if id.born is some(born) { "{id.inode}-{born}.json" } else { "{id.inode}.json" }
}
