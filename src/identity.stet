// Tells one folder from another, whatever it's called and wherever it's moved.
import file_details
import io
import system
import unix

// Linux soon gives a removed folder's inode to a new one, so the time of birth is needed too. It's
// in nanoseconds since 1970, or none on a disk that doesn't keep it. The device is left out, since
// its number may change at a restart.
pub data FolderId { inode: Int, born: Int? }

pub fn FolderId.birth(self) -> Moment? { system.FileTime.from_nanos(try @born).moment() }

pub fn of(folder: io.Folder) -> FolderId {
  born: Int? = match FileInfo.id_of(folder.handle) {
    :ok(details) => details.created
    :unsupported => none
    :failed(reason) => fail folder.error("", reason)
  }

  FolderId { inode: file_details.metadata_of(folder).inode, born }
}

// Tells a template's file or subfolder from one that was made later, and got its inode. A rename
// changes neither part. `time` is that of a subfolder's birth if the disk keeps it, and otherwise
// of the last change.
pub data Stamp { inode: Int, time: system.FileTime }

pub fn stamp(root: io.Folder, path: Str, stat: io.Stat) -> Stamp {
  born = if stat.kind is :folder { of(root.subfolder(path)).born } else { none }
  Stamp {
    inode: stat.inode,
    time: born.map(it => system.FileTime.from_nanos(it)) else stat.modified,
  }
}

// Opens the folder `id`, or returns none if it's no longer at `path`.
pub fn open(root: io.Folder, path: Str, id: FolderId) -> io.Folder? {
  folder = try open_any(root, path)
  if of(folder) == id { folder } else { none }
}

// Returns none if there's no folder at `path`.
pub fn at(top: io.Folder, path: Str) -> FolderId? { of(try open_any(top, path)) }

fn open_any(top: io.Folder, path: Str) -> io.Folder? {
  top.subfolder(path) catch io.Error { reason: :missing | :not_folder | :link, .. } { none }
}
