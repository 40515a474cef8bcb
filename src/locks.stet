// Keeps watchers out of one another's trees. Each locks its root, and shares a lock on every folder
// above that. So of two whose trees overlap, both need the outer root, and only one gets it.
import io
import ./names

// Returns none if another watcher is running on `top`, or on a folder above or below it.
pub fn take_tree(top: Path, root: io.Folder) -> List<io.Lock>? {
  // Above the root, no file is read and no folder is listed. It only looks for a watcher's two
  // names.
  claim never uses files except [
    io.real_path,
    io.Folder.open_to_read,
    io.Folder.lock,
    io.Folder.exists,
  ]
  claim before io.Folder.exists(_, name) { name == names.templates or name == names.state }

  var locks = List<io.Lock>(), above = copy top
  for _ in 0..io.real_path(top).trim_suffix("/").count("/") {
    above = "{above}/.."
    folder = io.Folder.open_to_read(above) catch io.Error { reason: :denied, .. } { continue }
    lock = folder.lock(0s, shared: true) catch e {
      if e.reason is not :busy | :unsupported { fail e }

      // Other programs lock folders too.
      if e.reason is :busy and [names.templates, names.state].any(it => folder.exists(it)) {
        return none
      }

      continue
    }

    locks.push(lock)
  }

  locks.push(root.lock(0s) catch io.Error { reason: :busy, .. } { return none })
  locks
}
