// furnish ROOT [--settle DURATION] [--unnamed NAME]...
//
// Watches ROOT, and fills each new folder below it from a template in ROOT/Templates.
import cli
import file_details
import file_watch { TreeWatch }
import io
import sockets
import system
import tasks
import unix
import zone
import ./census
import ./furnisher
import ./ledger
import ./locks
import ./names
import ./report
import ./watcher { Watcher }
import ./workbench

// So the claims on how the watcher furnishes a folder cover the whole program.
claim never uses furnisher.furnish except [Watcher.furnish_if_ready, Watcher.keep_up]
claim never uses Watcher.furnish_if_ready except [Watcher.attend_to]
claim never uses Watcher.keep_up except [Watcher.attend_to]

// And the claims on a furnishing cover every change that isn't to the watcher's own files.
claim never uses files except [
  ledger.open,
  ledger.Ledger.save,
  ledger.Ledger.forget,
  census.Census.save,
  report.Report.save,
  files.read,
  io.Folder.open_to_edit,
  io.Folder.lock,
  furnisher.furnish,
  workbench.finish_pending_step,
]

// The locks need `may read anything` in package.stet, so this is what confines reading. Only the
// first four take a path. The rest work on what's already open, and no name can lead out of a
// Folder.
claim never uses files except [
  system.time_zone,
  locks.take_tree,
  io.Folder.open_to_edit,
  file_watch.watch_tree,
  TreeWatch.next,
  FileInfo.id_of,
  file_details.metadata_of,
  file_details.set_metadata,
  io.Folder.subfolder,
  io.Folder.exists,
  io.Folder.stat,
  io.Folder.list,
  io.Folder.list_names,
  io.Folder.walk,
  io.Folder.read,
  io.Folder.read_text,
  io.Folder.open,
  io.Folder.is_open_for_writing,
  io.Folder.save,
  io.Folder.stage,
  io.Folder.create_new,
  io.Folder.make_folders,
  io.Folder.rename,
  io.Folder.rename_new,
  io.Folder.swap,
  io.Folder.remove,
  io.Folder.remove_folder_if_empty,
  io.Folder.sync,
  io.File.read_with,
  io.File.add,
  io.File.sync,
  io.File.close,
]

// A record is given up only when Linux says that its folder was removed.
claim never uses ledger.Ledger.forget except [Watcher.forget_reusable_ids]

// Fills new folders below ROOT from the templates in ROOT/Templates, and keeps their untouched
// forms up to date.
data Options {
  root: cli.File,
  settle: Settle = 3s,       // how long a folder has to be quiet before it's touched
  unnamed: List<Text> = [],  // another name that means "not named yet", as New Folder does
}

Options is cli.Cli {
  root as "ROOT", settle as "--settle DURATION", unnamed as "--unnamed NAME"
}

type Settle = Duration where it > 0s, "has to be more than 0s"

// Events that come this close together are handled as one batch.
const batch_time = 20ms

// Waits for changes, until the watcher's next work is due. Also returns the time up to which they
// have been read.
fn next_changes(edit watch: TreeWatch, due: MonotonicTime?) -> (List<unix.Change>, MonotonicTime) {
  wait = if due is some(at) { max(at - Clock.monotonic(), batch_time) } else { forever }
  var changes = tasks.limit_waits(wait, () => watch.next()) else []
  heard_at = Clock.monotonic()

  // This also makes sure that an empty list is true, if the first wait ended in a stall or a sleep.
  tasks.limit_waits(batch_time, () => {
    while watch.next() is some(more) { changes.append(more) }
  })

  (changes, heard_at)
}

fn serve(top: Path, options: watcher.Options) -> u8 {
  // The only tree that's opened or watched is the one that was named.
  claim before io.Folder.open_to_edit(path) { identical(path, top) }
  claim before file_watch.watch_tree(path, _) { identical(path, top) }

  root = io.Folder.open_to_edit(top) catch e { return io.report(2, "furnish: {e}") }
  if root.stat(names.templates)?.kind != :folder {
    return io.report(2, "furnish: {top.display()} has no folder called Templates")
  }

  _locks = locks.take_tree(top, root)
    else return io.report(1, "furnish: another watcher is using {top.display()}")

  // The watch begins before the first scan, so that nothing can change unseen between the two.
  var watch = file_watch.watch_tree(top, ["/{names.state}", "/{names.report}"])
  var state = watcher.start(root, options)
  Log.line("watching {top.display()}")
  while not tasks.is_canceled() {
    (changes, heard_at) = next_changes(edit watch, state.next_due())
    state.notice(changes, heard_at)
    if not tasks.is_canceled() { state.work() }
  }

  as_cleanup(() => state.stop())
  0
}

fn main() -> u8 {
  Options { root, settle, unnamed } = cli.read<Options>("furnish") catch e { return cli.report(e) }
  time_zone = zone.local(system.time_zone()) catch e { return io.report(2, "furnish: {e}") }
  options = watcher.Options { settle, placeholders: unnamed, time_zone }
  (exit_code, received) = sockets.until_signal([:int, :term, :hup], 5s, () => {
    serve(root.path(), options) catch e {
      // A signal makes the file calls fail, which isn't worth reporting.
      if tasks.is_canceled() { return 0 }
      if e is io.Error { reason: :too_many, .. } {
        return io.report(1, "furnish: {e}. A large tree needs a higher fs.inotify.max_user_watches")
      }

      io.report(1, "furnish: {e}")
    }
  })

  if received is some(signal) { Signals.exit_with_signal(signal) }
  exit_code
}
