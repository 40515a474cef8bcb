// Runs the real main on a simulated machine, and plays the people who use its folders. Unless it
// says otherwise, a path is below the watched root.
import io
import server/scenarios { HostProcess, main_host, read_file, start_command, wait }
import ../../main
import ../../names

// Long enough for the watcher to do all that it's going to.
pub const a_while = 20s

// The watcher's options, for a settle time of three seconds or of one.
pub const usual_settle = ""
pub const quick_settle = "--settle 1s"

pub type Second = Int where 0 <= it <= 8

// Plays the scene on a machine whose root has these entries, and no watcher yet. One whose path
// ends in a slash is a folder, and a later file takes the place of an earlier one with its path.
pub fn with_tree(entries: [(Str, Str)], scene: fn()) {
  files = entries.filter(it => not it.0.ends_with("/")).map(it => ("root/{it.0}", it.1))
  scenarios.run(main.main, autostart: false, files: files.map(it => (it.0[..], it.1.bytes)), () => {
    put_in("", entries.filter(it => it.0.ends_with("/")))
    scene()
  })
}

// The same, but with a watcher whose settle time is one second.
pub fn with_watched_tree(entries: [(Str, Str)], scene: fn(HostProcess)) {
  with_tree(entries, () => scene(start_watcher(quick_settle)))
}

pub fn start_watcher(options: Str = usual_settle) -> HostProcess {
  process = start_command("root {options}")
  wait(a_while)
  expect process.exit_code() is none
  process
}

pub fn stop(process: HostProcess) {
  process.signal(:term)
  expect process.wait_for_exit(1s) == 143
}

pub fn kill(process: HostProcess) {
  process.signal(:kill)
  _ = process.wait_for_exit(1m)
}

// Lets the watcher work for that long, while its disk fails, it crashes or the power is cut.
pub fn wait_with_faults(time: Duration) {
  by_hand(root => root.sync_tree())
  simulate(() => wait(time))
}

// Makes changes, either all while the watcher runs or each while it's stopped.
pub data Coordinator { process: HostProcess, stops_watcher: Bool, options: Text = quick_settle }

// The test is run once for each of the two ways.
pub fn coordinator_of(process: HostProcess, options: Str = quick_settle) -> Coordinator {
  Coordinator { process, stops_watcher: each(false, true), options }
}

// Returns once the watcher has caught up.
pub fn Coordinator.change(edit self, change: fn()) {
  if @stops_watcher { return @while_stopped(change) }
  change()
  wait(a_while)
}

pub fn Coordinator.while_stopped(edit self, change: fn()) {
  stop(@process)
  change()
  @process = start_watcher(@options)
}

pub fn Coordinator.restart(edit self) {
  @while_stopped(() => {})
}

pub fn Coordinator.ask(edit self, folder: Str) { @change(() => write(request_in(folder), "")) }

// Does something in the folder that the root is in, as another program would.
pub fn beside_root(deed: fn(io.Folder) fails io.Error) {
  main_host().run_function(() => deed(io.Folder.open_to_edit(".")) catch e { panic("{e}") })
}

// The same, in the root.
pub fn by_hand(deed: fn(io.Folder) fails io.Error) {
  beside_root(_ => deed(io.Folder.open_to_edit("root")))
}

pub fn make(path: Str) { by_hand(root => root.make_folders(path)) }

// Makes the folders, and lets the watcher catch up.
pub fn make_all(paths: [Text]) {
  for path in paths { make(path) }
  wait(a_while)
}

pub fn rename(from: Str, to: Str) { by_hand(root => root.rename_new(from, to)) }
pub fn remove(path: Str) { by_hand(root => root.remove_tree(path)) }

pub fn write(path: Str, text: Str) {
  by_hand(root => {
    if path.has('/') { root.make_folders(names.parent(path)) }
    root.save(path, text)
  })
}

// Makes each entry below `folder`. One whose path ends in a slash is a subfolder.
pub fn put_in(folder: Str, entries: [(Str, Str)]) {
  for (path, text) in entries {
    at = names.join(folder, path.trim_suffix("/"))
    if path.ends_with("/") { make(at) } else { write(at, text) }
  }
}

pub fn request_in(folder: Str) -> Text { names.join(folder, "Furnish me") }
pub fn sheet_in(folder: Str) -> Text { names.join(folder, "Form details.txt") }

// The paths for this and `move_tree` are below the folder that the root is in.
pub fn copy_tree(from: Str, to: Str) {
  beside_root(top => {
    top.make_folders(to)
    for entry in top.walk(from, _ => true) {
      if entry.stat.kind is :folder {
        top.make_folders("{to}/{entry.name}")
      } else {
        top.save("{to}/{entry.name}", top.read("{from}/{entry.name}"))
      }
    }
  })
}

pub fn move_tree(from: Str, to: Str) { beside_root(top => top.rename_new(from, to)) }

// Makes a folder outside the root, and moves it to `path`.
pub fn move_in_empty(path: Str) {
  beside_root(top => top.make_folders("outside/{names.last(path)}"))
  move_tree("outside/{names.last(path)}", "root/{path}")
}

pub type Destination = new_root | same_root

// Puts a copy in place of everything in the tree. The original is kept out of the way, or the
// simulated disk would give its inodes to other folders.
pub fn restore(destination: Destination) {
  copy_tree("root", "backup")
  lost = "lost at {Clock.now().ms()}"
  if destination is :same_root { return unpack("backup", [], lost) }
  move_tree("root", lost)
  move_tree("backup", "root")
}

// Puts the backup in place of all but `strays`. What it replaces goes to `set_aside`, which like
// the backup is below the folder that the root is in.
pub fn unpack(backup: Str, strays: [Str], set_aside: Str) {
  beside_root(top => {
    top.make_folders(set_aside)
    for name in top.list_names("root") {
      if not strays.has(name) { top.rename_new("root/{name}", "{set_aside}/{name}") }
    }

    for name in top.list_names(backup) {
      if not strays.has(name) { top.rename_new("{backup}/{name}", "root/{name}") }
    }
  })
}

pub fn text_of(path: Str) -> Text? { read_file("root/{path}") }

pub fn inode_of(path: Str) -> Int? {
  var inode: Int? = none
  by_hand(root => inode = root.stat(path)?.inode)
  inode
}

// The files below a folder, as "name=contents".
pub fn files_in(path: Str) -> List<Text> {
  var files = List<Text>()
  by_hand(root => {
    for entry in root.walk(path, _ => true) {
      if entry.stat.kind is :file {
        files.push("{entry.name}={root.read_text("{path}/{entry.name}")}")
      }
    }
  })

  files
}

pub fn files_after_a_while(path: Str) -> List<Text> {
  wait(a_while)
  files_in(path)
}

// The files below a folder as "name=contents", and its subfolders as "name/".
pub fn all_in(path: Str) -> List<Text> {
  var all = files_in(path)
  by_hand(root => {
    for entry in root.walk(path, _ => true) {
      if entry.stat.kind is :folder { all.push("{entry.name}/") }
    }
  })

  all.sorted()
}

fn report_text() -> Text { text_of(names.report) else panic("there's no report") }

pub fn report_after_a_while() -> Text {
  wait(a_while)
  report_text()
}

// What the report says about a path, which is "" if it isn't listed.
pub fn remark_on(path: Str) -> Text {
  report_text()
    .split_text("\n  {path}\n")
    .list()[1..]
    .map(rest => rest.cut('\n').0.trim())
    .join("; ")
}

// The report's titles and paths, without its remarks.
pub fn listed() -> List<Text> {
  report_text()
    .lines()[2..]
    .filter(it => not it.is_empty() and not it.starts_with("   "))
    .map(it => copy it.trim())
}

pub fn is_report_empty() -> Bool { text_of(names.report)?.ends_with("left alone.\n") == true }
