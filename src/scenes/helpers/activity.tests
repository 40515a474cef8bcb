// Programs that keep a folder from being quiet, or a sheet from being read.
import file_details
import io
import tasks
import server/scenarios { wait }
import ../../names
import ./machine { by_hand, write }

// Does something four times a second.
pub fn keep_doing(seconds: Int, deed: fn(io.Folder) fails io.Error) {
  for _ in 0..4 * seconds {
    by_hand(deed)
    wait(250ms)
  }
}

pub fn add_to_log(root: io.Folder, path: Str) {
  log = root.open_to_write(path)
  log.write_at(log.size(), "x")
  log.close()
}

pub fn keep_logging(path: Str, seconds: Int) { keep_doing(seconds, root => add_to_log(root, path)) }

// Keeps a file open, and writes it four times a second.
pub fn keep_writing(file: io.File, time: Duration) {
  for _ in 0..time.ms() / 250 {
    file.add("x")
    _ = tasks.sleep(250ms)
  }
}

// The ways in which a program can keep a folder from being quiet.
pub type Disturbance = log | scratch_file | scratch_folder | touch

pub fn disturb(root: io.Folder, folder: Str, disturbance: Disturbance) {
  scratch = "{folder}/.scratch"
  match disturbance {
    :log => add_to_log(root, "{folder}/cure.csv")
    :scratch_file | :scratch_folder => {
      if disturbance is :scratch_file {
        root.save(scratch, "x")
      } else {
        root.make_folders(scratch)
      }

      root.remove(scratch)
    }
    :touch => file_details.set_metadata(root, folder, mode: 0o775)
  }
}

// The ways in which a sheet can hold up its folders.
pub type SheetFault = link | too_large | left_open | rewritten | coming_and_going

// Keeps the sheet at `path` faulty for some seconds, and then checks while it still is.
pub fn keep_faulty(path: Str, fault: SheetFault, seconds: Int, check: fn()) {
  match fault {
    :link => by_hand(root => {
      root.remove(path)
      file_details.make_symlink("../Mill/Form details.txt", "root/{names.sheet}.new")
      root.rename("{names.sheet}.new", path)
    })
    :too_large => write(path, "client: Po\n".pad_end(65_537))
    :left_open => return by_hand(root => {
      file = root.open_to_write(path)
      keep_writing(file, 1s * seconds)
      check()
    })
    :rewritten => keep_doing(seconds, root => root.save(path, "client: Po"))
    :coming_and_going => keep_doing(seconds, root => {
      root.save(path, "client: Po")
      root.remove(path)
    })
  }

  if fault is :link | :too_large { wait(1s * seconds) }
  check()
}
