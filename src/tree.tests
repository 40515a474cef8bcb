import file_details
import system { FakeDisk }

with Fs, Disk, FileInfo, FileControl = FakeDisk.new()

fn Tree.look(edit self, changed: [Text]) {
  _ = @refresh(io.Folder.open_to_read("root"), Set.of(changed))
}

fn Tree.listing(self) -> List<(Text, FolderId)> {
  @folders_from("").sorted_by(((path, _)) => path[..])
}

fn scanned() -> Tree {
  var tree = Tree()
  tree.look([""])
  tree
}

test "links and the watcher's own folders are left out" {
  for path in ["a/Templates", "a/.furnish-draft", "Templates/b", ".furnish"] {
    io.Folder.open_or_create("root").make_folders(path)
  }

  file_details.make_symlink("a", "root/link")
  expect scanned().listing().map(((path, _)) => copy path) == ["", "a", "a/Templates"]
}

test "a folder that can't be read is noted until it can" {
  io.make_folders("root/a/b")
  file_details.chmod("root/a", 0)
  var tree = scanned()
  expect tree.unreadable.has("a") and tree.id_at("a") is none
  file_details.chmod("root/a", 0o755)
  tree.look(["a"])
  expect tree.unreadable.is_empty() and tree.id_at("a/b") is not none
}

table Place | path: Str {
  a         | "a"
  b         | "b"
  a_a       | "a/a"
  b_a       | "b/a"
  deep      | "a/a/b"
}

type Deed = make(Place) | remove(Place) | move(Place, Place) | catch_up(Bool)

test "events that are read late and in pieces lead to the same map as a new scan" (
  deeds: List<Deed>,
) {
  root = io.Folder.open_or_create("root")
  var tree = scanned(), events = List<Text>()
  for deed in deeds {
    match deed {
      :make(place) => {
        root.make_folders(place.path)
        events.push(place.path)
      }
      :remove(place) => {
        root.remove_tree(place.path)
        events.push(place.path)
      }
      :move(from, to) => {
        root.rename_new(from.path, to.path) catch io.Error {
          reason: :missing | :exists | :invalid,
          ..,
        } {
          continue
        }

        events.extend([copy from.path, copy to.path])
      }
      :catch_up(is_fully) => {
        later = events.split_off(if is_fully { events.size } else { min(1, events.size) })
        tree.look(events)
        events = later
      }
    }
  }

  tree.look(events)
  expect tree.listing() == scanned().listing() and tree.paths == scanned().paths
}
