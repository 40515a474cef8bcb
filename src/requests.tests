import file_details
import system { FakeDisk }

with Fs, Disk, FileInfo, FileControl = FakeDisk.new()

expect ["Furnish me", "furnish me.txt", "FURNISH ME.TXT", "Furnish Me"].all(is_request_name)

expect not ["Furnish me later.txt", "Furnish me.doc", "Furnish me.", "Furnishme"].any(
  is_request_name
)

expect are_allowed_in("Quay/v1.2") and not ["", ".old", "Quay/.old/1 Roof"].any(are_allowed_in)

test "only a plain file in the folder itself is a request" {
  folder = io.Folder.open_or_create("job")
  folder.make_folders("Furnish me")
  folder.save("Furnish me/Furnish me", "")
  file_details.make_symlink("Furnish me/Furnish me", "job/furnish me.txt")
  expect all_in(folder).is_empty()
  folder.save("Furnish me.txt", "")
  expect all_in(folder).size == 1
}

fn stamps(inodes: [Int]) -> List<Stamp> {
  inodes.map(inode => Stamp { inode, time: system.FileTime.from_seconds(0) })
}

fn status_of(found: [Int], brought: [Int], met: [Int]) -> Status {
  Requests { found: stamps(found), brought: stamps(brought), met: stamps(met) }.status()
}

test "a request asks only if it's there, hasn't been met and didn't come with its folder" {
  expect status_of([], brought: [1], met: [2]) == :absent
  expect status_of([1], brought: [], met: [1]) == :met
  expect status_of([1, 2], brought: [1], met: [2]) == :came_with_folder
  expect status_of([1, 2], brought: [1], met: []) == :unmet
  expect status_of([1, 2], brought: [], met: [1]) == :unmet
}
