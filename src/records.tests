fn item(path: Str) -> Item { Item { path, original: none, origin: :theirs } }

test "moving a subfolder takes along what's in it, and nothing else" {
  var record = Record {
    folder: FolderId { inode: 1, born: none },
    path: "Job",
    template: "A",
    date: time.date(Moment.epoch()),
  }

  for path in ["a", "a/x", "ab"] {
    record.apply(Step { kind: :add, key: path, item: item(path) })
  }

  record.apply(Step { kind: :move, key: "a", item: item("c") })
  expect record.items.map((_, each_item) => each_item.path) == ["c", "c/x", "ab"]
  expect record.holder("c/x") == "a/x" and record.holder("a/x") is none
}
