fn item(path: Str) -> Item { Item { path, original: none, origin: :theirs } }

fn empty_record() -> Record {
  Record {
    folder: FolderId { inode: 1, born: none },
    path: "Job",
    template: "A",
    date: time.date(Moment.epoch()),
  }
}

test "moving a subfolder takes along what's in it, and nothing else" {
  var record = empty_record()
  for path in ["a", "a/x", "ab"] {
    record.apply(Step { kind: :add, key: path, item: item(path) })
  }

  record.apply(Step { kind: :move, key: "a", item: item("c") })
  expect record.items.map((_, each_item) => each_item.path) == ["c", "c/x", "ab"]
  expect record.holder("c/x") == "a/x" and record.holder("a/x") is none
}

test "an item whose path went to another doesn't move on with it" {
  var record = empty_record()
  record.apply(Step { kind: :add, key: "deleted", item: item("a") })
  record.apply(Step { kind: :add, key: "other", item: item("a") })
  expect record.holder("a") == "other" and record.path_of("deleted") is none
  record.apply(Step { kind: :move, key: "other", item: item("b") })
  expect record.items.map((_, each_item) => each_item.path) == ["a", "b"]
}

test "a record that the first version saved still opens" {
  record = json.decode_saved<Record>(
    `{"folder":{"inode":7,"born":1},"path":"job","template":"A","date":"2027-01-09","items":`
      + `{"Photos/":{"path":"Photos","origin":{"subfolder":{"inode":8,"born":2}}}}}`
  )
  expect record.path_of("Photos/") == "Photos" and record.items.get("Photos/")?.stamp is none
}
