import ./records { Written }

fn form(path: Str, edition: Str) -> Item {
  Item { path, original: "", origin: :form(Written { edition, digest: "" }) }
}

expect need(form("a", "1"), Wanted { path: "a", edition: "1" }) is none
expect need(form("a", "1"), Wanted { path: "b", edition: "1" }) == :new_name

expect need(Item { ..form("a", "1"), is_displaced: true }, Wanted { path: "a", edition: "1" })
  == :new_name

expect need(form("a", "1"), none) == :withdrawal

// The contents come first, so that they're right even if the new name is taken.
expect need(form("a", "1"), Wanted { path: "b", edition: "2" }) == :new_contents

test "someone's own file never counts as up to date, but their subfolder does" {
  theirs = Item { path: "a", original: none, origin: :theirs }
  expect need(theirs, Wanted { path: "a", edition: "1" }) == :new_contents
  expect need(theirs, Wanted { path: "a", edition: none }) is none
}
