expect join("", "a") == "a" and join("a", "") == "a" and join("a", "b") == "a/b"
expect parent("a/b/c") == "a/b" and parent("a") == "" and last("a/b") == "b" and last("a") == "a"
expect ancestors("a/b/c") == ["a/b", "a", ""] and ancestors("").is_empty()
expect below("a/b", "a") == "b" and below("a", "a") == "" and below("ab", "a") is none
expect is_usable("a".repeat(255)) and not is_usable("a".repeat(256)) and not is_usable("..")

test "a placeholder is known with any counter and in any case" {
  name = each("New Folder", "New folder (2)", "untitled folder 3", "New Folder1", "Новая папка")
  expect is_placeholder(name, [])
}

expect not is_placeholder("New folder for rebar", []) and not is_placeholder("2027", [])
expect is_placeholder("Uusi kansio (2)", ["uusi kansio"])

test "each editor's lock is tied to its own document" {
  lock = each(".~lock.Checklist.docx#", "~$ecklist.docx", "~$Checklist.docx", ".Checklist.docx.swp")
  expect is_editor_lock(lock) and is_editor_lock_for(lock, "Checklist.docx")
  expect not is_editor_lock_for(lock, "Old Checklist.docx")
}

expect not ["tmp", "#1 Permit.txt", "Permit.bak.txt"].any(is_editor_copy)
