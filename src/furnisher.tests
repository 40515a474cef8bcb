import file_details
import system { FakeDisk }
import ./fixtures

with Fs, Disk, FileInfo, FileControl = FakeDisk.new()

fn furnish_as(name: Str, files: [(Str, Str)]) -> Text {
  write_template(files)
  refurnish(name)
}

fn write_template(files: [(Str, Str)]) {
  io.remove_tree("root/Templates")
  Fs.time += 1_000_000_000
  Fs.files["root/Templates/A/applies-to.txt"] = "*".bytes
  for (path, text) in files { Fs.files["root/Templates/A/{path}"] = text.bytes }
  io.make_folders("root/job")
}

// Furnishes root/job from the templates as they are, as if it were called `name`. Returns what was
// left alone.
fn refurnish(name: Str, template_index: Int = 0) -> Text {
  catalog = templates.load(io.Folder.open_to_read("root"))
  fixtures.furnish_job(catalog.templates[template_index], name, catalog).left_alone
    .map(item => match item.why {
      :because(reason) => "{item.path}: {reason.name}"
      :failed(message) => "{item.path}: {message}"
    })
    .join(", ")
}

fn contents() -> Text {
  job = io.Folder.open_to_read("root/job")
  var shown = List<Text>()
  for entry in job.walk("", _ => true) {
    shown.push(
      if entry.stat.kind is :file {
        "{entry.name}={job.read_text(entry.name)}"
      } else {
        "{entry.name}/"
      }
    )
  }

  shown.join(" ")
}

test "a rename refills and renames the untouched forms, and lists the others" {
  files = [(`a-{{name}}`, `{{name}}`), (`b-{{name}}`, `{{name}}`), ("c", `{{name}}`), ("d", "-")]
  expect furnish_as("1", files) == "" and contents() == "a-1=1 b-1=1 c=1 d=-"
  io.save("root/job/b-1", "mine")
  io.remove("root/job/c")
  io.save("root/job/d", "mine")
  expect furnish_as("2", files) == "b-1: edited, c: deleted"
  expect contents() == "a-2=2 b-1=mine d=mine"
}

test "a revision adds, replaces and withdraws" {
  _ = furnish_as("1", [("keep", "k1"), ("old/gone", "g"), ("used/signed", "s")])
  io.save("root/job/used/signed", "mine")
  expect furnish_as("1", [("keep", "k2"), ("new/form", "n")]) == "used/signed: edited, used: edited"
  expect contents() == "keep=k2 new/ new/form=n used/ used/signed=mine"
}

test "a deleted form stays deleted when the template drops it and then has it again" {
  _ = furnish_as("1", [("a", "a"), ("b", "b")])
  io.remove("root/job/a")
  expect furnish_as("1", []) == "" and contents() == ""
  _ = furnish_as("1", [("a", "a"), ("b", "b")])
  expect contents() == "b=b"
}

test "a deleted subfolder isn't put back for a new form" {
  _ = furnish_as("1", [("sub/a", "a")])
  io.remove_tree("root/job/sub")
  expect furnish_as("1", [("sub/a", "a"), ("sub/b", "b")]) == "sub/b: no_subfolder"
  expect contents() == ""
}

test "a subfolder is renamed with what people have put in it" {
  files = [(`{{name}}/a`, `{{name}}`)]
  _ = furnish_as("1", files)
  io.save("root/job/1/photo", "mine")
  expect furnish_as("2", files) == "" and contents() == "2/ 2/a=2 2/photo=mine"
}

test "someone's own file stands in for a form, even after they delete it" {
  Fs.files["root/job/sub/a"] = "mine".bytes
  files = [("sub/a", "a"), ("sub/b", "b")]
  expect furnish_as("1", files) == "sub/a: edited" and contents() == "sub/ sub/a=mine sub/b=b"
  io.remove("root/job/sub/a")
  expect furnish_as("1", files) == "sub/a: deleted" and contents() == "sub/ sub/b=b"
}

test "a form whose new name is taken is refilled under its old one" {
  files = [(`{{name}}`, `{{name}}`)]
  _ = furnish_as("1", files)
  io.save("root/job/2", "mine")
  expect furnish_as("2", files) == "1: name_taken" and contents() == "1=2 2=mine"
}

// A rename from 1 to 2 and back makes these two trade names.
fn trading_forms(name: Str) -> List<(Str, Str)> {
  [(`sub/{{name}}`, "a"), (if name == "1" { "sub/2" } else { "sub/1" }, "b")]
}

test "forms can trade names, unless one of them has been edited" {
  _ = furnish_as("1", trading_forms("1"))
  if each(true, false) {
    expect furnish_as("2", trading_forms("2")) == "" and contents() == "sub/ sub/1=b sub/2=a"
  } else {
    io.save("root/job/sub/2", "mine")
    expect furnish_as("2", trading_forms("2")) == "sub/2: edited, sub/1: name_taken"
    expect contents() == "sub/ sub/1=a sub/2=mine"
  }
}

test "a deleted form's name can go to another, which is then never taken for it" {
  _ = furnish_as("1", [(`{{name}}`, "same"), ("2", "same")])
  io.remove("root/job/2")
  expect furnish_as("2", [(`{{name}}`, "same"), ("3", "same")]) == "3: deleted"
  expect furnish_as("2", [(`{{name}}`, "same")]) == "" and contents() == "2=same"
}

test "a deleted form keeps its name from another that the template gives the same one" {
  files = [("1", "a"), (`{{name}}`, "b")]
  expect furnish_as("1", files) == "1: name_taken"
  io.remove("root/job/1")
  expect furnish_as("1", files) == "1: name_taken" and contents() == ""
}

test "a trade isn't left half done when a third form is given one of the names" {
  _ = furnish_as("1", [("0", "a"), ("1", "b"), ("2", "c")])
  expect furnish_as("2", [("1", "c"), ("2", "a"), (`{{name}}`, "b")])
    == "1: name_taken, 2: name_taken, 0: name_taken"
  expect contents() == "0=a 1=b 2=c"
}

test "a form that's open waits until it's closed" {
  _ = furnish_as("1", [("a", `{{name}}`)])
  if each(true, false) {
    file = io.open_to_write("root/job/a")
    expect furnish_as("2", [("a", `{{name}}`)]) == "a: in_use"
    file.close()
  } else {
    io.save("root/job/.~lock.a#", "")
    expect furnish_as("2", [("a", `{{name}}`)]) == "a: in_use"
    io.remove("root/job/.~lock.a#")
  }

  expect furnish_as("2", [("a", `{{name}}`)]) == "" and contents() == "a=2"
}

test "a name can't lead a form out of its folder" {
  name = each("..", ".", ".furnish-draft", "x".repeat(256))
  expect furnish_as(name, [(`{{name}}/a`, "a")]).starts_with("{name}: bad_name")
  expect contents() == "" and not io.exists("root/a")
}

test "a link in place of a subfolder isn't followed" {
  _ = furnish_as("1", [("sub/a", "a")])
  io.rename("root/job/sub", "root/elsewhere")
  file_details.make_symlink("../elsewhere", "root/job/sub")
  expect furnish_as("1", [("sub/a", "a2"), ("sub/b", "b")]) == "sub/a: deleted, sub/b: no_subfolder"
  expect io.list_names("root/elsewhere") == ["a"] and io.read_text("root/elsewhere/a") == "a"
}

test "a disk that can't swap files keeps the old form, and gets the new one" {
  Fs.supports_swaps = false
  _ = furnish_as("1", [("a", "a")])
  expect furnish_as("1", [("a", "a2"), ("b", "b")]).starts_with("a: ") and contents() == "a=a b=b"
}

test "a form that's renamed or moved in the template is still the same form" {
  (after, path, text) =
    each(("b", "b", "v2"), ("sub/a-\{\{name}}", "sub/a-1", "v3"), ("a-1", "a-1", "v3"))
  _ = furnish_as("1", [(`a-{{name}}`, "v1")])
  is_deleted = each(true, false)
  if is_deleted { io.remove("root/job/a-1") }
  _ = furnish_as("1", [(`a-{{name}}`, "v2")])
  _ = furnish_as("1", [(after, text)])
  expect contents().trim_prefix("sub/").trim() == if is_deleted { "" } else { "{path}={text}" }
}

test "a revised form isn't taken for one that was dropped, or that had nowhere to go" {
  _ = furnish_as("1", [("a", "a"), ("dropped", "b"), ("sub/c", "c")])
  io.remove("root/job/dropped")
  io.remove_tree("root/job/sub")
  _ = furnish_as("1", [("a", "a"), ("sub/c", "c"), ("sub/copy", "a")])
  revised = each("b", "a2")
  expect furnish_as("1", [("a", revised), ("sub/c", "c"), ("sub/copy", "a")])
    == "sub/copy: no_subfolder"
  expect contents() == "a={revised}"
}

test "a dropped form stays deleted when another takes its name, and then it's back" {
  _ = furnish_as("1", [("1", "a"), ("2", "b")])
  io.remove("root/job/2")
  expect furnish_as("1", [("2", "a")]) == "" and contents() == "2=a"
  expect furnish_as("1", [("2", "a"), ("3", "b")]) == "3: deleted" and contents() == "2=a"
}

test "a dropped form stays deleted when it's back just as another with its name is dropped" {
  _ = furnish_as("1", [("log", "a"), ("sub/log", "b")])
  io.remove("root/job/log")
  _ = furnish_as("1", [("sub/log", "b")])
  expect furnish_as("1", [("log", "a")]) == "" and contents() == ""
}

test "a form whose name and contents both change is a new one" {
  _ = furnish_as("1", [("a", "a"), ("b", "b")])
  io.remove("root/job/a")
  expect furnish_as("1", [("c", "a2"), ("d", "b2")]) == "" and contents() == "c=a2 d=b2"
}

fn rename_in_template(renames: [(Str, Str)]) {
  template = io.Folder.open_to_edit("root/Templates/A")
  for (from, to) in renames {
    if to.has('/') { template.make_folders(names.parent(to)) }
    template.rename_new(from, to)
  }

  // The fake disk keeps no times of birth, so these have to stand in for them.
  for entry in template.walk("", _ => true) {
    file_details.set_metadata(template, entry.name, modified: system.FileTime.from_nanos(Fs.time))
  }
}

test "a subfolder can go into a new one that takes its name, or into one that it held" {
  _ = furnish_as("1", [("a/b/form", "f")])
  io.save("root/job/a/photo", "mine")
  if each(true, false) {
    rename_in_template([("a", "x"), ("x", "a/old")])
    expect refurnish("1") == ""
    expect contents() == "a/ a/old/ a/old/b/ a/old/b/form=f a/old/photo=mine"
  } else {
    rename_in_template([("a/b", "x"), ("a", "x/b"), ("x", "a")])
    expect refurnish("1") == "" and contents() == "a/ a/b/ a/b/photo=mine a/form=f"
  }
}

test "nothing steps aside for a trade that can't be finished" {
  _ = furnish_as("1", [("a/b/form", "f"), ("deleted/other", "o")])
  io.remove_tree("root/job/deleted")
  rename_in_template([("a/b/form", "x"), ("a/b", "deleted/b"), ("a", "deleted/b/form"), ("x", "a")])
  expect refurnish("1") == "a/b: no_subfolder, a: name_taken, a/b/form: name_taken"
  expect contents() == "a/ a/b/ a/b/form=f"
}

test "nothing steps aside for a trade that an earlier move has made impossible" {
  _ = furnish_as("1", [("a/form", "f"), ("b/c/d", "d"), ("deleted/other", "o")])
  io.remove_tree("root/job/deleted")
  rename_in_template([("b/c/d", "x"), ("b/c", "deleted/c"), ("a", "deleted/c/d"), ("x", "a")])
  rename_in_template([("b", "deleted/c/d/b")])
  _ = refurnish("1")
  expect contents() == "a/ a/b/ a/b/c/ a/b/c/d=d a/form=f"
}

test "a form doesn't step aside for a new subfolder in which another would take its name" {
  _ = furnish_as("1", [("a", "a"), ("b", "b")])
  rename_in_template([("b", "x"), ("a", "b/1"), ("x", `b/{{name}}`)])
  expect refurnish("1") == "b: name_taken, b: name_taken, a: no_subfolder"
  expect contents() == "a=a b=b"
}

test "a subfolder isn't renamed while a file in it is open" {
  _ = furnish_as("1", [("a/form", "f")])
  rename_in_template([("a", "b")])
  file = io.open_to_write("root/job/a/video")
  expect refurnish("1") == "a: in_use" and contents() == "a/ a/form=f a/video="
  file.close()
  expect refurnish("1") == "" and contents() == "b/ b/form=f b/video="
}

// Leaves the record as the first version would have written it.
fn forget_stamps() {
  var book = ledger.open(io.Folder.open_to_edit("root"))
  var record = copy book.records.values()[0]
  for _, edit item in record.items { item.stamp = none }
  book.save(record)
}

test "an earlier version's record follows renamed subfolders, and empty ones after one run" {
  io.make_folders("root/job")
  write_template([("after/list", "a"), ("before/list", "b")])
  io.make_folders("root/Templates/A/photos")
  _ = refurnish("1")
  io.save("root/job/before/list", "signed")
  for name in ["after", "photos"] { io.remove_tree("root/job/{name}") }
  forget_stamps()
  rename_in_template([("before", "1"), ("after", "2")])
  expect refurnish("1") == "after: deleted" and contents() == "1/ 1/list=signed"
  rename_in_template([("photos", "3")])
  expect refurnish("1") == "after: deleted, photos: deleted" and contents() == "1/ 1/list=signed"
}

// The model has one of these for each form, and knows nothing of records or digests.
type Slot = a | b | c
type Version = first | second
type Name = x | y
type Deed = edit_form(Slot) | delete(Slot) | revise(Slot, Version) | drop(Slot) | rename(Name)

data Model {
  offered: Version? = none,
  path: Text? = none,
  text: Text = "",
  is_edited: Bool = false,
  is_deleted: Bool = false,
}

test "any mix of edits, deletions, renames and revisions agrees with a plain model" (
  deeds: List<Deed>,
) {
  set_time_limit(120s)
  var models = [Model {}, Model {}, Model {}], name = Name.x
  for deed in deeds {
    match deed {
      :edit_form(slot) | :delete(slot) => {
        edit model = models[slot_index(slot)]
        if model.path is some(path) and not model.is_deleted {
          if deed is :delete(_) {
            io.remove("root/job/{path}")
          } else {
            io.save("root/job/{path}", "mine")
          }

          (model.text, model.is_edited, model.is_deleted) = ("mine", true, deed is :delete(_))
        }
      }
      :revise(slot, version) => models[slot_index(slot)].offered = version
      :drop(slot) => models[slot_index(slot)].offered = none
      :rename(to) => name = to
    }

    var files = List<(Text, Text)>(), expected = List<Text>()
    for slot in Slot.all {
      edit model = models[slot_index(slot)]
      if model.offered is some(version) {
        files.push(("{slot}-\{\{name}}", "{slot} {version} \{\{name}}"))
        if not model.is_edited {
          (model.path, model.text) = ("{slot}-{name}", "{slot} {version} {name}")
        }
      } else if not model.is_edited {
        model.path = none
      }

      if model.path is some(path) and not model.is_deleted { expected.push("{path}={model.text}") }
    }

    _ = furnish_as(name.name, files.map(((path, text)) => (path[..], text[..])))
    expect contents() == expected.join(" ")
  }
}

fn slot_index(slot: Slot) -> Int { Slot.all.find(slot) else panic("it's a slot") }

const before_revision: List<(Str, Str)> = [
  (`{{name}}/a`, `{{name}}`),
  ("edited", "1"),
  ("old", "o"),
]

const after_revision: List<(Str, Str)> = [
  (`{{name}}/a`, `{{name}}`),
  ("edited", "2"),
  ("new/b", "b"),
]

test "whenever the power or the disk fails, the next run finishes the job" {
  _ = furnish_as("1", before_revision)
  io.save("root/job/edited", "mine")
  write_template(after_revision)
  is_power_cut = each(true, false)
  changes = each(0..=130)
  if is_power_cut { Disk.power_loss_after = changes } else { Fs.failing_changes = [changes] }
  finished = refurnish("2") catch _ { "failed" }
  if changes == 130 { expect finished == "edited: edited" }  // So no moment was left out.

  Fs.failing_changes = []
  if is_power_cut { Disk.restart(each(0..4)) }
  expect furnish_as("2", after_revision) == "edited: edited"
  expect contents() == "2/ 2/a=2 edited=mine new/ new/b=b"
}

test "whenever the power fails, a form that's deleted before the next run stays deleted" {
  write_template([("a", "a"), ("b", "b")])
  Disk.power_loss_after = each(0..=60)
  _ = refurnish("1") catch _ { "" }
  Disk.restart(each(0..4))
  was_there = io.exists("root/job/a")
  io.remove("root/job/a")
  _ = furnish_as("1", [("a", "a"), ("b", "b")])
  expect contents() == if was_there { "b=b" } else { "a=a b=b" }
}

test "whenever the power or the disk fails while forms trade names, the next run finishes the job" {
  _ = furnish_as("1", trading_forms("1"))
  is_deleted = each(true, false)
  if is_deleted { io.remove("root/job/sub/2") }
  write_template(trading_forms("2"))
  is_power_cut = each(true, false)
  changes = each(0..=70)
  if is_power_cut { Disk.power_loss_after = changes } else { Fs.failing_changes = [changes] }
  finished = refurnish("2") catch _ { "failed" }
  left_alone = if is_deleted { "sub/1: deleted" } else { "" }
  if changes == 70 { expect finished == left_alone }  // So no moment was left out.

  Fs.failing_changes = []
  if is_power_cut { Disk.restart(each(0..4)) }
  expect refurnish("2") == left_alone
  expect contents() == if is_deleted { "sub/ sub/2=a" } else { "sub/ sub/1=b sub/2=a" }
}

test "whenever the power or the disk fails while subfolders trade names, the next run finishes" {
  _ = furnish_as("1", [("sub/a/form", "a"), ("sub/b/form", "b")])
  io.remove("root/job/sub/a/form")
  io.save("root/job/sub/b/photo", "mine")
  rename_in_template([("sub/a", "x"), ("sub/b", "sub/a"), ("x", "sub/b")])
  is_power_cut = each(true, false)
  changes = each(0..=70)
  if is_power_cut { Disk.power_loss_after = changes } else { Fs.failing_changes = [changes] }
  finished = refurnish("1") catch _ { "failed" }
  if changes == 70 { expect finished == "" }  // So no moment was left out.

  Fs.failing_changes = []
  if is_power_cut { Disk.restart(each(0..4)) }
  expect refurnish("1") == ""
  expect contents() == "sub/ sub/a/ sub/a/form=b sub/a/photo=mine sub/b/"
}

// The templates for the next test have few names and few contents, so they have much in common.
table Spot | path: Str {
  top      | "1"
  other    | "2"
  blank    | `{{name}}`
  in_a     | "a/1"
  in_b     | "b/1"
  also_b   | "b/2"
}

type Kind = permit | docket | log
type Offer = List<(Spot, Kind)> where it.size <= 4
type Which = first | second | third
type Move = go_to(Which) | rename(Name) | delete(Spot) | sign(Spot)
type Moves = List<Move> where it.size <= 12

test "whatever its templates share, a folder that moves between them gets nothing back" (
  offers: [Offer; 3],
  moves: Moves,
) {
  set_time_limit(120s)
  var current = Which.first, name = Name.x, signatures = 0
  var deleted = Set<(Which, Spot)>()
  io.make_folders("root/job")
  for which in Which.all {
    top = io.Folder.open_or_create("root/Templates/{which}")
    top.save("applies-to.txt", "*")
    for (spot, kind) in offers[Int(which)] {
      if spot.path.has('/') { top.make_folders(names.parent(spot.path)) }
      top.save(spot.path, "{kind} \{\{name}}")
    }
  }

  job = io.Folder.open_to_edit("root/job")
  _ = refurnish(name.name, Int(current))
  for move in moves {
    match move {
      :go_to(which) => current = which
      :rename(to) => name = to
      :delete(spot) | :sign(spot) => {
        path = spot.path.replace(`{{name}}`, name.name)
        kind = Map.of_pairs(offers[Int(current)]).get(spot) else continue
        if not job.exists(path) or job.read_text(path) != "{kind} {name}" { continue }
        if move is :delete(_) {
          job.remove(path)
          deleted.add((current, spot))
        } else {
          job.save(path, "signed")
          signatures += 1
        }
      }
    }

    left_alone = refurnish(name.name, Int(current))
    expect contents().count("signed") == signatures
    for spot, kind in Map.of_pairs(offers[Int(current)]) {
      path = spot.path.replace(`{{name}}`, name.name)
      is_there = job.exists(path) and job.read_text(path) == "{kind} {name}"
      if deleted.has((current, spot)) { expect not is_there }
      if deleted.is_empty() and signatures == 0 { expect is_there and left_alone == "" }
    }
  }
}

fn give_details(lines: Str) { io.save("root/{names.sheet}", lines) }

test "details follow into untouched forms and names, and other forms aren't listed" {
  write_template([(`{{ref}}/a {{ref}}`, `{{ref}}`), ("b", `{{ref}}`), ("c", `{{client}}`)])
  expect refurnish("1") == ""
  io.save("root/job/b", "mine")
  io.remove("root/job/c")
  give_details("ref: x/../y")
  expect refurnish("1") == "b: edited"
  expect contents() == "b=mine x-..-y/ x-..-y/a x-..-y=x/../y"
  give_details("")
  expect refurnish("1") == ""
  expect contents() == `b=mine {{ref}}/ {{ref}}/a {{ref}}={{ref}}`
}

test "a detail can't lead a form out of its folder, or make a sheet of it" {
  write_template([(each(`{{ref}}`, `{{ref}}/a`), "ref: other")])
  is_placed = each(true, false)
  if is_placed { _ = refurnish("1") }
  before = contents()
  give_details("ref: {each("..", ".", names.draft, "a\0b", "x".repeat(256), names.sheet)}")
  expect refurnish("1").contains(": bad_name") and contents() == before
  expect io.list_names("root") == [".furnish", names.sheet, "Templates", "job"]
}

test "a template's sheet gets the folder's own values, and no details" {
  write_template([(each(names.sheet, `Form {{name}}.txt`), `ref: {{name}} {{ref}}`)])
  give_details("ref: 7")
  for _ in 0..2 {
    expect refurnish("details") == "" and contents() == `Form details.txt=ref: details {{ref}}`
  }
}

test "a sheet that its template has renamed gets no details until it loses the name" {
  _ = furnish_as("1", [(names.sheet, `ref: {{ref}}+`)])
  give_details("ref: 7")
  io.save("root/job/Info", "mine")
  expect furnish_as("1", [("Info", `ref: {{ref}}+`)]) == "Form details.txt: name_taken"
  expect contents() == `Form details.txt=ref: {{ref}}+ Info=mine`
  io.remove("root/job/Info")
  for _ in 0..2 { expect refurnish("1") == "" }
  expect contents() == "Info=ref: 7+"
}
