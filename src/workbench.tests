import system { FakeDisk }
import ./fixtures
import ./records { StepKind, Written }

with Fs, Disk, FileInfo, FileControl = FakeDisk.new()

fn form(contents: Str) -> Item {
  written = Written { edition: contents, digest: forms.digest(contents) }
  Item { path: "form", original: "", origin: :form(written) }
}

// Starts from what's on the disk, as a new run would.
fn reopen() -> (Workbench, Ledger) {
  io.make_folders("root/job")
  var job = fixtures.open_job("A")
  bench = open(take job.folder, job.record, edit job.book)
  (bench, take job.book)
}

fn prepare(bench: Workbench, kind: StepKind) -> Step {
  if kind is :add { bench.draft_form("one") }
  if kind is :replace { bench.draft_revision("form", "two") }
  Step { kind, key: "form", item: form(if kind is :replace { "two" } else { "one" }) }
}

// Takes a step, and calls `meddle` after the last look that anyone could have had at the form.
fn run_step(kind: StepKind, meddle: fn() fails io.Error) {
  var (bench, book) = reopen()
  step = prepare(bench, kind)
  meddle()
  bench.take_step(step, edit book)
}

// Takes a step, and is killed before it can record that.
fn crash_in_step(kind: StepKind, meddle: fn() fails io.Error) {
  var (bench, book) = reopen()
  step = prepare(bench, kind)
  book.save(Record { ..bench.record, pending: step })
  meddle()
  bench.act(step)
}

fn contents() -> Text {
  io.list_names("root/job").map(name => "{name}={io.read_text("root/job/{name}")}").join(" ")
}

test "a form is added, replaced and withdrawn" {
  run_step(:add, () => {})
  expect contents() == "form=one"
  if each(true, false) {
    run_step(:replace, () => {})
    expect contents() == "form=two" and reopen().0.record.items.get("form") == form("two")
  } else {
    run_step(:withdraw, () => {})
    expect contents() == "" and reopen().0.record.items.is_empty()
  }
}

test "an edit at the last moment is kept" {
  run_step(:add, () => {})
  expect run_step(
    each(:replace, :withdraw),
    () => io.save("root/job/form", "mine"),
  ) fails io.Error { reason: :changed, .. }
  expect contents() == "form=mine" and reopen().0.record.items.get("form") == form("one")
}

test "a form that's deleted at the last moment stays deleted" {
  run_step(:add, () => {})
  expect run_step(:replace, () => io.remove("root/job/form")) fails io.Error {
    reason: :missing,
    ..,
  }

  expect contents() == "" and reopen().0.record.items.has("form")
}

test "a form that's deleted after a crash is known to have been placed" {
  crash_in_step(:add, () => {})
  io.remove("root/job/form")
  expect reopen().0.record.items.has("form") and contents() == ""
}

test "edits on both sides of a crash are both kept" {
  run_step(:add, () => {})
  crash_in_step(each(:replace, :withdraw), () => io.save("root/job/form", "before"))
  io.save("root/job/form", "after")
  _ = reopen()
  expect contents() == "Recovered 1 form=before form=after"
}

test "a form can be used by whoever can use its folder" {
  io.make_folders("root/job")
  file_details.chmod("root/job", 0o770)
  file_details.chown("root/job", 1001, 50)
  Fs.ignores_modes = true
  run_step(:add, () => {})
  expect file_details.metadata("root/job/form", false) is some(made)
    and (made.mode, made.user, made.group) == (0o660, 1001, 50)
}

test "a damaged record stops the program" {
  io.make_folders("root/.furnish/records")
  io.save("root/.furnish/records/1.json", `{"fol`)
  expect reopen() fails ledger.Damaged { .. }
}

test "a record whose pending step is for an item that it lacks is damaged" {
  var (bench, book) = reopen()
  step = Step { kind: each(:replace, :move, :withdraw), key: "form", item: form("one") }
  book.save(Record { ..bench.record, pending: step })
  expect reopen() fails ledger.Damaged { .. }
}
