// Brings one folder into line with its template. The first furnishing, a rename and a template's
// revision are all the same job.
import io
import tasks
import ./blanks { Values }
import ./forms
import ./ledger { Ledger }
import ./names
import ./plan { Condition, Need, Reason, Target, Wanted }
import ./records { Item, Origin, Record, Step, StepKind, Written }
import ./renames
import ./templates { Entry, Template }
import ./workbench { Workbench }

// An item that isn't as the template asks. `path` is below the furnished folder.
pub data LeftAlone { path: Text, need: Need, why: Why }

pub type Why = because(Reason) | failed(Text)

pub data Outcome { changes: Int = 0, left_alone: List<LeftAlone> = [] }

// Whether it's worth trying again even if nothing is seen to change.
pub fn Outcome.is_unfinished(self) -> Bool {
  @left_alone.any(item => item.why is :failed(_) | :because(:in_use))
}

type Furnisher { bench: Workbench, values: Values, outcome: Outcome = Outcome {} }

pub fn furnish(
  take folder: io.Folder,
  take record: Record,
  template: Template,
  take values: Values,
  edit book: Ledger,
) -> Outcome {
  // Apart from making the draft, no file in people's folders is written to or renamed over, and
  // none but the draft is removed.
  claim never uses files except [
    Ledger.save,
    Workbench.draft_form,
    Workbench.draft_revision,
    Workbench.draft_subfolder,
    files.read,
    io.Folder.rename_new,
    io.Folder.swap,
    io.Folder.remove,
    io.Folder.remove_folder_if_empty,
    io.Folder.sync,
  ]
  claim before io.Folder.remove(_, path, _) { path == names.draft }

  var furnisher = Furnisher { bench: workbench.open(folder, record, edit book), values }
  renames.follow(edit furnisher.bench.record, template, furnisher.values)
  keys = Set.of(template.entries.map(entry => entry.key()))
  dropped = furnisher.bench.record.items.keys().filter(key => not keys.has(key)).sorted()

  // Dropped forms go first, to free their names. Dropped subfolders go last, and from the inside
  // out, when whatever could be moved out of them has been.
  for key in dropped {
    if not key.ends_with("/") { furnisher.attend_to(key, none, edit book) }
  }

  for entry in template.entries { furnisher.attend_to(entry.key(), entry, edit book) }
  for key in reverse dropped {
    if key.ends_with("/") { furnisher.attend_to(key, none, edit book) }
  }

  if book.records.get(furnisher.bench.record.folder) != furnisher.bench.record {
    book.save(furnisher.bench.record)
  }

  take furnisher.outcome
}

// One item's failure doesn't hold up the others.
fn Furnisher.attend_to(edit self, key: Str, entry: read Entry?, edit book: Ledger) {
  wanted = entry.map(it => Wanted { path: @wanted_path(it), edition: it.form?.edition(@values) })

  // Each step meets one need, and an item has two at most.
  while plan.need(@bench.record.items.get(key), wanted) is some(need) {
    path =
      copy (@bench.record.items.get(key)?.path else wanted?.path else blanks.fill(key, @values))
    reason = @meet(need, key, entry, wanted?.path, edit book) catch e {
      if tasks.is_canceled() { fail e }
      @bench.tidy(edit book)
      @outcome.left_alone.push(LeftAlone { path, need, why: :failed("{e.reason}") })
      return
    }

    if reason is some(why) {
      @outcome.left_alone.push(LeftAlone { path, need, why: :because(why) })
    }

    if reason is not none or need is :withdrawal { return }
  }
}

// Returns the reason if the item has to be left alone.
fn Furnisher.meet(
  edit self,
  need: Need,
  key: Str,
  entry: read Entry?,
  wanted_path: Str?,
  edit book: Ledger,
) -> Reason? {
  proved require (need is :placing) == not @bench.record.items.has(key)

  // What has been placed once is never added again.
  claim before Workbench.take_step(bench, step, _) {
    step.key == key and (step.kind is not :add or not bench.record.items.has(key))
  }

  // Nothing is replaced, renamed or withdrawn unless it has just been found untouched.
  claim before Workbench.take_step(bench, step, _) {
    step.kind is :add
      or (last Workbench.condition(_, seen) returned :untouched
        and bench.record.items.get(key) == seen)
  }

  item = copy @bench.record.items.get(key)
  target: Target = if entry is some(it) { @target(it, wanted_path) } else { :free }
  match plan.action(need, @condition(item, need), target) {
    :nothing => {}
    :leave(reason) => return reason
    :concede => {
      path = wanted_path else panic("an occupied target has a path")
      @bench.record.items[key] = Item { path, original: entry?.form?.original, origin: :theirs }
    }
    :take_step(kind) => {
      after = @prepare(kind, item, entry, wanted_path)
      @bench.take_step(Step { kind, key, item: after }, edit book)
      @outcome.changes += 1
    }
  }

  none
}

// Makes the draft if the step needs one, and returns the item for the step.
fn Furnisher.prepare(self, kind: StepKind, item: Item?, entry: read Entry?, path: Str?) -> Item {
  match (kind, item, entry?.form, path) {
    (:add, _, none, some(at)) => Item {
      path: at,
      original: none,
      origin: :subfolder(@bench.draft_subfolder()),
    }
    (:add, _, some(form), some(at)) => {
      contents = form.fill(@values)
      @bench.draft_form(contents)
      Item { path: at, original: form.original, origin: @origin(form, contents) }
    }
    (:replace, some(had), some(form), _) => {
      contents = form.fill(@values)
      @bench.draft_revision(had.path, contents)
      Item { ..had, origin: @origin(form, contents) }
    }
    (:move, some(had), _, some(at)) => Item { ..had, path: at }
    (:withdraw, some(had), _, _) => had
    else => panic("the plan chooses only steps that suit the item")
  }
}

fn Furnisher.origin(self, form: forms.Form, contents: [u8]) -> Origin {
  :form(Written { edition: form.edition(@values), digest: forms.digest(contents) })
}

fn Furnisher.condition(self, item: Item?, need: Need) -> Condition {
  had = item else return :absent

  // A subfolder can be renamed with people's files in it, but not withdrawn.
  if need is :withdrawal and @bench.has_subfolder(had.path) and not @bench.is_empty(had.path) {
    return :edited
  }

  @bench.condition(had)
}

// An entry belongs in its subfolder, even if that couldn't be given its own new name.
fn Furnisher.wanted_path(self, entry: Entry) -> Text? {
  above = names.parent(entry.source)
  if above.is_empty() { return @name_of(entry) }
  names.join((try @bench.record.items.get("{above}/")).path, @name_of(entry))
}

fn Furnisher.name_of(self, entry: Entry) -> Text { blanks.fill(names.last(entry.source), @values) }

fn Furnisher.target(self, entry: Entry, wanted_path: Str?) -> Target {
  path = wanted_path else return :no_subfolder
  if not names.is_usable(@name_of(entry)) { return :bad_name }
  if not @bench.has_subfolder(names.parent(path)) { return :no_subfolder }
  if @bench.record.holds(path) { return :reserved }
  if @bench.has(path) { :occupied } else { :free }
}
