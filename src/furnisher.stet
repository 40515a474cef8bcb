// Brings one folder into line with its template. The first furnishing, a rename and a template's
// revision are all the same job.
part remaking, sharing, unfilled

import io
import tasks
import ./blanks
import ./details { Filling }
import ./forms
import ./identity { FolderId }
import ./item_keys
import ./kin { Holder, Kin }
import ./ledger { Ledger }
import ./names
import ./plan { Condition, Course, Need, Reason, Target, Wanted }
import ./records { Item, Origin, Record, Step, StepKind, Written }
import ./renames
import ./templates { Entry, Template }
import ./waits { Waits }
import ./workbench { Workbench }

// An item that isn't as the template asks. `path` is below the furnished folder.
pub data LeftAlone { path: Text, need: Need, why: Why }

pub type Why = because(Reason) | failed(Text)

pub data Outcome {
  changes: Int = 0,
  left_alone: List<LeftAlone> = [],
  unfilled: List<Text> = [],        // the blanks with no value
  affected: Set<FolderId> = Set(),  // the other folders that now share more or less with this one
}

// Whether it's worth trying again even if nothing is seen to change.
pub fn Outcome.is_unfinished(self) -> Bool {
  @left_alone.any(item => item.why is :failed(_) | :because(:in_use))
}

// In a folder that isn't quiet, the subfolders that aren't either, and those that may be copies.
pub data Activity { busy: Set<Text> = Set(), arriving: Set<Text> = Set() }

type Shortfall = (Need, Why)

type Furnisher {
  bench: Workbench,
  entries: Map<Text, read Entry>,  // by their keys
  filling: Filling,
  activity: Activity,
  kin: read Kin,
  changes: Int = 0,
  affected: Set<FolderId> = Set(),
  held_by_kin: Set<Text> = Set(),  // paths that no item may move to
  waiting: Waits = Map(),
  finished: Map<Text, Shortfall?> = Map(),  // the items for which nothing more can be done
  awaited: Map<Text, Text> = Map(),         // the item that waits for each `Furnisher.goal`
}

pub fn furnish(
  take folder: io.Folder,
  take record: Record,
  template: Template,
  take filling: Filling,
  take activity: Activity,
  kin: Kin,
  edit book: Ledger,
) -> Outcome {
  // Apart from making the draft, no file in people's folders is written to or renamed over, and
  // none but the draft is removed.
  claim never uses files except [
    Ledger.save,
    Workbench.draft_form,
    Workbench.draft_revision,
    Workbench.draft_subfolder,
    files.read,
    io.Folder.rename_new,
    io.Folder.swap,
    io.Folder.remove,
    io.Folder.remove_folder_if_empty,
    io.Folder.sync,
  ]
  claim before io.Folder.remove(_, path, _) { path == names.draft }
  claim never uses Record.let_go except [Furnisher.share]

  var entries = Map<Text, read Entry>()
  for entry in template.entries { entries[entry.key()] = entry }
  bench = workbench.open(folder, record, edit book)
  var furnisher = Furnisher { bench, entries, filling, activity, kin }
  renames.follow(edit furnisher.bench.record, template, furnisher.filling.in_names)

  // A subfolder that was left alone may have been freed, or displaced, by a later step. Only
  // someone else's changes could call for more passes than there are items, and the watcher will
  // hear of those.
  for _ in 0..=furnisher.all_keys(template).size {
    changes_before = furnisher.changes
    furnisher.finish_all(furnisher.all_keys(template), edit book)
    is_held_up = furnisher.finished.any(
      (key, shortfall) => item_keys.is_subfolder(key) and shortfall is not none
    )
    if furnisher.changes == changes_before or not is_held_up { break }
  }

  // An item that's as its template wants it is kept up to date from now on.
  for key, shortfall in furnisher.finished {
    if shortfall is none { furnisher.bench.record.stop_sparing(key) }
  }

  if book.records.get(furnisher.bench.record.folder) != furnisher.bench.record {
    book.save(furnisher.bench.record)
  }

  Outcome { ..furnisher.outcome(), unfilled: furnisher.unfilled_blanks() }
}

// The paths are worked out last, since an item's subfolder may be renamed after its own turn.
fn Furnisher.outcome(self) -> Outcome {
  claim result.left_alone.size == @finished.count((_, shortfall) => shortfall is not none)

  var left_alone = List<LeftAlone>()
  for key, shortfall in @finished {
    (need, why) = shortfall else continue
    path = copy @bench.record.path_of(key)
      else @wanted(key)?.path
      else blanks.fill(key, @filling.in_names)
    left_alone.push(LeftAlone { path, need, why })
  }

  Outcome { changes: @changes, left_alone, affected: @affected }
}

// Dropped forms go first, to free their names. Dropped subfolders go last, and from the inside out,
// when whatever could be moved out of them has been.
fn Furnisher.all_keys(self, template: Template) -> List<Text> {
  dropped = @bench.record.items.keys().filter(key => item_keys.is_dropped(key)).sorted()
  dropped.filter(key => not item_keys.is_subfolder(key))
    + template.entries.map(entry => entry.key())
    + dropped.filter(key => item_keys.is_subfolder(key)).reversed()
}

// Does all that can be done for each item. One that finds others in its way waits for them.
fn Furnisher.finish_all(edit self, keys: [Text], edit book: Ledger) {
  // However the items wait for one another, it comes to an end, and none is left without an answer.
  claim Furnisher.take_turns.calls.size <= 4 * keys.size
  claim if succeeds {
    every key in keys { @finished.has(key) }
  }

  (@waiting, @finished, @awaited) = (Map(), Map(), Map())
  for at, key in keys {
    invariant @waiting.size <= at
    invariant every other in keys[..at] { @waiting.has(other) }

    @waiting[key] = []
  }

  // Each time round, an item is finished or steps aside, and none does either twice.
  var ready = copy keys, may_step_aside = Set.of(keys)
  while not @waiting.is_empty() {
    invariant Furnisher.take_turns.calls.size + 2 * (@waiting.size + may_step_aside.size)
      <= 4 * keys.size
    invariant every key in keys { @waiting.has(key) or @finished.has(key) }

    count = @waiting.size
    @take_turns(ready, edit book)

    // If they wait only for one another, they first look again, since a subfolder may have moved.
    ring = if @waiting.size == count { waits.find_ring(@waiting) } else { [] }
    @take_turns(ring, edit book)
    if @waiting.size < count {
      ready = waits.waiters(@waiting, other => @finished.has(other))
      continue
    }

    key = ring.first_where(it => may_step_aside.has(it) and @is_movable(it)) else break
    may_step_aside.swap_remove(key)
    @step_aside(key, edit book)
    ready = waits.waiters(@waiting, other => other == key)
  }

  // Any that are left are in a ring that couldn't be broken, and go in the report.
  stuck = @waiting.keys()
  for at, key in stuck {
    invariant every other in keys { @finished.has(other) or stuck[at..].has(other) }

    @finish(key, @take_turn(key, edit book))
  }
}

// Whether items have only gone from waiting to being finished.
spec fn Furnisher.has_advanced_from(self, earlier: Furnisher) -> Bool {
  @waiting.size <= earlier.waiting.size
    and (every key, _ in earlier.waiting { @waiting.has(key) or @finished.has(key) })
    and every key, _ in earlier.finished { @finished.has(key) }
}

fn Furnisher.take_turns(edit self, keys: [Text], edit book: Ledger) {
  claim @has_advanced_from(old self)

  for key in keys {
    if not @waiting.has(key) { continue }
    shortfall = @take_turn(key, edit book)
    obstacles = @obstacles(key, shortfall)
    if not obstacles.is_empty() and @may_wait(key) {
      @waiting[key] = obstacles
    } else {
      @finish(key, shortfall)
    }
  }
}

fn Furnisher.finish(edit self, key: Str, take shortfall: Shortfall?) {
  _ = @waiting.swap_remove(key)
  @finished[key] = shortfall
}

// A new item isn't anywhere yet, and a dropped one is withdrawn instead.
fn Furnisher.is_movable(self, key: Str) -> Bool {
  @entries.has(key) and @bench.record.items.has(key)
}

// If the template gives two items one name, the first to wait for it has it reserved. Otherwise the
// second could take it in the middle of a trade, and leave an item with its spare name for good.
fn Furnisher.may_wait(edit self, key: Str) -> Bool {
  entry = @entries.get(key) else return true
  goal = @goal(entry)
  @awaited.get_or_insert(goal, key) == key
}

// Stands for the path that an entry should have, wherever its subfolder is for now.
fn Furnisher.goal(self, entry: Entry) -> Text {
  names.join(names.parent(entry.source), @name_of(entry))
}

// Returns all the items that have to make way, or none if something will stay in the way for good.
fn Furnisher.obstacles(self, key: Str, shortfall: Shortfall?) -> List<Text> {
  some((need, :because(reason))) = shortfall else return []
  record = @bench.record
  parent = item_keys.parent(key)
  blockers: List<Text?> = match (reason, @wanted(key)?.path, record.path_of(key)) {
    (:name_taken, some(goal), _) => [record.holder(goal)] + @enclosed_subfolders(key)
    (:no_subfolder, none, _) if not record.items.has(parent) =>
      [some(parent)] + @enclosed_subfolders(key)
    (:no_subfolder, some(goal), _) if @bench.has_subfolder(names.parent(goal)) =>
      @enclosed_subfolders(key)
    (:edited, _, some(path)) if need is :withdrawal and @bench.has_subfolder(path) =>
      @bench.names_in(path).map(name => record.holder(names.join(path, name)))
    else => []
  }

  unfinished = blockers.filter_map(it => it).filter(other => not @finished.has(other))
  if unfinished.size == blockers.size { unfinished } else { [] }
}

// Returns the subfolders that an item is to go into, but that have yet to be moved out of it.
fn Furnisher.enclosed_subfolders(self, key: Str) -> List<Text?> {
  item_keys.ancestors(key)
    .filter(other => {
      @bench.record.path_of(other) is some(path)
        and @bench.record.is_in(path, key)
        and @wanted(other)?.path != path
    })
    .map(other => some(other))
}

// Moves an item to a spare name at the top of the folder, where it's in nobody's way.
fn Furnisher.step_aside(edit self, key: Str, edit book: Ledger) {
  proved require @is_movable(key)
  claim @has_advanced_from(old self)

  name = @name_of(@entries.get(key) else impossible("a dropped item is withdrawn instead"))
  var spare = "", tries = 0
  while tries == 0 or @bench.has(spare) or @bench.record.holder(spare) is not none {
    tries += 1
    spare = "Renaming {tries} {name.last_bytes(200)}"
  }

  shortfall = @attend_to(key, Wanted { path: spare, edition: none }, edit book)
  if shortfall is not none { @finish(key, shortfall) }
}

// The most needs that an item can still show. Someone's own file goes no further than its first.
spec fn needs_left(item: Item?, wanted: Wanted?) -> Int {
  match plan.need(item, wanted) {
    none => 0
    some(:new_name | :withdrawal) => 1
    some(:placing) => 2
    some(:new_contents) => if item?.origin == :theirs { 1 } else { 2 }
  }
}

// Whether `wanted` is for this entry. An item that's only stepping aside needs no edition.
spec fn suits(wanted: Wanted?, entry: read Entry?, is_placed: Bool) -> Bool {
  goal = wanted else return true
  it = entry else return false
  if it.form is none { goal.edition is none } else { goal.edition is not none or is_placed }
}

// Whether `item` is as it should be once `need` has been met.
spec fn is_met(need: Need, had: Item?, item: Item, wanted: Wanted) -> Bool {
  is_in_place = wanted.path == item.path and not item.is_displaced
  is_current =
    wanted.edition is none or (item.origin is :form(written) and wanted.edition == written.edition)
  match need {
    :placing => is_in_place and (is_current or item.origin is :theirs)
    :new_contents => is_current and had?.origin != :theirs
    :new_name => is_in_place and had?.origin == item.origin
    :withdrawal => true
  }
}

// One item's failure doesn't hold up the others.
fn Furnisher.attend_to(edit self, key: Str, wanted: Wanted?, edit book: Ledger) -> Shortfall? {
  proved require suits(wanted, @entries.get(key), @bench.record.items.has(key))

  // Each step meets one need, and an item has two at most.
  claim Furnisher.meet.calls.size <= 2

  // An item that the template has is either brought up to date, or has a shortfall to report.
  claim if succeeds and result is none and wanted is not none {
    plan.need(@bench.record.items.get(key), wanted) is none
  }

  while plan.need(@bench.record.items.get(key), wanted) is some(need) {
    invariant Furnisher.meet.calls.size + needs_left(@bench.record.items.get(key), wanted) <= 2

    reason = @meet(need, key, @entries.get(key), wanted, edit book) catch e {
      if tasks.is_canceled() { fail e }
      @bench.tidy(edit book)
      return (need, :failed("{e.reason}"))
    }

    if reason is some(why) { return (need, :because(why)) }
    if need is :withdrawal { break }
  }

  none
}

// Returns the reason if the item has to be left alone.
fn Furnisher.meet(
  edit self,
  need: Need,
  key: Str,
  entry: read Entry?,
  wanted: Wanted?,
  edit book: Ledger,
) -> Reason? {
  proved require plan.need(@bench.record.items.get(key), wanted) == need
  proved require suits(wanted, entry, @bench.record.items.has(key))

  // What has been placed once is never added again.
  claim before Workbench.take_step(bench, step, _) {
    step.key == key and (step.kind is not :add or not bench.record.items.has(key))
  }

  // Nothing is replaced, renamed or withdrawn unless it has just been found untouched.
  claim before Workbench.take_step(bench, step, _) {
    step.kind is :add
      or (last Workbench.condition(_, seen) returned :untouched
        and bench.record.items.get(key) == seen
        and (step.kind is :move or step.item.path == seen.path))
  }

  // Nor if it was there when a request changed its folder's template.
  claim before Workbench.take_step(bench, step, _) {
    step.kind is :add or (bench.record.items.get(key) is some(had) and not had.is_spared)
  }

  // A subfolder that isn't quiet stays where it is.
  claim before Workbench.take_step(bench, step, _) {
    step.kind is :add
      or (bench.record.items.get(key) is some(had) and not (old @activity).busy.has(had.path))
  }

  // The nesting rule knows a template's subfolders by their records, so each new one is recorded as
  // it's made, and is still the same one after a move.
  claim before Workbench.take_step(bench, step, _) {
    if step.kind is :add and entry?.form is none {
      last Workbench.draft_subfolder returned made and step.item.origin == :subfolder(made)
    } else {
      step.kind is not :move or bench.record.items.get(key)?.origin == step.item.origin
    }
  }

  // With no reason to leave it alone, the item gets what it needed.
  claim if succeeds and result is none and wanted is some(goal) {
    @bench.record.items.get(key) is some(now)
      and is_met(need, (old @bench.record.items).get(key), now, goal)
  }

  // No item leaves the record unless it's withdrawn.
  claim every other, _ in old @bench.record.items {
    @bench.record.items.has(other) or (need is :withdrawal and other == key)
  }

  item = copy @bench.record.items.get(key)
  target: Target = if entry is some(it) { @target(it, wanted?.path) } else { :free }
  match plan.action(need, @condition(item, need), target) {
    :nothing => {}
    :leave(reason) => return reason
    :concede => {
      path = wanted?.path else impossible("an occupied target has a path")
      @bench.record.place(key, new_item(path, entry, :theirs))
    }
    :take_step(kind) => {
      after = @prepare(kind, item, entry, wanted)
      inner = if after.is_form() { none } else { @inner_record(kind, entry, after.path, edit book) }
      @bench.take_step(
        Step { kind, key, item: after, inner: inner.map(it => Box.of(it)) },
        edit book,
      )
      if kind is :add and inner is some(record) {
        @kin.forget_removed(@bench.folder, after.path, record, edit book)
      }

      @changes += 1
    }
  }

  none
}

// Makes the draft if the step needs one, and returns the item for the step.
fn Furnisher.prepare(
  self,
  kind: StepKind,
  item: Item?,
  entry: read Entry?,
  wanted: Wanted?,
) -> Item {
  proved require match kind {
    :add => wanted?.path is not none and (entry?.form is none or wanted?.edition is not none)
    :replace => item is not none and entry?.form is not none and wanted?.edition is not none
    :move => item is not none and wanted?.path is not none
    :withdraw => item is not none
  }

  values = @filling.inside(wanted?.is_sheet == true)
  match (kind, item, entry?.form, wanted?.path, wanted?.edition) {
    (:add, _, none, some(at), _) => new_item(at, entry, :subfolder(@bench.draft_subfolder()))
    (:add, _, some(form), some(at), some(edition)) => {
      contents = form.fill(values)
      @bench.draft_form(contents)
      new_item(at, entry, form_origin(edition, contents))
    }
    (:replace, some(had), some(form), _, some(edition)) => {
      contents = form.fill(values)
      @bench.draft_revision(had.path, contents)
      Item { ..had, origin: form_origin(edition, contents) }
    }
    (:move, some(had), _, some(at), _) => Item { ..had, path: at }
    (:withdraw, some(had), _, _, _) => had
    else => impossible("the plan chooses only steps that suit the item")
  }
}

// A panic would stop the watcher at the same folder after every restart, so no call may get here.
fn impossible(why: Str) -> never {
  proved require false

  panic("{why}")
}

fn new_item(path: Str, entry: read Entry?, origin: Origin) -> Item {
  Item { path, original: entry?.form?.original, stamp: entry?.stamp, origin }
}

fn form_origin(edition: Str, contents: [u8]) -> Origin {
  :form(Written { edition, digest: forms.digest(contents) })
}

fn Furnisher.condition(self, item: Item?, need: Need) -> Condition {
  had = item else return :absent

  // A subfolder can be renamed with people's files in it, but not withdrawn.
  if need is :withdrawal
      and not had.is_displaced
      and @bench.has_subfolder(had.path)
      and not @bench.names_in(had.path).is_empty() {
    return :edited
  }

  condition = @bench.condition(had)
  if condition is not :untouched { return condition }
  if had.is_spared { :spared } else if @activity.busy.has(had.path) { :busy } else { :untouched }
}

// Returns none if the template no longer has the item.
fn Furnisher.wanted(self, key: Str) -> Wanted? {
  entry = try @entries.get(key)
  is_sheet = @is_sheet(entry)
  Wanted {
    path: @bench.record.home_of(entry.source, @filling.in_names),
    edition: entry.form?.edition(@filling.inside(is_sheet)),
    is_sheet,
  }
}

// A form that its template has renamed is read as a sheet until it loses that name.
fn Furnisher.is_sheet(self, entry: Entry) -> Bool {
  @is_given_as_sheet(entry)
    or (@bench.record.path_of(entry.key()) is some(path) and names.last(path) == names.sheet)
}

fn Furnisher.is_given_as_sheet(self, entry: Entry) -> Bool {
  blanks.fill(names.last(entry.source), @filling.own) == names.sheet
}

// If a detail could make a sheet of a form, that could take the detail away again, without end.
fn Furnisher.may_have_name(self, entry: Entry) -> Bool {
  name = @name_of(entry)
  names.is_usable(name) and (name != names.sheet or @is_given_as_sheet(entry))
}

fn Furnisher.name_of(self, entry: Entry) -> Text {
  blanks.fill(names.last(entry.source), @filling.in_names)
}

fn Furnisher.target(self, entry: Entry, wanted_path: Str?) -> Target {
  if not @may_have_name(entry) { return :bad_name }
  if @awaited.get(@goal(entry)) is some(other) and other != entry.key() { return :reserved }
  path = wanted_path else return :no_subfolder
  if not @bench.has_subfolder(names.parent(path)) { return :no_subfolder }
  if @held_by_kin.has(path) { return :reserved }
  is_taken = @bench.has(path)

  // A deleted item keeps its name only while the template still gives it that one.
  if @bench.record.holder(path) is some(holder) and (is_taken or @wanted(holder)?.path == path) {
    return :reserved
  }

  if is_taken { return :occupied }
  if names.is_inside_any(path, @activity.arriving) { return :arriving }
  if @bench.record.is_in(path, entry.key()) { :no_subfolder } else { :free }
}
