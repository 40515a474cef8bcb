// All that the watcher knows, and what it does about each folder. A change only marks the folders
// around it as due, and they're attended to when the agenda says so.
part asking, briefing, noticing, starting

import file_details
import io
import system
import tasks
import unix
import zone
import ./agenda { Agenda }
import ./arrivals { Arrival, Evidence }
import ./blanks { Values }
import ./bursts { Bursts, Span }
import ./census { Census, Standing }
import ./details { Filling, Sheet }
import ./furnisher { Activity }
import ./identity { FolderId, Stamp }
import ./kin { Kin, Relative }
import ./ledger { Ledger }
import ./moves { Moves }
import ./names
import ./namings { Namings }
import ./nesting
import ./records { Record }
import ./renames
import ./report { Line, Report, Section }
import ./requests
import ./restores
import ./sheets { Reading }
import ./templates { Catalog, Fit }
import ./tree { Tree }
import ./workbench
import ./writers

pub data Options { settle: Duration, placeholders: List<Text>, time_zone: zone.Zone }

// How soon to try again after a failure, or for a form that was open.
const retry_delay = 30s

// How long to work before reading the events again.
const work_slice = 200ms

pub type Watcher {
  root: io.Folder,
  options: Options,
  book: Ledger,
  census: Census,
  tree: Tree = Tree(),
  catalog: Catalog? = none,  // the last one that had no mistakes
  has_read_templates: Bool = false,
  templates_due: MonotonicTime? = none,
  templates_changed_at: MonotonicTime? = none,  // the first time since they were last looked at
  readings: Map<FolderId, Reading> = Map(),     // of the sheets that have been needed
  rewrites: Map<FolderId, Rewrite> = Map(),     // the sheets that aren't quiet
  agenda: Agenda,
  newcomers: Map<FolderId, Arrival> = Map(),  // the folders that haven't been judged yet
  moves: Moves = Moves(),
  namings: Namings = Namings(),
  bursts: Bursts,
  heard_at: MonotonicTime,  // the time up to which the events have been noticed
  report: Report = Report(),
  is_report_late: Bool = false,      // It has changed, and has already waited for a round of turns.
  retry_due: MonotonicTime? = none,  // for a failed save, or what couldn't be read
}

fn Watcher.is_in_newcomer(self, path: Str) -> Bool {
  @tree.id_at(names.parent(path)) is some(parent) and @newcomers.has(parent)
}

fn Watcher.set_standing(edit self, id: FolderId, standing: Standing) {
  @census.set(id, standing)
  _ = @newcomers.swap_remove(id)
  @report.set(:folder(id), [])
}

pub fn Watcher.stop(edit self) { @census.save(@root) }

// Templates that are being changed can't be read, however long that takes. So it's reported.
fn Watcher.stir_templates(edit self) {
  since = @templates_changed_at else Clock.monotonic()
  (@templates_changed_at, @templates_due) = (since, @settled_time())
  if Clock.monotonic() - since >= @options.settle * agenda.patience {
    @put_off_templates(names.templates, "it keeps changing. Until that stops", @options.settle)
  }
}

fn Watcher.greet(edit self, path: Str, id: FolderId) {
  if nesting.is_template_made(id, @records_above(path)) { return @set_standing(id, :fresh) }
  var arrival = copy @newcomers.get(id) else {
    if @is_unnamed(path) { @namings.follow(path) }
    Arrival { appeared: @since_last_heard(), came_with: @new_tree_around(path) }
  }

  // A folder that can't be read is reported when it's judged.
  if @moves.is_from_outside(path) {
    arrival.was_moved_in = true
    arrival.requests = @requests_in(path, id) catch _ { none }
  }

  if @namings.has(path) and (@is_fresh_from_naming(path, id, arrival) catch _ { false }) {
    // One that's in a new tree has to wait, to see whether that's a copy.
    if arrival.came_with is none { return @set_standing(id, :fresh) }
    arrival.was_named = true
  }

  @newcomers[id] = arrival
}

fn Watcher.new_tree_around(self, path: Str) -> FolderId? {
  parent = try @tree.id_at(names.parent(path))
  (try @newcomers.get(parent)).came_with else parent
}

fn Watcher.is_fresh_from_naming(edit self, path: Str, id: FolderId, arrival: Arrival) -> Bool {
  claim if succeeds and result { not arrival.was_moved_in }

  folder = identity.open(@root, path, id) else return false
  if not @namings.look(path, id, arrivals.is_empty(folder)) { return false }
  named = Arrival { ..arrival, was_named: true }
  arrivals.judge(@evidence(folder, id, named, came_with_files: false)) is :fresh
}

fn Watcher.evidence(
  self,
  folder: io.Folder,
  id: FolderId,
  arrival: Arrival,
  came_with_files: Bool,
) -> Evidence {
  Evidence {
    was_moved_in: arrival.was_moved_in,
    came_with_files,
    is_empty: arrival.was_named or arrivals.is_empty(folder),
    born: id.birth(),
    modified: file_details.metadata_of(folder).modified.moment(),
    last_census: @census.complete_at(Clock.now()),
  }
}

fn Watcher.records_above(self, path: Str) -> List<Record> {
  // None is left out.
  claim every above in names.ancestors(path) {
    if @tree.id_at(above) is some(id) and @book.records.get(id) is some(record) {
      any found in result { identical(found, record) }
    }
  }

  names.ancestors(path).filter_map(above => copy @book.records.get(try @tree.id_at(above)))
}

// Whether something in the folder has changed within the settle time.
fn Watcher.is_busy(self, id: FolderId) -> Bool { @agenda.is_busy(id, @heard_at) }

fn Watcher.settled_time(self) -> MonotonicTime { Clock.monotonic() + @options.settle }

// Returns none if there's nothing to do until something changes.
pub fn Watcher.next_due(self) -> MonotonicTime? {
  [@agenda.next_turn(), @templates_due, @next_quiet_sheet(), @retry_due, @bursts.next_end()]
    .filter_map(at => at)
    .min()
}

pub fn Watcher.work(edit self) {
  // A folder becomes fresh only if it's judged so, or a template made it.
  claim before Census.set(_, id, standing) {
    standing is not :fresh
      or last arrivals.judge returned :fresh
      or last nesting.is_template_made(id) returned true
  }

  began = Clock.monotonic()
  if @templates_due is some(at) and at <= @heard_at { @load_templates() }
  @review_quiet_sheets()
  if @retry_due is some(at) and at <= @heard_at {
    @retry_due = none
    @look_again(Set.of(@tree.unreadable.keys()))
    @review_unreadable_sheets()
  }

  // New folders go first, so that nobody waits behind a revision of thousands of old ones.
  var ready = @agenda.ready(@heard_at)
  ready.sort_by(id => (@book.records.has(id), copy (@tree.path_of(id) else "")))
  for id in ready {
    @agenda.begin_turn(id, @heard_at)
    @attend_to(id) catch e {
      if tasks.is_canceled() { fail e }
      @remark_on(id, :problems, "it will be tried again: {e}")
      @agenda.call(id, Clock.monotonic() + retry_delay)
    }

    if Clock.monotonic() - began > work_slice { break }
  }

  @save_progress()
}

fn Watcher.save_progress(edit self) {
  // Going on without the records would only fail at every folder.
  if not @root.exists(names.state) { fail @root.error(names.state, :missing) }

  // The report waits for the work in hand, so that it never shows half of a revision. It waits only
  // once for the turns that have fallen due meanwhile, since during a copy there may always be
  // some.
  due_by = if @is_report_late { @heard_at } else { Clock.monotonic() }
  is_caught_up = @has_read_templates and @agenda.ready(due_by).is_empty()
  @is_report_late = @has_read_templates and @report.has_changed and not is_caught_up
  {
    if @census.has_changed { @census.save(@root) }
    if @report.has_changed and is_caught_up { @report.save(@root) }
  } catch e {
    if @retry_due is none and not tasks.is_canceled() { Log.line("{e}") }
    @retry_later()
  }
}

fn Watcher.retry_later(edit self) { @retry_due = @retry_due else Clock.monotonic() + retry_delay }

fn Watcher.remark_on(edit self, id: FolderId, section: Section, remark: Str) {
  path = @tree.path_of(id) else panic("a folder that's gone has nothing to remark on")
  @report.set(:folder(id), [Line { section, path, remark }])
}

fn Watcher.load_templates(edit self) {
  @templates_changed_at = none
  catalog = {
    if arrivals.survey(@root.subfolder(names.templates)).open_file is some(file) {
      problem = "it's open for writing. Until it's closed"
      return @put_off_templates(names.join(names.templates, file), problem, @options.settle)
    }

    templates.load(@root)
  } catch e {
    (path, problem) = match e {
      templates.Mistake(mistake) => (mistake.path, mistake.message)
      io.Error(failure) => (failure.path, "{failure.reason}")
    }

    return @put_off_templates(path, "{problem}. Until that's mended", retry_delay)
  }

  @report.set(:templates, catalog.warnings.map(it => Line {
    section: :problems,
    path: it.path,
    remark: it.message,
  }))

  (@catalog, @has_read_templates, @templates_due) = (catalog, true, none)

  now = Clock.monotonic()
  for id in @census.folders() {
    if not @is_dormant(id) { @agenda.call(id, now) }
  }

  // What the report says of these depends on the templates, but it needn't hold up a revision.
  for id, arrival in @newcomers {
    if arrival.was_named or @tree.asking.has(id) { @agenda.call(id, @settled_time()) }
  }
}

fn Watcher.put_off_templates(edit self, path: Str, problem: Str, delay: Duration) {
  meanwhile = if @catalog is none {
    "nothing is furnished"
  } else {
    "the earlier templates are used"
  }

  @report.set(:templates, [Line { section: :problems, path, remark: "{problem}, {meanwhile}" }])
  (@has_read_templates, @templates_due) = (true, Clock.monotonic() + delay)
}

fn Watcher.attend_to(edit self, id: FolderId) {
  // Only a folder that has a record, was judged fresh or has just been found to have a request is
  // furnished. A request does nothing for one that's yet to be judged, or whose record is lost. Nor
  // does one that's noted to have come with its folder.
  claim before furnisher.furnish(_, record, _, _, _, _, _) {
    record.folder == id
      and ((old @book.records).has(id)
        or (old @census).standing(id) == :fresh
        or ((old @census).standing(id) is some(:ordinary | :copied | :moved | :in_use)
          and last requests.all_in returned found
          and any it in found { not (old @census).brought(id).has(it) }))
  }

  path = copy @tree.path_of(id) else {
    if @is_busy(id) { return }  // It may be in the middle of a move.
    @census.forget(id)
    _ = @newcomers.swap_remove(id)
    @tree.forget_request(id)
    return @report.set(:folder(id), [])
  }

  @census.note_path(id, path)

  // A subfolder that's made again gets its record only as that step is concluded.
  if @is_in_pending_step(path, id) { return @agenda.call(id, @settled_time()) }

  // A step that was cut short is finished even if no template applies now, since its draft may hold
  // someone's work.
  if @book.records.get(id) is some(record) and record.pending is not none {
    _ = workbench.finish_pending_step(
      identity.open(@root, path, id) else return,
      copy record,
      edit @book,
    )
  }

  present = @find_requests(path, id) else return
  asks = present.filter(it => not @census.brought(id).has(it))
  if @book.records.get(id) is some(record) { return @keep_up(path, copy record, asks) }
  has_request = not present.is_empty()
  match @census.standing(id) {
    none => @judge_arrival(path, id)
    some(:fresh) => @furnish_if_ready(path, id, asks)
    some(:ordinary | :copied | :moved | :in_use) if has_request => if asks.is_empty() {
      @remark_on(id, :folders, "not furnished: {came_with_folder}")
    } else {
      @furnish_if_ready(path, id, asks)
    }
    some(:ordinary) => @report.set(:folder(id), [])
    some(:copied) => @pass_over(path, id, "not furnished: it was copied in, or came with contents")
    some(:moved) => @pass_over(path, id, "not furnished: it was moved in")
    some(:in_use) => if @catalog is some(catalog) and @choose(catalog, path, id, none) is not none {
      @remark_on(id, :folders, "not furnished: it was already in use before a template fitted it")
    } else {
      @report.set(:folder(id), [])
    }
    some(:furnished) if has_request =>
      @turn_down(id, "not furnished: its record is missing, so a deleted form could be put back")
    some(:furnished) => @pass_over(path, id, "not kept up to date: its record is missing")
  }
}

// Whether this is a furnished subfolder that a step is removing or making again.
fn Watcher.is_in_pending_step(self, path: Str, id: FolderId) -> Bool {
  names.ancestors(path).any(above => {
    step = @book.records.get(@known_id(above))?.pending else return false
    inner = step.inner else return false
    if step.kind is :add { step.item.origin == :subfolder(id) } else { inner.value.folder == id }
  })
}

// Only a folder that would otherwise have got a template is worth a line.
fn Watcher.pass_over(edit self, path: Str, id: FolderId, remark: Str) {
  if @catalog is some(catalog) and not catalog.fits(path).is_empty() {
    @remark_on(id, :folders, remark)
  } else {
    @report.set(:folder(id), [])
  }
}

// Folders that arrive inside one another are judged together, when the outermost has settled.
fn Watcher.judge_arrival(edit self, top: Str, top_id: FolderId) {
  // No folder is judged while a copy that may have made it is going on, or while a file is being
  // written in its tree. It's judged on how it arrived, and on what that whole tree has in it,
  // except that the files in a folder that a person named don't count against that one.
  claim before Watcher.set_standing(_, id, standing) {
    (old @newcomers).get(id) is some(arrival)
      and not (old self).is_busy(top_id)
      and not (old @bursts).holds(arrival.appeared)
      and last arrivals.survey returned contents
      and contents.open_file is none
      and (standing is not :fresh
        or (not arrival.was_moved_in
          and if arrival.was_named {
            last Watcher.came_with_copy(_, arrival, _) returned false
          } else {
            not contents.has_files
          }))
  }

  // A copy or a move has its requests noted as it's judged: those that it was moved in with, or
  // else all that it has.
  claim before Watcher.set_standing(watcher, id, standing) {
    standing is :fresh or match (old @newcomers).get(id)?.requests {
      some(stamps) => watcher.census.brought(id) == stamps
      none => last requests.all_in returned found and watcher.census.brought(id) == found
    }
  }

  if @is_busy(top_id) { return @hold_back(top, top_id) }

  // An inner folder needs no more turns until then, so the work doesn't grow as a copy does.
  if @is_in_newcomer(top) {
    if @was_named(top_id) or @tree.asking.has(top_id) { return @list_as_held(top, top_id) }
    return @report.set(:folder(top_id), [])
  }

  folders = @tree.folders_from(top)
  if folders.any(((_, id)) => @may_be_part_of_copy(id)) { return @hold_back(top, top_id) }
  contents = arrivals.survey(identity.open(@root, top, top_id) else return)
  if contents.open_file is not none { return @hold_back(top, top_id) }

  // Each gets its turn, even if a failure leaves it to be judged then.
  for (_, id) in folders {
    if @newcomers.has(id) { @agenda.call(id, Clock.monotonic()) }
  }

  named = Set.of(folders.map(((_, id)) => id).filter(id => @was_named(id)))
  for (path, id) in folders {
    invariant every other: FolderId {
      if @newcomers.get(other) is some(it) { (old @newcomers).get(other) == it }
    }

    arrival = @newcomers.get(id) else continue
    folder = identity.open(@root, path, id) else continue
    has_files = if arrival.was_named { @came_with_copy(arrival, named) } else { contents.has_files }
    standing = arrivals.judge(@evidence(folder, id, arrival, has_files))
    if standing is not :fresh {
      @census.note_brought(id, arrival.requests else requests.all_in(folder))
    }

    @set_standing(id, standing)
  }
}

fn Watcher.was_named(self, id: FolderId) -> Bool { @newcomers.get(id)?.was_named == true }

// Whether the tree that a named folder turned up in has files that aren't in any such folder. Its
// new name may have taken it out of that tree.
fn Watcher.came_with_copy(self, arrival: Arrival, named: Set<FolderId>) -> Bool {
  top = @tree.path_of(arrival.came_with else return false) else return false
  arrivals.has_files_beside(
    @root.subfolder(top),
    path => @tree.id_at(names.join(top, path)) is some(id) and named.has(id),
  )
}

fn Watcher.hold_back(edit self, top: Str, id: FolderId) {
  @list_as_held(top, id)
  @agenda.call(id, @settled_time())
}

// The wait has no limit, so it's in the report if it keeps anything from a template, or holds up a
// request.
fn Watcher.list_as_held(edit self, top: Str, id: FolderId) {
  var remark = "not furnished yet: it may be part of a copy that's still going on"
  if @tree.asking.has(id) {
    if @catalog?.fits(top).is_empty() == true { remark.add(", and no template fits") }
    match @warning_time(id) {
      some(time) if time > @heard_at => @agenda.call(id, time)
      some(_) =>
        remark.add(". Its request came with the folder, so save that again once the copy has ended")
      none => {}
    }

    @remark_on(id, :folders, remark)
  } else if @catalog is some(catalog)
      and @tree.folders_from(top).any(((path, _)) => not catalog.fits(path).is_empty()) {
    @remark_on(id, :folders, remark)
  } else {
    @report.set(:folder(id), [])
  }
}

fn Watcher.may_be_part_of_copy(self, id: FolderId) -> Bool {
  @newcomers.get(id) is some(arrival) and @bursts.may_own(arrival.appeared)
}

fn Watcher.is_unnamed(self, path: Str) -> Bool {
  names.is_placeholder(names.last(path), @options.placeholders)
}

spec fn Watcher.may_have(self, path: Str, id: FolderId, template: Text) -> Bool {
  not @is_unnamed(path) and nesting.obeys_rule(id, template, @records_above(path))
}

// Returns how the folder is to be furnished. With `only`, no other template will do.
fn Watcher.choose(self, catalog: Catalog, path: Str, id: FolderId, only: Str?) -> Fit? {
  claim if result is not none { not @is_unnamed(path) }
  claim if result is some(fit) {
    catalog.templates.get(fit.index) is some(template)
      and nesting.obeys_rule(id, template.name, @records_above(path))
  }

  if @is_unnamed(path) { return none }
  fits = catalog.fits(path).filter(fit => only is none or only == catalog.templates[fit.index].name)
  fit = try templates.best(fits)
  is_allowed = nesting.may_furnish(id, catalog.templates[fit.index].name, @records_above(path))
  if is_allowed { fit } else { none }
}

fn Watcher.furnish_if_ready(edit self, path: Str, id: FolderId, asks: [Stamp]) {
  // An empty record never takes the place of a folder's own.
  proved require not @book.records.has(id)

  // The folder has its real name, and its template obeys the nesting rule and goes in its record.
  claim before furnisher.furnish(_, given, template, _, _, _, _) {
    (old self).may_have(path, given.folder, template.name) and given.template == template.name
  }

  // Nothing that's in the folder is taken for the watcher's own, to be changed or cleared away.
  claim before Watcher.furnish(_, _, given, _, _) {
    given.items.is_empty() and given.pending is none
  }

  claim before Watcher.furnish(_, _, _, _, _) {
    not (old self).is_busy(id)
      and last arrivals.survey returned contents
      and contents.open_file is none
  }

  // It has just been given its own sheets, so none of them is being written or can't be read.
  claim before Watcher.furnish(_, _, _, _, given) {
    last Watcher.brief(_, path) returned briefing
      and briefing is :ready(found)
      and identical(found[..], given)
  }

  catalog = @catalog else return @turn_down(id, "not furnished yet: the templates can't be read")
  if @is_unnamed(path) {
    return @remark_on(id, :waiting, "it will be looked at when it's renamed")
  }

  folder = identity.open(@root, path, id) else return
  fit = @choose(catalog, path, id, none) else {
    // It's in use as it is, so a later template mustn't move in on it.
    if @census.standing(id) == :fresh and not @is_busy(id) and arrivals.is_in_use(folder) {
      @census.set(id, :in_use)
    }

    return @turn_down(id, "not furnished: {@why_no_template(catalog, path)}")
  }

  chosen = copy catalog.templates[fit.index].name
  briefing = @brief(path)
  if @is_busy(id) or arrivals.survey(folder).open_file is not none { return @hold_back(path, id) }
  found = match briefing {
    :ready(found) => found
    :awaiting(sheet) => return @report.put_off(id, path, "not furnished yet: it needs {sheet}")
  }

  // A furnishing would clear away a draft that came with a copy, though it may hold someone's work.
  if not asks.is_empty() and folder.stat(names.draft) is not none {
    fail folder.error(names.draft, :exists)
  }

  date = @options.time_zone.to_local(Clock.now()).date
  record = Record { folder: id, path, template: chosen, date, met_requests: asks }
  @book.save(record)
  @census.set(id, :furnished)
  @furnish(path, record, fit, found)
}

// A folder keeps its template until it's renamed or moved, even if a new one would fit better. Once
// its own no longer applies, a new request gets it another.
fn Watcher.keep_up(edit self, path: Str, record: Record, asks: [Stamp]) {
  proved require @book.records.get(record.folder) is some(saved) and identical(saved, record)

  // The folder has its real name, and its template obeys the nesting rule and goes in its record.
  claim before furnisher.furnish(_, given, template, _, _, _, _) {
    (old self).may_have(path, given.folder, template.name) and given.template == template.name
  }

  // It has just been given its own sheets, so none of them is being written or can't be read.
  claim before Watcher.furnish(_, _, _, _, given) {
    last Watcher.brief(_, path) returned briefing
      and briefing is :ready(found)
      and identical(found[..], given)
  }

  // A folder that hasn't moved gets another template only on a new request, which spares all it
  // has.
  claim before Watcher.furnish(_, _, given, _, _) {
    path != record.path
      or given.template == record.template
      or (asks.any(it => not record.met_requests.has(it))
        and every _, item in given.items { item.is_spared })
  }

  @census.set(record.folder, :furnished)
  is_asked = asks.any(it => not record.met_requests.has(it))
  catalog = @catalog else {
    if not is_asked { return @report.set(:folder(record.folder), []) }
    return @turn_down(record.folder, "not updated for now: the templates can't be read")
  }

  kept: Str? = if path == record.path { record.template } else { none }
  var chosen = @choose(catalog, path, record.folder, kept)
  is_by_request = is_asked and chosen is none
  if is_by_request { chosen = @choose(catalog, path, record.folder, none) }
  fit = chosen else {
    @keep_track(record, Values(), asks)
    var remark = "not kept up to date: the template {record.template} no longer applies"
    if is_asked {
      remark.add(", and {@why_no_template(catalog, path)}")
    } else if @tree.asking.has(record.folder) and not @census.brought(record.folder).is_empty() {
      remark.add(", and {came_with_folder}")
    }

    return @remark_on(record.folder, :folders, remark)
  }

  // Until a change to the templates has been read, there's no telling whether its own still
  // applies.
  var updated = Record { ..record, path }
  if is_by_request or @templates_due is none { updated.met_requests = asks }
  updated.change_template(catalog.templates[fit.index].name)
  renames.follow_former(edit updated, catalog.templates)
  renames.follow_removed(edit updated.removed, catalog.templates)
  if is_by_request { updated.spare_all() }
  match @brief(path) {
    :ready(found) => @furnish(path, updated, fit, found)
    :awaiting(sheet) => {
      @keep_track(record, fit.values(path, record.date), asks)
      @report.put_off(record.folder, path, "not updated for now: it needs {sheet}")
    }
  }
}

// A folder that's left as it is may fit its template again, so its record still follows that.
fn Watcher.keep_track(edit self, record: Record, values: Values, asks: [Stamp]) {
  claim before Ledger.save(_, saved) {
    saved.folder == record.folder and records.same_placements(saved.items, record.items)
  }

  catalog = @catalog else return
  var updated = Record { ..record, met_requests: record.met_requests.filter(it => asks.has(it)) }
  if catalog.templates.first_where(it => it.name == record.template) is some(template) {
    renames.follow(edit updated, template, values)
  }

  renames.follow_former(edit updated, catalog.templates)
  renames.follow_removed(edit updated.removed, catalog.templates)
  if updated != record { @book.save(updated) }
}

fn Watcher.furnish(edit self, path: Str, record: Record, fit: Fit, found: [Sheet]) {
  // Each furnishing starts with all the items of the saved record.
  proved require @book.records.get(record.folder) is some(saved)
    and records.same_placements(record.items, saved.items)
  claim before furnisher.furnish(_, given, _, _, _, _, _) { identical(given, record) }

  catalog = @catalog else panic("a fit comes from the catalog")
  template = catalog.templates[fit.index]
  folder = identity.open(@root, path, record.folder) else return
  filling = Filling(fit.values(path, record.date), path, found, template.blank_names)
  activity = @activity_in(path, record.folder)
  family = Kin { root: @root, catalog, path, above: @relatives_above(path), sheets: found }
  outcome = furnisher.furnish(folder, record, template, filling, activity, family, edit @book)
  for id in outcome.affected { @agenda.call(id, @heard_at) }  // They're part of the work in hand.
  if outcome.changes > 0 {
    Log.line("furnished {path} from {template.name} (changes: {outcome.changes})")
  }

  @report.set(:folder(record.folder), report.describe(path, outcome))
  if outcome.is_unfinished() { @agenda.call(record.folder, Clock.monotonic() + retry_delay) }
}

fn Watcher.relatives_above(self, path: Str) -> List<Relative> {
  names.ancestors(path).filter_map(above => {
    folder = try @tree.id_at(above)
    is_related = kin.reaches(try @book.records.get(folder), try names.below(path, above))
    if is_related { Relative { folder, path: above } } else { none }
  })
}

fn Watcher.activity_in(self, top: Str, top_id: FolderId) -> Activity {
  var activity = Activity {}
  if not @is_busy(top_id) { return activity }
  for (path, id) in @tree.folders_from(top) {
    subfolder = names.below(path, top) else panic("the walk began there")
    if @is_busy(id) { activity.busy.add(subfolder) }
    if @newcomers.has(id) { activity.arriving.add(subfolder) }
  }

  activity
}
