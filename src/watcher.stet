// All that the watcher knows, and what it does about each folder. A change only marks the folders
// around it as due, and they're attended to when the agenda says so.
part asking, briefing, furnishing, judging, listing, noticing, starting

import file_details
import io
import system
import tasks
import unix
import zone
import ./agenda { Agenda }
import ./arrivals { Arrival, Evidence }
import ./blanks { Values }
import ./bursts { Bursts, Span }
import ./census { Census, Standing }
import ./details { Filling, Sheet }
import ./furnisher { Activity }
import ./identity { FolderId, Stamp }
import ./kin { Kin, Relative }
import ./ledger { Ledger }
import ./moves { Moves }
import ./names
import ./namings { Namings }
import ./nesting
import ./records { Record }
import ./remarks { CopyWarnings, NoTemplate, Refusal, Remark }
import ./renames
import ./report { Line, Report }
import ./requests { Requests }
import ./restores
import ./sheets { Reading }
import ./shelf { Shelf }
import ./templates { Catalog, Fit }
import ./tree { Tree }
import ./workbench
import ./writers

pub data Options { settle: Duration, placeholders: List<Text>, time_zone: zone.Zone }

// How soon to try again after a failure, or for a form that was open.
const retry_delay = 30s

// How long to work before reading the events again.
const work_slice = 200ms

pub type Watcher {
  root: io.Folder,
  options: Options,
  book: Ledger,
  census: Census,
  tree: Tree = Tree(),
  shelf: Shelf,
  readings: Map<FolderId, Reading> = Map(),  // of the sheets that have been needed
  rewrites: Map<FolderId, Rewrite> = Map(),  // the sheets that aren't quiet
  agenda: Agenda,
  newcomers: Map<FolderId, Arrival> = Map(),  // the folders that haven't been judged yet
  moves: Moves = Moves(),
  namings: Namings = Namings(),
  bursts: Bursts,
  heard_at: MonotonicTime,  // the time up to which the events have been noticed
  report: Report = Report(),
  is_report_late: Bool = false,      // It has changed, and has already waited for a round of turns.
  retry_due: MonotonicTime? = none,  // for a failed save, or what couldn't be read
}

pub fn Watcher.stop(edit self) { @census.save(@root) }

fn Watcher.records_above(self, path: Str) -> List<Record> {
  // None is left out.
  claim every above in names.ancestors(path) {
    if @tree.id_at(above) is some(id) and @book.records.get(id) is some(record) {
      any found in result { identical(found, record) }
    }
  }

  names.ancestors(path).filter_map(above => copy @book.records.get(try @tree.id_at(above)))
}

// Whether something in the folder has changed within the settle time.
fn Watcher.is_busy(self, id: FolderId) -> Bool { @agenda.is_busy(id, @heard_at) }

fn Watcher.settled_time(self) -> MonotonicTime { Clock.monotonic() + @options.settle }

// Returns none if there's nothing to do until something changes.
pub fn Watcher.next_due(self) -> MonotonicTime? {
  [@agenda.next_turn(), @shelf.due, @next_quiet_sheet(), @retry_due, @bursts.next_end()]
    .filter_map(at => at)
    .min()
}

pub fn Watcher.work(edit self) {
  // A folder becomes fresh only if it's judged so, or a template made it.
  claim before Census.set(_, id, standing) {
    standing is not :fresh
      or last arrivals.judge returned :fresh
      or last nesting.is_template_made(id) returned true
  }

  began = Clock.monotonic()
  if @shelf.due is some(at) and at <= @heard_at { @review_templates() }
  @review_quiet_sheets()
  if @retry_due is some(at) and at <= @heard_at {
    @retry_due = none
    @look_again(Set.of(@tree.unreadable.keys()))
    @review_unreadable_sheets()
  }

  // New folders go first, so that nobody waits behind a revision of thousands of old ones.
  var ready = @agenda.ready(@heard_at)
  ready.sort_by(id => (@book.records.has(id), copy (@tree.path_of(id) else "")))
  for id in ready {
    @agenda.begin_turn(id, @heard_at)
    @attend_to(id) catch e {
      if tasks.is_canceled() { fail e }
      @list(id, :failed("{e}"))
      @agenda.call(id, Clock.monotonic() + retry_delay)
    }

    if Clock.monotonic() - began > work_slice { break }
  }

  @save_progress()
}

fn Watcher.save_progress(edit self) {
  // Going on without the records would only fail at every folder.
  if not @root.exists(names.state) { fail @root.error(names.state, :missing) }

  // The report waits for the work in hand, so that it never shows half of a revision. It waits only
  // once for the turns that have fallen due meanwhile, since during a copy there may always be
  // some.
  due_by = if @is_report_late { @heard_at } else { Clock.monotonic() }
  is_caught_up = @shelf.has_been_tried() and @agenda.ready(due_by).is_empty()
  @is_report_late = @shelf.has_been_tried() and @report.has_changed and not is_caught_up
  {
    if @census.has_changed { @census.save(@root) }
    if @report.has_changed and is_caught_up { @report.save(@root) }
  } catch e {
    if @retry_due is none and not tasks.is_canceled() { Log.line("{e}") }
    @retry_later()
  }
}

fn Watcher.retry_later(edit self) { @retry_due = @retry_due else Clock.monotonic() + retry_delay }

// New templates may matter to any folder.
fn Watcher.review_templates(edit self) {
  if not @shelf.load(@root, edit @report) { return }
  now = Clock.monotonic()
  for id in @census.folders() {
    if not @is_dormant(id) { @agenda.call(id, now) }
  }

  // What the report says of these depends on the templates, but it needn't hold up a revision.
  for id, arrival in @newcomers {
    if arrival.was_named or @tree.may_have_request(id) { @agenda.call(id, @settled_time()) }
  }
}

fn Watcher.attend_to(edit self, id: FolderId) {
  // Only a folder that has a record, was judged fresh or has just been found to have a request is
  // furnished. A request does nothing for one that's yet to be judged, or whose record is lost. Nor
  // does one that's noted to have come with its folder.
  claim before furnisher.furnish(_, record, _, _, _, _, _) {
    record.folder == id
      and ((old @book.records).has(id)
        or (old @census).standing(id) == :fresh
        or ((old @census).standing(id) is some(:ordinary | :copied | :moved | :in_use)
          and last requests.all_in returned found
          and any it in found { not (old @census).brought(id).has(it) }))
  }

  path = copy @tree.path_of(id) else return @forget_folder(id)
  @census.note_path(id, path)

  // A subfolder that's made again gets its record only as that step is concluded.
  if @is_in_pending_step(path, id) { return @agenda.call(id, @settled_time()) }
  if not @finish_own_step(path, id) { return }
  asked = @find_requests(path, id) else return
  @act_on(path, id, asked)
}

// Forgets a folder that's no longer in the tree. Its record is kept, in case it comes back.
fn Watcher.forget_folder(edit self, id: FolderId) {
  if @is_busy(id) { return }  // It may be in the middle of a move.
  @census.forget(id)
  _ = @newcomers.swap_remove(id)
  @tree.forget_request(id)
  @unlist(id)
}

// A step that was cut short is finished even if no template applies now, since its draft may hold
// someone's work. Returns false if it can't be, because the folder has moved.
fn Watcher.finish_own_step(edit self, path: Str, id: FolderId) -> Bool {
  if @book.records.get(id) is some(record) and record.pending is not none {
    folder = identity.open(@root, path, id) else return false
    _ = workbench.finish_pending_step(folder, copy record, edit @book)
  }

  true
}

// Chooses what a folder gets: an update, a judgment, its first furnishing or a line in the report.
fn Watcher.act_on(edit self, path: Str, id: FolderId, asked: Requests) {
  proved require asked.met == @met_requests(id)

  if @book.records.get(id) is some(record) { return @keep_up(path, copy record, asked) }
  match (@census.standing(id), asked.status()) {
    (none, _) => @judge_arrival(path, id)
    (some(:needs_record), status) => @list(id, :record_lost(has_request: status is not :absent))
    (some(:fresh), _) | (_, :unmet) => @furnish_if_ready(path, id, asked)
    (_, :came_with_folder) => @list(id, :request_came_with_folder)
    (some(:ordinary), _) => @unlist(id)
    (some(:copied), _) => @list(id, :copied)
    (some(:moved), _) => @list(id, :moved)
    (some(:in_use), _) => @list(id, :in_use)
  }
}

// Whether this is a furnished subfolder that a step is removing or making again.
fn Watcher.is_in_pending_step(self, path: Str, id: FolderId) -> Bool {
  names.ancestors(path).any(above => {
    step = @book.records.get(@known_id(above))?.pending else return false
    inner = step.inner else return false
    if step.kind is :add { step.item.origin == :subfolder(id) } else { inner.value.folder == id }
  })
}

fn Watcher.is_unnamed(self, path: Str) -> Bool {
  names.is_placeholder(names.last(path), @options.placeholders)
}
