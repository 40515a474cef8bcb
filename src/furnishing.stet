// Chooses a folder's template, and hands the folder to the furnisher once nothing holds it up.
part of watcher

spec fn Watcher.may_have(self, path: Str, id: FolderId, template: Text) -> Bool {
  not @is_unnamed(path) and nesting.obeys_rule(id, template, @records_above(path))
}

// Returns how the folder is to be furnished. With `only`, no other template will do.
fn Watcher.choose(self, catalog: Catalog, path: Str, id: FolderId, only: Str?) -> Fit? {
  claim if result is not none { not @is_unnamed(path) }
  claim if result is some(fit) {
    catalog.templates.get(fit.index) is some(template)
      and nesting.obeys_rule(id, template.name, @records_above(path))
  }

  if @is_unnamed(path) { return none }
  fits = catalog.fits(path).filter(fit => only is none or only == catalog.templates[fit.index].name)
  fit = try templates.best(fits)
  is_allowed = nesting.may_furnish(id, catalog.templates[fit.index].name, @records_above(path))
  if is_allowed { fit } else { none }
}

// Says why `choose` finds nothing.
fn Watcher.why_no_template(self, catalog: Catalog, path: Str) -> NoTemplate {
  if catalog.fits(path).is_empty() {
    :none_fits
  } else if @is_unnamed(path) {
    :unnamed
  } else {
    :nested
  }
}

fn Watcher.furnish_if_ready(edit self, path: Str, id: FolderId, asked: Requests) {
  // An empty record never takes the place of a folder's own.
  proved require not @book.records.has(id)

  // The folder has its real name, and its template obeys the nesting rule and goes in its record.
  claim before furnisher.furnish(_, given, template, _, _, _, _) {
    (old self).may_have(path, given.folder, template.name) and given.template == template.name
  }

  // Nothing that's in the folder is taken for the watcher's own, to be changed or cleared away.
  claim before Watcher.furnish(_, _, given, _, _) {
    given.items.is_empty() and given.pending is none
  }

  claim before Watcher.furnish(_, _, _, _, _) {
    not (old self).is_busy(id)
      and last arrivals.survey returned contents
      and contents.open_file is none
  }

  // It has just been given its own sheets, so none of them is being written or can't be read.
  claim before Watcher.furnish(_, _, _, _, given) {
    last Watcher.brief(_, path) returned briefing
      and briefing is :ready(found)
      and identical(found[..], given)
  }

  catalog = @shelf.catalog() else return @list(id, :templates_unreadable(is_furnished: false))
  if @is_unnamed(path) { return @list(id, :unnamed) }
  folder = identity.open(@root, path, id) else return
  fit = @choose(catalog, path, id, none) else {
    // It's in use as it is, so a later template mustn't move in on it.
    if @census.standing(id) == :fresh and not @is_busy(id) and arrivals.is_in_use(folder) {
      @census.set(id, :in_use)
    }

    return @list(id, :no_template(@why_no_template(catalog, path)))
  }

  chosen = copy catalog.templates[fit.index].name
  briefing = @brief(path)
  if @is_busy(id) or arrivals.survey(folder).open_file is not none { return @hold_back(path, id) }
  found = match briefing {
    :ready(found) => found
    :awaiting(sheet) => return @list_as_awaiting(path, id, sheet)
  }

  // A furnishing would clear away a draft that came with a copy, though it may hold someone's work.
  if asked.status() is :unmet and folder.stat(names.draft) is not none {
    fail folder.error(names.draft, :exists)
  }

  date = @options.time_zone.to_local(Clock.now()).date
  record = Record { folder: id, path, template: chosen, date, met_requests: asked.counting() }
  @book.save(record)
  @census.set(id, :needs_record)
  @furnish(path, record, fit, found)
}

// A folder keeps its template until it's renamed or moved, even if a new one would fit better. Once
// its own no longer applies, a new request gets it another.
fn Watcher.keep_up(edit self, path: Str, record: Record, asked: Requests) {
  proved require @book.records.get(record.folder) is some(saved) and identical(saved, record)
  proved require asked.met == record.met_requests

  // The folder has its real name, and its template obeys the nesting rule and goes in its record.
  claim before furnisher.furnish(_, given, template, _, _, _, _) {
    (old self).may_have(path, given.folder, template.name) and given.template == template.name
  }

  // It has just been given its own sheets, so none of them is being written or can't be read.
  claim before Watcher.furnish(_, _, _, _, given) {
    last Watcher.brief(_, path) returned briefing
      and briefing is :ready(found)
      and identical(found[..], given)
  }

  // A folder that hasn't moved gets another template only on a new request, which spares all it
  // has.
  claim before Watcher.furnish(_, _, given, _, _) {
    path != record.path
      or given.template == record.template
      or (asked.found.any(it => not asked.brought.has(it) and not record.met_requests.has(it))
        and every _, item in given.items { item.is_spared })
  }

  id = record.folder
  @census.set(id, :needs_record)
  is_asked = asked.status() is :unmet
  catalog = @shelf.catalog() else {
    return if is_asked { @list(id, :templates_unreadable(is_furnished: true)) } else { @unlist(id) }
  }

  kept: Str? = if path == record.path { record.template } else { none }
  if @choose(catalog, path, id, kept) is some(fit) {
    var updated = refiled(record, path, catalog, fit)

    // Until a change to the templates has been read, there's no telling whether its own still
    // applies.
    if @shelf.is_current() { updated.met_requests = asked.counting() }
    @update(path, record, updated, fit, asked)
  } else if is_asked and @choose(catalog, path, id, none) is some(fit) {
    var updated = refiled(record, path, catalog, fit)
    updated.met_requests = asked.counting()
    updated.spare_all()
    @update(path, record, updated, fit, asked)
  } else {
    remark = Remark.template_lapsed(record.template, @refusal(asked, catalog, path))
    @keep_track(record, Values(), asked)
    @list(id, remark)
  }
}

// Returns the record as it's to be for a folder that's at `path`, and gets the template that fits.
fn refiled(record: Record, path: Str, catalog: Catalog, fit: Fit) -> Record {
  var updated = Record { ..record, path }
  updated.change_template(catalog.templates[fit.index].name)
  renames.follow_former(edit updated, catalog.templates)
  renames.follow_removed(edit updated.removed, catalog.templates)
  updated
}

// Furnishes the folder from `updated`, unless it has to wait for a sheet. Then `saved` stays its
// record.
fn Watcher.update(edit self, path: Str, saved: Record, updated: Record, fit: Fit, asked: Requests) {
  proved require @book.records.get(updated.folder) is some(it)
    and records.same_placements(updated.items, it.items)

  match @brief(path) {
    :ready(found) => @furnish(path, updated, fit, found)
    :awaiting(sheet) => {
      @keep_track(saved, fit.values(path, saved.date), asked)
      @list_as_awaiting(path, saved.folder, sheet)
    }
  }
}

// Says why a folder's request, if it has one that isn't met, doesn't get it another template.
fn Watcher.refusal(self, asked: Requests, catalog: Catalog, path: Str) -> Refusal? {
  match asked.status() {
    :unmet => :no_template(@why_no_template(catalog, path))
    :came_with_folder => :came_with_folder
    :absent | :met => none
  }
}

// A folder that's left as it is may fit its template again, so its record still follows that.
fn Watcher.keep_track(edit self, record: Record, values: Values, asked: Requests) {
  claim before Ledger.save(_, saved) {
    saved.folder == record.folder and records.same_placements(saved.items, record.items)
  }

  catalog = @shelf.catalog() else return
  var updated = Record { ..record, met_requests: asked.still_met() }
  if catalog.templates.first_where(it => it.name == record.template) is some(template) {
    renames.follow(edit updated, template, values)
  }

  renames.follow_former(edit updated, catalog.templates)
  renames.follow_removed(edit updated.removed, catalog.templates)
  if updated != record { @book.save(updated) }
}

fn Watcher.furnish(edit self, path: Str, record: Record, fit: Fit, found: [Sheet]) {
  // Each furnishing starts with all the items of the saved record.
  proved require @book.records.get(record.folder) is some(saved)
    and records.same_placements(record.items, saved.items)
  claim before furnisher.furnish(_, given, _, _, _, _, _) { identical(given, record) }

  catalog = @shelf.catalog() else panic("a fit comes from the catalog")
  template = catalog.templates[fit.index]
  folder = identity.open(@root, path, record.folder) else return
  filling = Filling(fit.values(path, record.date), path, found, template.blank_names)
  activity = @activity_in(path, record.folder)
  family = Kin { root: @root, catalog, path, above: @relatives_above(path), sheets: found }
  outcome = furnisher.furnish(folder, record, template, filling, activity, family, edit @book)
  for id in outcome.affected { @agenda.call(id, @heard_at) }  // They're part of the work in hand.
  if outcome.changes > 0 {
    Log.line("furnished {path} from {template.name} (changes: {outcome.changes})")
  }

  @report.set(:folder(record.folder), report.describe(path, outcome))
  if outcome.is_unfinished() { @agenda.call(record.folder, Clock.monotonic() + retry_delay) }
}

fn Watcher.relatives_above(self, path: Str) -> List<Relative> {
  names.ancestors(path).filter_map(above => {
    folder = try @tree.id_at(above)
    is_related = kin.reaches(try @book.records.get(folder), try names.below(path, above))
    if is_related { Relative { folder, path: above } } else { none }
  })
}

fn Watcher.activity_in(self, top: Str, top_id: FolderId) -> Activity {
  var activity = Activity {}
  if not @is_busy(top_id) { return activity }
  for (path, id) in @tree.folders_from(top) {
    subfolder = names.below(path, top) else panic("the walk began there")
    if @is_busy(id) { activity.busy.add(subfolder) }
    if @newcomers.has(id) { activity.arriving.add(subfolder) }
  }

  activity
}
