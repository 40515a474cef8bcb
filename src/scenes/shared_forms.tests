// Forms and subfolders that nested templates both give.
import server/scenarios { wait }
import ../ledger
import ../names
import ./helpers/activity { keep_logging }
import ./helpers/machine {
  Coordinator, a_while, all_in, by_hand, files_in, is_report_empty, kill, make, quick_settle,
  remark_on, remove, rename, start_watcher, stop, text_of, wait_with_faults, write,
}
import ./helpers/trees {
  inspection_form, pre_start, rename_in_template, sign_off, site_form, site_sign_off,
  with_pre_starts, with_sites,
}

test "a form that the outer template drops passes to the inner one" with scenarios {
  sites = ["Bank", "Dock", "Yard"]
  with_pre_starts(site_sign_off, sites, (edit coordinator) => {
    expect sites.all(site => text_of(sign_off(site)) == "Site {site}") and is_report_empty()
    remove(sign_off("Dock"))
    write(sign_off("Yard"), "signed")
    coordinator.change(() => remove(site_form))
    for version in ["Inspection", "v2"] {
      if version == "v2" {
        coordinator.change(() => write(inspection_form, `v2 {{name}}`))
      }

      expect text_of(sign_off("Bank")) == "{version} 00 Pre-start"
      expect text_of(sign_off("Dock")) is none and text_of(sign_off("Yard")) == "signed"
      expect sites.map(site => remark_on(sign_off(site)))
        == ["", "not updated: it was deleted or moved", "not updated: it has been edited"]
    }
  })
}

test "a form that the outer template gains stays the inner one's, and isn't put back"
    with scenarios {
  with_pre_starts([], ["Bank", "Dock"], (edit coordinator) => {
    expect text_of(sign_off("Dock")) == "Inspection 00 Pre-start"
    remove(sign_off("Dock"))
    coordinator.change(() => write(site_form, `Site {{site}}`))
    expect text_of(sign_off("Dock")) is none
    expect text_of(sign_off("Bank")) == "Inspection 00 Pre-start" and is_report_empty()
    coordinator.change(() => remove(inspection_form))
    expect text_of(sign_off("Bank")) == "Site Bank" and text_of(sign_off("Dock")) is none
    coordinator.change(() => remove(site_form))
    expect text_of(sign_off("Bank")) is none and text_of(sign_off("Dock")) is none
    expect is_report_empty()
  })
}

// Three templates are nested, and each may give one form to the innermost folder.
table Level  | folder: Str {
  site       | "Templates/Site/Inspections/00 Pre-start/Photos"
  inspection | "Templates/Inspection/Photos"
  album      | "Templates/Album"
}

const album = "Bank/Inspections/00 Pre-start/Photos"

type FormName = log | index
type FormChange = add_or_drop | rename | revise
type Event = change_form(Level, FormChange) | sign(FormName) | delete(FormName) | catch_up
type Events = List<Event> where it.size <= 14

data TemplateForm { name: FormName = :log, version: Int = 0, is_given: Bool = false }

// The model knows only what the templates have and what people did.
type Model {
  forms: [TemplateForm; 3] = [TemplateForm {}, TemplateForm {}, TemplateForm {}],
  // These two are as of the last time that the watcher caught up.
  givers: List<(Level, FormName)> = [],
  owners: Map<FormName, Level> = Map(),
  signed: Set<FormName> = Set(),
  deleted: Set<FormName> = Set(),
  with_deleted_form: Set<Level> = Set(),  // those whose form is known to have been deleted
}

fn Model.text(self, level: Level) -> Text { "{level} {@forms[Int(level)].version}" }
fn Model.is_untouched(self) -> Bool { @signed.is_empty() and @deleted.is_empty() }

fn Model.change_form(edit self, level: Level, change: FormChange) {
  edit form = @forms[Int(level)]
  if form.is_given { remove("{level.folder}/{form.name}") }
  match change {
    :add_or_drop => form.is_given = not form.is_given
    :rename => form.name = if form.name is :log { :index } else { :log }
    :revise => if form.is_given { form.version += 1 }
  }

  if form.is_given {
    write("{level.folder}/{form.name}", "{level} {form.version}")
  }
}

fn Model.touch(edit self, name: FormName, is_deleted: Bool) {
  if text_of("{album}/{name}") is none { return }
  if not is_deleted {
    @signed.add(name)
    return write("{album}/{name}", "signed")
  }

  for (level, given) in @givers {
    if given == name and @is_untouched() { @with_deleted_form.add(level) }
  }

  @signed.swap_remove(name)
  @deleted.add(name)
  remove("{album}/{name}")
}

fn Model.check(edit self) {
  @givers = Level.all.filter_map(level => {
    form = @forms[Int(level)]
    if form.is_given { (level, form.name) } else { none }
  })

  for name in FormName.all {
    (text, remark) = (text_of("{album}/{name}"), remark_on("{album}/{name}"))
    givers = @givers.filter_map(((level, given)) => if given == name { level } else { none })
    owner = Level.all.first_where(level => text == @text(level))
    expect (text == "signed") == @signed.has(name)
    if @deleted.has(name) { expect text is none }
    if remark.contains("edited") { expect @signed.has(name) }
    if remark.contains("deleted") { expect text is none and not @deleted.is_empty() }
    if @is_untouched() {
      expect (text is none) == givers.is_empty() and is_report_empty()
    }

    // An untouched form is up to date, and stays with its template for as long as that has it.
    earlier = @owners.swap_remove(name)
    if text is none or @signed.has(name) { continue }
    level = owner else panic("{name} is out of date")
    expect not @with_deleted_form.has(level)
      and (givers.has(level) or remark.starts_with("not renamed"))
    if earlier is some(it) and givers.has(it) { expect level == it }
    if givers.has(level) { @owners[name] = level }
  }
}

fn check_model(at_first: [Level], events: [Event], stops_watcher: Bool) {
  with_sites([("{pre_start}/", "")], process => {
    var model = Model {}, coordinator = Coordinator { process, stops_watcher }
    write("Templates/Album/applies-to.txt", "*/Inspections/*/Photos")
    for level in at_first { model.change_form(level, :add_or_drop) }
    wait(a_while)
    make("Bank")
    wait(a_while)
    model.check()

    // A form can't be recognized if its name and contents change at once.
    runs = events.chunks_by(it => (it is :catch_up, it is :change_form(_, :revise)))
    for run in runs {
      coordinator.change(
        () => for event in run {
          match event {
            :change_form(level, change) => model.change_form(level, change)
            :sign(name) => model.touch(name, is_deleted: false)
            :delete(name) => model.touch(name, is_deleted: true)
            :catch_up => {}
          }
        }
      )

      model.check()
    }
  })
}

test "however nested templates change, each path is one form, and nothing is lost or put back" (
  has_form: [Bool; 3],
  events: Events,
  stops_watcher: Bool,
) with scenarios {
  set_time_limit(120s)
  check_model(Level.all.filter(level => has_form[Int(level)]), events, stops_watcher)
}

test "a shared form stays with its owner when a rename gives it a new name in both templates"
    with scenarios {
  with_pre_starts([], [], (edit coordinator) => {
    owner = each("Site", "Inspection")
    sources = [site_form, inspection_form].map(it => it.replace(".txt", ` {{site}}.txt`))
    rename(inspection_form, sources[1])
    if owner == "Site" { write(sources[0], "Site") }
    write(sources[1], "Inspection")
    wait(a_while)
    make("Bank")
    wait(a_while)
    coordinator.change(() => write(sources[0], "Site"))
    coordinator.change(() => rename("Bank", "Dock"))
    expect files_in("Dock/{pre_start}") == ["Sign-off Dock.txt={owner}"] and is_report_empty()
  })
}

test "a deleted form isn't put back by another template under the name that it has since been given"
    with scenarios {
  with_pre_starts([], ["Dock"], (edit coordinator) => {
    remove(sign_off("Dock"))
    coordinator.change(() => {
      rename_in_template("Sign-off.txt", "Approval.txt")
      write("Templates/Site/{pre_start}/Approval.txt", "Site")
    })

    expect files_in("Dock").is_empty()
  })
}

test "a shared form follows its folder, whether a template or a person renames that"
    with scenarios {
  with_pre_starts(site_sign_off, ["Bank", "Dock", "Yard"], (edit coordinator) => {
    remove(sign_off("Dock"))
    coordinator.change(() => write(site_form, `v2 {{site}}`))
    coordinator.change(() => {
      rename("Yard/{pre_start}", "Yard/Inspections/2 Roof")
      rename("Templates/Site/{pre_start}", "Templates/Site/Inspections/01 Start")
    })

    expect files_in("Bank") == ["Inspections/01 Start/Sign-off.txt=v2 Bank"]
    expect files_in("Dock").is_empty()
    expect files_in("Yard") == ["Inspections/2 Roof/Sign-off.txt=Inspection 2 Roof"]
    expect text_of(names.report)?.contains("edited") == false
  })
}

test "a subfolder that nested templates share is neither lost nor put back" with scenarios {
  with_pre_starts([], ["Bank", "Dock"], (edit coordinator) => {
    remove("Dock/{pre_start}/Photos")
    coordinator.change(() => make("Templates/Site/{pre_start}/Photos"))
    coordinator.change(() => remove("Templates/Inspection/Photos"))
    expect all_in("Bank/{pre_start}").has("Photos/") and is_report_empty()
    coordinator.change(
      () => rename("Templates/Site/{pre_start}/Photos", "Templates/Site/{pre_start}/Film")
    )
    form = "Sign-off.txt=Inspection 00 Pre-start"
    expect all_in("Bank/{pre_start}") == ["Film/", form] and all_in("Dock/{pre_start}") == [form]
  })
}

test "a form passes to the other template in ten settle times, however busy its folder is"
    with scenarios {
  with_pre_starts(site_sign_off, ["Bank"], (edit _coordinator) => {
    log = "Bank/{each("", "{pre_start}/")}cure.csv"
    keep_logging(log, 3)
    remove(site_form)
    keep_logging(log, 12)
    expect text_of(sign_off("Bank")) == "Inspection 00 Pre-start" and is_report_empty()
  })
}

test "a form that an earlier version took for someone's own is shared" with scenarios {
  with_pre_starts(site_sign_off, ["Bank"], (edit coordinator) => {
    stop(coordinator.process)
    by_hand(root => {
      var book = ledger.open(root) catch ledger.Damaged(_) { panic("it's sound") }
      for record in take book.records.values() {
        var earlier = copy record
        if record.template == "Inspection" { earlier.set_origin("Sign-off.txt", :theirs) }
        book.save(earlier)
      }
    })

    is_dropped = each(true, false)
    if is_dropped { remove(site_form) }
    _ = start_watcher(quick_settle)
    expect text_of(sign_off("Bank"))
      == if is_dropped { "Inspection 00 Pre-start" } else { "Site Bank" }
    expect is_report_empty()
  })
}

test "whatever fails while a form passes to another template, it's neither lost nor put back"
    with scenarios {
  with_sites(site_sign_off, process => {
    for site in ["Bank", "Dock"] { make(site) }
    wait(a_while)
    remove(sign_off("Dock"))
    rename(site_form, "Templates/Site/{pre_start}/Approval.txt")
    wait_with_faults(5s)
    kill(process)
    _ = start_watcher(quick_settle)
    expect files_in("Bank/{pre_start}")
      == ["Approval.txt=Site Bank", "Sign-off.txt=Inspection 00 Pre-start"]
    expect files_in("Dock").is_empty() and text_of(names.report)?.contains("Bank") == false
  })
}

test "a remade folder lists the shared form that it goes without, for as long as it does"
    with scenarios {
  with_pre_starts(site_sign_off, ["Bank", "Dock"], (edit coordinator) => {
    remove(sign_off("Bank"))
    remove("Dock/{pre_start}")
    make("Mill/Videos/1")  // The simulated disk would give the remade folder the old one's inode.
    make("Mill/Videos/2")
    wait(a_while)
    coordinator.change(() => make("Dock/{pre_start}"))
    expect all_in("Dock/{pre_start}") == ["Photos/"]
    expect remark_on(sign_off("Dock")) == "not updated: it was deleted or moved"
    expect remark_on(sign_off("Bank")) == ""

    coordinator.change(() => write(sign_off("Dock"), "Site Dock"))
    expect is_report_empty()

    remove(sign_off("Dock"))
    coordinator.change(() => write(site_form, `v2 {{site}}`))
    expect remark_on(sign_off("Dock")) == "not updated: it was deleted or moved"
  })
}

test "a remade folder lists a shared subfolder that it goes without" with scenarios {
  with_pre_starts([("{pre_start}/Photos/", "")], ["Dock"], (edit coordinator) => {
    rename("Dock/{pre_start}", "Dock/Inspections/1 Roof")
    coordinator.change(() => make("Dock/{pre_start}"))
    expect all_in("Dock/{pre_start}") == ["Sign-off.txt=Inspection 00 Pre-start"]
    expect remark_on("Dock/{pre_start}/Photos") == "not added: it was deleted or moved"
  })
}
