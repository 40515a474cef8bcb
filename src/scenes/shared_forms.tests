// Forms and subfolders that nested templates both give.
import server/scenarios { wait }
import ../ledger
import ../names
import ./helpers/activity { keep_logging }
import ./helpers/machine {
  Coordinator, a_while, all_in, by_hand, files_in, is_report_empty, kill, make, quick_settle,
  remark_on, remove, rename, start_watcher, stop, text_of, wait_with_faults, write,
}
import ./helpers/trees {
  inspection_form, pre_start, rename_in_template, sign_off, site_form, site_sign_off,
  with_pre_starts, with_sites,
}

test "a form that the outer template drops passes to the inner one" with scenarios {
  sites = ["Bank", "Dock", "Yard"]
  with_pre_starts(site_sign_off, sites, (edit coordinator) => {
    expect sites.all(site => text_of(sign_off(site)) == "Site {site}") and is_report_empty()
    remove(sign_off("Dock"))
    write(sign_off("Yard"), "signed")
    coordinator.change(() => remove(site_form))
    for version in ["Inspection", "v2"] {
      if version == "v2" {
        coordinator.change(() => write(inspection_form, `v2 {{name}}`))
      }

      expect text_of(sign_off("Bank")) == "{version} 00 Pre-start"
      expect text_of(sign_off("Dock")) is none and text_of(sign_off("Yard")) == "signed"
      expect sites.map(site => remark_on(sign_off(site)))
        == ["", "not updated: it was deleted or moved", "not updated: it has been edited"]
    }
  })
}

test "a form that the outer template gains stays the inner one's, and isn't put back"
    with scenarios {
  with_pre_starts([], ["Bank", "Dock"], (edit coordinator) => {
    expect text_of(sign_off("Dock")) == "Inspection 00 Pre-start"
    remove(sign_off("Dock"))
    coordinator.change(() => write(site_form, `Site {{site}}`))
    expect text_of(sign_off("Dock")) is none
    expect text_of(sign_off("Bank")) == "Inspection 00 Pre-start" and is_report_empty()
    coordinator.change(() => remove(inspection_form))
    expect text_of(sign_off("Bank")) == "Site Bank" and text_of(sign_off("Dock")) is none
    coordinator.change(() => remove(site_form))
    expect text_of(sign_off("Bank")) is none and text_of(sign_off("Dock")) is none
    expect is_report_empty()
  })
}

// Three templates are nested, and each may give one form to the innermost folder.
table Layer  | folder: Str {
  site       | "Templates/Site/Inspections/00 Pre-start/Photos"
  inspection | "Templates/Inspection/Photos"
  album      | "Templates/Album"
}

const album = "Bank/Inspections/00 Pre-start/Photos"

type Title = log | index
type Amendment = add_or_drop | rename | revise
type Happening = amend(Layer, Amendment) | sign(Title) | delete(Title) | catch_up
type Happenings = List<Happening> where it.size <= 14

data Offering { title: Title = :log, version: Int = 0, is_offered: Bool = false }

// The model knows only what the templates have and what people did.
type Nest {
  offerings: [Offering; 3] = [Offering {}, Offering {}, Offering {}],
  // These two are as of the last time that the watcher caught up.
  givers: List<(Layer, Title)> = [],
  owners: Map<Title, Layer> = Map(),
  signed: Set<Title> = Set(),
  deleted: Set<Title> = Set(),
  bereft: Set<Layer> = Set(),  // those whose form is known to have been deleted
}

fn Nest.text(self, layer: Layer) -> Text { "{layer} {@offerings[Int(layer)].version}" }
fn Nest.is_untouched(self) -> Bool { @signed.is_empty() and @deleted.is_empty() }

fn Nest.amend(edit self, layer: Layer, amendment: Amendment) {
  edit offering = @offerings[Int(layer)]
  if offering.is_offered { remove("{layer.folder}/{offering.title}") }
  match amendment {
    :add_or_drop => offering.is_offered = not offering.is_offered
    :rename => offering.title = if offering.title is :log { :index } else { :log }
    :revise => if offering.is_offered { offering.version += 1 }
  }

  if offering.is_offered {
    write("{layer.folder}/{offering.title}", "{layer} {offering.version}")
  }
}

fn Nest.touch(edit self, title: Title, is_deleted: Bool) {
  if text_of("{album}/{title}") is none { return }
  if not is_deleted {
    @signed.add(title)
    return write("{album}/{title}", "signed")
  }

  for (layer, given) in @givers {
    if given == title and @is_untouched() { @bereft.add(layer) }
  }

  @signed.swap_remove(title)
  @deleted.add(title)
  remove("{album}/{title}")
}

fn Nest.check(edit self) {
  @givers = Layer.all.filter_map(layer => {
    offering = @offerings[Int(layer)]
    if offering.is_offered { (layer, offering.title) } else { none }
  })

  for title in Title.all {
    (text, remark) = (text_of("{album}/{title}"), remark_on("{album}/{title}"))
    givers = @givers.filter_map(((layer, given)) => if given == title { layer } else { none })
    owner = Layer.all.first_where(layer => text == @text(layer))
    expect (text == "signed") == @signed.has(title)
    if @deleted.has(title) { expect text is none }
    if remark.contains("edited") { expect @signed.has(title) }
    if remark.contains("deleted") { expect text is none and not @deleted.is_empty() }
    if @is_untouched() {
      expect (text is none) == givers.is_empty() and is_report_empty()
    }

    // An untouched form is up to date, and stays with its template for as long as that has it.
    earlier = @owners.swap_remove(title)
    if text is none or @signed.has(title) { continue }
    layer = owner else panic("{title} is out of date")
    expect not @bereft.has(layer) and (givers.has(layer) or remark.starts_with("not renamed"))
    if earlier is some(it) and givers.has(it) { expect layer == it }
    if givers.has(layer) { @owners[title] = layer }
  }
}

fn check_nest(at_first: [Layer], happenings: [Happening], stops_watcher: Bool) {
  with_sites([("{pre_start}/", "")], process => {
    var nest = Nest {}, coordinator = Coordinator { process, stops_watcher }
    write("Templates/Album/applies-to.txt", "*/Inspections/*/Photos")
    for layer in at_first { nest.amend(layer, :add_or_drop) }
    wait(a_while)
    make("Bank")
    wait(a_while)
    nest.check()

    // A form can't be recognized if its name and contents change at once.
    runs = happenings.chunks_by(it => (it is :catch_up, it is :amend(_, :revise)))
    for run in runs {
      coordinator.change(
        () => for happening in run {
          match happening {
            :amend(layer, amendment) => nest.amend(layer, amendment)
            :sign(title) => nest.touch(title, is_deleted: false)
            :delete(title) => nest.touch(title, is_deleted: true)
            :catch_up => {}
          }
        }
      )

      nest.check()
    }
  })
}

test "however nested templates change, each path is one form, and nothing is lost or put back" (
  has_form: [Bool; 3],
  happenings: Happenings,
  stops_watcher: Bool,
) with scenarios {
  set_time_limit(120s)
  check_nest(Layer.all.filter(layer => has_form[Int(layer)]), happenings, stops_watcher)
}

test "a shared form stays with its owner when a rename gives it a new name in both templates"
    with scenarios {
  with_pre_starts([], [], (edit coordinator) => {
    owner = each("Site", "Inspection")
    sources = [site_form, inspection_form].map(it => it.replace(".txt", ` {{site}}.txt`))
    rename(inspection_form, sources[1])
    if owner == "Site" { write(sources[0], "Site") }
    write(sources[1], "Inspection")
    wait(a_while)
    make("Bank")
    wait(a_while)
    coordinator.change(() => write(sources[0], "Site"))
    coordinator.change(() => rename("Bank", "Dock"))
    expect files_in("Dock/{pre_start}") == ["Sign-off Dock.txt={owner}"] and is_report_empty()
  })
}

test "a deleted form isn't put back by another template under the name that it has since been given"
    with scenarios {
  with_pre_starts([], ["Dock"], (edit coordinator) => {
    remove(sign_off("Dock"))
    coordinator.change(() => {
      rename_in_template("Sign-off.txt", "Approval.txt")
      write("Templates/Site/{pre_start}/Approval.txt", "Site")
    })

    expect files_in("Dock").is_empty()
  })
}

test "a shared form follows its folder, whether a template or a person renames that"
    with scenarios {
  with_pre_starts(site_sign_off, ["Bank", "Dock", "Yard"], (edit coordinator) => {
    remove(sign_off("Dock"))
    coordinator.change(() => write(site_form, `v2 {{site}}`))
    coordinator.change(() => {
      rename("Yard/{pre_start}", "Yard/Inspections/2 Roof")
      rename("Templates/Site/{pre_start}", "Templates/Site/Inspections/01 Start")
    })

    expect files_in("Bank") == ["Inspections/01 Start/Sign-off.txt=v2 Bank"]
    expect files_in("Dock").is_empty()
    expect files_in("Yard") == ["Inspections/2 Roof/Sign-off.txt=Inspection 2 Roof"]
    expect text_of(names.report)?.contains("edited") == false
  })
}

test "a subfolder that nested templates share is neither lost nor put back" with scenarios {
  with_pre_starts([], ["Bank", "Dock"], (edit coordinator) => {
    remove("Dock/{pre_start}/Photos")
    coordinator.change(() => make("Templates/Site/{pre_start}/Photos"))
    coordinator.change(() => remove("Templates/Inspection/Photos"))
    expect all_in("Bank/{pre_start}").has("Photos/") and is_report_empty()
    coordinator.change(
      () => rename("Templates/Site/{pre_start}/Photos", "Templates/Site/{pre_start}/Film")
    )
    form = "Sign-off.txt=Inspection 00 Pre-start"
    expect all_in("Bank/{pre_start}") == ["Film/", form] and all_in("Dock/{pre_start}") == [form]
  })
}

test "a form passes to the other template in ten settle times, however busy its folder is"
    with scenarios {
  with_pre_starts(site_sign_off, ["Bank"], (edit _coordinator) => {
    log = "Bank/{each("", "{pre_start}/")}cure.csv"
    keep_logging(log, 3)
    remove(site_form)
    keep_logging(log, 12)
    expect text_of(sign_off("Bank")) == "Inspection 00 Pre-start" and is_report_empty()
  })
}

test "a form that an earlier version took for someone's own is shared" with scenarios {
  with_pre_starts(site_sign_off, ["Bank"], (edit coordinator) => {
    stop(coordinator.process)
    by_hand(root => {
      var book = ledger.open(root) catch ledger.Damaged(_) { panic("it's sound") }
      for record in take book.records.values() {
        var earlier = copy record
        if record.template == "Inspection" { earlier.set_origin("Sign-off.txt", :theirs) }
        book.save(earlier)
      }
    })

    is_dropped = each(true, false)
    if is_dropped { remove(site_form) }
    _ = start_watcher(quick_settle)
    expect text_of(sign_off("Bank"))
      == if is_dropped { "Inspection 00 Pre-start" } else { "Site Bank" }
    expect is_report_empty()
  })
}

test "whatever fails while a form passes to another template, it's neither lost nor put back"
    with scenarios {
  with_sites(site_sign_off, process => {
    for site in ["Bank", "Dock"] { make(site) }
    wait(a_while)
    remove(sign_off("Dock"))
    rename(site_form, "Templates/Site/{pre_start}/Approval.txt")
    wait_with_faults(5s)
    kill(process)
    _ = start_watcher(quick_settle)
    expect files_in("Bank/{pre_start}")
      == ["Approval.txt=Site Bank", "Sign-off.txt=Inspection 00 Pre-start"]
    expect files_in("Dock").is_empty() and text_of(names.report)?.contains("Bank") == false
  })
}

test "a remade folder lists the shared form that it goes without, for as long as it does"
    with scenarios {
  with_pre_starts(site_sign_off, ["Bank", "Dock"], (edit coordinator) => {
    remove(sign_off("Bank"))
    remove("Dock/{pre_start}")
    make("Mill/Videos/1")  // The simulated disk would give the remade folder the old one's inode.
    make("Mill/Videos/2")
    wait(a_while)
    coordinator.change(() => make("Dock/{pre_start}"))
    expect all_in("Dock/{pre_start}") == ["Photos/"]
    expect remark_on(sign_off("Dock")) == "not updated: it was deleted or moved"
    expect remark_on(sign_off("Bank")) == ""

    coordinator.change(() => write(sign_off("Dock"), "Site Dock"))
    expect is_report_empty()

    remove(sign_off("Dock"))
    coordinator.change(() => write(site_form, `v2 {{site}}`))
    expect remark_on(sign_off("Dock")) == "not updated: it was deleted or moved"
  })
}

test "a remade folder lists a shared subfolder that it goes without" with scenarios {
  with_pre_starts([("{pre_start}/Photos/", "")], ["Dock"], (edit coordinator) => {
    rename("Dock/{pre_start}", "Dock/Inspections/1 Roof")
    coordinator.change(() => make("Dock/{pre_start}"))
    expect all_in("Dock/{pre_start}") == ["Sign-off.txt=Inspection 00 Pre-start"]
    expect remark_on("Dock/{pre_start}/Photos") == "not added: it was deleted or moved"
  })
}
