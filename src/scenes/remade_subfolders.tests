// Furnished subfolders that the watcher removes and makes again.
import io
import server/scenarios { HostProcess, wait }
import ./helpers/machine {
  a_while, all_in, by_hand, inode_of, is_report_empty, kill, make, make_all, quick_settle, remove,
  rename, restore, start_watcher, stop, text_of, wait_with_faults, write,
}
import ./helpers/trees { pre_start, rename_in_template, sign_off, with_coordinator, with_old_jobs }

const closing_sites: List<(Str, Str)> = [
  (`Templates/Inspection/Checklist {{number}}.txt`, `{{subject}}`),
  ("Templates/Site/applies-to.txt", `{{site}}`),
  ("Templates/Site/Inspections/00 Pre-start/", ""),
  ("Templates/Closed/applies-to.txt", "Closed/*"),
  ("Templates/Closed/Closed.txt", ""),
  ("Closed/", ""),
]

fn empty_out(folder: Str) {
  by_hand(root => {
    for name in root.list_names(folder) { root.remove_tree("{folder}/{name}") }
  })
}

// Keeps the simulated disk from giving the next folders the inodes of those that were removed.
fn use_up_inodes() {
  by_hand(_ => {
    spares = io.Folder.open_or_create("spares")
    for _ in 0..12 { spares.make_folders("{spares.list_names().size}") }
  })
}

test "what was deleted from a template's subfolder stays deleted when that's made again"
    with scenarios {
  with_coordinator(closing_sites, (edit coordinator) => {
    (dock, mill) = ("Dock/{pre_start}", "Mill/{pre_start}")
    make_all(["Dock", "Mill"])
    empty_out(dock)
    (home, away) = each(("Templates/Site/{pre_start}", "Templates/.spare"), ("Dock", "Closed/Dock"))
    coordinator.change(() => rename(home, away))
    expect inode_of(dock) is none and inode_of("Closed/{dock}") is none
    use_up_inodes()
    coordinator.change(() => rename(away, home))
    expect all_in("Dock") == ["Inspections/", "{pre_start}/"]
    expect all_in(mill) == ["Checklist 00.txt=Pre-start", "Photos/", "Sign-off.txt=00 Pre-start"]
    expect is_report_empty()

    coordinator.change(() => write("Templates/Inspection/New.txt", "new"))
    expect all_in(dock) == ["New.txt=new"] and text_of("{mill}/New.txt") == "new"
  })
}

test "a person who makes a subfolder that the watcher removed gets all its forms" with scenarios {
  with_coordinator(closing_sites, (edit coordinator) => {
    make_all(["Dock"])
    empty_out("Dock/{pre_start}")
    coordinator.change(() => remove("Templates/Site/{pre_start}"))
    use_up_inodes()
    coordinator.change(() => make("Dock/{pre_start}"))
    expect text_of(sign_off("Dock")) == "00 Pre-start"
  })
}

// Once Dock's pre-start has been emptied. Each of the first five undoes itself the second time.
type Event =
  | drop_or_regain(is_made_anew: Bool)
  | close_or_reopen
  | renumber
  | rename_site
  | share_permit
  | rename_form
  | revise_form
  | restart
  | restore

type Events = List<Event> where it.size <= 8

type SiteModel {
  process: HostProcess,
  name: Text = "Dock",
  is_closed: Bool = false,
  is_dropped: Bool = false,
  number: Int = 0,
  form: Text = "Sign-off.txt",
}

fn SiteModel.site(self) -> Text {
  if @is_closed { "Closed/{@name}" } else { @name }
}

fn SiteModel.pre_start(self) -> Text { "Inspections/0{@number} Pre-start" }

fn SiteModel.play(edit self, event: Event, step: Int) {
  (site, source) = (@site(), "Templates/Site/{@pre_start()}")
  match event {
    :drop_or_regain(is_made_anew) => {
      @is_dropped = not @is_dropped
      if @is_dropped {
        remove("Templates/.spare")
        rename(source, "Templates/.spare")
      } else if is_made_anew {
        make(source)
      } else {
        rename("Templates/.spare", source)
      }
    }
    :close_or_reopen => @is_closed = not @is_closed
    :renumber => if not @is_dropped {
      @number = 1 - @number
      rename(source, "Templates/Site/{@pre_start()}")
    }
    :rename_site => @name = if @name == "Dock" { "Yard" } else { "Dock" }
    :share_permit => if not @is_dropped {
      path = "{source}/Permit.txt"
      if text_of(path) is none { write(path, "site") } else { remove(path) }
    }
    :rename_form => rename_in_template(replace(edit @form, "Form {step}.txt"), "Form {step}.txt")
    :revise_form => write("Templates/Inspection/{@form}", "v{step}")
    :restart | :restore => {
      stop(@process)
      if event is :restore { restore(:new_root) }
      @process = start_watcher(quick_settle)
    }
  }

  if @site() != site { rename(site, @site()) }
  wait(6s)
  use_up_inodes()
}

test "however an emptied subfolder comes and goes, it only ever gets forms that are new" (
  events: Events,
  is_closed_first: Bool,
) with scenarios {
  set_time_limit(120s)
  with_old_jobs(closing_sites + [("Templates/Inspection/Permit.txt", "inspection")], process => {
    make_all(["Dock"])
    empty_out("Dock/{pre_start}")
    var model = SiteModel { process }
    first: Event = if is_closed_first { :close_or_reopen } else { :drop_or_regain(false) }
    for step, event in [first] + events {
      model.play(event, step)
      expect all_in(model.site())
        == if model.is_closed {
          ["Closed.txt="]
        } else if model.is_dropped {
          ["Inspections/"]
        } else {
          ["Inspections/", "{model.pre_start()}/"]
        }
    }

    if model.is_closed { model.play(:close_or_reopen, 0) }
    if model.is_dropped { model.play(:drop_or_regain(false), 0) }
    write("Templates/Inspection/New.txt", "new")
    wait(6s)
    expect all_in("{model.site()}/{model.pre_start()}") == ["New.txt=new"]
  })
}

test "a subfolder's deleted form stays deleted whichever template makes it again" with scenarios {
  albums: List<(Str, Str)> = [
    ("Templates/Album/applies-to.txt", "**/Photos"),
    ("Templates/Album/Index.txt", "index"),
  ]
  with_coordinator(closing_sites + albums, (edit coordinator) => {
    (photos, spare) = ("Dock/{pre_start}/Photos", "Templates/.spare")
    (inner, outer) = ("Templates/Inspection/Photos", "Templates/Site/{pre_start}/Photos")
    make_all(["Dock"])
    for form in ["Checklist 00.txt", "Sign-off.txt", "Photos/Index.txt"] {
      remove("Dock/{pre_start}/{form}")
    }

    coordinator.change(() => rename(inner, spare))
    if each(false, true) {
      coordinator.change(() => rename("Dock", "Closed/Dock"))
      use_up_inodes()
      coordinator.change(() => rename("Closed/Dock", "Dock"))
    }

    use_up_inodes()
    coordinator.change(() => rename(spare, outer))
    coordinator.change(() => write("Templates/Album/Log.txt", "log"))
    expect all_in(photos) == ["Log.txt=log"]

    remove("{photos}/Log.txt")
    coordinator.change(() => rename(outer, spare))
    use_up_inodes()
    coordinator.change(() => rename(spare, inner))
    expect all_in("Dock/{pre_start}") == ["Photos/"]
  })
}

test "whatever fails while a subfolder is removed or made again, nothing is put back in it"
    with scenarios {
  with_old_jobs(closing_sites, first => {
    make_all(["Dock"])
    empty_out("Dock/{pre_start}")
    var process = first
    (source, spare) = ("Templates/Site/{pre_start}", "Templates/.spare")
    faulty_step = each(0, 1)
    for step, (from, to) in [(source, spare), (spare, source)] {
      rename(from, to)
      if step == faulty_step { wait_with_faults(5s) }
      kill(process)
      process = start_watcher(quick_settle)
      use_up_inodes()
    }

    write("Templates/Inspection/New.txt", "new")
    wait(a_while)
    expect all_in("Dock/{pre_start}") == ["New.txt=new"]
  })
}
