// Asking for a folder's forms.
import tasks
import server/scenarios { HostProcess, start_command, wait }
import ./helpers/activity { Disturbance, disturb, keep_doing, keep_faulty, keep_logging }
import ./helpers/machine {
  Coordinator, a_while, all_in, by_hand, files_after_a_while, files_in, is_report_empty, kill,
  listed, make, make_all, move_in_empty, put_in, quick_settle, remark_on, remove, rename,
  request_in, sheet_in, start_watcher, stop, text_of, wait_with_faults, write,
}
import ./helpers/trees {
  NameKind, form_in, inspection_form, job, new_folder, no_fit_remark, old_5, old_6, pre_start, roof,
  sign_off, site_sign_off, with_coordinator, with_old_jobs, with_pre_starts,
}

const old_6_contents: List<Text> = ["Photos/", "Photos/b.jpg=b", "Sign-off.txt=mine"]

fn Coordinator.take_back(edit self, folder: Str) { @change(() => remove(request_in(folder))) }

test "an old folder is furnished on request, and is then kept up to date without it"
    with scenarios {
  with_coordinator([], (edit coordinator) => {
    coordinator.ask(old_5)
    expect all_in(old_5) == [
      "Checklist 5.txt=Old for Harbour Board",
      "Furnish me=",
      "Photos/",
      "Sign-off.txt=5 Old",
      "a.jpg=a",
    ]
    expect all_in(old_6) == old_6_contents and is_report_empty()
    coordinator.take_back(old_5)
    rename(old_5, job("7 Roof"))
    expect files_after_a_while(job("7 Roof"))
      == ["Checklist 7.txt=Roof for Harbour Board", "Sign-off.txt=7 Roof", "a.jpg=a"]
  })
}

test "a file that was there before the request stands in for its form" with scenarios {
  with_coordinator([], (edit coordinator) => {
    coordinator.change(() => write("{old_6}/FURNISH ME.TXT", "please"))
    added: List<Text> = ["Checklist 6.txt=Old for Harbour Board", "FURNISH ME.TXT=please"]
    expect all_in(old_6) == added + old_6_contents
    write(inspection_form, `v2 {{name}}`)
    wait(a_while)
    expect all_in(old_6) == added + old_6_contents
    expect listed() == ["Forms and subfolders left alone (1)", "{old_6}/Sign-off.txt"]
  })
}

test "only a file with just the right name asks for a folder that was named too late"
    with scenarios {
  with_coordinator([], (edit coordinator) => {
    late = job("12 Roof")
    make_all([job("Roof")])
    write("{job("Roof")}/a.jpg", "a")
    wait(a_while)
    rename(job("Roof"), late)
    wait(a_while)
    expect listed() == ["Folders left alone (1)", late]
    coordinator.change(() => write("{late}/Furnish me later.txt", ""))
    coordinator.change(() => make(request_in(late)))
    expect listed() == ["Folders left alone (1)", late]
    expect all_in(late) == ["Furnish me later.txt=", "Furnish me/", "a.jpg=a"]
    coordinator.change(() => rename("{late}/Furnish me later.txt", "{late}/Furnish me.txt"))
    expect form_in(late) == "12 Roof" and is_report_empty()
    expect text_of("{late}/Checklist 12.txt") == "Roof for Harbour Board"
  })
}

const site_template: List<(Str, Str)> = [
  ("Templates/Site/applies-to.txt", `{{site}}`),
  ("Templates/Site/Contacts.txt", `{{client}}`),
  ("Templates/Site/Inspections/00 Pre-start/", ""),
]

test "a site's request isn't for the jobs that are already in it" with scenarios {
  with_coordinator(site_template, (edit coordinator) => {
    coordinator.ask("Quay")
    expect text_of("Quay/Contacts.txt") == "Harbour Board"
    expect text_of(sign_off("Quay")) == "00 Pre-start"
    expect all_in(old_5) == ["a.jpg=a"] and all_in(old_6) == old_6_contents
  })
}

test "a copy or a move is furnished on request" with scenarios {
  with_coordinator([], (edit coordinator) => {
    write("{job("1 Copy")}/a.jpg", "a")
    move_in_empty(job("2 Move"))
    wait(a_while)
    expect listed() == ["Folders left alone (2)", job("1 Copy"), job("2 Move")]
    for name in ["1 Copy", "2 Move"] {
      coordinator.ask(job(name))
      expect form_in(job(name)) == name
    }

    expect is_report_empty()
  })
}

test "a request from before the first run is met, but none in the root or a hidden folder is"
    with scenarios {
  hidden: List<Text> = [".Quay/Inspections/1 Roof", "Quay/Inspections/.1 Roof"]
  asked: List<Text> = [old_5, ""] + hidden
  paths = asked.map(it => request_in(it))
  with_old_jobs(paths.map(it => (it[..], "")), _ => {
    expect form_in(old_5) == "5 Old" and is_report_empty()
    expect hidden.all(it => all_in(it) == ["Furnish me="])
    rename(hidden[1], job("1 Roof"))
    wait(a_while)
    expect form_in(job("1 Roof")) == "1 Roof"
  })
}

test "a request in a furnished folder puts nothing back" with scenarios {
  with_coordinator([], (edit coordinator) => {
    coordinator.ask(old_5)
    for name in ["Sign-off.txt", "Photos"] { remove("{old_5}/{name}") }
    coordinator.take_back(old_5)
    coordinator.ask(old_5)
    expect all_in(old_5) == ["Checklist 5.txt=Old for Harbour Board", "Furnish me=", "a.jpg=a"]
    expect is_report_empty()
  })
}

test "a request that no template fits is listed until one does, or it's taken back" with scenarios {
  with_coordinator([], (edit coordinator) => {
    (gutters, drains) = (job("Gutters"), job("Drains"))
    make_all([gutters, drains])
    for folder in [gutters, drains] { write("{folder}/a.jpg", "a") }
    wait(a_while)
    for folder in [gutters, drains] { coordinator.ask(folder) }
    expect listed() == ["Folders left alone (2)", drains, gutters]
    for folder in [gutters, drains] {
      expect all_in(folder) == ["Furnish me=", "a.jpg=a"] and remark_on(folder) == no_fit_remark
    }

    coordinator.take_back(drains)
    expect listed() == ["Folders left alone (1)", gutters]
    rename(gutters, job("8 Gutters"))
    rename(drains, job("9 Drains"))
    expect files_after_a_while(job("9 Drains")) == ["a.jpg=a"]
    expect form_in(job("8 Gutters")) == "8 Gutters"
    expect listed() == ["Folders left alone (1)", job("9 Drains")]
  })
}

test "a request is met by a template that's made later, unless it was taken back" with scenarios {
  with_coordinator([("Mill/", "")], (edit coordinator) => {
    for site in ["Mill", "Quay"] { coordinator.ask(site) }
    expect remark_on("Mill") == no_fit_remark and remark_on("Quay") == no_fit_remark
    coordinator.take_back("Mill")
    put_in("", site_template[..2])
    expect files_after_a_while("Mill").is_empty() and is_report_empty()
    expect text_of("Quay/Contacts.txt") == "Harbour Board"
  })
}

test "a fresh folder is still fresh once its request is taken back" with scenarios {
  with_coordinator([], (edit coordinator) => {
    make_all([job("Gutters")])
    coordinator.ask(job("Gutters"))
    expect remark_on(job("Gutters")) == no_fit_remark
    coordinator.take_back(job("Gutters"))
    expect is_report_empty()
    rename(job("Gutters"), job("8 Gutters"))
    wait(a_while)
    expect form_in(job("8 Gutters")) == "8 Gutters"
  })
}

test "a request waits for its folder's real name" with scenarios {
  with_coordinator([("{new_folder}/a.jpg", "a")], (edit coordinator) => {
    coordinator.ask(new_folder)
    expect listed() == ["Folders waiting for a name (1)", new_folder]
    expect all_in(new_folder) == ["Furnish me=", "a.jpg=a"]
    rename(new_folder, roof)
    wait(a_while)
    expect form_in(roof) == "2 Roof" and is_report_empty()
  })
}

// What can hold up a request in a folder that a template fits.
type Obstacle = disturbance(Disturbance) | open_file | bad_sheet | bad_templates

// Asks for the forms of `old_5`, and calls `meanwhile` nine seconds later while that's held up.
fn ask_despite(obstacle: Obstacle, process: HostProcess, meanwhile: fn()) {
  match obstacle {
    :disturbance(disturbance) => {
      keep_doing(2, root => disturb(root, old_5, disturbance))
      write(request_in(old_5), "")
      keep_doing(9, root => disturb(root, old_5, disturbance))
      meanwhile()
    }
    :open_file => by_hand(root => {
      video = root.create_new("{old_5}/video", none)
      root.save(request_in(old_5), "")
      _ = tasks.sleep(9s)
      meanwhile()
      video.close()
    })
    :bad_sheet => {
      write(request_in(old_5), "")
      keep_faulty(sheet_in(""), :too_large, 9, meanwhile)
      remove(sheet_in(""))
    }
    :bad_templates => {
      stop(process)
      write("Templates/Site/applies-to.txt", `{site}`)
      write(request_in(old_5), "")
      _ = start_command("root {quick_settle}")
      wait(9s)
      meanwhile()
      remove("Templates/Site")
    }
  }
}

test "whatever holds a request up, it's listed in ten settle times, and can still be taken back" (
  obstacle: Obstacle,
  is_taken_back: Bool,
) with scenarios {
  set_time_limit(120s)
  with_old_jobs([], process => {
    ask_despite(obstacle, process, () => {
      expect form_in(old_5) is none
      expect remark_on(old_5)
        == "not furnished yet: " + match obstacle {
          :disturbance(_) | :open_file => "it may be part of a copy that's still going on"
          :bad_sheet => "it needs Form details.txt"
          :bad_templates => "the templates can't be read"
        }

      if is_taken_back { remove(request_in(old_5)) }
    })

    wait(3s)
    expect (form_in(old_5) == "5 Old") == not is_taken_back and is_report_empty()
  })
}

test "a request puts nothing back in a folder whose record is lost" with scenarios {
  with_coordinator([], (edit coordinator) => {
    coordinator.ask(old_5)
    remove("{old_5}/Sign-off.txt")
    coordinator.while_stopped(() => remove(each(".furnish", ".furnish/records")))
    expect form_in(old_5) is none and remark_on(old_5).contains("its record is missing")
    coordinator.take_back(old_5)
    for folder in [old_5, old_6] { coordinator.ask(folder) }
    expect form_in(old_5) is none and remark_on(old_5).contains("its record is missing")
    expect text_of("{old_6}/Checklist 6.txt") == "Old for Harbour Board"
  })
}

test "a request doesn't clear away a draft that was already in its folder" with scenarios {
  draft = "{old_5}/.furnish-draft"
  with_coordinator([(draft, "mine")], (edit coordinator) => {
    coordinator.ask(old_5)
    expect all_in(old_5) == [".furnish-draft=mine", "Furnish me=", "a.jpg=a"]
    expect listed() == ["Problems (1)", old_5] and remark_on(old_5).contains(".furnish-draft")
    rename(draft, "{old_5}/Mine")
    wait(a_while)
    expect form_in(old_5) == "5 Old" and is_report_empty()
  })
}

const lapsed_remark = "not kept up to date: the template Inspection no longer applies"

test "a folder whose template was renamed takes it up on a new request, but not on a met one"
    with scenarios {
  with_coordinator([], (edit coordinator) => {
    coordinator.ask(old_5)
    remove("{old_5}/Photos")
    coordinator.change(() => rename("Templates/Inspection", "Templates/Visit"))
    write("Templates/Visit/Permit.txt", "permit")
    wait(a_while)
    expect remark_on(old_5) == lapsed_remark and text_of("{old_5}/Permit.txt") is none

    coordinator.change(() => rename(request_in(old_5), request_in("")))
    coordinator.change(() => rename(request_in(""), request_in(old_5)))
    expect is_report_empty()
    write("Templates/Visit/Sign-off.txt", `v2 {{name}}`)
    wait(a_while)
    expect all_in(old_5) == [
      "Checklist 5.txt=Old for Harbour Board",
      "Furnish me=",
      "Permit.txt=permit",
      "Sign-off.txt=v2 5 Old",
      "a.jpg=a",
    ]
  })
}

test "a request that changes a folder's template leaves the old one's forms as they are"
    with scenarios {
  with_coordinator([("Templates/Inspection/Notes.txt", "notes")], (edit coordinator) => {
    make_all([roof])
    remove("{roof}/Notes.txt")
    before = all_in(roof)
    remove("Templates/Inspection")
    coordinator.ask(roof)
    expect remark_on(roof) == "{lapsed_remark}, and no template fits"

    put_in("Templates/Visit", [
      ("applies-to.txt", "*/*/*"),
      ("Notes.txt", "v"),
      ("Permit.txt", "v"),
      ("Sign-off.txt", "v"),
    ])
    wait(a_while)
    expect all_in(roof) == (before + ["Furnish me=", "Permit.txt=v"]).sorted()
    expect listed()
      == ["Forms and subfolders left alone (4)"]
        + ["Checklist 2.txt", "Notes.txt", "Photos", "Sign-off.txt"].map(it => "{roof}/{it}")
    expect remark_on("{roof}/Sign-off.txt")
      == "not updated: it was there before the folder's request"
  })
}

test "a request that changes a folder's template leaves a shared form as it is" with scenarios {
  with_pre_starts(site_sign_off, ["Bank"], (edit coordinator) => {
    coordinator.change(() => rename("Templates/Site", "Templates/Yard"))
    form = "Templates/Yard/{pre_start}/Sign-off.txt"
    is_dropped = each(false, true)
    if is_dropped { remove(form) } else { write(form, "v2") }
    write("Templates/Yard/Contacts.txt", "new")
    coordinator.ask("Bank")
    expect text_of("Bank/Contacts.txt") == "new" and text_of(sign_off("Bank")) == "Site Bank"
    expect listed() == ["Forms and subfolders left alone (1)", sign_off("Bank")]
    expect not remark_on(sign_off("Bank")).contains("edited")
  })
}

test "a deleted form isn't put back under the name that a requested template gives it"
    with scenarios {
  with_pre_starts(site_sign_off, ["Bank"], (edit coordinator) => {
    remove(sign_off("Bank"))
    remove(inspection_form)
    rename("Templates/Site", "Templates/Yard")
    rename("Templates/Yard/{pre_start}/Sign-off.txt", "Templates/Yard/{pre_start}/Approval.txt")
    coordinator.ask("Bank")
    coordinator.change(() => write("Templates/Inspection/Approval.txt", "inner"))
    expect files_in("Bank") == ["Furnish me="]
  })
}

// People ask for three jobs' forms, take that back, rename the jobs and use their sign-offs.
type JobOrigin = old | copied | in_use

type JobEvent = ask | take_back | rename_to(NameKind) | sign | delete
type Step = on(JobOrigin, JobEvent) | revise | catch_up | stop_watcher
type Steps = List<Step> where it.size <= 16

// The model knows only what people did. `form` is what the sign-off says.
data Job {
  origin: JobOrigin,
  name_kind: NameKind = :unfitting,
  is_asked: Bool = false,
  is_furnished: Bool = false,
  is_touched: Bool = false,
  form: Text? = none,
}

fn Job.name(self) -> Text {
  match @name_kind {
    :fitting => "{Int(@origin)} Roof"
    :unfitting => "Roof{Int(@origin)}"
    :placeholder => "New folder ({Int(@origin)})"
  }
}

fn Job.act(edit self, event: JobEvent) {
  folder = job(@name())
  match event {
    :ask | :take_back => {
      @is_asked = event is :ask
      if @is_asked { write(request_in(folder), "") } else { remove(request_in(folder)) }
    }
    :rename_to(name_kind) => {
      @name_kind = name_kind
      if job(@name()) != folder { rename(folder, job(@name())) }
    }
    :sign => {
      write("{folder}/Sign-off.txt", "mine")
      (@form, @is_touched) = ("mine", true)
    }
    :delete => {
      remove("{folder}/Sign-off.txt")
      (@form, @is_touched) = (none, @is_furnished)
    }
  }
}

fn Job.check(edit self, version: Int) {
  (folder, does_fit) = (job(@name()), @name_kind is :fitting)
  if @is_asked and does_fit { @is_furnished = true }
  if @is_furnished and does_fit and not @is_touched { @form = "v{version} {@name()}" }
  expect form_in(folder) == @form and text_of("{folder}/a.jpg") == "a"
  expect (text_of(request_in(folder)) is not none) == @is_asked
  expect all_in(folder).has("Photos/") == @is_furnished

  remark = remark_on(folder)
  if @is_furnished {
    expect remark.starts_with(lapsed_remark) == not does_fit and (remark == "") == does_fit
  } else if @is_asked {
    expect remark
      == if @name_kind is :placeholder {
        "it will be looked at when it's renamed"
      } else {
        no_fit_remark
      }
  } else {
    // The pattern fits a placeholder too, since that has a space.
    expect (remark != "") == (match @origin {
      :old => false
      :copied => @name_kind is not :unfitting
      :in_use => does_fit
    })
  }
}

test "however requests come and go, each is met or listed, and nothing is lost or put back" (
  steps: Steps,
) with scenarios {
  set_time_limit(120s)
  with_old_jobs([("{job("Roof0")}/a.jpg", "a"), (inspection_form, `v0 {{name}}`)], first => {
    make_all([job("Roof2")])
    for name in ["Roof1", "Roof2"] { write("{job(name)}/a.jpg", "a") }
    wait(a_while)
    var jobs = JobOrigin.all.map(origin => Job { origin })
    var process = first, is_running = true, version = 0
    for step in steps + [:catch_up] {
      match step {
        :on(origin, event) => jobs[Int(origin)].act(event)
        :revise => {
          version += 1
          write(inspection_form, "v{version} \{\{name}}")
        }
        :stop_watcher => if replace(edit is_running, false) { stop(process) }
        :catch_up => {
          if not replace(edit is_running, true) { process = start_command("root {quick_settle}") }
          wait(9s)
          for edit it in jobs { it.check(version) }
          expect all_in(old_5) == ["a.jpg=a"] and all_in(old_6) == old_6_contents
        }
      }
    }
  })
}

test "whatever fails while requests are met, the forms end up there and nothing else changes"
    with scenarios {
  with_old_jobs(site_template, process => {
    for folder in ["Quay", old_6] { write(request_in(folder), "") }
    wait_with_faults(5s)
    kill(process)
    _ = start_watcher(quick_settle)
    added: List<Text> = ["Checklist 6.txt=Old for Harbour Board", "Furnish me="]
    expect all_in(old_6) == added + old_6_contents and all_in(old_5) == ["a.jpg=a"]
    expect text_of("Quay/Contacts.txt") == "Harbour Board"
    expect text_of(sign_off("Quay")) == "00 Pre-start"
  })
}

test "whatever fails while a request changes a folder's template, its old forms stay"
    with scenarios {
  with_old_jobs([], process => {
    make_all([roof])
    before = all_in(roof)
    remove("Templates/Inspection")
    put_in("Templates/Visit", [("applies-to.txt", "*/*/*"), ("A.txt", "v"), ("Sign-off.txt", "v")])
    write(request_in(roof), "")
    wait_with_faults(5s)
    kill(process)
    _ = start_watcher(quick_settle)
    expect all_in(roof) == (before + ["A.txt=v", "Furnish me="]).sorted()
  })
}

test "a request isn't taken as met by a template that has since been renamed" with scenarios {
  with_old_jobs([], _ => {
    make_all([roof])
    rename("Templates/Inspection", "Templates/Visit")
    write("Templates/Visit/Permit.txt", "permit")
    write(request_in(roof), "")
    keep_logging("Templates/Visit/.index", 3)
    wait(a_while)
    expect text_of("{roof}/Permit.txt") == "permit" and is_report_empty()
  })
}
