// The scenes that haven't been sorted into scenes/ by their subjects.
import file_details
import sim
import server/scenarios {
  HostProcess, main_host, read_file_bytes, run_command, start_command, wait,
}
import ./scenes/helpers/activity {
  Bustle, add_to_log, bustle_in, keep_doing, keep_flawed, keep_logging,
}
import ./scenes/helpers/machine {
  Coordinator, Destination, a_while, all_in, beside_root, by_hand, copy_tree, files_after_a_while,
  files_in, inode_of, is_report_empty, kill, listed, make, make_all, move_in_empty, move_tree,
  put_in, quick_settle, remark_on, remove, rename, report_after_a_while, request_in, restore,
  sheet_in, start_watcher, stop, text_of, unpack, wait_with_faults, write,
}
import ./scenes/helpers/trees {
  Label, Site, five_as_left, form_in, inspection_form, job, new_folder, no_fit_remark, old_5, old_6,
  pre_start, roof, sign_off, site_sign_off, with_machine, with_old_jobs, with_pre_starts,
  with_requests, with_watcher,
}

test "a wrong root, a wrong option and a second watcher are refused" with scenarios {
  with_watcher(() => {
    expect run_command("nowhere").exit_code == 2
    expect run_command("root/Quay").exit_code == 2
    expect run_command("root --settle 0s").exit_code == 2
    expect run_command("root").stderr == "furnish: another watcher is using root\n"
    expect run_command("--help").stdout.contains("usage")
  })
}

test "the report lists what a revision left alone, and is the same after a restart" with scenarios {
  with_machine(() => {
    process = start_watcher()
    for name in ["A", "B", "C", "New Folder"] { make("Quay/Deliveries/{name}") }
    wait(a_while)
    write("Quay/Deliveries/A/Docket.txt", "mine")
    remove("Quay/Deliveries/B/Docket.txt")
    write("Quay/Deliveries/Copy/Photos/1", "x")
    write("Templates/Delivery/Docket.txt", `Docket for {{name}}`)
    expected = """
      Furnishing report
      This file is rewritten whenever something in it changes.

      Forms and subfolders left alone (2)
        Quay/Deliveries/A/Docket.txt
            not updated: it has been edited
        Quay/Deliveries/B/Docket.txt
            not updated: it was deleted or moved

      Folders waiting for a name (1)
        Quay/Deliveries/New Folder
            it will be looked at when it's renamed

      Folders left alone (1)
        Quay/Deliveries/Copy
            not furnished: it was copied in, or came with contents

      """
    expect report_after_a_while() == expected
    expect files_in("Quay/Deliveries").first_items(2)
      == ["A/Docket.txt=mine", "C/Docket.txt=Docket for C"]

    stop(process)
    remove("Furnishing report.txt")
    _ = start_watcher()
    expect report_after_a_while() == expected

    for name in ["A", "B", "Copy", "New Folder"] { remove("Quay/Deliveries/{name}") }
    expect report_after_a_while().ends_with("Nothing has been left alone.\n")
  })
}

test "the watcher stops if its records are removed, and then puts nothing back" with scenarios {
  with_machine(() => {
    process = start_watcher()
    make("Quay/Deliveries/Rebar")
    wait(a_while)
    remove(".furnish")
    remove("Quay/Deliveries/Rebar/Docket.txt")
    expect process.wait_for_exit(a_while) == 1
    _ = start_watcher()
    expect files_in("Quay/Deliveries/Rebar").is_empty()
  })
}

test "in a restored tree, a copy isn't taken for the folder that once had its path" with scenarios {
  with_machine(() => {
    process = start_watcher()
    make("Quay/Deliveries/Rebar")
    wait(a_while)
    rename("Quay/Deliveries/Rebar", "Quay/Archived")
    write("Quay/Deliveries/Rebar/Photo", "x")
    wait(a_while)
    stop(process)
    restore(:new_root)
    write("Templates/Delivery/Ticket.txt", "new")
    _ = start_watcher()
    expect files_in("Quay/Deliveries/Rebar") == ["Photo=x"]
  })
}

test "a tree that's restored from a backup is still kept up to date, and gets nothing back"
    with scenarios {
  with_machine(() => {
    process = start_watcher()
    for name in ["A", "B"] { make("Quay/Deliveries/{name}") }
    wait(a_while)
    remove("Quay/Deliveries/B/Docket.txt")
    stop(process)
    restore(each(:new_root, :same_root))
    write("Templates/Delivery/Docket.txt", "revised")
    _ = start_watcher()
    expect files_in("Quay/Deliveries") == ["A/Docket.txt=revised", "Sand/Weight.txt=old"]
    expect report_after_a_while().contains("B/Docket.txt\n      not updated: it was deleted")
  })
}

test "new Templates alone don't make a restored tree" with scenarios {
  with_machine(() => {
    stop(start_watcher())
    rename("Templates", "Old templates")
    write("Templates/Delivery/applies-to.txt", "*/Deliveries/*")
    write("Templates/Delivery/Docket.txt", "new")
    make("Quay/Deliveries/Rebar")
    _ = start_watcher()
    expect files_in("Quay/Deliveries/Rebar") == ["Docket.txt=new"]
  })
}

table Berth | path: Str {
  delivery  | "Quay/Deliveries/Rebar"
  unnamed   | "Quay/Deliveries/New Folder"
  archive   | "Quay/Archived"
}

type Chore =
  | make(Berth)
  | copy_in(Berth)
  | move(Berth, Berth)
  | add_photo(Berth)
  | delete_docket(Berth)

type Chores = List<Chore> where it.size <= 6

fn do_chores(chores: [Chore]) {
  for chore in chores {
    by_hand(root => match chore {
      :make(berth) => root.make_folders(berth.path)
      :copy_in(berth) | :add_photo(berth) => if root.exists(berth.path)
          == (chore is :add_photo(_)) {
        root.make_folders(berth.path)
        root.save("{berth.path}/Photo", "x")
      }
      :move(from, to) => if root.exists(from.path) and not root.exists(to.path) {
        root.rename_new(from.path, to.path)
      }
      :delete_docket(berth) => root.remove("{berth.path}/Docket.txt")
    })

    wait(a_while)
  }
}

// Returns the report, and all that's in the tree.
fn end_of_history(before: [Chore], restored_to: Destination?, after: [Chore]) -> List<Text> {
  var found = List<Text>()
  with_machine(() => {
    // Each delivery has a subfolder that only the nesting rule keeps from being furnished.
    write("Templates/Delivery/applies-to.txt", "**/Deliveries/*")
    make("Templates/Delivery/Deliveries/Part")
    process = start_watcher()
    do_chores([:make(:delivery)] + before)
    stop(process)
    if restored_to is some(destination) { restore(destination) }
    write("Templates/Delivery/Docket.txt", "revised")
    _ = start_watcher()
    do_chores(after)
    found = [report_after_a_while()] + all_in("Quay")
  })

  found
}

test "whatever its folders have been through, a restored tree goes on as the original would" (
  before: Chores,
  destination: Destination,
  after: Chores,
) with scenarios {
  set_time_limit(120s)
  expect end_of_history(before, destination, after) == end_of_history(before, none, after)
}

test "running out of watches stops the watcher with a hint" with scenarios {
  with_machine(() => {
    main_host().edit_disk(disk => disk.max_watches = 2)
    result = run_command("root")
    expect result.exit_code == 1 and result.stderr.contains("max_user_watches")
  })
}

const old_6_contents: List<Text> = ["Photos/", "Photos/b.jpg=b", "Sign-off.txt=mine"]

fn Coordinator.take_back(edit self, folder: Str) { @change(() => remove(request_in(folder))) }

test "an old folder is furnished on request, and is then kept up to date without it"
    with scenarios {
  with_requests([], (edit coordinator) => {
    coordinator.ask(old_5)
    expect all_in(old_5) == [
      "Checklist 5.txt=Old for Harbour Board",
      "Furnish me=",
      "Photos/",
      "Sign-off.txt=5 Old",
      "a.jpg=a",
    ]
    expect all_in(old_6) == old_6_contents and is_report_empty()
    coordinator.take_back(old_5)
    rename(old_5, job("7 Roof"))
    expect files_after_a_while(job("7 Roof"))
      == ["Checklist 7.txt=Roof for Harbour Board", "Sign-off.txt=7 Roof", "a.jpg=a"]
  })
}

test "a file that was there before the request stands in for its form" with scenarios {
  with_requests([], (edit coordinator) => {
    coordinator.change(() => write("{old_6}/FURNISH ME.TXT", "please"))
    added: List<Text> = ["Checklist 6.txt=Old for Harbour Board", "FURNISH ME.TXT=please"]
    expect all_in(old_6) == added + old_6_contents
    write(inspection_form, `v2 {{name}}`)
    wait(a_while)
    expect all_in(old_6) == added + old_6_contents
    expect listed() == ["Forms and subfolders left alone (1)", "{old_6}/Sign-off.txt"]
  })
}

test "only a file with just the right name asks for a folder that was named too late"
    with scenarios {
  with_requests([], (edit coordinator) => {
    late = job("12 Roof")
    make_all([job("Roof")])
    write("{job("Roof")}/a.jpg", "a")
    wait(a_while)
    rename(job("Roof"), late)
    wait(a_while)
    expect listed() == ["Folders left alone (1)", late]
    coordinator.change(() => write("{late}/Furnish me later.txt", ""))
    coordinator.change(() => make(request_in(late)))
    expect listed() == ["Folders left alone (1)", late]
    expect all_in(late) == ["Furnish me later.txt=", "Furnish me/", "a.jpg=a"]
    coordinator.change(() => rename("{late}/Furnish me later.txt", "{late}/Furnish me.txt"))
    expect form_in(late) == "12 Roof" and is_report_empty()
    expect text_of("{late}/Checklist 12.txt") == "Roof for Harbour Board"
  })
}

const site_template: List<(Str, Str)> = [
  ("Templates/Site/applies-to.txt", `{{site}}`),
  ("Templates/Site/Contacts.txt", `{{client}}`),
  ("Templates/Site/Inspections/00 Pre-start/", ""),
]

test "a site's request isn't for the jobs that are already in it" with scenarios {
  with_requests(site_template, (edit coordinator) => {
    coordinator.ask("Quay")
    expect text_of("Quay/Contacts.txt") == "Harbour Board"
    expect text_of(sign_off("Quay")) == "00 Pre-start"
    expect all_in(old_5) == ["a.jpg=a"] and all_in(old_6) == old_6_contents
  })
}

test "a copy or a move is furnished on request" with scenarios {
  with_requests([], (edit coordinator) => {
    write("{job("1 Copy")}/a.jpg", "a")
    move_in_empty(job("2 Move"))
    wait(a_while)
    expect listed() == ["Folders left alone (2)", job("1 Copy"), job("2 Move")]
    for name in ["1 Copy", "2 Move"] {
      coordinator.ask(job(name))
      expect form_in(job(name)) == name
    }

    expect is_report_empty()
  })
}

test "a request from before the first run is met, but none in the root or a hidden folder is"
    with scenarios {
  hidden: List<Text> = [".Quay/Inspections/1 Roof", "Quay/Inspections/.1 Roof"]
  asked: List<Text> = [old_5, ""] + hidden
  paths = asked.map(it => request_in(it))
  with_old_jobs(paths.map(it => (it[..], "")), _ => {
    expect form_in(old_5) == "5 Old" and is_report_empty()
    expect hidden.all(it => all_in(it) == ["Furnish me="])
    rename(hidden[1], job("1 Roof"))
    wait(a_while)
    expect form_in(job("1 Roof")) == "1 Roof"
  })
}

test "a request in a furnished folder puts nothing back" with scenarios {
  with_requests([], (edit coordinator) => {
    coordinator.ask(old_5)
    for name in ["Sign-off.txt", "Photos"] { remove("{old_5}/{name}") }
    coordinator.take_back(old_5)
    coordinator.ask(old_5)
    expect all_in(old_5) == ["Checklist 5.txt=Old for Harbour Board", "Furnish me=", "a.jpg=a"]
    expect is_report_empty()
  })
}

test "a request that no template fits is listed until one does, or it's taken back" with scenarios {
  with_requests([], (edit coordinator) => {
    (gutters, drains) = (job("Gutters"), job("Drains"))
    make_all([gutters, drains])
    for folder in [gutters, drains] { write("{folder}/a.jpg", "a") }
    wait(a_while)
    for folder in [gutters, drains] { coordinator.ask(folder) }
    expect listed() == ["Folders left alone (2)", drains, gutters]
    for folder in [gutters, drains] {
      expect all_in(folder) == ["Furnish me=", "a.jpg=a"] and remark_on(folder) == no_fit_remark
    }

    coordinator.take_back(drains)
    expect listed() == ["Folders left alone (1)", gutters]
    rename(gutters, job("8 Gutters"))
    rename(drains, job("9 Drains"))
    expect files_after_a_while(job("9 Drains")) == ["a.jpg=a"]
    expect form_in(job("8 Gutters")) == "8 Gutters"
    expect listed() == ["Folders left alone (1)", job("9 Drains")]
  })
}

test "a request is met by a template that's made later, unless it was taken back" with scenarios {
  with_requests([("Mill/", "")], (edit coordinator) => {
    for site in ["Mill", "Quay"] { coordinator.ask(site) }
    expect remark_on("Mill") == no_fit_remark and remark_on("Quay") == no_fit_remark
    coordinator.take_back("Mill")
    put_in("", site_template[..2])
    expect files_after_a_while("Mill").is_empty() and is_report_empty()
    expect text_of("Quay/Contacts.txt") == "Harbour Board"
  })
}

test "a fresh folder is still fresh once its request is taken back" with scenarios {
  with_requests([], (edit coordinator) => {
    make_all([job("Gutters")])
    coordinator.ask(job("Gutters"))
    expect remark_on(job("Gutters")) == no_fit_remark
    coordinator.take_back(job("Gutters"))
    expect is_report_empty()
    rename(job("Gutters"), job("8 Gutters"))
    wait(a_while)
    expect form_in(job("8 Gutters")) == "8 Gutters"
  })
}

test "a request waits for its folder's real name" with scenarios {
  with_requests([("{new_folder}/a.jpg", "a")], (edit coordinator) => {
    coordinator.ask(new_folder)
    expect listed() == ["Folders waiting for a name (1)", new_folder]
    expect all_in(new_folder) == ["Furnish me=", "a.jpg=a"]
    rename(new_folder, roof)
    wait(a_while)
    expect form_in(roof) == "2 Roof" and is_report_empty()
  })
}

// What can hold up a request in a folder that a template fits.
type Snag = bustle(Bustle) | open_file | bad_sheet | bad_templates

// Asks for the forms of `old_5`, and calls `meanwhile` nine seconds later while that's held up.
fn ask_despite(snag: Snag, process: HostProcess, meanwhile: fn()) {
  match snag {
    :bustle(bustle) => {
      keep_doing(2, root => bustle_in(root, old_5, bustle))
      write(request_in(old_5), "")
      keep_doing(9, root => bustle_in(root, old_5, bustle))
      meanwhile()
    }
    :open_file => by_hand(root => {
      video = root.create_new("{old_5}/video", none)
      root.save(request_in(old_5), "")
      _ = tasks.sleep(9s)
      meanwhile()
      video.close()
    })
    :bad_sheet => {
      write(request_in(old_5), "")
      keep_flawed(sheet_in(""), :too_large, 9, meanwhile)
      remove(sheet_in(""))
    }
    :bad_templates => {
      stop(process)
      write("Templates/Site/applies-to.txt", `{site}`)
      write(request_in(old_5), "")
      _ = start_command("root {quick_settle}")
      wait(9s)
      meanwhile()
      remove("Templates/Site")
    }
  }
}

test "whatever holds a request up, it's listed in ten settle times, and can still be taken back" (
  snag: Snag,
  is_taken_back: Bool,
) with scenarios {
  set_time_limit(120s)
  with_old_jobs([], process => {
    ask_despite(snag, process, () => {
      expect form_in(old_5) is none
      expect remark_on(old_5)
        == "not furnished yet: " + match snag {
          :bustle(_) | :open_file => "it may be part of a copy that's still going on"
          :bad_sheet => "it needs Form details.txt"
          :bad_templates => "the templates can't be read"
        }

      if is_taken_back { remove(request_in(old_5)) }
    })

    wait(3s)
    expect (form_in(old_5) == "5 Old") == not is_taken_back and is_report_empty()
  })
}

test "a request that comes with a copy is listed while that goes on, and afterwards"
    with scenarios {
  with_old_jobs([("Form details.txt", "client: TBC")], _ => {
    (asked, unfit, other) = (job("1 A", "Dock"), job("Gutters", "Dock"), job("2 B", "Dock"))
    for folder in [asked, unfit] { write(request_in(folder), "") }
    make(other)
    keep_logging("{other}/video", 9)
    expect all_in(asked) == ["Furnish me="]
    waiting = "not furnished yet: it may be part of a copy that's still going on"
    advice = "Its request came with the folder, so save that again once the copy has ended"
    expect remark_on(asked) == "{waiting}. {advice}"
    expect remark_on(unfit) == "{waiting}, and no template fits. {advice}"
    wait(3s)
    expect form_in(asked) is none and form_in(other) is none
    expect listed() == ["Folders left alone (3)", asked, other, unfit]
    expect remark_on(asked) == came_with_remark and remark_on(unfit) == came_with_remark
  })
}

test "a request puts nothing back in a folder whose record is lost" with scenarios {
  with_requests([], (edit coordinator) => {
    coordinator.ask(old_5)
    remove("{old_5}/Sign-off.txt")
    coordinator.while_stopped(() => remove(each(".furnish", ".furnish/records")))
    expect form_in(old_5) is none and remark_on(old_5).contains("its record is missing")
    coordinator.take_back(old_5)
    for folder in [old_5, old_6] { coordinator.ask(folder) }
    expect form_in(old_5) is none and remark_on(old_5).contains("its record is missing")
    expect text_of("{old_6}/Checklist 6.txt") == "Old for Harbour Board"
  })
}

test "a request doesn't clear away a draft that was already in its folder" with scenarios {
  draft = "{old_5}/.furnish-draft"
  with_requests([(draft, "mine")], (edit coordinator) => {
    coordinator.ask(old_5)
    expect all_in(old_5) == [".furnish-draft=mine", "Furnish me=", "a.jpg=a"]
    expect listed() == ["Problems (1)", old_5] and remark_on(old_5).contains(".furnish-draft")
    rename(draft, "{old_5}/Mine")
    wait(a_while)
    expect form_in(old_5) == "5 Old" and is_report_empty()
  })
}

const lapsed_remark = "not kept up to date: the template Inspection no longer applies"

test "a folder whose template was renamed takes it up on a new request, but not on a met one"
    with scenarios {
  with_requests([], (edit coordinator) => {
    coordinator.ask(old_5)
    remove("{old_5}/Photos")
    coordinator.change(() => rename("Templates/Inspection", "Templates/Visit"))
    write("Templates/Visit/Permit.txt", "permit")
    wait(a_while)
    expect remark_on(old_5) == lapsed_remark and text_of("{old_5}/Permit.txt") is none

    coordinator.change(() => rename(request_in(old_5), request_in("")))
    coordinator.change(() => rename(request_in(""), request_in(old_5)))
    expect is_report_empty()
    write("Templates/Visit/Sign-off.txt", `v2 {{name}}`)
    wait(a_while)
    expect all_in(old_5) == [
      "Checklist 5.txt=Old for Harbour Board",
      "Furnish me=",
      "Permit.txt=permit",
      "Sign-off.txt=v2 5 Old",
      "a.jpg=a",
    ]
  })
}

test "a request that changes a folder's template leaves the old one's forms as they are"
    with scenarios {
  with_requests([("Templates/Inspection/Notes.txt", "notes")], (edit coordinator) => {
    make_all([roof])
    remove("{roof}/Notes.txt")
    before = all_in(roof)
    remove("Templates/Inspection")
    coordinator.ask(roof)
    expect remark_on(roof) == "{lapsed_remark}, and no template fits"

    put_in("Templates/Visit", [
      ("applies-to.txt", "*/*/*"),
      ("Notes.txt", "v"),
      ("Permit.txt", "v"),
      ("Sign-off.txt", "v"),
    ])
    wait(a_while)
    expect all_in(roof) == (before + ["Furnish me=", "Permit.txt=v"]).sorted()
    expect listed()
      == ["Forms and subfolders left alone (4)"]
        + ["Checklist 2.txt", "Notes.txt", "Photos", "Sign-off.txt"].map(it => "{roof}/{it}")
    expect remark_on("{roof}/Sign-off.txt")
      == "not updated: it was there before the folder's request"
  })
}

test "a request that changes a folder's template leaves a shared form as it is" with scenarios {
  with_pre_starts(site_sign_off, ["Bank"], (edit coordinator) => {
    coordinator.change(() => rename("Templates/Site", "Templates/Yard"))
    form = "Templates/Yard/{pre_start}/Sign-off.txt"
    is_dropped = each(false, true)
    if is_dropped { remove(form) } else { write(form, "v2") }
    write("Templates/Yard/Contacts.txt", "new")
    coordinator.ask("Bank")
    expect text_of("Bank/Contacts.txt") == "new" and text_of(sign_off("Bank")) == "Site Bank"
    expect listed() == ["Forms and subfolders left alone (1)", sign_off("Bank")]
    expect not remark_on(sign_off("Bank")).contains("edited")
  })
}

test "a deleted form isn't put back under the name that a requested template gives it"
    with scenarios {
  with_pre_starts(site_sign_off, ["Bank"], (edit coordinator) => {
    remove(sign_off("Bank"))
    remove(inspection_form)
    rename("Templates/Site", "Templates/Yard")
    rename("Templates/Yard/{pre_start}/Sign-off.txt", "Templates/Yard/{pre_start}/Approval.txt")
    coordinator.ask("Bank")
    coordinator.change(() => write("Templates/Inspection/Approval.txt", "inner"))
    expect files_in("Bank") == ["Furnish me="]
  })
}

// People ask for three jobs' forms, take that back, rename the jobs and use their sign-offs.
type Beginning = old | copied | in_use

type Move = ask | take_back | relabel(Label) | sign | delete
type Turn = on(Beginning, Move) | revise | catch_up | stop_watcher
type Turns = List<Turn> where it.size <= 16

// The model knows only what people did. `form` is what the sign-off says.
data Job {
  beginning: Beginning,
  label: Label = :unfitting,
  is_asked: Bool = false,
  is_furnished: Bool = false,
  is_touched: Bool = false,
  form: Text? = none,
}

fn Job.name(self) -> Text {
  match @label {
    :fitting => "{Int(@beginning)} Roof"
    :unfitting => "Roof{Int(@beginning)}"
    :placeholder => "New folder ({Int(@beginning)})"
  }
}

fn Job.act(edit self, move: Move) {
  folder = job(@name())
  match move {
    :ask | :take_back => {
      @is_asked = move is :ask
      if @is_asked { write(request_in(folder), "") } else { remove(request_in(folder)) }
    }
    :relabel(label) => {
      @label = label
      if job(@name()) != folder { rename(folder, job(@name())) }
    }
    :sign => {
      write("{folder}/Sign-off.txt", "mine")
      (@form, @is_touched) = ("mine", true)
    }
    :delete => {
      remove("{folder}/Sign-off.txt")
      (@form, @is_touched) = (none, @is_furnished)
    }
  }
}

fn Job.check(edit self, version: Int) {
  (folder, does_fit) = (job(@name()), @label is :fitting)
  if @is_asked and does_fit { @is_furnished = true }
  if @is_furnished and does_fit and not @is_touched { @form = "v{version} {@name()}" }
  expect form_in(folder) == @form and text_of("{folder}/a.jpg") == "a"
  expect (text_of(request_in(folder)) is not none) == @is_asked
  expect all_in(folder).has("Photos/") == @is_furnished

  remark = remark_on(folder)
  if @is_furnished {
    expect remark.starts_with(lapsed_remark) == not does_fit and (remark == "") == does_fit
  } else if @is_asked {
    expect remark
      == if @label is :placeholder {
        "it will be looked at when it's renamed"
      } else {
        no_fit_remark
      }
  } else {
    // The pattern fits a placeholder too, since that has a space.
    expect (remark != "") == (match @beginning {
      :old => false
      :copied => @label is not :unfitting
      :in_use => does_fit
    })
  }
}

test "however requests come and go, each is met or listed, and nothing is lost or put back" (
  turns: Turns,
) with scenarios {
  set_time_limit(120s)
  with_old_jobs([("{job("Roof0")}/a.jpg", "a"), (inspection_form, `v0 {{name}}`)], first => {
    make_all([job("Roof2")])
    for name in ["Roof1", "Roof2"] { write("{job(name)}/a.jpg", "a") }
    wait(a_while)
    var jobs = Beginning.all.map(beginning => Job { beginning })
    var process = first, is_running = true, version = 0
    for turn in turns + [:catch_up] {
      match turn {
        :on(beginning, move) => jobs[Int(beginning)].act(move)
        :revise => {
          version += 1
          write(inspection_form, "v{version} \{\{name}}")
        }
        :stop_watcher => if replace(edit is_running, false) { stop(process) }
        :catch_up => {
          if not replace(edit is_running, true) { process = start_command("root {quick_settle}") }
          wait(9s)
          for edit it in jobs { it.check(version) }
          expect all_in(old_5) == ["a.jpg=a"] and all_in(old_6) == old_6_contents
        }
      }
    }
  })
}

test "whatever fails while requests are met, the forms end up there and nothing else changes"
    with scenarios {
  with_old_jobs(site_template, process => {
    for folder in ["Quay", old_6] { write(request_in(folder), "") }
    wait_with_faults(5s)
    kill(process)
    _ = start_watcher(quick_settle)
    added: List<Text> = ["Checklist 6.txt=Old for Harbour Board", "Furnish me="]
    expect all_in(old_6) == added + old_6_contents and all_in(old_5) == ["a.jpg=a"]
    expect text_of("Quay/Contacts.txt") == "Harbour Board"
    expect text_of(sign_off("Quay")) == "00 Pre-start"
  })
}

test "whatever fails while a request changes a folder's template, its old forms stay"
    with scenarios {
  with_old_jobs([], process => {
    make_all([roof])
    before = all_in(roof)
    remove("Templates/Inspection")
    put_in("Templates/Visit", [("applies-to.txt", "*/*/*"), ("A.txt", "v"), ("Sign-off.txt", "v")])
    write(request_in(roof), "")
    wait_with_faults(5s)
    kill(process)
    _ = start_watcher(quick_settle)
    expect all_in(roof) == (before + ["A.txt=v", "Furnish me="]).sorted()
  })
}

test "a request isn't taken as met by a template that has since been renamed" with scenarios {
  with_old_jobs([], _ => {
    make_all([roof])
    rename("Templates/Inspection", "Templates/Visit")
    write("Templates/Visit/Permit.txt", "permit")
    write(request_in(roof), "")
    keep_logging("Templates/Visit/.index", 3)
    wait(a_while)
    expect text_of("{roof}/Permit.txt") == "permit" and is_report_empty()
  })
}

const came_with_remark = "not furnished: its request came with the folder. "
  + "To ask again, save the request, or remove it and put it back"

test "a met request brings no deleted form back in its folder's copies" with scenarios {
  with_requests([], (edit coordinator) => {
    (eight, nine) = (job("8 New"), job("9 New"))
    coordinator.ask(old_5)
    remove("{old_5}/Sign-off.txt")
    coordinator.change(() => {
      // The original is kept, or the simulated disk would give its inode to the copy.
      move_tree("root/{old_5}", "outside")
      copy_tree("outside", "root/{old_5}")
    })

    coordinator.change(() => copy_tree("root/{old_5}", "root/{eight}"))
    for folder in [old_5, eight] {
      expect all_in(folder) == five_as_left and remark_on(folder) == came_with_remark
    }

    coordinator.change(() => rename(eight, nine))
    coordinator.restart()
    expect all_in(nine) == five_as_left and remark_on(nine) == came_with_remark

    coordinator.ask(nine)
    expect form_in(nine) == "9 New" and text_of("{nine}/Checklist 9.txt") == "New for Harbour Board"
    expect listed() == ["Folders left alone (1)", old_5]
  })
}

test "a request in a copy that pauses doesn't keep a signed form out" with scenarios {
  with_old_jobs([], _ => {
    folder = job("7 Slab")
    write(request_in(folder), "")
    write("{folder}/a.jpg", "a")
    wait(5s)
    if form_in(folder) is none { write("{folder}/Sign-off.txt", "signed") }
    wait(a_while)
    expect all_in(folder) == ["Furnish me=", "Sign-off.txt=signed", "a.jpg=a"]
    expect remark_on(folder) == came_with_remark

    remove(request_in(folder))
    write(request_in(folder), "")
    wait(a_while)
    expect all_in(folder) == [
      "Checklist 7.txt=Slab for Harbour Board",
      "Furnish me=",
      "Photos/",
      "Sign-off.txt=signed",
      "a.jpg=a",
    ]
  })
}

test "a request that's made while the watcher is stopped counts only in a folder that it knew"
    with scenarios {
  with_old_jobs([], process => {
    stop(process)
    wall = job("6 Wall")
    for folder in [old_5, wall] {
      write(request_in(folder), "")
      write("{folder}/b.jpg", "b")
    }

    _ = start_watcher(quick_settle)
    expect form_in(old_5) == "5 Old"
    expect all_in(wall) == ["Furnish me=", "b.jpg=b"] and remark_on(wall) == came_with_remark
  })
}

test "after a quick copy, asking again works as soon as the report says to" with scenarios {
  with_old_jobs([], _ => {
    folder = job("7 Slab", each("Quay", "Dock"))
    write(request_in(folder), "")
    keep_logging("{old_6}/video", 2)  // This may be more of the same copy.
    for _ in 0..100 {
      if not remark_on(folder).contains("came with the folder") { wait(100ms) }
    }

    write(request_in(folder), "")
    wait(a_while)
    expect form_in(folder) == "7 Slab"
  })
}

// How a job turns up with its request. A `late` copy writes that last, and a `hidden` one is made
// under a hidden name.
type Carriage = quick | pausing | late | hidden | moved

// What's become of the watcher meanwhile.
type Vigil = running | stopped | restored(Destination) | census_lost

// Nothing here is a person asking.
type Sequel =
  | relabel(Label)
  | restart
  | restore(Destination)
  | change_mode
  | rename_request
  | trash_and_back
  | out_and_back
  | duplicate

type Sequels = List<Sequel> where it.size <= 5
type Asking = save | save_while_stopped | make_again | move_away_and_back | add_another

type Traveller {
  process: HostProcess,
  site: Text,
  number: Int = 7,
  label: Label = :fitting,
  request: Text = "Furnish me",
}

fn Traveller.folder(self) -> Text {
  name = match @label {
    :fitting => "{@number} Slab"
    :unfitting => "Slab{@number}"
    :placeholder => "New folder ({@number})"
  }

  job(name, @site)
}

fn Traveller.other_request(self) -> Text {
  if @request == "Furnish me" { "furnish me.txt" } else { "Furnish me" }
}

fn Traveller.meanwhile(edit self, vigil: Vigil, deed: fn()) {
  if vigil is :running { return deed() }
  stop(@process)
  deed()
  if vigil is :census_lost { remove(".furnish/census") }
  if vigil is :restored(destination) { restore(destination) }
  @process = start_watcher(quick_settle)
}

fn bring_job(folder: Str, carriage: Carriage) {
  first: Text = match carriage {
    :hidden => "root/.part"
    :moved => "outside"
    else => "root/{folder}"
  }

  if carriage is :late {
    make(folder)
    keep_logging("{folder}/a.jpg", 3)
  }

  for name in ["Furnish me", "a.jpg"] {
    beside_root(top => {
      top.make_folders(first)
      top.save("{first}/{name}", "")
    })

    if carriage is :pausing | :hidden { wait(5s) }
  }

  if carriage is :hidden | :moved {
    make(names.parent(folder))
    move_tree(first, "root/{folder}")
  }
}

fn Traveller.undergo(edit self, sequel: Sequel) {
  folder = @folder()
  match sequel {
    :relabel(label) => {
      @label = label
      if @folder() != folder { rename(folder, @folder()) }
    }
    :restart => @meanwhile(:stopped, () => {})
    :restore(destination) => @meanwhile(:restored(destination), () => {})
    :change_mode =>
      by_hand(root => file_details.set_metadata(root, "{folder}/{@request}", mode: 0o640))
    :rename_request => {
      rename("{folder}/{@request}", "{folder}/{@other_request()}")
      @request = @other_request()
    }
    :trash_and_back | :out_and_back => {
      away = if sequel is :trash_and_back { "root/.trashed" } else { "away" }
      move_tree("root/{folder}", away)
      wait(5s)
      move_tree(away, "root/{folder}")
    }
    :duplicate => {
      @number += 1
      copy_tree("root/{folder}", "root/{@folder()}")
    }
  }
}

fn Traveller.ask(edit self, asking: Asking) {
  (folder, request) = (@folder(), "{@folder()}/{@request}")
  match asking {
    :save => by_hand(root => add_to_log(root, request))
    :save_while_stopped => @meanwhile(:stopped, () => write(request, ""))
    :make_again => {
      remove(request)
      write(request, "")
    }
    :move_away_and_back => {
      move_tree("root/{request}", "desktop")
      move_tree("desktop", "root/{request}")
    }
    :add_another => write("{folder}/{@other_request()}", "")
  }
}

test "however a job comes with a request, it's listed and gets nothing until a person asks" (
  carriage: Carriage,
  site: Site,
  vigil: Vigil,
  sequels: Sequels,
  asking: Asking,
) with scenarios {
  set_time_limit(120s)
  with_old_jobs([], process => {
    make_all([roof])
    var it = Traveller { process, site: if site is :quay { "Quay" } else { "Dock" } }
    first = it.folder()
    it.meanwhile(vigil, () => bring_job(first, carriage))
    for sequel in [Sequel.relabel(:fitting)] + sequels + [:relabel(:fitting)] {
      it.undergo(sequel)
      wait(5s)
      expect all_in(it.folder()) == ["{it.request}=", "a.jpg="].sorted()
      expect remark_on(it.folder()) == came_with_remark
    }

    it.ask(asking)
    wait(5s)
    expect form_in(it.folder()) == "{it.number} Slab"
  })
}

test "a request counts as soon as a move has ended, even while a copy holds the folder up"
    with scenarios {
  with_old_jobs([], _ => {
    copy_tree("root/{old_5}", "outside")
    move_tree("outside", "root/{roof}")
    wait(200ms)
    write(request_in(roof), "")
    keep_logging("{old_6}/video", each(0, 9))
    wait(5s)
    expect form_in(roof) == "2 Roof"
  })
}

test "a request in a folder that was already there still counts once the tree is restored"
    with scenarios {
  with_old_jobs([], process => {
    rename(old_5, roof)
    wait(5s)
    stop(process)
    for folder in [roof, old_6] { write(request_in(folder), "") }
    restore(each(:new_root, :same_root))
    _ = start_watcher(quick_settle)
    expect form_in(roof) == "2 Roof" and text_of("{old_6}/Checklist 6.txt") is not none
  })
}

test "a request that comes back with a furnished folder doesn't get it another template"
    with scenarios {
  with_requests([], (edit coordinator) => {
    make_all([roof])
    move_tree("root/{roof}", "outside")
    rename("Templates/Inspection", "Templates/Visit")
    write("Templates/Visit/Permit.txt", "permit")
    by_hand(_ => io.save("outside/Furnish me", ""))
    wait(a_while)
    coordinator.change(() => move_tree("outside", "root/{roof}"))
    expect text_of("{roof}/Permit.txt") is none and remark_on(roof).contains("came with the folder")
    coordinator.ask(roof)
    expect text_of("{roof}/Permit.txt") == "permit" and is_report_empty()
  })
}

const trash = ".Trash-1000"

test "a restore is recognized with lost+found or the trash left in the root" with scenarios {
  (has_lost_and_found, has_trash) = (each(true, false), each(true, false))
  var strays = List<Str>()
  if has_lost_and_found { strays.push("lost+found") }
  if has_trash { strays.push(trash) }
  folders = strays.map(it => "{it}/")
  with_old_jobs(folders.map(it => (it[..], "")), process => {
    make_all([job("12 Roof")])
    if has_trash and each(true, false) {
      make_all([job("13 Eaves")])
      rename(job("13 Eaves"), "{trash}/13 Eaves")
    }

    write(request_in(old_5), "")
    wait(a_while)
    remove("{old_5}/Sign-off.txt")
    stop(process)
    copy_tree("root", "backup")
    unpack("backup", strays, "lost")
    _ = start_watcher(quick_settle)
    write(inspection_form, `v2 {{name}}`)
    wait(a_while)
    expect form_in(job("12 Roof")) == "v2 12 Roof" and all_in(old_5) == five_as_left
    expect listed().filter(it => not it.starts_with(trash) and not it.ends_with(")"))
      == ["{old_5}/Sign-off.txt"]
    expect remark_on("{old_5}/Sign-off.txt") == "not updated: it was deleted or moved"
  })
}

table Stray      | path: Str {
  lost_and_found | "lost+found"
  trash          | ".Trash-1000"
  cache          | ".cache"
}

table Castoff | path: Str {
  new_job     | "Quay/Inspections/2 Roof"
  asked_job   | "Quay/Inspections/5 Old"
  copied_job  | "Quay/Inspections/8 New"
  site        | "Quay"
  templates   | "Templates"
}

// Each is put in a stray folder, either before the backup or once the watcher has been stopped.
type Castoffs = List<(Castoff, Stray, Bool)> where it.size <= 3

// Returns what's in the site after a restore, and what the report says of it. `place` is the folder
// that the stray ones are in.
fn end_of_restore(castoffs: [(Castoff, Stray, Bool)], place: Str) -> List<Text> {
  var found = List<Text>()
  with_old_jobs([], process => {
    beside_root(top => {
      for (_, stray, _) in castoffs { top.make_folders("{place}/{stray.path}/files") }
    })

    wait(5s)
    make(roof)
    write(request_in(old_5), "")
    wait(5s)
    remove("{old_5}/Sign-off.txt")
    copy_tree("root/{old_5}", "root/{job("8 New")}")
    for is_now_stopped in [false, true] {
      wait(5s)
      if is_now_stopped {
        stop(process)
        copy_tree("root", "backup")
      }

      for n, (castoff, stray, is_stopped) in castoffs {
        // The backup has to have a site and templates.
        if is_now_stopped == (is_stopped or castoff is :site | :templates)
            and inode_of(castoff.path) is not none {
          move_tree("root/{castoff.path}", "{place}/{stray.path}/files/{n}")
        }
      }
    }

    unpack("backup", Stray.all.map(it => it.path), "lost")
    write(inspection_form, `v2 {{name}}`)
    _ = start_watcher(quick_settle)
    found = all_in("Quay")
      + listed().filter(it => it.starts_with("Quay")).map(it => "{it}: {remark_on(it)}")
  })

  found
}

test "whatever hidden folders and lost+found hold, a restore ends as it would without them" (
  castoffs: Castoffs,
) with scenarios {
  set_time_limit(120s)
  expect end_of_restore(castoffs, "root") == end_of_restore(castoffs, "elsewhere")
}

fn give_templates(folder: Str) {
  copy_tree("root/Templates", "{folder}/Templates")
  beside_root(top => {
    top.save("{folder}/Templates/Inspection/applies-to.txt", `Inspections/{{number}} {{subject}}`)
  })
}

fn link(name: Str, folder: Str) {
  beside_root(top => file_details.make_symlink_below(top, name, folder))
}

// Starts a watcher, and returns none if it's refused because of another.
fn try_watcher(folder: Str) -> HostProcess? {
  process = start_command("{folder} {quick_settle}")
  wait(5s)
  code = process.exit_code() else return process
  expect code == 1 and process.stderr().contains("another watcher")
  none
}

test "a watcher is refused inside another's tree, or around it" with scenarios {
  with_old_jobs([], outer => {
    for folder in ["root/Quay", "beside"] { give_templates(folder) }
    link("shortcut", "root/Quay")
    before = all_in("Quay")
    expect try_watcher("root/Quay") is none and try_watcher("shortcut") is none
    expect all_in("Quay") == before

    make_all(List.filled_by(20, n => job("{n} Roof")))
    for n in 0..20 {
      expect all_in(job("{n} Roof"))
        == ["Checklist {n}.txt=Roof for Harbour Board", "Photos/", "Sign-off.txt={n} Roof"]
    }

    kill(outer)
    expect try_watcher("root/Quay") is not none
    state = read_file_bytes("root/.furnish/census")
    expect try_watcher("root") is none and try_watcher("beside") is not none
    expect read_file_bytes("root/.furnish/census") == state
  })
}

// Each has Templates. The last two are beside the others, though their names begin alike.
table Territory | path: Str {
  top           | "top"
  middle        | "top/a"
  bottom        | "top/a/b/c"
  branch        | "top/a/d"
  neighbor      | "top/ab"
  other_top     | "top2"
}

type Spelling = plain | by_link | roundabout
type Shift = start(Territory, Spelling) | start_together(Territory, Territory) | kill(Territory)
type Shifts = List<Shift> where it.size <= 8

fn overlap(one: Territory, other: Territory) -> Bool {
  "{one.path}/".starts_with("{other.path}/") or "{other.path}/".starts_with("{one.path}/")
}

test "however watchers start and stop, just those run that have their trees to themselves" (
  shifts: Shifts,
) with scenarios {
  set_time_limit(120s)
  with_machine(() => {
    for it in Territory.all {
      copy_tree("root/Templates", "{it.path}/Templates")
      link("{it.name}-link", it.path)
    }

    var running = Map<Territory, HostProcess>()
    for shift in shifts {
      match shift {
        :start(it, spelling) => {
          started = try_watcher(match spelling {
            :plain => it.path
            :by_link => "{it.name}-link"
            :roundabout => "{it.path}/Templates/.."
          })

          expect (started is none) == running.any((other, _) => overlap(it, other))
          if started is some(process) { running[it] = process }
        }
        :start_together(one, other) => {
          both = [one, other].map(it => (it, start_command(it.path)))
          wait(5s)
          for (it, process) in both {
            if process.exit_code() is not none { continue }
            expect not running.any((earlier, _) => overlap(it, earlier))
            running[it] = process
          }

          expect [one, other].all(it => running.any((earlier, _) => overlap(it, earlier)))
        }
        :kill(it) => if running.swap_remove(it) is some(process) { kill(process) }
      }
    }
  })
}

test "a folder above the root that's locked by another program, or unreadable, is no obstacle"
    with scenarios {
  with_machine(() => {
    copy_tree("root/Templates", "top/a/Templates")
    is_locked = each(true, false)
    by_hand(_ => {
      _lock = if is_locked { some(io.lock("top/")) } else { none }
      if not is_locked { file_details.chmod("top", 0o111) }
      expect try_watcher("top/a") is not none
    })
  })
}

type Copier { pause: Duration, file: Text = "a.jpg", count: Int = 0 }

// Copies for that long, or until `is_done`, and returns whether it is.
fn Copier.go_on(edit self, time: Duration, is_done: fn() -> Bool) -> Bool {
  began = Clock.monotonic()
  while Clock.monotonic() - began < time and not is_done() {
    write("Archive/Job {@count}/{@file}", "")
    @count += 1
    wait(@pause)
  }

  is_done()
}

const old_gutters = "Quay/Gutters"

// Starts with a job whose sign-off has been signed.
fn with_signed_roof(settle: Duration, folders: [(Str, Str)], scene: fn()) {
  with_old_jobs([("{old_gutters}/a.jpg"[..], "a"[..])] + folders, process => {
    stop(process)
    _ = start_watcher("--settle {settle}")
    make_all([roof])
    write("{roof}/Sign-off.txt", "signed")
    wait(a_while)
    scene()
  })
}

fn ask_and_revise() {
  write(request_in(old_gutters), "")
  write(inspection_form, `v2 {{name}}`)
}

fn are_both_listed() -> Bool {
  remark_on(old_gutters) == no_fit_remark
    and remark_on("{roof}/Sign-off.txt") == "not updated: it has been edited"
}

test "the report goes on while an archive is being copied in" with scenarios {
  set_time_limit(120s)
  with_signed_roof(3s, [], () => {
    var copier = Copier { pause: 200ms }
    _ = copier.go_on(45s, () => false)
    ask_and_revise()
    expect copier.go_on(30s, are_both_listed)
  })
}

// These two are in milliseconds.
type Pause = Int where 50 <= it <= 500
type SettleTime = Int where 1000 <= it <= 3000

test "at any pace of copying, the report is as prompt as it is with none" (
  pause: Pause,
  settle: SettleTime,
  has_requests: Bool,
  is_archive_old: Bool,
  is_disk_slow: Bool,
) with scenarios {
  set_time_limit(120s)
  if not is_disk_slow { sim.set_max_delay(0ms) }
  with_signed_roof(1ms * settle, if is_archive_old { [("Archive/", "")] } else { [] }, () => {
    var copier = Copier {
      pause: 1ms * pause,
      file: if has_requests { "Furnish me" } else { "a.jpg" },
    }

    _ = copier.go_on(copier.pause * 100, () => false)

    // With no copy, a change takes the settle time and a moment. On a disk whose calls take 2 ms,
    // it also waits for the copy's turns in the same round.
    limit = 1ms * settle + if is_disk_slow { 1s } else { 250ms }
    for _ in 0..3 {
      ask_and_revise()
      expect copier.go_on(limit, are_both_listed)
      remove(request_in(old_gutters))
      write(inspection_form, `{{name}}`)
      expect copier.go_on(limit, () => not listed().any(it => it.starts_with("Quay")))
    }
  })
}
