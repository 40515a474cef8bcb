// Forms and subfolders that are renamed or moved in their template.
import server/scenarios { HostProcess, start_command, wait }
import ./helpers/machine {
  a_while, all_in, coordinator_of, files_after_a_while, files_in, make, put_in, remove, rename,
  report_after_a_while, start_watcher, stop, usual_settle, write,
}
import ./helpers/trees { rename_in_template, roof, with_two_templates }

// Starts with these folders in Quay/Inspections, furnished from a template of just these files. A
// path that ends in a slash is a subfolder.
fn with_inspections(files: [(Str, Str)], folders: [Str], scene: fn(HostProcess)) {
  with_two_templates(() => {
    for path in [`Checklist {{number}}.txt`, "Photos"] { remove("Templates/Inspection/{path}") }
    remove("Quay/Inspections/1 Piles")
    put_in("Templates/Inspection", files)
    process = start_watcher()
    for name in folders { make("Quay/Inspections/{name}") }
    wait(a_while)
    scene(process)
  })
}

const numbered_forms: List<(Str, Str)> = [
  ("Form 1.txt", `Permit {{name}}`),
  ("Form 2.txt", `Checklist {{name}}`),
]

test "renumbered forms get their new names, and a deleted one stays deleted" with scenarios {
  with_inspections(numbered_forms, ["1 A", "2 B"], process => {
    var coordinator = coordinator_of(process, usual_settle)
    remove("Quay/Inspections/1 A/Form 2.txt")
    coordinator.change(() => {
      rename_in_template("Form 2.txt", "Form 3.txt")
      rename_in_template("Form 1.txt", "Form 2.txt")
      write("Templates/Inspection/Form 1.txt", "Induction")
    })

    expect files_in("Quay/Inspections") == [
      "1 A/Form 1.txt=Induction",
      "1 A/Form 2.txt=Permit 1 A",
      "2 B/Form 1.txt=Induction",
      "2 B/Form 2.txt=Permit 2 B",
      "2 B/Form 3.txt=Checklist 2 B",
    ]
  })
}

test "two forms can trade names, even where one was deleted" with scenarios {
  with_inspections(numbered_forms, ["1 A", "2 B"], process => {
    var coordinator = coordinator_of(process, usual_settle)
    remove("Quay/Inspections/1 A/Form 2.txt")
    coordinator.change(() => {
      rename_in_template("Form 1.txt", "Spare")
      rename_in_template("Form 2.txt", "Form 1.txt")
      rename_in_template("Spare", "Form 2.txt")
    })

    expect files_in("Quay/Inspections")
      == ["1 A/Form 2.txt=Permit 1 A", "2 B/Form 1.txt=Checklist 2 B", "2 B/Form 2.txt=Permit 2 B"]
  })
}

test "numbered subfolders keep their own checklists, whether deleted, signed or untouched"
    with scenarios {
  files = [
    ("Before/Checklist.txt", `Before the pour: {{subject}}`),
    ("After/Checklist.txt", `After the pour: {{subject}}`),
  ]
  with_inspections(files, ["1 Slab", "2 Slab", "3 Slab"], process => {
    var coordinator = coordinator_of(process, usual_settle)
    remove("Quay/Inspections/1 Slab/Before/Checklist.txt")
    write("Quay/Inspections/2 Slab/Before/Checklist.txt", "signed")
    coordinator.change(() => {
      rename_in_template("Before", "1 Before")
      rename_in_template("After", "2 After")
    })

    after = "2 After/Checklist.txt=After the pour: Slab"
    expect all_in("Quay/Inspections/1 Slab") == ["1 Before/", "2 After/", after]
    for (name, text) in [("2 Slab", "signed"), ("3 Slab", "Before the pour: Slab")] {
      expect all_in("Quay/Inspections/{name}")
        == ["1 Before/", "1 Before/Checklist.txt={text}", "2 After/", after]
    }
  })
}

test "forms with the same name and contents stay in their own subfolders" with scenarios {
  with_inspections([("In/Log.txt", `{{name}}`), ("Out/Log.txt", `{{name}}`)], ["1 A"], process => {
    var coordinator = coordinator_of(process, usual_settle)
    remove("Quay/Inspections/1 A/In/Log.txt")
    coordinator.change(() => {
      rename_in_template("In", "1 In")
      rename_in_template("Out", "2 Out")
    })

    expect all_in("Quay/Inspections/1 A") == ["1 In/", "2 Out/", "2 Out/Log.txt=1 A"]
  })
}

// The template has an empty Photos, which is deleted in one folder and used in the other.
fn with_photos(scene: fn(HostProcess)) {
  with_inspections([("Photos/", "")], ["1 Roof", "2 Roof"], process => {
    remove("Quay/Inspections/1 Roof/Photos")
    write("Quay/Inspections/2 Roof/Photos/a.jpg", "mine")
    scene(process)
  })
}

test "a renamed subfolder takes its pictures along, and stays deleted where it was" with scenarios {
  with_photos(process => {
    var coordinator = coordinator_of(process, usual_settle)
    coordinator.change(() => rename_in_template("Photos", "Site photos"))
    expect all_in("Quay/Inspections/1 Roof").is_empty()
    expect all_in(roof) == ["Site photos/", "Site photos/a.jpg=mine"]
    write("Templates/Inspection/Site photos/Index.txt", "index")
    expect files_after_a_while(roof) == ["Site photos/Index.txt=index", "Site photos/a.jpg=mine"]
    expect all_in("Quay/Inspections/1 Roof").is_empty()
  })
}

test "removing one subfolder and making another isn't a rename" with scenarios {
  with_photos(process => {
    var coordinator = coordinator_of(process, usual_settle)
    coordinator.change(() => {
      remove("Templates/Inspection/Photos")
      make("Templates/Inspection/Permits")
    })

    expect all_in("Quay/Inspections/1 Roof") == ["Permits/"]
    expect all_in(roof) == ["Permits/", "Photos/", "Photos/a.jpg=mine"]
    expect report_after_a_while().contains("{roof}/Photos\n      not removed")
  })
}

test "a deleted form stays deleted when Word saves its template, and leaves the old version behind"
    with scenarios {
  with_inspections([("Permit.txt", "first")], ["1 A", "2 B"], process => {
    var coordinator = coordinator_of(process, usual_settle)
    remove("Quay/Inspections/1 A/Permit.txt")
    coordinator.change(() => {
      write("Templates/Inspection/~WRD0000.tmp", "second")
      rename_in_template("Permit.txt", "~WRL0001.tmp")
      rename_in_template("~WRD0000.tmp", "Permit.txt")
    })

    expect files_in("Quay/Inspections") == ["2 B/Permit.txt=second"]
  })
}

test "a deleted form stays deleted if it's renamed and later revised while its folder is away"
    with scenarios {
  with_inspections([("Permit.txt", "first")], ["2 Roof"], _ => {
    remove("{roof}/Permit.txt")
    away = each("Quay/Archived", "Quay/Deliveries/Roof")
    rename(roof, away)
    wait(a_while)
    rename_in_template("Permit.txt", "1 Permit.txt")
    wait(a_while)
    write("Templates/Inspection/1 Permit.txt", "second")
    wait(a_while)
    rename(away, roof)
    expect files_after_a_while(roof).is_empty()
  })
}

table JobPlace   | path: Str {
  home           | "Quay/Inspections/2 Roof"
  archive        | "Quay/Archived"
  unnamed        | "Quay/Inspections/New Folder"
  other_template | "Quay/Deliveries/Roof"
}

type TemplateChange = rename_forms | revise_forms
type TemplateChanges = List<(JobPlace, TemplateChange)> where it.size <= 6

test "wherever a folder has been, its forms follow a template that changes one step at a time" (
  changes: TemplateChanges,
  restarts: Bool,
) with scenarios {
  set_time_limit(120s)
  forms = ["deleted", "signed", "untouched"]
  with_inspections(forms.map(form => (form, form)), ["2 Roof"], process => {
    remove("{roof}/deleted")
    write("{roof}/signed", "mine")
    var place = JobPlace.home, name_ending = "", text_ending = ""
    for n, (next_place, change) in changes {
      if next_place != place { rename(place.path, next_place.path) }
      place = next_place
      wait(a_while)
      for form in forms {
        match change {
          :rename_forms => rename_in_template("{form}{name_ending}", "{form} {n}")
          :revise_forms => write("Templates/Inspection/{form}{name_ending}", "{form} {n}")
        }
      }

      if change is :rename_forms { name_ending = " {n}" } else { text_ending = " {n}" }
      wait(a_while)
    }

    if restarts { stop(process) }
    if place != :home { rename(place.path, roof) }
    if restarts { _ = start_command("root") }
    expect files_after_a_while(roof)
      == ["signed=mine", "untouched{name_ending}=untouched{text_ending}"]
  })
}

// What each editor calls the new version until it's in place, and the old one afterwards.
table Editor   | new_version: Str | old_version: Str {
  word         | "~WRD0000.tmp"   | "~WRL0001.tmp"
  word_backup  | "~WRD0002.tmp"   | "Backup of Permit.wbk"
  excel        | "5E7A10C4.tmp"   | "91B3F2D0.TMP"
  excel_backup | "5E7A10C4.tmp"   | "Backup of Permit.xlk"
  libreoffice  | "lu4711x2k.tmp"  | "Permit.txt.bak"
  autocad      | "sav5E7A.tmp"    | "Permit.bak"
  emacs        | "#Permit.txt#"   | "Permit.txt~"
}

// The watcher catches up after each of a save's three steps that has a pause.
type Save { editor: Editor, pauses: [Bool; 3], tidies_up: Bool }
type Saves = List<Save> where it.size <= 3

test "however editors save a template's form, it's only revised" (saves: Saves) with scenarios {
  set_time_limit(120s)
  with_inspections([("Permit.txt", "first")], ["1 Deleted", "2 Signed", "3 Untouched"], _ => {
    remove("Quay/Inspections/1 Deleted/Permit.txt")
    write("Quay/Inspections/2 Signed/Permit.txt", "signed")
    for n, Save { editor, pauses, tidies_up } in saves {
      write("Templates/Inspection/{editor.new_version}", "version {n}")
      if pauses[0] { wait(a_while) }
      remove("Templates/Inspection/{editor.old_version}")
      rename_in_template("Permit.txt", editor.old_version)
      if pauses[1] { wait(a_while) }
      rename_in_template(editor.new_version, "Permit.txt")
      if pauses[2] { wait(a_while) }
      if tidies_up { remove("Templates/Inspection/{editor.old_version}") }
      expect files_after_a_while("Quay/Inspections")
        == ["2 Signed/Permit.txt=signed", "3 Untouched/Permit.txt=version {n}"]
    }
  })
}
