// Files that stay open, and folders that are never quiet.
import tasks
import server/scenarios { start_command, wait }
import ../names
import ./helpers/activity { Disturbance, disturb, keep_doing, keep_logging }
import ./helpers/machine {
  a_while, all_in, by_hand, files_in, is_report_empty, make, remark_on, remove, rename,
  report_after_a_while, start_watcher, text_of, write,
}
import ./helpers/trees { rename_in_template, with_sites, with_two_templates, with_watcher }

test "a template that's open in an editor doesn't hold up new folders" with scenarios {
  with_two_templates(() => {
    write("Templates/Delivery/.~lock.Docket.txt#", "")
    _ = start_command("root")
    by_hand(root => {
      file = root.open_to_write("Templates/Delivery/Docket.txt")
      _ = tasks.sleep(a_while)
      root.make_folders("Quay/Deliveries/Rebar")
      _ = tasks.sleep(a_while)
      expect root.list_names("Quay/Deliveries/Rebar") == ["Docket.txt"]
      file.close()
    })
  })
}

test "a lock file that an editor keeps open holds up neither templates nor new folders"
    with scenarios {
  with_two_templates(() => {
    folder = each("Templates/Delivery", "Quay/Deliveries/Sand")
    lock = each(".Docket.txt.swp", ".Docket.txt.swo", "~$Docket.txt", "~WRL0001.tmp")
    _ = start_watcher()
    by_hand(root => {
      root.make_folders("Quay/Deliveries/Rebar")
      file = root.create_new("{folder}/{lock}", none)
      root.save("Templates/Delivery/Ticket.txt", "")
      _ = tasks.sleep(a_while)
      expect root.list_names("Quay/Deliveries/Rebar") == ["Docket.txt", "Ticket.txt"]
      file.close()
    })
  })
}

test "a template's file that's left open is in the report for as long as it holds things up"
    with scenarios {
  with_two_templates(() => {
    _ = start_command("root")
    by_hand(root => {
      file = root.open_to_write("Templates/Delivery/Docket.txt")
      _ = tasks.sleep(a_while)
      root.make_folders("Quay/Deliveries/Rebar")
      _ = tasks.sleep(a_while)
      expect root.exists(names.report)
      expect root.read_text(names.report).contains("Templates/Delivery/Docket.txt\n      it's open")
      file.close()
    })

    expect report_after_a_while().ends_with("Nothing has been left alone.\n")
    expect files_in("Quay/Deliveries/Rebar") == ["Docket.txt=Rebar"]
  })
}

test "a log that's kept open in the tree doesn't hold up a new folder" with scenarios {
  with_watcher(() => {
    by_hand(root => {
      log = root.create_new("Quay/Crane.log", none)
      for n in 0..10 {
        log.add("lift\n")
        if n == 3 { root.make_folders("Quay/Deliveries/Rebar") }
        _ = tasks.sleep(10s)
      }

      expect root.list_names("Quay/Deliveries/Rebar") == ["Docket.txt"]
      log.close()
    })
  })
}

table OpenFile  | path: Str {
  template_form | "Templates/Delivery/Docket.txt"
  hidden        | "Templates/Delivery/.index"
  top_log       | "nohup.out"
  nearby_log    | "Quay/Deliveries/Sand/Weights.csv"
  in_new_folder | "Quay/Deliveries/New Folder/Video"
}

type LeadSeconds = Int where 0 <= it <= 15
type Interval = Int where 1 <= it <= 12

// The file is opened `lead` seconds before the folder is made, and written every `interval`.
test "whatever file stays open, a new folder is furnished or the report says what it waits for" (
  open_file: OpenFile,
  lead: LeadSeconds,
  interval: Interval,
) with scenarios {
  set_time_limit(120s)
  with_watcher(() => {
    make("Quay/Deliveries/New Folder")
    wait(a_while)
    by_hand(root => {
      file = root.open_to_write(open_file.path)
      for second in 0..60 {
        if second % interval == 0 { file.add("x") }
        if second == lead {
          root.make_folders("Quay/Deliveries/Rebar")
          root.rename_new("Quay/Deliveries/New Folder", "Quay/Deliveries/Lime")
        }

        _ = tasks.sleep(1s)
      }

      report = root.read_text(names.report)
      for folder in ["Quay/Deliveries/Rebar", "Quay/Deliveries/Lime"] {
        is_furnished = root.exists("{folder}/Docket.txt")
        expect report.contains("  {folder}\n      not furnished yet") == not is_furnished
        if open_file is :in_new_folder and folder.ends_with("Lime") { expect not is_furnished }
      }

      // A file that was open well before the folder was made is no sign of a copy that made it.
      if lead >= 5 and open_file is not :in_new_folder {
        expect root.exists("Quay/Deliveries/Rebar/Docket.txt")
      }

      if open_file is :template_form | :hidden and interval > 3 {
        expect report.contains("  {open_file.path}\n      it's open")
      }

      file.close()
    })

    expect report_after_a_while().ends_with("Nothing has been left alone.\n")
    expect files_in("Quay/Deliveries").count(file => file.contains("/Docket.txt=")) == 2
  })
}

const slab = "Yard/Inspections/12 Slab"

fn with_slab(scene: fn()) {
  with_sites([("Inspections/", ""), ("Contacts.txt", `{{site}}`)], _ => {
    for path in ["Yard", slab] {
      make(path)
      wait(a_while)
    }

    scene()
  })
}

test "a job that's never quiet is still kept up to date, and so is its site" with scenarios {
  with_slab(() => {
    keep_logging("{slab}/Photos/cure.csv", 2)
    write("Templates/Site/Contacts.txt", `v2 {{site}}`)
    write("Templates/Inspection/Sign-off.txt", `v2 {{name}}`)
    keep_logging("{slab}/Photos/cure.csv", 15)
    expect text_of("Yard/Contacts.txt") == "v2 Yard"
    expect text_of("{slab}/Sign-off.txt") == "v2 12 Slab"
    rename(slab, "Yard/Inspections/13 Slab")
    keep_logging("Yard/Inspections/13 Slab/Photos/cure.csv", 15)
    expect text_of("Yard/Inspections/13 Slab/Sign-off.txt") == "v2 13 Slab"
  })
}

test "a subfolder isn't renamed under a logger, and what has to wait is listed" with scenarios {
  with_slab(() => {
    write("{slab}/Sign-off.txt", "signed")
    keep_logging("{slab}/Photos/cure.csv", 2)
    write("Templates/Inspection/Sign-off.txt", `v2 {{name}}`)
    rename_in_template("Photos", "Site photos")
    keep_logging("{slab}/Photos/cure.csv", 15)
    log = "cure.csv={"x".repeat(4 * 17)}"
    expect all_in(slab) == ["Photos/", "Photos/{log}", "Sign-off.txt=signed"]
    expect remark_on("{slab}/Photos").starts_with("not renamed")
    expect remark_on("{slab}/Sign-off.txt") == "not updated: it has been edited"
    wait(2s)
    expect all_in(slab) == ["Sign-off.txt=signed", "Site photos/", "Site photos/{log}"]
    expect remark_on("{slab}/Photos") == ""
  })
}

test "templates that are never quiet are in the report" with scenarios {
  with_slab(() => {
    write("Templates/Inspection/Sign-off.txt", `v2 {{name}}`)
    keep_logging("Templates/Inspection/.index", 15)
    expect remark_on("Templates").starts_with("it keeps changing")
    expect text_of("{slab}/Sign-off.txt") == "Inspection 12 Slab"
    wait(3s)
    expect text_of("{slab}/Sign-off.txt") == "v2 12 Slab" and is_report_empty()
  })
}

table BusyPlace | path: Str {
  top           | ""
  photos        | "Photos"
  deep          | "Photos/Monday"
  own_folder    | "Mine"
}

type Update = revise | drop | rename_form | rename_job | rename_site | rename_photos

test "however busy a job is, a change reaches it in ten settle times, or is in the report" (
  disturbance: Disturbance,
  place: BusyPlace,
  update: Update,
  lead: LeadSeconds,
) with scenarios {
  set_time_limit(120s)
  with_slab(() => {
    make(names.join(slab, place.path))
    wait(a_while)
    keep_doing(lead, root => disturb(root, names.join(slab, place.path), disturbance))
    var site = "Yard", name = "12 Slab"
    match update {
      :revise => write("Templates/Inspection/Sign-off.txt", `v2 {{name}}`)
      :drop => remove("Templates/Inspection/Sign-off.txt")
      :rename_form => rename_in_template("Sign-off.txt", "Approval.txt")
      :rename_photos => rename_in_template("Photos", "Site photos")
      :rename_job => name = "13 Slab"
      :rename_site => site = "Bank"
    }

    job = "{site}/Inspections/{name}"
    if update is :rename_job { rename(slab, job) }
    if update is :rename_site { rename("Yard", site) }

    // The templates take one settle time to be read.
    keep_doing(12, root => disturb(root, names.join(job, place.path), disturbance))
    expect text_of("{site}/Contacts.txt") == site
    expect files_in(job).filter(file => file.contains(".txt=")).join(" ") == match update {
      :revise => "Sign-off.txt=v2 {name}"
      :drop => ""
      :rename_form => "Approval.txt=Inspection {name}"
      else => "Sign-off.txt=Inspection {name}"
    }

    has_to_wait = update is :rename_photos and place is :photos | :deep
    expect all_in(job).has("Photos/") == (has_to_wait or update is not :rename_photos)
    expect remark_on("{job}/Photos").starts_with("not renamed") == has_to_wait
    expect is_report_empty() == not has_to_wait
    wait(2s)
    expect all_in(job).has("Site photos/") == (update is :rename_photos) and is_report_empty()
  })
}

test "however a new folder is kept busy, it's listed until it's quiet, and isn't furnished" (
  disturbance: Disturbance,
  was_judged_fresh: Bool,
  is_in_new_site: Bool,
) with scenarios {
  set_time_limit(120s)
  with_sites([], _ => {
    above = if is_in_new_site { "Dock/Inspections" } else { "Quay/Inspections" }
    job = "{above}/2 Roof"
    make("{above}/{if was_judged_fresh { "New folder" } else { "2 Roof" }}")
    if was_judged_fresh {
      wait(a_while)
      rename("{above}/New folder", job)
    }

    keep_doing(11, root => disturb(root, job, disturbance))
    expect text_of("{job}/Sign-off.txt") is none and remark_on(job).starts_with("not furnished yet")
    wait(3s)
    is_copy = disturbance is :log and not was_judged_fresh
    expect (text_of("{job}/Sign-off.txt") is none) == is_copy
    expect if is_copy { remark_on(job).contains("copied in") } else { is_report_empty() }
  })
}

test "an update that can't wait any longer puts nothing in a folder that's being copied in"
    with scenarios {
  with_slab(() => {
    write("Templates/Site/Drawings/Index.txt", "index")
    make("Yard/Drawings")
    keep_logging("Yard/{each("Drawings/Plan.dwg", "Plan.dwg")}", 15)
    expect text_of("Yard/Drawings/Index.txt") is none
    expect remark_on("Yard/Drawings/Index.txt").starts_with("not added")
    wait(3s)
    expect text_of("Yard/Drawings/Index.txt") == "index" and is_report_empty()
  })
}
