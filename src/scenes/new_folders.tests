// Which new folders are furnished, and how they wait for their names.
import io
import tasks
import server/scenarios { read_file_bytes, start_command, wait }
import ../names
import ../zip
import ./helpers/activity { keep_writing }
import ./helpers/machine {
  Second, a_while, all_in, by_hand, files_after_a_while, files_in, is_report_empty, make, make_all,
  remark_on, remove, rename, report_after_a_while, start_watcher, stop, text_of, write,
}
import ./helpers/trees {
  job, new_folder, roof, roof_forms, with_sign_off, with_sites, with_two_templates, with_watcher,
}

test "a new folder gets the template for its place and name, and old ones get nothing"
    with scenarios {
  with_two_templates(() => {
    make("Quay/Deliveries/Empty")
    _ = start_watcher()
    make(roof)
    make("Quay/Deliveries/Rebar")
    make("Quay/Drawings")
    expect files_after_a_while(roof) == roof_forms
    expect files_in("Quay/Deliveries") == ["Rebar/Docket.txt=Rebar", "Sand/Weight.txt=old"]
    expect files_in("Quay/Drawings").is_empty()
  })
}

// Each kind of document, and the member of its ZIP file that has its text.
const documents: List<(Str, Str)> = [
  ("a.xlsx", "xl/sharedStrings.xml"),
  ("a.pptx", "ppt/slides/slide1.xml"),
  ("a.odt", "content.xml"),
]

fn zip_of(name: Str, text: Str) -> List<u8> {
  empty = zip.Member {
    name: name.bytes,
    flags: 0,
    method: 0,
    timestamp: 0,
    checksum: 0,
    size: 0,
    packed: [],
  }

  zip.write([empty.with_contents(text.bytes)])
}

test "a folder's name is escaped in workbooks, slides, OpenDocument files and drawings"
    with scenarios {
  (markup, filled) = (`<p>{{subject}}</p>`, "<p>M&#38;E</p>")
  with_sign_off([("Templates/Inspection/a.svg", markup)], _ => {
    for (file, member) in documents {
      by_hand(root => root.save("Templates/Inspection/{file}", zip_of(member, markup)))
    }

    wait(a_while)
    make_all([job("12 M&E")])
    expect text_of("{job("12 M&E")}/a.svg") == filled and is_report_empty()
    for (file, member) in documents {
      archive = read_file_bytes("root/{job("12 M&E")}/{file}") else panic("{file} is missing")
      members = zip.read(archive) catch _ { panic("{file} is damaged") }
      expect members.size == 1 and members[0].name == member.bytes
      expect (members[0].contents() catch _ { panic("{member} is damaged") }) == filled.bytes
    }
  })
}

test "a folder waits for its real name, even across a restart" with scenarios {
  with_two_templates(() => {
    unnamed = "Quay/Deliveries/{each("New folder (2)", "Kansio")}"
    process = start_watcher("--unnamed kansio")
    make(unnamed)
    expect files_after_a_while(unnamed).is_empty()
    write("{unnamed}/Photo", "mine")
    expect files_after_a_while(unnamed) == ["Photo=mine"]
    is_stopped = each(true, false)
    if is_stopped { stop(process) }
    rename(unnamed, "Quay/Deliveries/Rebar")
    if is_stopped { _ = start_watcher() }
    expect files_after_a_while("Quay/Deliveries/Rebar") == ["Docket.txt=Rebar", "Photo=mine"]
  })
}

test "a path of new folders, or a folder with a file manager's litter, is fresh" with scenarios {
  with_watcher(() => {
    make("Dock/Deliveries/Rebar")
    write("Quay/Deliveries/Lime/.DS_Store", "")
    expect files_after_a_while("Dock") == ["Deliveries/Rebar/Docket.txt=Rebar"]
    expect files_in("Quay/Deliveries/Lime") == [".DS_Store=", "Docket.txt=Lime"]
  })
}

test "a restart furnishes what was made meanwhile, but no copy and no emptied folder"
    with scenarios {
  with_two_templates(() => {
    process = start_watcher()
    make("Quay/Deliveries/Lime")
    wait(a_while)
    stop(process)
    remove("Quay/Deliveries/Lime/Docket.txt")
    remove("Quay/Deliveries/Sand/Weight.txt")
    write("Quay/Deliveries/Copy/Photo", "x")
    make("Quay/Deliveries/Rebar")
    _ = start_watcher()
    expect files_in("Quay/Deliveries") == ["Copy/Photo=x", "Rebar/Docket.txt=Rebar"]
  })
}

// The simulated disk keeps no times of birth, and gives a removed folder's inode to the next.
test "a new folder isn't taken for a removed one whose inode it has" with scenarios {
  with_watcher(() => {
    make("Quay/Deliveries/Lime")
    wait(a_while)
    remove("Quay/Deliveries/Lime")
    wait(1s)
    for name in ["A", "B", "C"] { make("Quay/Deliveries/{name}") }
    expect files_after_a_while("Quay/Deliveries")
      == ["A/Docket.txt=A", "B/Docket.txt=B", "C/Docket.txt=C", "Sand/Weight.txt=old"]
  })
}

type RemovedKind = furnished | copied | old

test "whatever was removed just before it, a folder is judged on its own arrival" (
  removed_kind: RemovedKind,
  is_copy: Bool,
  has_same_name: Bool,
  delay: Second,
) with scenarios {
  set_time_limit(120s)
  with_watcher(() => {
    removed = if removed_kind is :old { "Sand" } else { "Lime" }
    if removed_kind is :furnished { make("Quay/Deliveries/Lime") }
    if removed_kind is :copied { write("Quay/Deliveries/Lime/Photo", "x") }
    wait(a_while)
    name = if has_same_name { removed } else { "Rebar" }
    by_hand(root => {
      root.remove_tree("Quay/Deliveries/{removed}")
      if delay > 0 { _ = tasks.sleep(1s * delay) }
      root.make_folders("Quay/Deliveries/{name}")
      if is_copy { root.save("Quay/Deliveries/{name}/Photo", "x") }
    })

    write("Templates/Delivery/Ticket.txt", "")
    expect files_after_a_while("Quay/Deliveries/{name}").join(" ")
      == if is_copy { "Photo=x" } else { "Docket.txt={name} Ticket.txt=" }
  })
}

const in_use_remark = "not furnished: it was already in use before a template fitted it"

test "a folder that's given a fitting name too late is listed for as long as it has one"
    with scenarios {
  with_two_templates(() => {
    write("Quay/Inspections/5 Old/a.jpg", "old")
    process = start_watcher()
    make("Quay/Inspections/Roof")
    wait(a_while)
    write("Quay/Inspections/Roof/a.jpg", "mine")
    wait(a_while)
    rename("Quay/Inspections/Roof", "Quay/Inspections/12 Roof")
    listed = "\n\nFolders left alone (1)\n  Quay/Inspections/12 Roof\n      {in_use_remark}\n"
    expect report_after_a_while().ends_with(listed)
    stop(process)
    _ = start_watcher()
    expect report_after_a_while().ends_with(listed)
    expect all_in("Quay/Inspections/12 Roof") == ["a.jpg=mine"]
    rename("Quay/Inspections/12 Roof", "Quay/Inspections/Roof")
    expect report_after_a_while().ends_with("Nothing has been left alone.\n")
  })
}

type Event = add_photo | remove_photo | name_well | name_badly | unname | change_pattern | restart
type Events = List<Event> where it.size <= 8

test "whatever happens to a new folder, once a template fits it, it's furnished or listed" (
  events: Events,
) with scenarios {
  set_time_limit(120s)
  with_two_templates(() => {
    var process = start_watcher(), path = "Quay/Inspections/Roof", needs_number = true
    make(path)
    wait(a_while)
    for event in events {
      match event {
        :add_photo => write("{path}/a.jpg", "mine")
        :remove_photo => remove("{path}/a.jpg")
        :name_well | :name_badly | :unname => {
          name = if event is :unname {
            "New Folder"
          } else if event is :name_well {
            "12 Roof"
          } else {
            "Roof"
          }

          if name != names.last(path) { rename(path, "Quay/Inspections/{name}") }
          path = "Quay/Inspections/{name}"
        }
        :change_pattern => {
          needs_number = not needs_number
          write(
            "Templates/Inspection/applies-to.txt",
            if needs_number { "*/Inspections/* *" } else { "*/Inspections/*" },
          )
        }
        :restart => {
          stop(process)
          process = start_command("root")
        }
      }

      report = report_after_a_while()
      does_fit = path.ends_with("12 Roof") or (path.ends_with("/Roof") and not needs_number)
      is_furnished = files_in(path).any(file => file.starts_with("Checklist"))
      expect report.contains("  {path}\n      not furnished") == (does_fit and not is_furnished)
      expect not report.contains("1 Piles")
    }
  })
}

test "a folder that someone names doesn't wait for an upload elsewhere" with scenarios {
  with_sites([], _ => by_hand(root => {
    video = root.create_new("Mill/Videos/walk.mp4", none)
    keep_writing(video, 500ms)
    root.make_folders(new_folder)
    keep_writing(video, 500ms)
    root.rename_new(new_folder, "Quay/Inspections/12 Roof")
    keep_writing(video, 4s)
    expect text_of("Quay/Inspections/12 Roof/Sign-off.txt") == "Inspection 12 Roof"
    expect is_report_empty()
  }))
}

test "a folder is fresh if it's named before it's filled, and not if it's named after"
    with scenarios {
  with_sites([], _ => {
    for name in ["1 Roof", "3 Roof"] {
      make(new_folder)
      wait(300ms)
      if name == "3 Roof" {
        write("{new_folder}/a.jpg", "mine")
        wait(300ms)
      }

      rename(new_folder, "Quay/Inspections/{name}")
      wait(300ms)
      if name == "1 Roof" { write("Quay/Inspections/1 Roof/a.jpg", "mine") }
      wait(5s)
    }

    expect files_after_a_while("Quay/Inspections")
      == ["1 Roof/Sign-off.txt=Inspection 1 Roof", "1 Roof/a.jpg=mine", "3 Roof/a.jpg=mine"]
    expect remark_on("Quay/Inspections/3 Roof").contains("copied in")
  })
}

test "a folder that someone names waits for a file that's being written in it" with scenarios {
  with_sites([], _ => {
    make(new_folder)
    wait(300ms)
    rename(new_folder, roof)
    wait(300ms)
    by_hand(root => {
      video = root.create_new("{roof}/v.mp4", none)
      keep_writing(video, 15s)
      expect root.list_names(roof) == ["v.mp4"] and remark_on(roof).starts_with("not furnished yet")
    })

    wait(2s)
    expect text_of("{roof}/Sign-off.txt") == "Inspection 2 Roof" and is_report_empty()
  })
}

test "a folder that came with a copy is part of it, however it's renamed" with scenarios {
  with_sites([], _ => {
    named = each("Dock/Inspections/12 Roof", "Quay/Inspections/12 Roof")
    by_hand(root => {
      for path in ["Dock/Inspections/New folder", "Quay/Inspections/1 Old"] {
        root.make_folders(path)
      }

      video = root.create_new("Dock/big.mp4", none)
      keep_writing(video, 2s)
      root.rename_new("Dock/Inspections/New folder", named)
      keep_writing(video, 3s)
    })

    write("Quay/Inspections/1 Old/a.jpg", "x")
    expect files_after_a_while(named).is_empty() and remark_on(named).contains("copied in")
    expect files_in("Quay/Inspections/1 Old") == ["a.jpg=x"]
    expect remark_on("Quay/Inspections/1 Old").contains("copied in")
  })
}

// How a folder gets into the tree. All but the first are called "New folder" until they're renamed.
type Source = made_with_name | made | made_in_new_site | moved_in | moved_in_site | copied_in_site
type FillTime = none_at_all | before_naming | after_naming

// When the watcher is stopped in its tracks. It goes on after the last step.
type PauseTime = not_at_all | from_the_start | after_arrival

fn bring_in(root: io.Folder, path: Str, source: Source) {
  if source is :moved_in | :moved_in_site {
    moved = if source is :moved_in { path } else { "Dock" }
    outside = io.Folder.open_or_create("outside")
    outside.make_folders(path)
    return outside.rename_new(moved, moved, into: root)
  }

  root.make_folders(path)
  if source is :copied_in_site { root.save("Dock/Plan.dwg", "x") }
}

test "however a folder arrives and is filled, naming it makes it fresh only if it was made empty"
    with scenarios {
  set_time_limit(120s)
  (source, fill_time, pause_time) = (each(Source.all), each(FillTime.all), each(PauseTime.all))
  has_upload = each(false, true)
  is_in_dock = source is :made_in_new_site | :moved_in_site | :copied_in_site
  above = if is_in_dock { "Dock/Inspections" } else { "Quay/Inspections" }
  first = "{above}/{if source is :made_with_name { "1 Draft" } else { "New folder" }}"
  job = "{above}/12 Roof"

  // A watcher that never saw the folder empty can't tell whether the name or the photo came first.
  is_named_empty =
    fill_time is :none_at_all or (fill_time is :after_naming and pause_time is not :from_the_start)
  is_fresh = match source {
    :made | :made_in_new_site => is_named_empty
    :made_with_name => fill_time is :none_at_all
    :moved_in | :moved_in_site | :copied_in_site => false
  }

  with_sites([], process => {
    by_hand(root => {
      video = if has_upload {
        root.create_new("Mill/Videos/walk.mp4", none)
      } else {
        io.create_new("elsewhere.mp4", none)
      }

      if pause_time is :from_the_start { process.signal(:stop) }
      bring_in(root, first, source)
      keep_writing(video, 250ms)
      if pause_time is :after_arrival { process.signal(:stop) }
      root.save("{first}/.DS_Store", "")
      if fill_time is :before_naming { root.save("{first}/a.jpg", "mine") }
      keep_writing(video, 250ms)
      root.rename_new(first, job)
      keep_writing(video, 250ms)
      if fill_time is :after_naming { root.save("{job}/a.jpg", "mine") }
      process.signal(:cont)
      keep_writing(video, 4s)
      expect root.exists("{job}/Sign-off.txt") == (is_fresh and (source is :made or not has_upload))
    })

    wait(a_while)
    expect text_of("{job}/Sign-off.txt") == if is_fresh { some("Inspection 12 Roof") } else { none }
    expect remark_on(job).starts_with("not furnished: ") == not is_fresh
  })
}
