// Trees that are restored from a backup.
import server/scenarios { wait }
import ./helpers/machine {
  Destination, a_while, all_in, beside_root, by_hand, copy_tree, files_in, inode_of, listed, make,
  make_all, move_tree, quick_settle, remark_on, remove, rename, report_after_a_while, request_in,
  restore, start_watcher, stop, text_of, unpack, write,
}
import ./helpers/trees {
  form_in, inspection_form, job, old_5, old_5_without_sign_off, old_6, roof, with_old_jobs,
  with_two_templates,
}

test "in a restored tree, a copy isn't taken for the folder that once had its path" with scenarios {
  with_two_templates(() => {
    process = start_watcher()
    make("Quay/Deliveries/Rebar")
    wait(a_while)
    rename("Quay/Deliveries/Rebar", "Quay/Archived")
    write("Quay/Deliveries/Rebar/Photo", "x")
    wait(a_while)
    stop(process)
    restore(:new_root)
    write("Templates/Delivery/Ticket.txt", "new")
    _ = start_watcher()
    expect files_in("Quay/Deliveries/Rebar") == ["Photo=x"]
  })
}

test "a tree that's restored from a backup is still kept up to date, and gets nothing back"
    with scenarios {
  with_two_templates(() => {
    process = start_watcher()
    for name in ["A", "B"] { make("Quay/Deliveries/{name}") }
    wait(a_while)
    remove("Quay/Deliveries/B/Docket.txt")
    stop(process)
    restore(each(:new_root, :same_root))
    write("Templates/Delivery/Docket.txt", "revised")
    _ = start_watcher()
    expect files_in("Quay/Deliveries") == ["A/Docket.txt=revised", "Sand/Weight.txt=old"]
    expect report_after_a_while().contains("B/Docket.txt\n      not updated: it was deleted")
  })
}

test "new Templates alone don't make a restored tree" with scenarios {
  with_two_templates(() => {
    stop(start_watcher())
    rename("Templates", "Old templates")
    write("Templates/Delivery/applies-to.txt", "*/Deliveries/*")
    write("Templates/Delivery/Docket.txt", "new")
    make("Quay/Deliveries/Rebar")
    _ = start_watcher()
    expect files_in("Quay/Deliveries/Rebar") == ["Docket.txt=new"]
  })
}

table Place | path: Str {
  delivery  | "Quay/Deliveries/Rebar"
  unnamed   | "Quay/Deliveries/New Folder"
  archive   | "Quay/Archived"
}

type Event =
  | make(Place)
  | copy_in(Place)
  | move(Place, Place)
  | add_photo(Place)
  | delete_docket(Place)

type Events = List<Event> where it.size <= 6

fn play(events: [Event]) {
  for event in events {
    by_hand(root => match event {
      :make(place) => root.make_folders(place.path)
      :copy_in(place) | :add_photo(place) => if root.exists(place.path)
          == (event is :add_photo(_)) {
        root.make_folders(place.path)
        root.save("{place.path}/Photo", "x")
      }
      :move(from, to) => if root.exists(from.path) and not root.exists(to.path) {
        root.rename_new(from.path, to.path)
      }
      :delete_docket(place) => root.remove("{place.path}/Docket.txt")
    })

    wait(a_while)
  }
}

// Returns the report, and all that's in the tree.
fn end_of_history(before: [Event], restored_to: Destination?, after: [Event]) -> List<Text> {
  var found = List<Text>()
  with_two_templates(() => {
    // Each delivery has a subfolder that only the nesting rule keeps from being furnished.
    write("Templates/Delivery/applies-to.txt", "**/Deliveries/*")
    make("Templates/Delivery/Deliveries/Part")
    process = start_watcher()
    play([:make(:delivery)] + before)
    stop(process)
    if restored_to is some(destination) { restore(destination) }
    write("Templates/Delivery/Docket.txt", "revised")
    _ = start_watcher()
    play(after)
    found = [report_after_a_while()] + all_in("Quay")
  })

  found
}

test "whatever its folders have been through, a restored tree goes on as the original would" (
  before: Events,
  destination: Destination,
  after: Events,
) with scenarios {
  set_time_limit(120s)
  expect end_of_history(before, destination, after) == end_of_history(before, none, after)
}

test "a request in a folder that was already there still counts once the tree is restored"
    with scenarios {
  with_old_jobs([], process => {
    rename(old_5, roof)
    wait(5s)
    stop(process)
    for folder in [roof, old_6] { write(request_in(folder), "") }
    restore(each(:new_root, :same_root))
    _ = start_watcher(quick_settle)
    expect form_in(roof) == "2 Roof" and text_of("{old_6}/Checklist 6.txt") is not none
  })
}

const trash = ".Trash-1000"

test "a restore is recognized with lost+found or the trash left in the root" with scenarios {
  (has_lost_and_found, has_trash) = (each(true, false), each(true, false))
  var strays = List<Str>()
  if has_lost_and_found { strays.push("lost+found") }
  if has_trash { strays.push(trash) }
  folders = strays.map(it => "{it}/")
  with_old_jobs(folders.map(it => (it[..], "")), process => {
    make_all([job("12 Roof")])
    if has_trash and each(true, false) {
      make_all([job("13 Eaves")])
      rename(job("13 Eaves"), "{trash}/13 Eaves")
    }

    write(request_in(old_5), "")
    wait(a_while)
    remove("{old_5}/Sign-off.txt")
    stop(process)
    copy_tree("root", "backup")
    unpack("backup", strays, "lost")
    _ = start_watcher(quick_settle)
    write(inspection_form, `v2 {{name}}`)
    wait(a_while)
    expect form_in(job("12 Roof")) == "v2 12 Roof" and all_in(old_5) == old_5_without_sign_off
    expect listed().filter(it => not it.starts_with(trash) and not it.ends_with(")"))
      == ["{old_5}/Sign-off.txt"]
    expect remark_on("{old_5}/Sign-off.txt") == "not updated: it was deleted or moved"
  })
}

table Stray      | path: Str {
  lost_and_found | "lost+found"
  trash          | ".Trash-1000"
  cache          | ".cache"
}

table Discarded | path: Str {
  new_job       | "Quay/Inspections/2 Roof"
  asked_job     | "Quay/Inspections/5 Old"
  copied_job    | "Quay/Inspections/8 New"
  site          | "Quay"
  templates     | "Templates"
}

// Each is put in a stray folder, either before the backup or once the watcher has been stopped.
type Discards = List<(Discarded, Stray, Bool)> where it.size <= 3

// Returns what's in the site after a restore, and what the report says of it. `place` is the folder
// that the stray ones are in.
fn end_of_restore(discards: [(Discarded, Stray, Bool)], place: Str) -> List<Text> {
  var found = List<Text>()
  with_old_jobs([], process => {
    beside_root(top => {
      for (_, stray, _) in discards { top.make_folders("{place}/{stray.path}/files") }
    })

    wait(5s)
    make(roof)
    write(request_in(old_5), "")
    wait(5s)
    remove("{old_5}/Sign-off.txt")
    copy_tree("root/{old_5}", "root/{job("8 New")}")
    for is_now_stopped in [false, true] {
      wait(5s)
      if is_now_stopped {
        stop(process)
        copy_tree("root", "backup")
      }

      for n, (discarded, stray, is_stopped) in discards {
        // The backup has to have a site and templates.
        if is_now_stopped == (is_stopped or discarded is :site | :templates)
            and inode_of(discarded.path) is not none {
          move_tree("root/{discarded.path}", "{place}/{stray.path}/files/{n}")
        }
      }
    }

    unpack("backup", Stray.all.map(it => it.path), "lost")
    write(inspection_form, `v2 {{name}}`)
    _ = start_watcher(quick_settle)
    found = all_in("Quay")
      + listed().filter(it => it.starts_with("Quay")).map(it => "{it}: {remark_on(it)}")
  })

  found
}

test "whatever hidden folders and lost+found hold, a restore ends as it would without them" (
  discards: Discards,
) with scenarios {
  set_time_limit(120s)
  expect end_of_restore(discards, "root") == end_of_restore(discards, "elsewhere")
}
