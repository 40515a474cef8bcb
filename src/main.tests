// The scenes that haven't been sorted into scenes/ by their subjects.
import file_details
import sim
import server/scenarios {
  HostProcess, main_host, read_file_bytes, run_command, start_command, wait,
}
import ./scenes/helpers/machine {
  Destination, a_while, all_in, beside_root, by_hand, copy_tree, files_in, inode_of, kill, listed,
  make, make_all, move_tree, quick_settle, remark_on, remove, rename, report_after_a_while,
  request_in, restore, start_watcher, stop, text_of, unpack, write,
}
import ./scenes/helpers/trees {
  five_as_left, form_in, inspection_form, job, no_fit_remark, old_5, old_6, roof, with_machine,
  with_old_jobs, with_watcher,
}

test "a wrong root, a wrong option and a second watcher are refused" with scenarios {
  with_watcher(() => {
    expect run_command("nowhere").exit_code == 2
    expect run_command("root/Quay").exit_code == 2
    expect run_command("root --settle 0s").exit_code == 2
    expect run_command("root").stderr == "furnish: another watcher is using root\n"
    expect run_command("--help").stdout.contains("usage")
  })
}

test "the report lists what a revision left alone, and is the same after a restart" with scenarios {
  with_machine(() => {
    process = start_watcher()
    for name in ["A", "B", "C", "New Folder"] { make("Quay/Deliveries/{name}") }
    wait(a_while)
    write("Quay/Deliveries/A/Docket.txt", "mine")
    remove("Quay/Deliveries/B/Docket.txt")
    write("Quay/Deliveries/Copy/Photos/1", "x")
    write("Templates/Delivery/Docket.txt", `Docket for {{name}}`)
    expected = """
      Furnishing report
      This file is rewritten whenever something in it changes.

      Forms and subfolders left alone (2)
        Quay/Deliveries/A/Docket.txt
            not updated: it has been edited
        Quay/Deliveries/B/Docket.txt
            not updated: it was deleted or moved

      Folders waiting for a name (1)
        Quay/Deliveries/New Folder
            it will be looked at when it's renamed

      Folders left alone (1)
        Quay/Deliveries/Copy
            not furnished: it was copied in, or came with contents

      """
    expect report_after_a_while() == expected
    expect files_in("Quay/Deliveries").first_items(2)
      == ["A/Docket.txt=mine", "C/Docket.txt=Docket for C"]

    stop(process)
    remove("Furnishing report.txt")
    _ = start_watcher()
    expect report_after_a_while() == expected

    for name in ["A", "B", "Copy", "New Folder"] { remove("Quay/Deliveries/{name}") }
    expect report_after_a_while().ends_with("Nothing has been left alone.\n")
  })
}

test "the watcher stops if its records are removed, and then puts nothing back" with scenarios {
  with_machine(() => {
    process = start_watcher()
    make("Quay/Deliveries/Rebar")
    wait(a_while)
    remove(".furnish")
    remove("Quay/Deliveries/Rebar/Docket.txt")
    expect process.wait_for_exit(a_while) == 1
    _ = start_watcher()
    expect files_in("Quay/Deliveries/Rebar").is_empty()
  })
}

test "in a restored tree, a copy isn't taken for the folder that once had its path" with scenarios {
  with_machine(() => {
    process = start_watcher()
    make("Quay/Deliveries/Rebar")
    wait(a_while)
    rename("Quay/Deliveries/Rebar", "Quay/Archived")
    write("Quay/Deliveries/Rebar/Photo", "x")
    wait(a_while)
    stop(process)
    restore(:new_root)
    write("Templates/Delivery/Ticket.txt", "new")
    _ = start_watcher()
    expect files_in("Quay/Deliveries/Rebar") == ["Photo=x"]
  })
}

test "a tree that's restored from a backup is still kept up to date, and gets nothing back"
    with scenarios {
  with_machine(() => {
    process = start_watcher()
    for name in ["A", "B"] { make("Quay/Deliveries/{name}") }
    wait(a_while)
    remove("Quay/Deliveries/B/Docket.txt")
    stop(process)
    restore(each(:new_root, :same_root))
    write("Templates/Delivery/Docket.txt", "revised")
    _ = start_watcher()
    expect files_in("Quay/Deliveries") == ["A/Docket.txt=revised", "Sand/Weight.txt=old"]
    expect report_after_a_while().contains("B/Docket.txt\n      not updated: it was deleted")
  })
}

test "new Templates alone don't make a restored tree" with scenarios {
  with_machine(() => {
    stop(start_watcher())
    rename("Templates", "Old templates")
    write("Templates/Delivery/applies-to.txt", "*/Deliveries/*")
    write("Templates/Delivery/Docket.txt", "new")
    make("Quay/Deliveries/Rebar")
    _ = start_watcher()
    expect files_in("Quay/Deliveries/Rebar") == ["Docket.txt=new"]
  })
}

table Berth | path: Str {
  delivery  | "Quay/Deliveries/Rebar"
  unnamed   | "Quay/Deliveries/New Folder"
  archive   | "Quay/Archived"
}

type Chore =
  | make(Berth)
  | copy_in(Berth)
  | move(Berth, Berth)
  | add_photo(Berth)
  | delete_docket(Berth)

type Chores = List<Chore> where it.size <= 6

fn do_chores(chores: [Chore]) {
  for chore in chores {
    by_hand(root => match chore {
      :make(berth) => root.make_folders(berth.path)
      :copy_in(berth) | :add_photo(berth) => if root.exists(berth.path)
          == (chore is :add_photo(_)) {
        root.make_folders(berth.path)
        root.save("{berth.path}/Photo", "x")
      }
      :move(from, to) => if root.exists(from.path) and not root.exists(to.path) {
        root.rename_new(from.path, to.path)
      }
      :delete_docket(berth) => root.remove("{berth.path}/Docket.txt")
    })

    wait(a_while)
  }
}

// Returns the report, and all that's in the tree.
fn end_of_history(before: [Chore], restored_to: Destination?, after: [Chore]) -> List<Text> {
  var found = List<Text>()
  with_machine(() => {
    // Each delivery has a subfolder that only the nesting rule keeps from being furnished.
    write("Templates/Delivery/applies-to.txt", "**/Deliveries/*")
    make("Templates/Delivery/Deliveries/Part")
    process = start_watcher()
    do_chores([:make(:delivery)] + before)
    stop(process)
    if restored_to is some(destination) { restore(destination) }
    write("Templates/Delivery/Docket.txt", "revised")
    _ = start_watcher()
    do_chores(after)
    found = [report_after_a_while()] + all_in("Quay")
  })

  found
}

test "whatever its folders have been through, a restored tree goes on as the original would" (
  before: Chores,
  destination: Destination,
  after: Chores,
) with scenarios {
  set_time_limit(120s)
  expect end_of_history(before, destination, after) == end_of_history(before, none, after)
}

test "running out of watches stops the watcher with a hint" with scenarios {
  with_machine(() => {
    main_host().edit_disk(disk => disk.max_watches = 2)
    result = run_command("root")
    expect result.exit_code == 1 and result.stderr.contains("max_user_watches")
  })
}

test "a request in a folder that was already there still counts once the tree is restored"
    with scenarios {
  with_old_jobs([], process => {
    rename(old_5, roof)
    wait(5s)
    stop(process)
    for folder in [roof, old_6] { write(request_in(folder), "") }
    restore(each(:new_root, :same_root))
    _ = start_watcher(quick_settle)
    expect form_in(roof) == "2 Roof" and text_of("{old_6}/Checklist 6.txt") is not none
  })
}

const trash = ".Trash-1000"

test "a restore is recognized with lost+found or the trash left in the root" with scenarios {
  (has_lost_and_found, has_trash) = (each(true, false), each(true, false))
  var strays = List<Str>()
  if has_lost_and_found { strays.push("lost+found") }
  if has_trash { strays.push(trash) }
  folders = strays.map(it => "{it}/")
  with_old_jobs(folders.map(it => (it[..], "")), process => {
    make_all([job("12 Roof")])
    if has_trash and each(true, false) {
      make_all([job("13 Eaves")])
      rename(job("13 Eaves"), "{trash}/13 Eaves")
    }

    write(request_in(old_5), "")
    wait(a_while)
    remove("{old_5}/Sign-off.txt")
    stop(process)
    copy_tree("root", "backup")
    unpack("backup", strays, "lost")
    _ = start_watcher(quick_settle)
    write(inspection_form, `v2 {{name}}`)
    wait(a_while)
    expect form_in(job("12 Roof")) == "v2 12 Roof" and all_in(old_5) == five_as_left
    expect listed().filter(it => not it.starts_with(trash) and not it.ends_with(")"))
      == ["{old_5}/Sign-off.txt"]
    expect remark_on("{old_5}/Sign-off.txt") == "not updated: it was deleted or moved"
  })
}

table Stray      | path: Str {
  lost_and_found | "lost+found"
  trash          | ".Trash-1000"
  cache          | ".cache"
}

table Castoff | path: Str {
  new_job     | "Quay/Inspections/2 Roof"
  asked_job   | "Quay/Inspections/5 Old"
  copied_job  | "Quay/Inspections/8 New"
  site        | "Quay"
  templates   | "Templates"
}

// Each is put in a stray folder, either before the backup or once the watcher has been stopped.
type Castoffs = List<(Castoff, Stray, Bool)> where it.size <= 3

// Returns what's in the site after a restore, and what the report says of it. `place` is the folder
// that the stray ones are in.
fn end_of_restore(castoffs: [(Castoff, Stray, Bool)], place: Str) -> List<Text> {
  var found = List<Text>()
  with_old_jobs([], process => {
    beside_root(top => {
      for (_, stray, _) in castoffs { top.make_folders("{place}/{stray.path}/files") }
    })

    wait(5s)
    make(roof)
    write(request_in(old_5), "")
    wait(5s)
    remove("{old_5}/Sign-off.txt")
    copy_tree("root/{old_5}", "root/{job("8 New")}")
    for is_now_stopped in [false, true] {
      wait(5s)
      if is_now_stopped {
        stop(process)
        copy_tree("root", "backup")
      }

      for n, (castoff, stray, is_stopped) in castoffs {
        // The backup has to have a site and templates.
        if is_now_stopped == (is_stopped or castoff is :site | :templates)
            and inode_of(castoff.path) is not none {
          move_tree("root/{castoff.path}", "{place}/{stray.path}/files/{n}")
        }
      }
    }

    unpack("backup", Stray.all.map(it => it.path), "lost")
    write(inspection_form, `v2 {{name}}`)
    _ = start_watcher(quick_settle)
    found = all_in("Quay")
      + listed().filter(it => it.starts_with("Quay")).map(it => "{it}: {remark_on(it)}")
  })

  found
}

test "whatever hidden folders and lost+found hold, a restore ends as it would without them" (
  castoffs: Castoffs,
) with scenarios {
  set_time_limit(120s)
  expect end_of_restore(castoffs, "root") == end_of_restore(castoffs, "elsewhere")
}

fn give_templates(folder: Str) {
  copy_tree("root/Templates", "{folder}/Templates")
  beside_root(top => {
    top.save("{folder}/Templates/Inspection/applies-to.txt", `Inspections/{{number}} {{subject}}`)
  })
}

fn link(name: Str, folder: Str) {
  beside_root(top => file_details.make_symlink_below(top, name, folder))
}

// Starts a watcher, and returns none if it's refused because of another.
fn try_watcher(folder: Str) -> HostProcess? {
  process = start_command("{folder} {quick_settle}")
  wait(5s)
  code = process.exit_code() else return process
  expect code == 1 and process.stderr().contains("another watcher")
  none
}

test "a watcher is refused inside another's tree, or around it" with scenarios {
  with_old_jobs([], outer => {
    for folder in ["root/Quay", "beside"] { give_templates(folder) }
    link("shortcut", "root/Quay")
    before = all_in("Quay")
    expect try_watcher("root/Quay") is none and try_watcher("shortcut") is none
    expect all_in("Quay") == before

    make_all(List.filled_by(20, n => job("{n} Roof")))
    for n in 0..20 {
      expect all_in(job("{n} Roof"))
        == ["Checklist {n}.txt=Roof for Harbour Board", "Photos/", "Sign-off.txt={n} Roof"]
    }

    kill(outer)
    expect try_watcher("root/Quay") is not none
    state = read_file_bytes("root/.furnish/census")
    expect try_watcher("root") is none and try_watcher("beside") is not none
    expect read_file_bytes("root/.furnish/census") == state
  })
}

// Each has Templates. The last two are beside the others, though their names begin alike.
table Territory | path: Str {
  top           | "top"
  middle        | "top/a"
  bottom        | "top/a/b/c"
  branch        | "top/a/d"
  neighbor      | "top/ab"
  other_top     | "top2"
}

type Spelling = plain | by_link | roundabout
type Shift = start(Territory, Spelling) | start_together(Territory, Territory) | kill(Territory)
type Shifts = List<Shift> where it.size <= 8

fn overlap(one: Territory, other: Territory) -> Bool {
  "{one.path}/".starts_with("{other.path}/") or "{other.path}/".starts_with("{one.path}/")
}

test "however watchers start and stop, just those run that have their trees to themselves" (
  shifts: Shifts,
) with scenarios {
  set_time_limit(120s)
  with_machine(() => {
    for it in Territory.all {
      copy_tree("root/Templates", "{it.path}/Templates")
      link("{it.name}-link", it.path)
    }

    var running = Map<Territory, HostProcess>()
    for shift in shifts {
      match shift {
        :start(it, spelling) => {
          started = try_watcher(match spelling {
            :plain => it.path
            :by_link => "{it.name}-link"
            :roundabout => "{it.path}/Templates/.."
          })

          expect (started is none) == running.any((other, _) => overlap(it, other))
          if started is some(process) { running[it] = process }
        }
        :start_together(one, other) => {
          both = [one, other].map(it => (it, start_command(it.path)))
          wait(5s)
          for (it, process) in both {
            if process.exit_code() is not none { continue }
            expect not running.any((earlier, _) => overlap(it, earlier))
            running[it] = process
          }

          expect [one, other].all(it => running.any((earlier, _) => overlap(it, earlier)))
        }
        :kill(it) => if running.swap_remove(it) is some(process) { kill(process) }
      }
    }
  })
}

test "a folder above the root that's locked by another program, or unreadable, is no obstacle"
    with scenarios {
  with_machine(() => {
    copy_tree("root/Templates", "top/a/Templates")
    is_locked = each(true, false)
    by_hand(_ => {
      _lock = if is_locked { some(io.lock("top/")) } else { none }
      if not is_locked { file_details.chmod("top", 0o111) }
      expect try_watcher("top/a") is not none
    })
  })
}

type Copier { pause: Duration, file: Text = "a.jpg", count: Int = 0 }

// Copies for that long, or until `is_done`, and returns whether it is.
fn Copier.go_on(edit self, time: Duration, is_done: fn() -> Bool) -> Bool {
  began = Clock.monotonic()
  while Clock.monotonic() - began < time and not is_done() {
    write("Archive/Job {@count}/{@file}", "")
    @count += 1
    wait(@pause)
  }

  is_done()
}

const old_gutters = "Quay/Gutters"

// Starts with a job whose sign-off has been signed.
fn with_signed_roof(settle: Duration, folders: [(Str, Str)], scene: fn()) {
  with_old_jobs([("{old_gutters}/a.jpg"[..], "a"[..])] + folders, process => {
    stop(process)
    _ = start_watcher("--settle {settle}")
    make_all([roof])
    write("{roof}/Sign-off.txt", "signed")
    wait(a_while)
    scene()
  })
}

fn ask_and_revise() {
  write(request_in(old_gutters), "")
  write(inspection_form, `v2 {{name}}`)
}

fn are_both_listed() -> Bool {
  remark_on(old_gutters) == no_fit_remark
    and remark_on("{roof}/Sign-off.txt") == "not updated: it has been edited"
}

test "the report goes on while an archive is being copied in" with scenarios {
  set_time_limit(120s)
  with_signed_roof(3s, [], () => {
    var copier = Copier { pause: 200ms }
    _ = copier.go_on(45s, () => false)
    ask_and_revise()
    expect copier.go_on(30s, are_both_listed)
  })
}

// These two are in milliseconds.
type Pause = Int where 50 <= it <= 500
type SettleTime = Int where 1000 <= it <= 3000

test "at any pace of copying, the report is as prompt as it is with none" (
  pause: Pause,
  settle: SettleTime,
  has_requests: Bool,
  is_archive_old: Bool,
  is_disk_slow: Bool,
) with scenarios {
  set_time_limit(120s)
  if not is_disk_slow { sim.set_max_delay(0ms) }
  with_signed_roof(1ms * settle, if is_archive_old { [("Archive/", "")] } else { [] }, () => {
    var copier = Copier {
      pause: 1ms * pause,
      file: if has_requests { "Furnish me" } else { "a.jpg" },
    }

    _ = copier.go_on(copier.pause * 100, () => false)

    // With no copy, a change takes the settle time and a moment. On a disk whose calls take 2 ms,
    // it also waits for the copy's turns in the same round.
    limit = 1ms * settle + if is_disk_slow { 1s } else { 250ms }
    for _ in 0..3 {
      ask_and_revise()
      expect copier.go_on(limit, are_both_listed)
      remove(request_in(old_gutters))
      write(inspection_form, `{{name}}`)
      expect copier.go_on(limit, () => not listed().any(it => it.starts_with("Quay")))
    }
  })
}
