// Folders that are copied or moved in, and fresh ones that are made meanwhile.
import io
import tasks
import unix
import server/scenarios { HostProcess, read_file, start_command, wait }
import ../names
import ./helpers/machine {
  Second, a_while, beside_root, by_hand, files_after_a_while, files_in, make, move_in_empty, rename,
  report_after_a_while, start_watcher, stop, write,
}
import ./helpers/trees { Site, roof, with_two_templates, with_watcher }

test "a folder that's moved in isn't furnished, even if it's empty or renamed later"
    with scenarios {
  with_watcher(() => {
    move_in_empty(roof)
    expect files_after_a_while(roof).is_empty()
    rename(roof, "Quay/Inspections/3 Roof")
    expect files_after_a_while("Quay/Inspections/3 Roof").is_empty()
  })
}

test "nothing in a slow copy is furnished, not even a folder that stays empty" with scenarios {
  with_watcher(() => {
    make("Dock/Deliveries/Empty")
    for n in 0..5 {
      wait(2s)
      write("Dock/Deliveries/Sand/{n}", "x")
    }

    make("Dock/Deliveries/Last")
    expect files_after_a_while("Dock").all(file => file.ends_with("=x"))
    make("Dock/Deliveries/Rebar")
    expect files_after_a_while("Dock/Deliveries/Rebar") == ["Docket.txt=Rebar"]
  })
}

test "a fresh folder isn't furnished while a file is still on its way into it" with scenarios {
  with_watcher(() => {
    make("Quay/Deliveries/New Folder")
    wait(a_while)
    by_hand(root => {
      file = root.create_new("Quay/Deliveries/New Folder/Video", none)
      root.rename("Quay/Deliveries/New Folder", "Quay/Deliveries/Rebar")
      _ = tasks.sleep(5m)
      expect root.list_names("Quay/Deliveries/Rebar") == ["Video"]
      file.close()
    })

    expect files_after_a_while("Quay/Deliveries/Rebar") == ["Docket.txt=Rebar", "Video="]
  })
}

test "a folder that a copy makes ahead of time isn't furnished while it waits its turn"
    with scenarios {
  with_watcher(() => {
    make("Quay/Deliveries/Later")
    by_hand(root => {
      file =
        root.create_new("{each("Quay/Deliveries/Sand", "Quay/Inspections/1 Piles")}/Video", none)
      pause = each(2s, 1m)
      for _ in 0..5 {
        file.add("x")
        _ = tasks.sleep(pause)
      }

      file.close()
    })

    write("Quay/Deliveries/Later/Photo", "x")
    expect files_after_a_while("Quay/Deliveries/Later") == ["Photo=x"]
  })
}

test "a long copy doesn't hold up a folder that someone makes meanwhile" with scenarios {
  with_watcher(() => {
    for n in 0..10 {
      write("Quay/Deliveries/Copy/{n}", "x")
      wait(1s)
      if n == 3 { make("Quay/Deliveries/Rebar") }
    }

    expect files_in("Quay/Deliveries/Rebar") == ["Docket.txt=Rebar"]
  })
}

test "a folder that's made just as a copy begins is furnished when it ends" with scenarios {
  with_watcher(() => {
    make("Quay/Deliveries/Rebar")
    for n in 0..10 {
      write("Quay/Deliveries/Copy/{n}", "x")
      wait(1s)
    }

    expect files_after_a_while("Quay/Deliveries/Rebar") == ["Docket.txt=Rebar"]
  })
}

// Several people and programs are at work at once. Each does one of these.
type Activity =
  | make_folder
  | save_file
  | move_in(is_empty: Bool)
  | move_old_folder
  | copy_in_order(Pace)
  | copy_folders_first(Pace, begins_in_old_folder: Bool)

// How a copier fills a folder: with one file, with one every 2 seconds, or with one that stalls. A
// staged copy is a steady one whose files are written outside the tree, and then moved in.
type Pace = quick | steady | stalling | staged

type Activities = List<(Activity, Site, Second)> where it.size <= 5

// What happens to the watcher meanwhile.
type Interruption = pause(length: Second) | restart

type Action =
  | make(Text)
  | save(Text)
  | open(Text)
  | close(Text)
  | move(Text, Text)
  | signal(unix.SignalKind)
  | restart

// What they do in each second, and which of the folders that they bring are fresh.
type Timetable { actions: List<(Int, Action)> = [], is_fresh: Map<Text, Bool> = Map() }

// Returns the second in which the copier can go on.
fn Timetable.fill(edit self, folder: Str, pace: Pace, at: Int) -> Int {
  if pace is :stalling {
    @actions.extend([(at, Action.open("{folder}/video")), (at + 9, Action.close("{folder}/video"))])
    return at + 10
  }

  count = if pace is :quick { 1 } else { 5 }
  for n in 0..count {
    (second, file) = (at + 2 * n, "{folder}/{n}")
    if pace is :staged {
      @actions.extend([(second, Action.save("staged")), (second, Action.move("staged", file))])
    } else {
      @actions.push((second, :save(file)))
    }
  }

  at + 2 * count - 1
}

// Each activity has folders of its own, whose paths begin with `own`.
fn Timetable.add(edit self, activity: Activity, own: Str, start: Int) {
  match activity {
    :make_folder => @actions.push((start, :make(own)))
    :save_file => return @actions.push((start, :save("{own} old/note")))
    :move_in(is_empty) => {
      outside = "outside/{names.last(own)}"
      @actions.push((start, :make(outside)))
      if not is_empty { @actions.push((start, :save("{outside}/photo"))) }
      @actions.push((start, :move(outside, own)))
    }
    :move_old_folder => return @actions.push((start, :move("{own} old", "{own} moved")))
    :copy_in_order(pace) => {
      @actions.push((start, :make(own)))
      _ = @fill(own, pace, start)
    }
    :copy_folders_first(pace, begins_in_old_folder) => {
      // The last may be at another site.
      folders = [copy own, "{own} b", "root/Dock/Deliveries/{names.last(own)} c"]
      for folder in folders {
        @actions.push((start, :make(folder)))
        @is_fresh[folder] = false
      }

      var at = start + 1
      if begins_in_old_folder { at = @fill("{own} old", pace, at) }
      for folder in folders { at = @fill(folder, pace, at) }
    }
  }

  @is_fresh[own] = activity is :make_folder
}

fn Timetable.play(self, top: io.Folder, process: HostProcess) fails io.Error {
  var open_files = Map<Text, io.File>(), now = 0
  for (at, action) in @actions.sorted_by(it => it.0) {
    if at > now { _ = tasks.sleep(1s * (at - now)) }
    now = at
    match action {
      :make(path) => top.make_folders(path)
      :save(path) => top.save(path, "x")
      :open(path) => open_files[path] = top.create_new(path, none)
      :close(path) => (open_files.swap_remove(path) else panic("it was opened")).close()
      :move(from, to) => top.rename_new(from, to)
      :signal(kind) => process.signal(kind)
      :restart => {
        stop(process)
        _ = start_command("root")
      }
    }
  }
}

fn check_activities(
  activities: [(Activity, Site, Second)],
  interruption: (Interruption, Second)? = none,
) {
  with_two_templates(() => {
    var timetable = Timetable {}
    make("Dock/Deliveries")
    for n, (activity, site, start) in activities {
      own = "{if site is :quay { "Quay" } else { "Dock" }}/Deliveries/Job {n}"
      make("{own} old")
      timetable.add(activity, "root/{own}", start)
    }

    match interruption {
      none => {}
      some((:restart, at)) => timetable.actions.push((at, :restart))
      some((:pause(length), at)) =>
        timetable.actions.extend([(at, Action.signal(:stop)), (at + length, Action.signal(:cont))])
    }

    process = start_watcher()
    beside_root(top => timetable.play(top, process))
    report = report_after_a_while()
    for path, is_fresh in timetable.is_fresh {
      expect (read_file("{path}/Docket.txt") is not none) == is_fresh
      expect report.contains("  {path.trim_prefix("root/")}\n      not furnished") == not is_fresh
    }

    dockets = (files_in("Quay") + files_in("Dock")).count(file => file.contains("Docket"))
    expect dockets == timetable.is_fresh.count((_, is_fresh) => is_fresh)
  })
}

test "in any mix of copies, moves and fresh folders, just the fresh ones are furnished" (
  activities: Activities,
) with scenarios {
  set_time_limit(120s)
  check_activities(activities)
}

// Whether a watcher that starts in the middle of it can still tell what's going on.
fn leaves_signs(activity: Activity) -> Bool {
  activity is not :move_in(true) | :copy_folders_first(:stalling, true)
}

test "just the fresh folders are furnished, even if the watcher is held up or restarted" (
  activities: Activities,
  interruption: Interruption,
  at: Second,
) with scenarios {
  set_time_limit(120s)
  check_activities(
    activities.filter(it => interruption is :pause(_) or leaves_signs(it.0)),
    (interruption, at),
  )
}

test "other writing doesn't hide a copy that makes its folders first" with scenarios {
  other: Activity = each(:save_file, :copy_in_order(:steady), :copy_in_order(:stalling))
  (other_start, copy_start) = each((0, 2), (6, 0))
  copier = Activity.copy_folders_first(each(:steady, :stalling), each(true, false))
  check_activities([(other, :quay, other_start), (copier, :quay, copy_start)])
}

test "a copy isn't over if its stalled file is closed just as the watcher looks" with scenarios {
  check_activities([
    (:copy_in_order(:stalling), :dock, 3),
    (:copy_folders_first(:steady, false), :dock, 3),
    (:copy_folders_first(:stalling, false), :dock, 7),
    (:copy_folders_first(:steady, false), :dock, 4),
  ])
}

test "a copier's folders turned up together, even if the watcher was held up between them"
    with scenarios {
  activities: Activities = [(:save_file, :dock, 0), (:copy_folders_first(:steady, true), :dock, 0)]
  check_activities(activities, (:pause(each(1, 3)), 0))
}

test "a folder that's made ahead of time waits, even inside one that's older" with scenarios {
  with_watcher(() => {
    for path in ["Dock", "Dock/Deliveries", "Dock/Deliveries/Later"] {
      wait(2s)
      make(path)
    }

    for n in 0..6 {
      write("Quay/Deliveries/Sand/{n}", "x")
      wait(2s)
    }

    write("Dock/Deliveries/Later/Photo", "x")
    expect files_after_a_while("Dock") == ["Deliveries/Later/Photo=x"]
  })
}

test "a folder that's made ahead of time waits while a copy goes from one old folder to the next"
    with scenarios {
  with_watcher(() => {
    make("Quay/Deliveries/Later")
    for folder in ["Deliveries/Sand", "Inspections/1 Piles", "Deliveries/Later"] {
      for n in 0..4 {
        wait(2s)
        write("Quay/{folder}/{n}", "x")
      }
    }

    expect files_after_a_while("Quay/Deliveries/Later") == ["0=x", "1=x", "2=x", "3=x"]
  })
}

test "a folder that's made ahead of time waits, even if the watcher is held up meanwhile"
    with scenarios {
  with_two_templates(() => {
    process = start_watcher()
    make("Quay/Deliveries/Later")
    held_up_at = each(0, 2)
    for n in 0..20 {
      wait(1s)
      if n == held_up_at { process.signal(:stop) }
      if n == 10 { process.signal(:cont) }
      write("Quay/Deliveries/Sand/{n}", "x")
    }

    expect files_in("Quay/Deliveries/Later").is_empty()
  })
}

test "a folder that's made ahead of time waits for a copier that moves finished files in"
    with scenarios {
  with_watcher(() => {
    for name in ["First", "Later"] { make("Quay/Deliveries/{name}") }
    for n in 0..10 {
      by_hand(_ => {
        io.save("staged", "x")
        io.rename("staged", "root/Quay/Deliveries/First/{n}")
      })

      wait(1s)
    }

    expect files_in("Quay/Deliveries/Later").is_empty()
  })
}

test "a folder that's made ahead of time waits for a stalled copy, even across a restart"
    with scenarios {
  with_two_templates(() => {
    process = start_watcher()
    by_hand(root => {
      for name in ["First", "Later"] { root.make_folders("Quay/Deliveries/{name}") }
      file = root.create_new("Quay/Deliveries/First/Video", none)
      _ = tasks.sleep(a_while)
      stop(process)
      _ = start_watcher()
      expect root.list_names("Quay/Deliveries/Later").is_empty()
      file.close()
    })
  })
}

test "a long copy of many folders holds up a fresh one only briefly" with scenarios {
  with_watcher(() => {
    top = each("Quay/Deliveries", "Quay/Deliveries/Copy")
    for n in 0..20 {
      write("{top}/{n}/Photo", "x")
      wait(1s)
      if n == 5 { make("Quay/Deliveries/Rebar") }
    }

    expect files_in("Quay/Deliveries/Rebar") == ["Docket.txt=Rebar"]
  })
}

test "the watcher's own work doesn't hold up a fresh folder" with scenarios {
  with_watcher(() => {
    make(roof)
    wait(a_while)
    make("Quay/Deliveries/Lime")
    write("Templates/Inspection/Photos/Notes.txt", "revised")
    wait(2s)
    make("Quay/Deliveries/Rebar")
    wait(3.5s)
    expect files_in("Quay/Deliveries/Rebar") == ["Docket.txt=Rebar"]
  })
}
