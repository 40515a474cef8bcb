// Requests that come with their folders, and so don't count.
import file_details
import io
import server/scenarios { HostProcess, wait }
import ../names
import ./helpers/activity { add_to_log, keep_logging }
import ./helpers/machine {
  Destination, a_while, all_in, beside_root, by_hand, copy_tree, is_report_empty, listed, make,
  make_all, move_tree, quick_settle, remark_on, remove, rename, request_in, restore, start_watcher,
  stop, text_of, write,
}
import ./helpers/trees {
  NameKind, Site, form_in, job, old_5, old_5_without_sign_off, old_6, roof, with_coordinator,
  with_old_jobs,
}

test "a request that comes with a copy is listed while that goes on, and afterwards"
    with scenarios {
  with_old_jobs([("Form details.txt", "client: TBC")], _ => {
    (asked, unfit, other) = (job("1 A", "Dock"), job("Gutters", "Dock"), job("2 B", "Dock"))
    for folder in [asked, unfit] { write(request_in(folder), "") }
    make(other)
    keep_logging("{other}/video", 9)
    expect all_in(asked) == ["Furnish me="]
    waiting = "not furnished yet: it may be part of a copy that's still going on"
    advice = "Its request came with the folder, so save that again once the copy has ended"
    expect remark_on(asked) == "{waiting}. {advice}"
    expect remark_on(unfit) == "{waiting}, and no template fits. {advice}"
    wait(3s)
    expect form_in(asked) is none and form_in(other) is none
    expect listed() == ["Folders left alone (3)", asked, other, unfit]
    expect remark_on(asked) == came_with_remark and remark_on(unfit) == came_with_remark
  })
}

const came_with_remark = "not furnished: its request came with the folder. "
  + "To ask again, save the request, or remove it and put it back"

test "a met request brings no deleted form back in its folder's copies" with scenarios {
  with_coordinator([], (edit coordinator) => {
    (eight, nine) = (job("8 New"), job("9 New"))
    coordinator.ask(old_5)
    remove("{old_5}/Sign-off.txt")
    coordinator.change(() => {
      // The original is kept, or the simulated disk would give its inode to the copy.
      move_tree("root/{old_5}", "outside")
      copy_tree("outside", "root/{old_5}")
    })

    coordinator.change(() => copy_tree("root/{old_5}", "root/{eight}"))
    for folder in [old_5, eight] {
      expect all_in(folder) == old_5_without_sign_off and remark_on(folder) == came_with_remark
    }

    coordinator.change(() => rename(eight, nine))
    coordinator.restart()
    expect all_in(nine) == old_5_without_sign_off and remark_on(nine) == came_with_remark

    coordinator.ask(nine)
    expect form_in(nine) == "9 New" and text_of("{nine}/Checklist 9.txt") == "New for Harbour Board"
    expect listed() == ["Folders left alone (1)", old_5]
  })
}

test "a request in a copy that pauses doesn't keep a signed form out" with scenarios {
  with_old_jobs([], _ => {
    folder = job("7 Slab")
    write(request_in(folder), "")
    write("{folder}/a.jpg", "a")
    wait(5s)
    if form_in(folder) is none { write("{folder}/Sign-off.txt", "signed") }
    wait(a_while)
    expect all_in(folder) == ["Furnish me=", "Sign-off.txt=signed", "a.jpg=a"]
    expect remark_on(folder) == came_with_remark

    remove(request_in(folder))
    write(request_in(folder), "")
    wait(a_while)
    expect all_in(folder) == [
      "Checklist 7.txt=Slab for Harbour Board",
      "Furnish me=",
      "Photos/",
      "Sign-off.txt=signed",
      "a.jpg=a",
    ]
  })
}

test "a request that's made while the watcher is stopped counts only in a folder that it knew"
    with scenarios {
  with_old_jobs([], process => {
    stop(process)
    wall = job("6 Wall")
    for folder in [old_5, wall] {
      write(request_in(folder), "")
      write("{folder}/b.jpg", "b")
    }

    _ = start_watcher(quick_settle)
    expect form_in(old_5) == "5 Old"
    expect all_in(wall) == ["Furnish me=", "b.jpg=b"] and remark_on(wall) == came_with_remark
  })
}

test "after a quick copy, asking again works as soon as the report says to" with scenarios {
  with_old_jobs([], _ => {
    folder = job("7 Slab", each("Quay", "Dock"))
    write(request_in(folder), "")
    keep_logging("{old_6}/video", 2)  // This may be more of the same copy.
    for _ in 0..100 {
      if not remark_on(folder).contains("came with the folder") { wait(100ms) }
    }

    write(request_in(folder), "")
    wait(a_while)
    expect form_in(folder) == "7 Slab"
  })
}

// How a job turns up with its request. A `late` copy writes that last, and a `hidden` one is made
// under a hidden name.
type Transfer = quick | pausing | late | hidden | moved

// What's become of the watcher meanwhile.
type WatcherState = running | stopped | restored(Destination) | census_lost

// Nothing here is a person asking.
type LaterEvent =
  | rename_to(NameKind)
  | restart
  | restore(Destination)
  | change_mode
  | rename_request
  | trash_and_back
  | out_and_back
  | duplicate

type LaterEvents = List<LaterEvent> where it.size <= 5
type WayToAsk = save | save_while_stopped | make_again | move_away_and_back | add_another

type ArrivedJob {
  process: HostProcess,
  site: Text,
  number: Int = 7,
  name_kind: NameKind = :fitting,
  request: Text = "Furnish me",
}

fn ArrivedJob.folder(self) -> Text {
  name = match @name_kind {
    :fitting => "{@number} Slab"
    :unfitting => "Slab{@number}"
    :placeholder => "New folder ({@number})"
  }

  job(name, @site)
}

fn ArrivedJob.other_request(self) -> Text {
  if @request == "Furnish me" { "furnish me.txt" } else { "Furnish me" }
}

fn ArrivedJob.meanwhile(edit self, watcher_state: WatcherState, deed: fn()) {
  if watcher_state is :running { return deed() }
  stop(@process)
  deed()
  if watcher_state is :census_lost { remove(".furnish/census") }
  if watcher_state is :restored(destination) { restore(destination) }
  @process = start_watcher(quick_settle)
}

fn bring_job(folder: Str, transfer: Transfer) {
  first: Text = match transfer {
    :hidden => "root/.part"
    :moved => "outside"
    else => "root/{folder}"
  }

  if transfer is :late {
    make(folder)
    keep_logging("{folder}/a.jpg", 3)
  }

  for name in ["Furnish me", "a.jpg"] {
    beside_root(top => {
      top.make_folders(first)
      top.save("{first}/{name}", "")
    })

    if transfer is :pausing | :hidden { wait(5s) }
  }

  if transfer is :hidden | :moved {
    make(names.parent(folder))
    move_tree(first, "root/{folder}")
  }
}

fn ArrivedJob.undergo(edit self, event: LaterEvent) {
  folder = @folder()
  match event {
    :rename_to(name_kind) => {
      @name_kind = name_kind
      if @folder() != folder { rename(folder, @folder()) }
    }
    :restart => @meanwhile(:stopped, () => {})
    :restore(destination) => @meanwhile(:restored(destination), () => {})
    :change_mode =>
      by_hand(root => file_details.set_metadata(root, "{folder}/{@request}", mode: 0o640))
    :rename_request => {
      rename("{folder}/{@request}", "{folder}/{@other_request()}")
      @request = @other_request()
    }
    :trash_and_back | :out_and_back => {
      away = if event is :trash_and_back { "root/.trashed" } else { "away" }
      move_tree("root/{folder}", away)
      wait(5s)
      move_tree(away, "root/{folder}")
    }
    :duplicate => {
      @number += 1
      copy_tree("root/{folder}", "root/{@folder()}")
    }
  }
}

fn ArrivedJob.ask(edit self, way_to_ask: WayToAsk) {
  (folder, request) = (@folder(), "{@folder()}/{@request}")
  match way_to_ask {
    :save => by_hand(root => add_to_log(root, request))
    :save_while_stopped => @meanwhile(:stopped, () => write(request, ""))
    :make_again => {
      remove(request)
      write(request, "")
    }
    :move_away_and_back => {
      move_tree("root/{request}", "desktop")
      move_tree("desktop", "root/{request}")
    }
    :add_another => write("{folder}/{@other_request()}", "")
  }
}

test "however a job comes with a request, it's listed and gets nothing until a person asks" (
  transfer: Transfer,
  site: Site,
  watcher_state: WatcherState,
  later_events: LaterEvents,
  way_to_ask: WayToAsk,
) with scenarios {
  set_time_limit(120s)
  with_old_jobs([], process => {
    make_all([roof])
    var it = ArrivedJob { process, site: if site is :quay { "Quay" } else { "Dock" } }
    first = it.folder()
    it.meanwhile(watcher_state, () => bring_job(first, transfer))
    for event in [LaterEvent.rename_to(:fitting)] + later_events + [:rename_to(:fitting)] {
      it.undergo(event)
      wait(5s)
      expect all_in(it.folder()) == ["{it.request}=", "a.jpg="].sorted()
      expect remark_on(it.folder()) == came_with_remark
    }

    it.ask(way_to_ask)
    wait(5s)
    expect form_in(it.folder()) == "{it.number} Slab"
  })
}

test "a request counts as soon as a move has ended, even while a copy holds the folder up"
    with scenarios {
  with_old_jobs([], _ => {
    copy_tree("root/{old_5}", "outside")
    move_tree("outside", "root/{roof}")
    wait(200ms)
    write(request_in(roof), "")
    keep_logging("{old_6}/video", each(0, 9))
    wait(5s)
    expect form_in(roof) == "2 Roof"
  })
}

test "a request that comes back with a furnished folder doesn't get it another template"
    with scenarios {
  with_coordinator([], (edit coordinator) => {
    make_all([roof])
    move_tree("root/{roof}", "outside")
    rename("Templates/Inspection", "Templates/Visit")
    write("Templates/Visit/Permit.txt", "permit")
    by_hand(_ => io.save("outside/Furnish me", ""))
    wait(a_while)
    coordinator.change(() => move_tree("outside", "root/{roof}"))
    expect text_of("{roof}/Permit.txt") is none and remark_on(roof).contains("came with the folder")
    coordinator.ask(roof)
    expect text_of("{roof}/Permit.txt") == "permit" and is_report_empty()
  })
}
