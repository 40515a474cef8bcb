// Several watchers on one machine.
import file_details
import io
import server/scenarios { HostProcess, read_file_bytes, start_command, wait }
import ./helpers/machine { all_in, beside_root, by_hand, copy_tree, kill, make_all, quick_settle }
import ./helpers/trees { job, with_old_jobs, with_two_templates }

fn give_templates(folder: Str) {
  copy_tree("root/Templates", "{folder}/Templates")
  beside_root(top => {
    top.save("{folder}/Templates/Inspection/applies-to.txt", `Inspections/{{number}} {{subject}}`)
  })
}

fn link(name: Str, folder: Str) {
  beside_root(top => file_details.make_symlink_below(top, name, folder))
}

// Starts a watcher, and returns none if it's refused because of another.
fn try_watcher(folder: Str) -> HostProcess? {
  process = start_command("{folder} {quick_settle}")
  wait(5s)
  code = process.exit_code() else return process
  expect code == 1 and process.stderr().contains("another watcher")
  none
}

test "a watcher is refused inside another's tree, or around it" with scenarios {
  with_old_jobs([], outer => {
    for folder in ["root/Quay", "beside"] { give_templates(folder) }
    link("shortcut", "root/Quay")
    before = all_in("Quay")
    expect try_watcher("root/Quay") is none and try_watcher("shortcut") is none
    expect all_in("Quay") == before

    make_all(List.filled_by(20, n => job("{n} Roof")))
    for n in 0..20 {
      expect all_in(job("{n} Roof"))
        == ["Checklist {n}.txt=Roof for Harbour Board", "Photos/", "Sign-off.txt={n} Roof"]
    }

    kill(outer)
    expect try_watcher("root/Quay") is not none
    state = read_file_bytes("root/.furnish/census")
    expect try_watcher("root") is none and try_watcher("beside") is not none
    expect read_file_bytes("root/.furnish/census") == state
  })
}

// Each has Templates. The last two are beside the others, though their names begin alike.
table Root  | path: Str {
  top       | "top"
  middle    | "top/a"
  bottom    | "top/a/b/c"
  branch    | "top/a/d"
  neighbor  | "top/ab"
  other_top | "top2"
}

type Spelling = plain | by_link | roundabout
type Event = start(Root, Spelling) | start_together(Root, Root) | kill(Root)
type Events = List<Event> where it.size <= 8

fn overlap(one: Root, other: Root) -> Bool {
  "{one.path}/".starts_with("{other.path}/") or "{other.path}/".starts_with("{one.path}/")
}

test "however watchers start and stop, just those run that have their trees to themselves" (
  events: Events,
) with scenarios {
  set_time_limit(120s)
  with_two_templates(() => {
    for it in Root.all {
      copy_tree("root/Templates", "{it.path}/Templates")
      link("{it.name}-link", it.path)
    }

    var running = Map<Root, HostProcess>()
    for event in events {
      match event {
        :start(it, spelling) => {
          started = try_watcher(match spelling {
            :plain => it.path
            :by_link => "{it.name}-link"
            :roundabout => "{it.path}/Templates/.."
          })

          expect (started is none) == running.any((other, _) => overlap(it, other))
          if started is some(process) { running[it] = process }
        }
        :start_together(one, other) => {
          both = [one, other].map(it => (it, start_command(it.path)))
          wait(5s)
          for (it, process) in both {
            if process.exit_code() is not none { continue }
            expect not running.any((earlier, _) => overlap(it, earlier))
            running[it] = process
          }

          expect [one, other].all(it => running.any((earlier, _) => overlap(it, earlier)))
        }
        :kill(it) => if running.swap_remove(it) is some(process) { kill(process) }
      }
    }
  })
}

test "a folder above the root that's locked by another program, or unreadable, is no obstacle"
    with scenarios {
  with_two_templates(() => {
    copy_tree("root/Templates", "top/a/Templates")
    is_locked = each(true, false)
    by_hand(_ => {
      _lock = if is_locked { some(io.lock("top/")) } else { none }
      if not is_locked { file_details.chmod("top", 0o111) }
      expect try_watcher("top/a") is not none
    })
  })
}
