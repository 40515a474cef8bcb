// What the report says, and how soon.
import sim
import server/scenarios { wait }
import ./helpers/machine {
  a_while, files_in, listed, make, make_all, remark_on, remove, report_after_a_while, request_in,
  start_watcher, stop, write,
}
import ./helpers/trees {
  inspection_form, job, no_fit_remark, roof, with_old_jobs, with_sign_off, with_two_templates,
}

test "the report lists what a revision left alone, and is the same after a restart" with scenarios {
  with_two_templates(() => {
    process = start_watcher()
    for name in ["A", "B", "C", "New Folder"] { make("Quay/Deliveries/{name}") }
    wait(a_while)
    write("Quay/Deliveries/A/Docket.txt", "mine")
    remove("Quay/Deliveries/B/Docket.txt")
    write("Quay/Deliveries/Copy/Photos/1", "x")
    write("Templates/Delivery/Docket.txt", `Docket for {{name}}`)
    expected = """
      Furnishing report
      This file is rewritten whenever something in it changes.

      Forms and subfolders left alone (2)
        Quay/Deliveries/A/Docket.txt
            not updated: it has been edited
        Quay/Deliveries/B/Docket.txt
            not updated: it was deleted or moved

      Folders waiting for a name (1)
        Quay/Deliveries/New Folder
            it will be looked at when it's renamed

      Folders left alone (1)
        Quay/Deliveries/Copy
            not furnished: it was copied in, or came with contents

      """
    expect report_after_a_while() == expected
    expect files_in("Quay/Deliveries").first_items(2)
      == ["A/Docket.txt=mine", "C/Docket.txt=Docket for C"]

    stop(process)
    remove("Furnishing report.txt")
    _ = start_watcher()
    expect report_after_a_while() == expected

    for name in ["A", "B", "Copy", "New Folder"] { remove("Quay/Deliveries/{name}") }
    expect report_after_a_while().ends_with("Nothing has been left alone.\n")
  })
}

test "a name with a line break is listed on one line" with scenarios {
  with_sign_off([], _ => {
    write("{job("3 A\nB")}/a.jpg", "a")
    wait(a_while)
    expect listed() == ["Folders left alone (1)", job("3 A\u{fffd}B")]
    expect remark_on(job("3 A\u{fffd}B"))
      == "not furnished: it was copied in, or came with contents"
  })
}

// Copies an archive in, one folder at a time.
type Copier { pause: Duration, file: Text = "a.jpg", count: Int = 0 }

// Copies for that long, or until `is_done`, and returns whether it is.
fn Copier.go_on(edit self, time: Duration, is_done: fn() -> Bool) -> Bool {
  began = Clock.monotonic()
  while Clock.monotonic() - began < time and not is_done() {
    write("Archive/Job {@count}/{@file}", "")
    @count += 1
    wait(@pause)
  }

  is_done()
}

const old_gutters = "Quay/Gutters"

// Starts with a job whose sign-off has been signed.
fn with_signed_roof(settle: Duration, folders: [(Str, Str)], scene: fn()) {
  with_old_jobs([("{old_gutters}/a.jpg"[..], "a"[..])] + folders, process => {
    stop(process)
    _ = start_watcher("--settle {settle}")
    make_all([roof])
    write("{roof}/Sign-off.txt", "signed")
    wait(a_while)
    scene()
  })
}

fn ask_and_revise() {
  write(request_in(old_gutters), "")
  write(inspection_form, `v2 {{name}}`)
}

fn are_both_listed() -> Bool {
  remark_on(old_gutters) == no_fit_remark
    and remark_on("{roof}/Sign-off.txt") == "not updated: it has been edited"
}

test "the report goes on while an archive is being copied in" with scenarios {
  set_time_limit(120s)
  with_signed_roof(3s, [], () => {
    var copier = Copier { pause: 200ms }
    _ = copier.go_on(45s, () => false)
    ask_and_revise()
    expect copier.go_on(30s, are_both_listed)
  })
}

// These two are in milliseconds.
type Pause = Int where 50 <= it <= 500
type SettleTime = Int where 1000 <= it <= 3000

test "at any pace of copying, the report is as prompt as it is with none" (
  pause: Pause,
  settle: SettleTime,
  has_requests: Bool,
  is_archive_old: Bool,
  is_disk_slow: Bool,
) with scenarios {
  set_time_limit(120s)
  if not is_disk_slow { sim.set_max_delay(0ms) }
  with_signed_roof(1ms * settle, if is_archive_old { [("Archive/", "")] } else { [] }, () => {
    var copier = Copier {
      pause: 1ms * pause,
      file: if has_requests { "Furnish me" } else { "a.jpg" },
    }

    _ = copier.go_on(copier.pause * 100, () => false)

    // With no copy, a change takes the settle time and a moment. On a disk whose calls take 2 ms,
    // it also waits for the copy's turns in the same round.
    limit = 1ms * settle + if is_disk_slow { 1s } else { 250ms }
    for _ in 0..3 {
      ask_and_revise()
      expect copier.go_on(limit, are_both_listed)
      remove(request_in(old_gutters))
      write(inspection_form, `{{name}}`)
      expect copier.go_on(limit, () => not listed().any(it => it.starts_with("Quay")))
    }
  })
}
