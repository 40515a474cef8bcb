// How the command starts, and why it stops. The tests of its work are in scenes/, by subject.
import server/scenarios { main_host, run_command, wait }
import ./scenes/helpers/machine {
  a_while, files_in, make, make_all, quick_settle, remove, start_watcher, stop, write,
}
import ./scenes/helpers/trees {
  form_in, inspection_form, job, with_sign_off, with_two_templates, with_watcher,
}

test "a wrong root, a wrong option and a second watcher are refused" with scenarios {
  with_watcher(() => {
    expect run_command("nowhere").exit_code == 2
    expect run_command("root/Quay").exit_code == 2
    expect run_command("root --settle 0s").exit_code == 2
    expect run_command("root").stderr == "furnish: another watcher is using root\n"
    expect run_command("--help").stdout.contains("usage")
  })
}

test "the watcher stops if its records are removed, and then puts nothing back" with scenarios {
  with_two_templates(() => {
    process = start_watcher()
    make("Quay/Deliveries/Rebar")
    wait(a_while)
    remove(".furnish")
    remove("Quay/Deliveries/Rebar/Docket.txt")
    expect process.wait_for_exit(a_while) == 1
    _ = start_watcher()
    expect files_in("Quay/Deliveries/Rebar").is_empty()
  })
}

test "a damaged census stops the watcher from starting, until it's removed" with scenarios {
  with_sign_off([], process => {
    make_all([job("12 Roof")])
    stop(process)
    write(".furnish/census", "junk")
    write(inspection_form, `v2 {{name}}`)
    result = run_command("root {quick_settle}")
    expect result.exit_code == 1 and result.stderr.contains(`.furnish/census" is damaged`)
    expect form_in(job("12 Roof")) == "12 Roof"
    remove(".furnish/census")
    _ = start_watcher(quick_settle)
    expect form_in(job("12 Roof")) == "v2 12 Roof"
  })
}

test "running out of watches stops the watcher with a hint" with scenarios {
  with_two_templates(() => {
    main_host().edit_disk(disk => disk.max_watches = 2)
    result = run_command("root")
    expect result.exit_code == 1 and result.stderr.contains("max_user_watches")
  })
}
