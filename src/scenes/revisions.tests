// What becomes of a furnished folder when it's renamed or moved, or its template is revised.
import server/scenarios { main_host, wait }
import ./helpers/machine {
  a_while, files_after_a_while, files_in, is_report_empty, kill, make, make_all, put_in, remark_on,
  remove, rename, report_after_a_while, start_watcher, wait_with_faults, write,
}
import ./helpers/trees {
  form_in, inspection_form, job, roof, roof_forms, with_sign_off, with_two_templates, with_watcher,
}

test "a folder that's renamed and edited ends up with the right forms" with scenarios {
  with_watcher(() => {
    make(roof)
    wait(a_while)
    write("{roof}/Photos/Notes.txt", "mine")
    rename("Quay", "Dock")
    rename("Dock/Inspections/2 Roof", "Dock/Inspections/3 Eaves")
    expect files_after_a_while("Dock/Inspections/3 Eaves")
      == ["Checklist 3.txt=Eaves at Dock", "Photos/Notes.txt=mine"]
  })
}

test "a mistake in a template is reported, and the earlier templates stay in use" with scenarios {
  with_watcher(() => {
    write("Templates/Delivery/applies-to.txt", `{site}/Deliveries/*`)
    write("Templates/Permit/Form.txt", "")
    expect report_after_a_while()
      .contains("Templates/Delivery/applies-to.txt\n      line 1: a blank")
    make("Quay/Deliveries/Rebar")
    expect files_after_a_while("Quay/Deliveries/Rebar") == ["Docket.txt=Rebar"]
    write("Templates/Delivery/applies-to.txt", "*/Deliveries/*")
    expect report_after_a_while().contains("Problems (1)\n  Templates/Permit\n      not used")
  })
}

test "a move changes a folder's template, but the loss of a template changes nothing"
    with scenarios {
  with_watcher(() => {
    write("Templates/Any/applies-to.txt", "*/*/*")
    write("Templates/Any/Notes.txt", "any")
    make(roof)
    wait(a_while)
    rename(roof, "Quay/Deliveries/Roof")
    expect files_after_a_while("Quay/Deliveries/Roof") == ["Docket.txt=Roof"]
    remove("Templates/Delivery")
    expect report_after_a_while().contains("the template Delivery no longer applies")
    expect files_in("Quay/Deliveries/Roof") == ["Docket.txt=Roof"]
  })
}

test "a deleted form stays deleted when its folder goes to other templates and back"
    with scenarios {
  with_watcher(() => {
    write("Templates/Inspection/Notes.txt", "general")
    write("Templates/Permit/applies-to.txt", "*/Permit")
    write("Templates/Permit/Notes.txt", "permit")
    make(roof)
    wait(a_while)
    remove("{roof}/Photos/Notes.txt")
    trip = [roof, "Quay/Deliveries/Roof", "Quay/Permit", roof]
    for at in 1..4 {
      rename(trip[at - 1], trip[at])
      wait(a_while)
    }

    expect files_in(roof) == ["Checklist 2.txt=Roof at Quay", "Notes.txt=general"]
  })
}

test "a renamed folder keeps the date on which it was furnished" with scenarios {
  with_sign_off([(inspection_form, `{{name}} {{date}}`)], _ => {
    make_all([job("12 Roof")])
    wait(24h)
    rename(job("12 Roof"), job("13 Eaves"))
    make_all([job("14 Wall")])
    expect form_in(job("13 Eaves")) == "13 Eaves 2027-03-01"
    expect form_in(job("14 Wall")) == "14 Wall 2027-03-02"
  })
}

test "a folder gets a template that fits better only once it's renamed" with scenarios {
  with_sign_off([], _ => {
    make_all([job("12 Roof")])
    put_in("Templates/Roofing", [("applies-to.txt", "*/Inspections/* Roof"), ("Harness.txt", "")])
    wait(a_while)
    make_all([job("13 Roof")])
    expect files_in("Quay/Inspections") == ["12 Roof/Sign-off.txt=12 Roof", "13 Roof/Harness.txt="]
    rename(job("12 Roof"), job("14 Roof"))
    expect files_after_a_while(job("14 Roof")) == ["Harness.txt="] and is_report_empty()
  })
}

test "a form whose edit is undone is updated again" with scenarios {
  with_sign_off([], _ => {
    form = "{job("12 Roof")}/Sign-off.txt"
    make_all([job("12 Roof")])
    write(form, "signed")
    wait(a_while)
    write(inspection_form, `v2 {{name}}`)
    wait(a_while)
    expect remark_on(form) == "not updated: it has been edited"
    write(form, "12 Roof")
    wait(a_while)
    expect form_in(job("12 Roof")) == "v2 12 Roof" and is_report_empty()
  })
}

test "a full disk is reported, and the work is finished once there's room" with scenarios {
  with_two_templates(() => {
    process = start_watcher()
    make(roof)
    main_host().edit_disk(disk => disk.free_bytes = 0)
    expect files_after_a_while(roof).is_empty() and process.stderr().contains(roof)
    main_host().edit_disk(disk => disk.free_bytes = 1_000_000)
    wait(1m)
    expect files_in(roof) == roof_forms and not report_after_a_while().contains("Problems")
  })
}

test "whatever fails while it works, the forms end up right and the edit is kept" with scenarios {
  with_two_templates(() => {
    process = start_watcher()
    make("Quay/Inspections/1 Old")
    wait(a_while)
    write("Quay/Inspections/1 Old/Photos/Notes.txt", "mine")
    rename("Quay/Inspections/1 Old", "Quay/Inspections/3 Eaves")
    make(roof)
    wait_with_faults(a_while)
    kill(process)
    _ = start_watcher()
    expect files_in(roof) == roof_forms
    expect files_in("Quay/Inspections/3 Eaves")
      == ["Checklist 3.txt=Eaves at Quay", "Photos/Notes.txt=mine"]
  })
}
