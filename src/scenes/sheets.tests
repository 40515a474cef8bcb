// Sheets of details, and the blanks that they fill.
import tasks
import server/scenarios { HostProcess, wait }
import ../names
import ./helpers/activity { SheetFault, keep_faulty, keep_logging }
import ./helpers/machine {
  Coordinator, a_while, all_in, by_hand, coordinator_of, files_after_a_while, files_in, inode_of,
  is_report_empty, kill, listed, make, make_all, quick_settle, remark_on, remove, rename,
  report_after_a_while, sheet_in, start_watcher, text_of, wait_with_faults, with_watched_tree,
  write,
}
import ./helpers/trees {
  form_in, inspection_form, inspection_pattern, job, pre_start, rename_in_template, site_form,
  with_pre_starts,
}

const harbour = "client: Harbour Board\naddress: 1 Quay Rd\n"
const port_trust = "client: Port Trust\naddress: 1 Quay Rd\n"

const site_with_sheet: List<(Str, Str)> = [
  ("Templates/Inspection/applies-to.txt", inspection_pattern),
  ("Templates/Inspection/Sign-off.txt", `{{client}} at {{address}}`),
  ("Templates/Inspection/Notes.txt", `{{name}}`),
  ("Quay/Form details.txt", harbour),
  ("Quay/Inspections/", ""),
  ("Mill/Inspections/", ""),
]

// Quay's sheet gives a client and an address. `files` are there before the first run too.
fn with_sheets(files: [(Str, Str)], scene: fn(HostProcess)) {
  with_watched_tree(site_with_sheet + files, scene)
}

test "each blank gets its detail from the nearest sheet" with scenarios {
  with_sheets(
    [
      ("Form details.txt", "client: TBC\nAddress : Head office: Leith"),
      (
        "Mill/Form details.txt",
        "\u{feff}CLIENT: Mill & Co \{\{address}}\r\n# note\r\naddress:\r\nname: X\r\n",
      ),
    ],
    _ => {
      (quay, mill) = (job("12 Roof"), job("12 Roof", "Mill"))
      make_all([quay, mill])
      mill_files = files_in(mill)
      expect files_in(quay) == ["Notes.txt=12 Roof", "Sign-off.txt=Harbour Board at 1 Quay Rd"]
      expect mill_files
        == ["Notes.txt=12 Roof", `Sign-off.txt=Mill & Co {{address}} at Head office: Leith`]
      expect is_report_empty()
      write(sheet_in(quay), "client: Tenant")
      expect files_after_a_while(mill) == mill_files and form_in(quay) == "Tenant at 1 Quay Rd"
    },
  )
}

// What else is going on while a sheet changes.
type Background = calm | watcher_stopped | logger_in_site | logger_in_job

test "a change of details reaches the untouched forms, and the others are listed" with scenarios {
  with_sheets([], process => {
    (a, b, c) = (job("1 A"), job("2 B"), job("3 C"))
    make_all([a, b, c])
    remove("{a}/Sign-off.txt")
    for form in ["Sign-off.txt", "Notes.txt"] { write("{b}/{form}", "signed") }
    notes = [a, b, c].map(it => inode_of("{it}/Notes.txt"))
    background = each(Background.all)
    log = "{if background is :logger_in_job { c } else { "Quay" }}/log.csv"
    has_logger = background is :logger_in_site | :logger_in_job
    var coordinator = Coordinator { process, stops_watcher: background is :watcher_stopped }
    if has_logger { keep_logging(log, 3) }
    for is_removed in [false, true] {
      if has_logger {
        change_quay_sheet(is_removed)
        keep_logging(log, 12)
      } else {
        coordinator.change(() => change_quay_sheet(is_removed))
      }

      expect form_in(a) is none and form_in(b) == "signed"
      expect form_in(c)
        == if is_removed { `{{client}} at {{address}}` } else { "Port Trust at 1 Quay Rd" }
      unfilled: List<Text> = if is_removed { ["Blanks with no value (1)", c] } else { [] }
      expect listed()
        == ["Forms and subfolders left alone (2)", "{a}/Sign-off.txt", "{b}/Sign-off.txt"]
          + unfilled
      expect remark_on(c) == if is_removed { `no value for {{address}}, {{client}}` } else { "" }
      expect [a, b, c].map(it => inode_of("{it}/Notes.txt")) == notes
    }
  })
}

fn change_quay_sheet(is_removed: Bool) {
  if is_removed { remove(sheet_in("Quay")) } else { write(sheet_in("Quay"), port_trust) }
}

test "a job that's moved to another site has that site's details, and none of the first's"
    with scenarios {
  with_sheets([("Mill/Form details.txt", "client: Mill & Co")], process => {
    var coordinator = coordinator_of(process)
    moved = job("12 Roof", "Mill")
    make_all([job("12 Roof")])
    coordinator.change(() => rename(job("12 Roof"), moved))
    expect form_in(moved) == `Mill & Co at {{address}}`
    expect remark_on(moved) == `no value for {{address}}`
    write("{moved}/Sign-off.txt", "signed")
    wait(a_while)
    expect is_report_empty()
  })
}

test "names follow their details, and a deleted form stays deleted" with scenarios {
  with_sheets(
    [
      (`Templates/Inspection/{{contract}} Certs/`, ""),
      (`Templates/Inspection/{{contract}} Permit.txt`, `{{contract}}`),
    ],
    process => {
      var coordinator = coordinator_of(process)
      (a, b) = (job("1 A"), job("2 B"))
      make_all([a, b])
      expect all_in(a)[2..] == [`{{contract}} Certs/`, `{{contract}} Permit.txt={{contract}}`]
      remove("{a}/\{\{contract}} Permit.txt")
      write("{b}/\{\{contract}} Certs/a.pdf", "mine")
      for (contract, name) in [("HB/27:4", "HB-27-4"), ("x/../../y", "x-..-..-y")] {
        coordinator.change(() => write(sheet_in("Quay"), "{harbour}contract: {contract}"))
        expect all_in(a).filter(it => not it.starts_with("Notes") and not it.starts_with("Sign"))
          == ["{name} Certs/"]
        expect files_in(b).filter(it => not it.starts_with("Notes") and not it.starts_with("Sign"))
          == ["{name} Certs/a.pdf=mine", "{name} Permit.txt={contract}"]
      }
    },
  )
}

test "a template's sheet counts where it's put, edited or not" with scenarios {
  sheet = "client:\nmanager: \{\{site}} office\naddress: \{\{client}} yard\n"
  with_sheets(
    [
      ("Templates/Site/applies-to.txt", `{{site}}`),
      ("Templates/Site/Inspections/00 Pre-start/", ""),
      ("Templates/Site/Contacts.txt", `{{client}}, {{manager}}`),
      ("Templates/Site/Form details.txt", sheet),
    ],
    _ => {
      start = "Dock/{pre_start}"
      make_all(["Dock"])
      expect text_of("Dock/Contacts.txt") == `{{client}}, Dock office`
      expect form_in(start) == `{{client}} at {{client}} yard`
      expect ["Dock", start].all(folder => remark_on(folder) == `no value for {{client}}`)
      given = text_of(sheet_in("Dock")) else panic("the template gives one")
      write(sheet_in("Dock"), given.replace("client:", "client: Ferry Ltd"))
      wait(a_while)
      expect text_of("Dock/Contacts.txt") == "Ferry Ltd, Dock office"
      expect form_in(start) == `Ferry Ltd at {{client}} yard` and is_report_empty()
    },
  )
}

test "a sheet's mistakes are listed by their lines, and its other lines count" with scenarios {
  with_sheets([], _ => {
    make_all([job("12 Roof")])
    write(sheet_in("Quay"), "{harbour}Leith\nClient: Other\nref#: 4\n")
    wait(a_while)
    expect listed()[0] == "Problems (3)"
    expect remark_on(sheet_in("Quay")).split(';').map(it => it.trim().cut(':').0)
      == ["line 3", "line 4", "line 5"]
    make_all([job("13 Eaves")])
    for name in ["12 Roof", "13 Eaves"] {
      expect form_in(job(name)) == "Harbour Board at 1 Quay Rd"
    }

    write(sheet_in("Quay"), harbour)
    wait(a_while)
    expect is_report_empty()
  })
}

test "a sheet that's being written holds up its own folders, and no others" with scenarios {
  with_sheets([("Mill/Form details.txt", "client: Mill & Co\naddress: Mill Lane")], _ => {
    make_all([job("1 A")])
    by_hand(root => {
      sheet = root.open_to_write(sheet_in("Quay"))
      sheet.resize(0)
      sheet.add("client: Po")
      _ = tasks.sleep(3s)
      for site in ["Quay", "Mill"] {
        root.make_folders(job("New folder", site))
        root.rename_new(job("New folder", site), job("2 B", site))
      }

      _ = tasks.sleep(15s)
      expect form_in(job("1 A")) == "Harbour Board at 1 Quay Rd"
      expect root.list_names(job("2 B")).is_empty()
      expect form_in(job("2 B", "Mill")) == "Mill & Co at Mill Lane"
      expect listed()
        == ["Problems (1)", sheet_in("Quay"), "Folders left alone (2)", job("1 A"), job("2 B")]
      sheet.add("rt Trust\naddress: 1 Quay Rd\n")
      sheet.close()
    })

    wait(a_while)
    for name in ["1 A", "2 B"] { expect form_in(job(name)) == "Port Trust at 1 Quay Rd" }
    expect is_report_empty()
  })
}

const permit = `{{contract}} Permit.txt`
const site_permit = "Templates/Site/Inspections/00 Pre-start/{permit}"

type Owner = site | inspection

// Dock's pre-start has a permit from `owner`, and Dock's sheet gives the contract A.
fn with_permit(owner: Owner, scene: fn(edit Coordinator)) {
  with_pre_starts([], [], (edit coordinator) => {
    remove(inspection_form)
    remove("Templates/Inspection/Photos")
    write(if owner is :site { site_permit } else { "Templates/Inspection/{permit}" }, "{owner}")
    make_all(["Dock"])
    write(sheet_in("Dock"), "contract: A")
    wait(a_while)
    scene(edit coordinator)
  })
}

fn give_permit_in_both() {
  for (path, text) in [(site_permit, "site"), ("Templates/Inspection/{permit}", "inspection")] {
    write(path, text)
  }
}

fn permits() -> List<Text> {
  files_in("Dock/{pre_start}").filter(it => it.contains("Permit"))
}

test "a shared form stays one form, and its owner's, when a detail renames it" with scenarios {
  owner = each(Owner.all)
  with_permit(owner, (edit coordinator) => {
    coordinator.change(() => give_permit_in_both())
    coordinator.change(() => write(sheet_in("Dock"), "contract: B"))
    expect permits() == ["B Permit.txt={owner}"] and is_report_empty()

    // Now the two templates want different names.
    coordinator.change(() => {
      write(sheet_in("Dock"), "contract: C")
      write(sheet_in("Dock/{pre_start}"), "contract: B")
    })

    expect permits() == ["B Permit.txt=inspection", "C Permit.txt=site"] and is_report_empty()
    coordinator.change(() => remove(sheet_in("Dock/{pre_start}")))
    expect permits() == ["C Permit.txt=site"] and is_report_empty()
  })
}

test "another template doesn't put a deleted form back under the name that a detail gives it"
    with scenarios {
  with_permit(each(Owner.all), (edit coordinator) => {
    is_shared_first = each(true, false)
    if is_shared_first { coordinator.change(() => give_permit_in_both()) }
    remove("Dock/{pre_start}/A Permit.txt")
    coordinator.change(() => write(sheet_in("Dock"), "contract: B"))
    coordinator.change(() => give_permit_in_both())
    expect permits().is_empty()
    coordinator.change(() => write(sheet_in("Dock/{pre_start}"), "contract: C"))
    expect permits().is_empty()
  })
}

test "a blank with no value is listed for as long as an untouched form or subfolder has it"
    with scenarios {
  with_sheets(
    [
      (`Templates/Inspection/{{Zone}} Certs/List.txt`, `{{ Clint }} {{client}} {{clint}}`),
      (`Templates/Inspection/{{b 2}}.pdf`, `%PDF {{hidden}}`),
      ("Templates/Inspection/Form details.txt", `spare: {{unused}}`),
      ("Templates/Inspection/Plan.html", `{{b}}`),
    ],
    _ => {
      a = job("1 A")
      make_all([a])
      expect remark_on(a) == `no value for {{b}}, {{b 2}}, {{clint}}, {{zone}}`
      write("{a}/.~lock.Plan.html#", "")
      write("{a}/\{\{Zone}} Certs/List.txt", "signed")
      remove("{a}/\{\{b 2}}.pdf")
      wait(a_while)
      expect remark_on(a) == `no value for {{b}}, {{zone}}`
      remove("{a}/\{\{Zone}} Certs")
      wait(a_while)
      expect listed() == ["Blanks with no value (1)", a] and remark_on(a) == `no value for {{b}}`
      rename(a, "Quay/Archived")
      wait(a_while)
      expect listed() == ["Folders left alone (1)", "Quay/Archived"]
    },
  )
}

test "a shared form's missing values are listed by its owner alone" with scenarios {
  with_pre_starts([("{pre_start}/Sign-off.txt", `{{outer}}`)], ["Dock"], (edit coordinator) => {
    coordinator.change(() => write(inspection_form, `{{inner}}`))
    expect listed() == ["Blanks with no value (1)", "Dock"]
    coordinator.change(() => remove(site_form))
    expect listed() == ["Blanks with no value (1)", "Dock/{pre_start}"]
    expect remark_on("Dock/{pre_start}") == `no value for {{inner}}`
  })
}

test "whatever keeps a sheet from being read, it's listed in ten settle times, and its folders wait"
    with scenarios {
  set_time_limit(120s)
  with_sheets([("Mill/Form details.txt", "client: Mill & Co\naddress: Mill Lane")], _ => {
    (a, b, mill) = (job("1 A"), job("2 B"), job("1 A", "Mill"))
    make_all([a, job("New folder"), mill])
    holder = each("", "Quay", "Quay/Inspections")
    rename(job("New folder"), b)
    write("Templates/Inspection/Notes.txt", "v2")
    keep_faulty(sheet_in(holder), each(SheetFault.all), 9, () => {
      expect remark_on(sheet_in(holder)).starts_with("can't be read")
      expect text_of("{a}/Notes.txt") == "1 A" and form_in(a) == "Harbour Board at 1 Quay Rd"
      expect form_in(b) is none
      expect [a, b].all(folder => remark_on(folder).ends_with("it needs {sheet_in(holder)}"))
      expect text_of("{mill}/Notes.txt") == if holder == "" { "1 A" } else { "v2" }
    })

    remove(sheet_in(holder))
    write(sheet_in("Quay"), port_trust)
    wait(2s)
    for folder in [a, b] {
      expect files_in(folder) == ["Notes.txt=v2", "Sign-off.txt=Port Trust at 1 Quay Rd"]
    }

    expect is_report_empty()
  })
}

test "no form is rewritten while an editor saves a sheet with the same details" with scenarios {
  with_sheets([], _ => {
    make_all([job("1 A")])
    inode = inode_of("{job("1 A")}/Sign-off.txt")
    write("{job("1 A")}/a.jpg", "mine")  // So the job's turn comes in the middle of the save.
    wait(600ms)
    rename(sheet_in("Quay"), "Quay/Form details.txt~")
    for text in ["client: Ha", harbour] {
      wait(700ms)
      expect form_in(job("1 A")) == "Harbour Board at 1 Quay Rd"
      write(sheet_in("Quay"), text)
    }

    wait(a_while)
    expect inode_of("{job("1 A")}/Sign-off.txt") == inode and is_report_empty()
  })
}

test "a folder that waits for a sheet still follows its template, and keeps its forms listed"
    with scenarios {
  with_sheets([], _ => {
    a = job("1 A")
    make_all([a])
    remove("{a}/Sign-off.txt")
    write(sheet_in("Quay"), port_trust)
    wait(a_while)
    keep_faulty(sheet_in("Quay"), :too_large, 5, () => {})
    rename_in_template("Sign-off.txt", "Approval.txt")
    wait(a_while)
    write("Templates/Inspection/Approval.txt", "v2")
    expect report_after_a_while().contains("Sign-off.txt\n      not updated: it was deleted")
    write(sheet_in("Quay"), harbour)
    expect files_after_a_while(a) == ["Notes.txt=1 A"]
  })
}

test "a sheet's problems follow its folder, and one doesn't hide another's" with scenarios {
  with_sheets([], process => {
    var coordinator = coordinator_of(process)
    make_all([job("1 A")])
    coordinator.change(() => {
      for folder in ["Quay", job("1 A")] { write(sheet_in(folder), " ".repeat(65_537)) }
    })

    coordinator.change(() => rename("Quay", "Dock"))
    moved = job("1 A", "Dock")
    expect listed()
      == ["Problems (2)", sheet_in("Dock"), sheet_in(moved), "Folders left alone (1)", moved]
    coordinator.change(() => remove("Dock"))
    expect is_report_empty()
  })
}

test "a folder that comes with a sheet is a copy, unless it was named first" with scenarios {
  with_sheets([], _ => {
    write(sheet_in(job("1 A")), "client: Tenant")
    make(job("New folder"))
    wait(300ms)
    rename(job("New folder"), job("2 B"))
    write(sheet_in(job("2 B")), "client: Tenant")
    wait(a_while)
    expect form_in(job("1 A")) is none and remark_on(job("1 A")).contains("copied in")
    expect form_in(job("2 B")) == "Tenant at 1 Quay Rd"
  })
}

// Two jobs move between two sites, while people change the five sheets and use the forms.
type Place = root | site(SiteName) | job(JobName)
type SiteName = quay | mill
type JobName = first | second
type Blank = client | contract

table Detail | text: Str      | in_name: Str {
  plain      | "A"            | "A"
  slashed    | "A/.."         | "A-.."
  dotted     | "../A"         | "..-A"
  blank      | `{{contract}}` | `{{contract}}`
}

// The sign-off says "{{client}}/{{contract}}". The permit is called "{{contract}} Permit".
type FormKind = sign_off | permit

type Event =
  | give(Place, Blank, Detail)
  | remove_sheet(Place)
  | spoil_sheet(Place)
  | move(JobName)
  | sign(JobName, FormKind)
  | delete(JobName, FormKind)
  | catch_up

type Events = List<Event> where it.size <= 14

// `made_with` has the details that it was last filled with.
data Form { name: Text, text: Text?, made_with: List<Detail?>, is_touched: Bool = false }

// The model knows only what the sheets say and what people did.
type Model {
  details: Map<(Place, Blank), Detail> = Map(),
  spoiled: Set<Place> = Set(),
  sites: [SiteName; 2] = [:quay, :quay],
  forms: Map<(JobName, FormKind), Form> = Map(),
}

fn Model.path(self, place: Place) -> Text {
  match place {
    :root => ""
    :site(site_name) => if site_name is :quay { "Quay" } else { "Mill" }
    :job(job_name) => job("1 {job_name}", @path(:site(@sites[Int(job_name)])))
  }
}

fn Model.places(self, job_name: JobName) -> List<Place> {
  [:job(job_name), :site(@sites[Int(job_name)]), :root]
}

fn Model.detail(self, job_name: JobName, blank: Blank) -> Detail? {
  @places(job_name).filter_map(place => copy @details.get((place, blank))).first()
}

fn Model.new_form(self, job_name: JobName, kind: FormKind) -> Form {
  (client, contract) = (@detail(job_name, :client), @detail(job_name, :contract))
  match kind {
    :sign_off => Form {
      name: "Sign-off.txt",
      text: "{client?.text else `{{client}}`}/{contract?.text else `{{contract}}`}",
      made_with: [client, contract],
    }
    :permit => Form {
      name: "{contract?.in_name else `{{contract}}`} Permit",
      text: "permit",
      made_with: [],
    }
  }
}

fn Model.act(edit self, event: Event) {
  match event {
    :give(place, blank, detail) => {
      @details[(place, blank)] = detail
      @spoiled.swap_remove(place)
      lines = Blank.all.filter_map(it => "{it}: {(try @details.get((place, it))).text}\n")
      write(sheet_in(@path(place)), lines.join(""))
    }
    :remove_sheet(place) => {
      @details.retain((key, _) => key.0 != place)
      @spoiled.swap_remove(place)
      remove(sheet_in(@path(place)))
    }
    :spoil_sheet(place) => {
      @spoiled.add(place)
      write(sheet_in(@path(place)), "client: B".pad_end(65_537))
    }
    :move(job_name) => {
      from = @path(:job(job_name))
      @sites[Int(job_name)] = if @sites[Int(job_name)] is :quay { :mill } else { :quay }
      rename(from, @path(:job(job_name)))
    }
    :sign(job_name, kind) | :delete(job_name, kind) => {
      folder = @path(:job(job_name))
      edit form = @forms.get((job_name, kind)) else panic("it was furnished")
      if form.text is none { return }
      (form.text, form.is_touched) = (if event is :sign(_, _) { "signed" } else { none }, true)
      path = "{folder}/{form.name}"
      if form.text is some(text) { write(path, text) } else { remove(path) }
    }
    :catch_up => {}
  }
}

fn Model.check(edit self, job_name: JobName) {
  folder = @path(:job(job_name))
  spoiled = @places(job_name).filter(place => @spoiled.has(place))
  var files = List<Text>(), lacking = Set<Blank>()
  for kind in FormKind.all {
    new = @new_form(job_name, kind)
    edit form = @forms.get_or_insert((job_name, kind), new)
    if spoiled.is_empty() and not form.is_touched {
      form = new
      lacking.add(:contract)
      if kind is :sign_off { lacking.add(:client) }
    }

    if form.text is some(text) { files.push("{form.name}={text}") }
    if not spoiled.is_empty() { continue }
    is_behind = form.name != new.name or form.made_with != new.made_with
    why = if form.text is none { " it was deleted or moved" } else { " it has been edited" }
    expect remark_on("{folder}/{form.name}").cut(':').1 == if is_behind { some(why) } else { none }
  }

  expect files_in(folder).filter(it => not it.starts_with(names.sheet)) == files.sorted()
  for place in spoiled {
    expect remark_on(sheet_in(@path(place))).contains("over 64 KB")
  }

  if not spoiled.is_empty() { return }
  unfilled = Blank.all.filter(blank => lacking.has(blank) and @detail(job_name, blank) is none)
  expect remark_on(folder).trim_prefix("no value for ")
    == unfilled.map(it => "\{\{{it}}}").join(", ")
}

test "however sheets change and jobs move, each form has its own details or is listed" (
  events: Events,
  stops_watcher: Bool,
) with scenarios {
  set_time_limit(120s)
  with_sheets(
    [
      ("Templates/Inspection/Sign-off.txt", `{{client}}/{{contract}}`),
      (`Templates/Inspection/{{contract}} Permit`, "permit"),
    ],
    process => {
      var model = Model {}, coordinator = Coordinator { process, stops_watcher }
      for path in [sheet_in("Quay"), copy "Templates/Inspection/Notes.txt"] { remove(path) }
      wait(a_while)
      make_all(JobName.all.map(job_name => model.path(:job(job_name))))
      for job_name in JobName.all { model.check(job_name) }
      for run in events.split_where(it => it is :catch_up) {
        coordinator.change(() => for event in run { model.act(event) })
        for job_name in JobName.all { model.check(job_name) }
      }
    },
  )
}

// Names and contents with which a template's files could feed the sheets that they're filled from.
table FileName | name: Str {
  sheet        | "Form details.txt"
  whole_name   | `{{kind}}.txt`
  part_of_name | `Form {{part}}.txt`
  inner_sheet  | `{{kind}}/Form details.txt`
  inner_form   | `{{kind}}/{{kind}}.txt`
  subfolder    | `{{kind}}.txt/Note`
}

table SheetText | text: Str {
  growing       | "kind: \{\{kind}}x\npart: \{\{part}}x"
  naming        | "kind: Form details\npart: details"
  by_name       | "kind: \{\{name}} 2\npart: \{\{parent}}"
}

type TemplateFiles = List<(Bool, FileName, SheetText)> where it.size <= 5

test "whatever templates put in their sheets and names, the watcher comes to rest" (
  first_files: TemplateFiles,
  later_files: TemplateFiles,
  top: SheetText,
) with scenarios {
  set_time_limit(120s)
  files = [
    ("Templates/Outer/applies-to.txt", "Dock"),
    ("Templates/Inner/applies-to.txt", "Dock/**/*"),
  ]
  with_sheets(files, process => {
    write(sheet_in(""), top.text)
    var given = List<Text>()
    for batch in [first_files, later_files] {
      for path in take replace(edit given, []) { remove(path) }
      for (is_inner, file, contents) in batch {
        template = if is_inner { "Templates/Inner" } else { "Templates/Outer" }
        first = "{template}/{file.name.cut('/').0}"
        remove(first)
        write("{template}/{file.name}", contents.text)
        given.push(first)
      }

      make_all(["Dock"])
      wait(a_while)
      (log, tree) = (process.stderr(), all_in("Dock"))
      wait(2m)
      expect process.stderr() == log and all_in("Dock") == tree
    }
  })
}

test "whatever fails while details change, the forms end up right and nothing is put back"
    with scenarios {
  with_sheets([("Templates/Inspection/\{\{client}} Permit", "permit")], process => {
    (a, b) = (job("1 A"), job("2 B"))
    make_all([a, b])
    remove("{b}/Harbour Board Permit")
    write("{b}/Sign-off.txt", "signed")
    write(sheet_in("Quay"), port_trust)
    wait_with_faults(5s)
    kill(process)
    _ = start_watcher(quick_settle)
    expect files_in(a)
      == ["Notes.txt=1 A", "Port Trust Permit=permit", "Sign-off.txt=Port Trust at 1 Quay Rd"]
    expect files_in(b) == ["Notes.txt=2 B", "Sign-off.txt=signed"]
  })
}
