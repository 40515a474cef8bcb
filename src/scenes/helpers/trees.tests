// The trees that the scenes start with, and the paths in them.
import server/scenarios { HostProcess, wait }
import ../../names
import ./machine {
  Coordinator, a_while, all_in, coordinator_of, make, put_in, quick_settle, rename, start_watcher,
  text_of, with_tree, with_watched_tree,
}

pub const inspection_pattern = `{{site}}/Inspections/{{number}} {{subject}}`
pub const inspection_form = "Templates/Inspection/Sign-off.txt"

pub fn rename_in_template(from: Str, to: Str) {
  rename("Templates/Inspection/{from}", "Templates/Inspection/{to}")
}

pub type Site = quay | dock

// The kinds of name that a job can have: one that a template fits, one that none does, or no real
// one.
pub type NameKind = fitting | unfitting | placeholder

pub fn job(name: Str, site: Str = "Quay") -> Text { "{site}/Inspections/{name}" }

pub const new_folder = "Quay/Inspections/New folder"
pub const roof = "Quay/Inspections/2 Roof"

pub fn form_in(folder: Str) -> Text? { text_of("{folder}/Sign-off.txt") }

const two_templates: List<(Str, Str)> = [
  ("Templates/Inspection/applies-to.txt", inspection_pattern),
  (`Templates/Inspection/Checklist {{number}}.txt`, `{{subject}} at {{site}}`),
  ("Templates/Inspection/Photos/Notes.txt", `{{name}}`),
  ("Templates/Delivery/applies-to.txt", `*/Deliveries/*`),
  ("Templates/Delivery/Docket.txt", `{{name}}`),
  ("Quay/Inspections/1 Piles/Sketch.txt", "old"),
  ("Quay/Deliveries/Sand/Weight.txt", "old"),
]

// What `two_templates` put in `roof`.
pub const roof_forms: List<Text> = ["Checklist 2.txt=Roof at Quay", "Photos/Notes.txt=2 Roof"]

// Starts with templates for inspections and deliveries, and one old folder of each kind.
pub fn with_two_templates(scene: fn()) { with_tree(two_templates, scene) }

// The same, with a watcher that has the usual settle time.
pub fn with_watcher(scene: fn()) {
  with_two_templates(() => {
    _ = start_watcher()
    scene()
  })
}

const plain_inspection: List<(Str, Str)> = [
  ("Templates/Inspection/applies-to.txt", inspection_pattern),
  (inspection_form, `{{name}}`),
  ("Quay/Inspections/", ""),
]

// Starts with no jobs, and a template that has only a sign-off and `files`.
pub fn with_sign_off(files: [(Str, Str)], scene: fn(HostProcess)) {
  with_watched_tree(plain_inspection + files, scene)
}

const empty_sites: List<(Str, Str)> = plain_inspection + [
  (inspection_form, `Inspection {{name}}`),
  ("Templates/Inspection/Photos/", ""),
  ("Mill/Videos/", ""),
]

// Starts with two sites that have no jobs. With no `site_files`, there's no template for sites.
pub fn with_sites(site_files: [(Str, Str)], scene: fn(HostProcess)) {
  with_tree(empty_sites, () => {
    if not site_files.is_empty() {
      put_in("Templates/Site", site_files + [("applies-to.txt", `{{site}}`)])
    }

    scene(start_watcher(quick_settle))
  })
}

// The template for sites gives each this job, which the one for inspections furnishes in turn.
pub const pre_start = "Inspections/00 Pre-start"
pub const site_form = "Templates/Site/Inspections/00 Pre-start/Sign-off.txt"

pub const site_sign_off: List<(Str, Str)> = [
  ("Inspections/00 Pre-start/Sign-off.txt", `Site {{site}}`),
]

pub fn sign_off(site: Str) -> Text { "{site}/{pre_start}/Sign-off.txt" }

// Starts with these sites, furnished from a template that has a pre-start and `files`.
pub fn with_pre_starts(files: [(Str, Str)], sites: [Str], scene: fn(edit Coordinator)) {
  with_sites([("{pre_start}/", "")] + files, process => {
    for site in sites { make(site) }
    wait(a_while)
    var coordinator = coordinator_of(process)
    scene(edit coordinator)
  })
}

const old_jobs: List<(Str, Str)> = [
  ("Templates/Inspection/applies-to.txt", inspection_pattern),
  (`Templates/Inspection/Checklist {{number}}.txt`, `{{subject}} for {{client}}`),
  ("Templates/Inspection/Sign-off.txt", `{{name}}`),
  ("Templates/Inspection/Photos/", ""),
  ("Quay/Form details.txt", "client: Harbour Board"),
  ("Quay/Inspections/5 Old/a.jpg", "a"),
  ("Quay/Inspections/6 Old/Photos/b.jpg", "b"),
  ("Quay/Inspections/6 Old/Sign-off.txt", "mine"),
]

pub const old_5 = "Quay/Inspections/5 Old"
pub const old_6 = "Quay/Inspections/6 Old"

// What `old_5` has once its request has been met, and its sign-off has been deleted.
pub const old_5_without_sign_off: List<Text> = [
  "Checklist 5.txt=Old for Harbour Board",
  "Furnish me=",
  "Photos/",
  "a.jpg=a",
]

pub const no_fit_remark = "not furnished: no template fits"

// Quay has two jobs from before the first run. `files` are there by then too.
pub fn with_old_jobs(files: [(Str, Str)], scene: fn(HostProcess)) {
  with_watched_tree(old_jobs + files, scene)
}

// Plays the scene with the watcher running, and with it stopped for each of the coordinator's
// changes. One more restart at the end has to change nothing.
pub fn with_coordinator(files: [(Str, Str)], scene: fn(edit Coordinator)) {
  with_old_jobs(files, process => {
    var coordinator = coordinator_of(process)
    scene(edit coordinator)
    before = (all_in("Quay"), text_of(names.report))
    coordinator.restart()
    expect (all_in("Quay"), text_of(names.report)) == before
  })
}
