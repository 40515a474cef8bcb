// Helpers for the tests that work on one folder, root/job, with no watcher. Each call starts from
// what's on the disk, as a new run would.
import io
import time
import ./details { Filling, Sheet }
import ./furnisher { Activity, Outcome }
import ./identity
import ./kin { Kin }
import ./ledger { Ledger }
import ./records { Record }
import ./renames
import ./sheets
import ./templates { Catalog, Template }

pub data Job { root: io.Folder, folder: io.Folder, record: Record, book: Ledger }

// A job that has no record yet gets an empty one, for the template `template_name`.
pub fn open_job(template_name: Str) -> Job {
  root = io.Folder.open_to_edit("root")
  book = ledger.open(root)
  folder = root.subfolder("job")
  id = identity.of(folder)
  record = copy (book.records.get(id) else Record {
    folder: id,
    path: "job",
    template: template_name,
    date: time.date(Moment.epoch()),
  })

  Job { root, folder, record, book }
}

// Furnishes the job as if it were called `name`. It also follows the templates in `catalog` that it
// has had before.
pub fn furnish_job(template: Template, name: Str, catalog: Catalog = Catalog {}) -> Outcome {
  var job = open_job(template.name)
  if job.record.template != template.name { job.record.change_template(template.name) }
  if job.record.pending is none { renames.follow_former(edit job.record, catalog.templates) }
  own = Map.of_pairs([(copy "name", copy name)])
  filling = Filling(own, "job", sheets_over_job(job.root), template.blank_names)
  family = Kin { root: job.root, catalog, path: "job" }
  furnisher.furnish(
    take job.folder,
    job.record,
    template,
    filling,
    Activity {},
    family,
    edit job.book,
  )
}

fn sheets_over_job(root: io.Folder) -> List<Sheet> {
  ["job", ""].filter_map(folder => {
    :found(found) = sheets.look_in(root, folder) else return none
    Sheet { folder, details: found.details }
  })
}
