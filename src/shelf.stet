// The templates that are in use, and when they're next to be read. They're read only once they're
// quiet, and while they can't be, the earlier ones stay in use.
import io
import ./agenda
import ./arrivals
import ./names
import ./report { Line, Report }
import ./templates { Catalog }

type Contents =
  | untried
  | unreadable       // Every try so far has failed, or was put off.
  | usable(Catalog)  // the last one that had no mistakes

pub type Shelf {
  settle: Duration,
  retry_delay: Duration,
  contents: Contents = :untried,
  pub readonly due: MonotonicTime?,   // none if there's no change that has yet to be read
  changed_at: MonotonicTime? = none,  // the first time since they were last looked at
}

pub fn Shelf.new(settle: Duration, retry_delay: Duration) -> Shelf {
  Shelf { settle, retry_delay, due: Clock.monotonic() + settle }
}

pub fn Shelf.catalog(self) -> read Catalog? {
  if @contents is :usable(catalog) { catalog } else { none }
}

// Whether the templates have been read, or else the report says why not.
pub fn Shelf.has_been_tried(self) -> Bool { @contents is not :untried }

// Whether the catalog has every change that has been noticed.
pub fn Shelf.is_current(self) -> Bool { @due is none }

pub fn Shelf.read_when_quiet(edit self) { @due = Clock.monotonic() + @settle }

// Notes a change. Templates that are being changed can't be read, however long that takes, so it's
// reported.
pub fn Shelf.stir(edit self, edit listing: Report) {
  since = @changed_at else Clock.monotonic()
  @changed_at = since
  @read_when_quiet()
  if Clock.monotonic() - since >= @settle * agenda.patience {
    @put_off(names.templates, "it keeps changing. Until that stops", @settle, edit listing)
  }
}

// Returns whether they could be read.
pub fn Shelf.load(edit self, root: io.Folder, edit listing: Report) -> Bool {
  @changed_at = none
  catalog = {
    if arrivals.survey(root.subfolder(names.templates)).open_file is some(file) {
      problem = "it's open for writing. Until it's closed"
      @put_off(names.join(names.templates, file), problem, @settle, edit listing)
      return false
    }

    templates.load(root)
  } catch e {
    (path, problem) = match e {
      templates.Mistake(mistake) => (mistake.path, mistake.message)
      io.Error(failure) => (failure.path, "{failure.reason}")
    }

    @put_off(path, "{problem}. Until that's mended", @retry_delay, edit listing)
    return false
  }

  listing.set(:templates, catalog.warnings.map(it => Line {
    section: :problems,
    path: it.path,
    remark: it.message,
  }))

  (@contents, @due) = (:usable(catalog), none)
  true
}

fn Shelf.put_off(edit self, path: Str, problem: Str, delay: Duration, edit listing: Report) {
  if @contents is :untried { @contents = :unreadable }
  meanwhile = if @contents is :unreadable {
    "nothing is furnished"
  } else {
    "the earlier templates are used"
  }

  listing.set(:templates, [Line { section: :problems, path, remark: "{problem}, {meanwhile}" }])
  @due = Clock.monotonic() + delay
}
