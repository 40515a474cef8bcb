// The report at the top of the tree, which lists what was left alone and why. Every run works it
// out again from the folders themselves.
import io
import ./furnisher { LeftAlone, Outcome }
import ./identity { FolderId }
import ./names
import ./sheets { Reading }

pub table Section | title: Str {
  problems        | "Problems"
  forms           | "Forms and subfolders left alone"
  waiting         | "Folders waiting for a name"
  folders         | "Folders left alone"
  unfilled        | "Blanks with no value"
}

pub data Line { section: Section, path: Text, remark: Text }

// What a group of lines is about. They're replaced together.
pub type Subject = folder(FolderId) | sheet(FolderId) | templates | unreadable_folders

pub type Report { lines: Map<Subject, List<Line>> = Map(), pub readonly has_changed: Bool = true }

pub fn Report.new() -> Report { Report {} }

pub fn Report.set(edit self, subject: Subject, take lines: List<Line>) {
  before = @lines.swap_remove(subject) else []
  if lines != before {
    @has_changed = true
    known = Set.of(before)
    for line in lines {
      if line.section is :problems and not known.has(line) {
        Log.line("{line.path}: {line.remark}")
      }
    }
  }

  if not lines.is_empty() { @lines[subject] = lines }
}

// Says why a folder has to wait. Its forms stay listed, unless it has moved.
pub fn Report.put_off(edit self, id: FolderId, take why: Line) {
  forms = (@lines.get(:folder(id)) else []).filter(
    line => line.section is :forms and names.below(line.path, why.path) is not none
  )
  @set(:folder(id), forms + [why])
}

pub fn describe(folder: Str, outcome: Outcome) -> List<Line> {
  var lines = outcome.left_alone.map(item => describe_item(folder, item))
  if not outcome.unfilled.is_empty() {
    written = outcome.unfilled.map(name => "\{\{{name}}}").join(", ")
    lines.push(Line { section: :unfilled, path: folder, remark: "no value for {written}" })
  }

  lines
}

fn describe_item(folder: Str, item: LeftAlone) -> Line {
  missed = match item.need {
    :placing => "not added"
    :new_contents => "not updated"
    :new_name => "not renamed"
    :withdrawal => "not removed, though its template no longer has it"
  }

  path = names.join(folder, item.path)
  match item.why {
    :because(reason) => Line { section: :forms, path, remark: "{missed}: {reason.message}" }
    :failed(message) => Line { section: :problems, path, remark: "{missed}: {message}" }
  }
}

pub fn describe_sheet(folder: Str, reading: Reading) -> List<Line> {
  remarks: List<Text> = match reading {
    :absent => []
    :found(contents) => contents.skipped.map(((number, why)) => "line {number}: {why.message}")
    :unreadable(why) => ["can't be read: {why}. The folders that need it are waiting"]
  }

  remarks.map(remark => Line { section: :problems, path: names.join(folder, names.sheet), remark })
}

fn Report.text(self) -> Text {
  var text = "Furnishing report\nThis file is rewritten whenever something in it changes.\n"
  if @lines.is_empty() { text.add("\nNothing has been left alone.\n") }
  var all = @lines.values().flat_map(lines => lines).sorted_by(line => line.path[..])
  all.dedup()  // Nested templates may say the same of a form that they share.
  for section in Section.all {
    lines = all.filter(line => line.section == section)
    if not lines.is_empty() { text.add("\n{section.title} ({lines.size})\n") }
    for line in lines {
      text.add("  {on_one_line(line.path)}\n      {on_one_line(line.remark)}\n")
    }
  }

  text
}

// A name may have a line break in it.
fn on_one_line(text: Str) -> Text {
  var shown = ""
  for c in text.chars {
    shown.push_char(if c.is_unsafe_to_print() { '\u{fffd}' } else { c })
  }

  shown
}

// It's written out of the watch's sight, so that it isn't taken for the start of a copy.
pub fn Report.save(edit self, root: io.Folder) {
  unseen = names.join(names.state, "report")
  root.save(unseen, @text())
  root.rename(unseen, names.report)
  @has_changed = false
}
