// A coordinator rearranges a template at random, while people work in a folder that it furnished,
// rename that folder, and move it to another template and back.
// The model knows which thing is which because it moves them itself, and knows nothing of records
// or digests. To follow them in the folder, it gives each a group of its own.
import file_details
import io
import sim
import system { FakeDisk }
import ./fixtures { furnish_job }
import ./furnisher { Outcome }

with Fs, Disk, FileInfo, FileControl = FakeDisk.new()

// What has become of a thing in the furnished folder.
type Fate = unplaced | untouched | signed | gone

// A form, a subfolder or someone's own file.
data Thing {
  text: Text?,        // none for a subfolder
  parent: Int?,       // in the template
  names: List<Text>,  // all that it has had, the present one last
  is_offered: Bool = true,
  is_in_other_template: Bool = false,
  is_new: Bool = true,  // until the watcher has seen it in the template
  fate: Fate = :unplaced,
}

fn Thing.name(self) -> Str { @names.last() else panic("everything has a name") }

type World {
  things: List<Thing> = [],
  found: Map<Int, Text> = Map(),  // where each thing is in the furnished folder
  revisions: Int = 0,
  job_name: Text = "3",
  template_name: Text = "A",
}

// The folder's name is one that its forms often have, so a rename makes them trade and clash too.
const blank_name = `{{name}}`

fn World.fill(self, text: Str) -> Text { text.replace(blank_name, @job_name) }

fn Thing.may_have_had(self, name: Str) -> Bool {
  @names.any(
    it => it == name
      or (it == blank_name and name.size == 1)
      or (name == blank_name and it.size == 1)
  )
}

fn World.template(self) -> io.Folder { io.Folder.open_or_create("root/Templates/{@template_name}") }

fn job() -> io.Folder { io.Folder.open_or_create("root/job") }

const first_label = 1000

fn label(path: Str, at: Int) {
  file_details.set_metadata(job(), path, group: first_label + at)
}

fn label_on(path: Str) -> Int? {
  Size.of((try file_details.metadata_in(job(), path)).group - first_label)
}

fn World.all(self) -> List<Int> { List.filled_by(@things.size, at => at) }

fn World.source(self, at: Int?) -> Text {
  thing = @things[at else return ""]
  names.join(@source(thing.parent), thing.name())
}

// Where the thing belongs, given where its subfolder is.
fn World.home(self, at: Int) -> Text? {
  thing = @things[at]
  above = thing.parent else return @fill(thing.name())
  names.join(try @found.get(above), @fill(thing.name()))
}

// Whether the template gives something else the same name.
fn World.has_rival(self, at: Int) -> Bool {
  thing = @things[at]
  @things.count(
    it => it.is_offered and it.parent == thing.parent and @fill(it.name()) == @fill(thing.name())
  ) > 1
}

// The fake disk keeps no times of birth, so this gives them to the subfolders.
fn World.load(self) -> Template {
  catalog = templates.load(io.Folder.open_to_read("root"))
  var loaded =
    catalog.templates.first_where(it => it.name == @template_name) else panic("it's there")
  for edit entry in loaded.entries {
    if entry.form is not none { continue }
    at = @all().find_where(n => @things[n].is_offered and @source(n) == entry.source)
      else panic("the model made it")
    entry.stamp.time = system.FileTime.from_seconds(at)
  }

  loaded
}

fn World.pick(self, is_fit: fn(Thing) -> Bool) -> Int? {
  fit = @all().filter(at => is_fit(@things[at]))
  if fit.is_empty() { none } else { fit[Sim.below(fit.size)] }
}

// Few names are used, so that things often take one another's.
fn World.pick_place(self) -> (Int?, Text) {
  parent = if Sim.below(2) == 0 { none } else { @pick(it => it.is_offered and it.text is none) }
  (parent, if Sim.below(5) == 0 { blank_name } else { "{Sim.below(4)}" })
}

fn World.add(edit self, parent: Int?, name: Str, text: Str?) {
  path = names.join(@source(parent), name)
  if @template().exists(path) { return }
  if text is some(it) { @template().save(path, it) } else { @template().make_folders(path) }
  @things.push(Thing { text, parent, names: [name] })
}

fn World.move(edit self, at: Int, parent: Int?, name: Str) {
  (from, to) = (@source(at), names.join(@source(parent), name))
  if @template().exists(to) or names.below(to, from) is not none { return }
  @template().rename_new(from, to)
  @things[at].parent = parent
  @things[at].names.push(name)
}

fn World.move_aside(edit self, at: Int) {
  @move(at, none, "spare {@things.sum(it => it.names.size)}")
}

fn World.drop(edit self, at: Int) {
  path = @source(at)
  @template().remove_tree(path)
  for inside in @all() {
    if names.below(@source(inside), path) is not none { @things[inside].is_offered = false }
  }
}

fn World.change_template(edit self) {
  @template_name = if @template_name == "A" { "B" } else { "A" }
  for edit thing in @things {
    if thing.fate is :unplaced { thing.is_new = true }
    (thing.is_offered, thing.is_in_other_template) = (thing.is_in_other_template, thing.is_offered)
  }
}

type Deed =
  | rename
  | move
  | trade
  | wrap
  | unwrap
  | add
  | revise
  | drop
  | sign
  | delete
  | bring_photo
  | rename_job
  | change_template
  | settle

fn World.act(edit self, deed: Deed) {
  (parent, name) = @pick_place()
  at = @pick(it => it.is_offered) else return
  thing = copy @things[at]
  match deed {
    :rename => @move(at, thing.parent, name)
    :move => @move(at, parent, if Sim.below(2) == 0 { thing.name() } else { name })
    :trade => {
      other_at = @pick(it => it.is_offered) else return
      other = copy @things[other_at]
      @move_aside(other_at)
      @move(at, other.parent, other.name())
      @move(other_at, thing.parent, thing.name())
    }
    // A new subfolder takes the thing's name, and the thing goes in it.
    :wrap => {
      @move_aside(at)
      @add(thing.parent, thing.name(), none)
      @move(at, @things.size - 1, name)
    }
    // The thing takes the name of its subfolder, which is dropped.
    :unwrap => if thing.parent is some(above) {
      outer = copy @things[above]
      @move_aside(at)
      @drop(above)
      @move(at, outer.parent, outer.name())
    }
    :add => @add(parent, name, if thing.text is none { none } else { "form {@things.size}" })
    // A form can't be recognized if its name and contents change at once.
    :revise => if thing.text is not none {
      @settle()
      @revise(at)
      @settle()
    }
    :drop => @drop(at)
    :sign => if thing.text is not none and @found.get(at) is some(path) {
      job().save(path, "signed")
      @things[at].fate = :signed
      label(path, at)
    }
    :delete => @delete(at)
    :bring_photo => {
      above = if parent is some(it) { @found.get(it) else return } else { "" }
      photo = "photo {@things.size}"
      path = names.join(above, photo)
      job().save(path, "signed")
      @found[@things.size] = path
      label(path, @things.size)
      @things.push(Thing { text: "", parent, names: [photo], is_offered: false, fate: :signed })
    }
    :rename_job => @job_name = "{Sim.below(4)}"
    :change_template => @change_template()
    :settle => @settle()
  }
}

fn World.delete(edit self, at: Int) {
  top = copy @found.get(at) else return
  job().remove_tree(top)
  for inside, path in @found {
    if names.below(path, top) is not none { @things[inside].fate = :gone }
  }

  @found.retain((_, path) => names.below(path, top) is none)
}

// Something new with the name or the contents of something dropped counts as that, so the model
// avoids it. Nor could the model tell which of two with one name had been added.
fn World.make_recognizable(edit self, at: Int) {
  thing = copy @things[at]
  dropped = if thing.is_new { @things.filter(it => not it.is_offered) } else { [] }
  if dropped.any(it => it.may_have_had(thing.name()))
      or (thing.fate is :unplaced and @has_rival(at)) {
    @move(at, thing.parent, "new {at}.{thing.names.size}")
  }

  if thing.text is not none and dropped.any(it => it.text == thing.text) { @revise(at) }
  @things[at].is_new = false
}

fn World.revise(edit self, at: Int) {
  @revisions += 1
  @template().save(@source(at), "revision {@revisions}")
  @things[at].text = "revision {@revisions}"
}

fn World.settle(edit self) {
  for at in 0..@things.size {
    if @things[at].is_offered { @make_recognizable(at) }
  }

  before = copy @found
  outcome = furnish_job(@load(), @job_name)
  @look()
  @check_nothing_is_lost(before)
  @check_names(outcome)
  expect furnish_job(@load(), @job_name) == Outcome { ..outcome, changes: 0 }
}

// Finds which thing each file is. Any other was put back, or is there twice.
fn World.look(edit self) {
  @found = Map()
  for entry in job().walk("", _ => true) {
    text: Text? = if entry.stat.kind is :file { job().read_text(entry.name) } else { none }
    at = label_on(entry.name)
      else @all().find_where(
        n => @things[n].is_offered and @things[n].fate is :unplaced and @home(n) == entry.name
      )
      else panic("{entry.name} shouldn't be there")

    filled = @things[at].text.map(it => @fill(it))
    edit thing = @things[at]
    expect text == if thing.fate is :signed { "signed" } else { filled }
    label(entry.name, at)
    if thing.fate is :unplaced { thing.fate = :untouched }
    @found[at] = entry.name
  }
}

fn World.check_nothing_is_lost(edit self, before: Map<Int, Text>) {
  for at, path in before {
    thing = copy @things[at]
    if thing.fate is :signed {
      // People's work keeps its name, and stays in its subfolder.
      above =
        before.filter_map((n, it) => if it == names.parent(path) { @found.get(n) } else { none })
      expect @found.get(at) == names.join(above.first() else "", names.last(path))
    } else if thing.is_offered {
      expect @found.has(at)
    } else if @found.get(at) is some(now) {
      expect thing.text is none and not job().list_names(now).is_empty()
    } else {
      // It was withdrawn untouched, so it's new again if the folder goes back to its template.
      (@things[at].fate, @things[at].is_new) = (:unplaced, true)
    }
  }
}

// Only people's work, a subfolder that they deleted or a clash of names can keep a thing from its
// place. Then it's in the report.
fn World.check_names(self, outcome: Outcome) {
  is_hindered = @things.any(it => it.fate is :signed or (it.fate is :gone and it.text is none))
    or @all().any(at => @things[at].is_offered and @has_rival(at))
  for at, thing in @things {
    if not thing.is_offered or thing.fate is :gone { continue }
    if @found.get(at) is some(path) {
      if path == @home(at) { continue }
      expect thing.may_have_had(names.last(path)) and outcome.left_alone.any(it => it.path == path)
    } else if @home(at) is some(path) {
      expect outcome.left_alone.any(it => it.path == path and it.need is :placing)
    }

    expect is_hindered
  }
}

test "however a template is rearranged, nothing comes back, is lost or keeps its old name" (
  deeds: List<Deed>,
) {
  set_time_limit(120s)
  var world = World {}
  _ = job()
  world.template().save("applies-to.txt", "*")
  world.add(none, "0", none)
  world.add(none, "1", none)
  world.add(none, "2", "permit")
  for parent in 0..2 {
    world.add(parent, "0", "log")
    world.add(parent, "1", "checklist {parent} of {blank_name}")
  }

  world.add(0, "2", "log")
  world.add(1, blank_name, none)
  world.change_template()
  world.template().save("applies-to.txt", "*")
  world.add(none, "other", none)
  world.add(world.things.size - 1, "docket", "docket for {blank_name}")
  world.add(none, "ticket", "ticket")
  world.change_template()
  world.settle()
  for deed in deeds { world.act(deed) }
  world.settle()
}
