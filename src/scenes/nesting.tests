// Subfolders that templates make, and that are furnished in turn.
import server/scenarios { start_command, wait }
import ../names
import ./helpers/machine {
  Second, all_in, files_after_a_while, files_in, kill, listed, make, remark_on, rename,
  report_after_a_while, start_watcher, stop, write,
}
import ./helpers/trees { with_coordinator, with_two_templates, with_watcher }

test "a subfolder that a template made is furnished in turn" with scenarios {
  with_watcher(() => {
    write("Templates/Site/applies-to.txt", "Site *")
    write("Templates/Site/Inspections/0 Survey/Plan.txt", `{{name}}`)
    make("Site 9")
    expect files_after_a_while("Site 9/Inspections/0 Survey")
      == ["Checklist 0.txt=Survey at Site 9", "Photos/Notes.txt=0 Survey", "Plan.txt=Site 9"]
  })
}

test "templates that trigger each other come to an end, whatever restarts there are"
    with scenarios {
  with_two_templates(() => {
    for (name, other) in [("Hen", "Egg"), ("Egg", "Hen")] {
      write("Templates/{name}/applies-to.txt", "**/{name}*")
      write("Templates/{name}/{name}.txt", "")
      make("Templates/{name}/{other}")
    }

    var process = start_watcher()
    make("Hen")
    for seconds in 3..8 {
      wait(1s * seconds)
      kill(process)
      process = start_command("root")
    }

    wait(10m)
    expect files_in("Hen") == ["Egg/Egg.txt=", "Hen.txt="]

    // The innermost was never going to be furnished, so using it isn't worth a line.
    write("Hen/Egg/Hen/Photo", "mine")
    expect report_after_a_while().ends_with("Nothing has been left alone.\n")

    // A person can go deeper.
    make("Hen/Egg/Hen 2")
    expect files_after_a_while("Hen/Egg/Hen 2") == ["Hen.txt="]
  })
}

// Each template is for the folders with its name, and may make subfolders that call for any.
type TemplateName = hen | egg | fox
type Subfolder = hen | egg | fox | parent_name | own_name | two_deep
type Subfolders = List<Subfolder> where it.size <= 2
type Event = rename_level(depth: Depth, TemplateName) | kill_after(Second) | touch_templates
type Depth = Int where 0 <= it <= 2
type Events = List<Event> where it.size <= 4

table subfolder_path(subfolder: Subfolder) -> Str {
  :hen         => "hen"
  :egg         => "egg"
  :fox         => "fox"
  :parent_name => `{{parent}} p`
  :own_name    => `{{name}} o`
  :two_deep    => "shed/egg"
}

// The template of each furnished folder in the yard, as its form shows.
fn furnished_in_yard() -> Map<Text, Text> {
  Map.of(files_in("Yard"), file => (copy names.parent(file), copy (file.cut('=').1 else "")))
}

fn templates_above(path: Str, furnished: Map<Text, Text>) -> List<Text> {
  names.ancestors(path).filter_map(above => copy furnished.get(above))
}

test "however templates trigger one another and their tree is renamed, it comes to an end" (
  subfolders: [Subfolders; 3],
  events: Events,
) with scenarios {
  set_time_limit(120s)
  with_two_templates(() => {
    make("Yard")
    for template_name in TemplateName.all {
      write("Templates/{template_name}/applies-to.txt", "Yard/**/{template_name}*")
      write("Templates/{template_name}/Form", template_name.name)
      for subfolder in subfolders[Int(template_name)] {
        make("Templates/{template_name}/{subfolder_path(subfolder)}")
      }
    }

    var process = start_watcher(), renames = 0
    make("Yard/hen")
    for event in events {
      match event {
        :kill_after(seconds) => {
          wait(1s * seconds + 100ms)
          kill(process)
          process = start_command("root")
        }
        :touch_templates => {
          write("Templates/hen/Form", "hen")
          wait(4s)
        }
        :rename_level(depth, template_name) => {
          wait(1m)
          folders = all_in("Yard").filter(it => it.ends_with("/") and it.count("/") == depth + 1)
          from = "Yard/{(folders.first() else continue).trim_suffix("/")}"
          renames += 1
          rename(from, "{names.parent(from)}/{template_name} {renames}")
        }
      }
    }

    // Rereading the templates makes the watcher look at every folder again.
    wait(2m)
    write("Templates/hen/Form", "hen")
    wait(2m)
    settled = all_in("Yard")
    stop(process)
    process = start_watcher()
    wait(2m)
    expect all_in("Yard") == settled and not process.stderr().contains("furnished")

    // A rename can free each template to be used once more.
    furnished = furnished_in_yard()
    for path, template in furnished {
      above = templates_above(path, furnished)
      expect above.size < TemplateName.all.size * (1 + renames)
      if renames == 0 { expect not above.has(template) }
    }

    // It doesn't stop short either.
    for entry in settled.filter(it => it.ends_with("/")) {
      path = entry.trim_suffix("/")
      template_name =
        TemplateName.all.first_where(it => names.last(path).starts_with(it.name)) else continue
      if renames == 0 {
        expect furnished.has(path) == not templates_above(path, furnished).has(template_name.name)
      }
    }
  })
}

test "requests that templates give don't make them trigger each other without end" with scenarios {
  hen: List<(Str, Str)> = [
    ("Templates/Hen/applies-to.txt", "**/Hen"),
    ("Templates/Hen/Hen/Furnish me", ""),
    ("Quay/Hen/Furnish me", ""),
  ]
  with_coordinator(hen, (edit _) => {
    expect all_in("Quay/Hen") == ["Furnish me=", "Hen/", "Hen/Furnish me="]
    expect listed() == ["Folders left alone (1)", "Quay/Hen/Hen"]
    expect remark_on("Quay/Hen/Hen").starts_with("not furnished: a template made it")
  })
}
