// A folder's sheet, whose lines give details for blanks, as in "client: Harbour Board".
import io
import tasks
import unicode
import ./blanks { Values }
import ./names
import ./writers

const max_bytes = 64 * 1024

pub table Mistake | message: Str {
  not_utf8        | "it isn't UTF-8"
  no_colon        | "it has no colon"
  bad_name        | "a blank's name has to be letters, digits, spaces, - or _"
  repeated        | "its blank already has a value in this sheet"
}

// `skipped` has the number of each line with a mistake.
pub data Contents { details: Frozen<Values>, skipped: List<(Int, Mistake)> }

pub fn parse(bytes: [u8]) -> Contents {
  var details = Values(), skipped = List<(Int, Mistake)>()
  for index, line in (bytes.strip_prefix("\u{feff}") else bytes).split('\n').list() {
    add_line(edit details, line) catch mistake { skipped.push((index + 1, mistake)) }
  }

  Contents { details: Frozen.of(details), skipped }
}

fn add_line(edit details: Values, bytes: [u8]) {
  if bytes.trim().starts_with("#") { return }
  line = unicode.trim(bytes.utf8() else fail Mistake.not_utf8)
  if line.is_blank() { return }
  (before, some(after)) = line.cut(':') else fail Mistake.no_colon
  name = blanks.parse_name(unicode.trim(before)) else fail Mistake.bad_name
  if details.has(name) { fail Mistake.repeated }
  value = unicode.trim(after)
  if not value.is_blank() { details[name] = value }
}

// What was found where a folder's sheet would be. `unreadable` says why.
pub type Reading = absent | found(Contents) | unreadable(Text)

pub fn look_in(top: io.Folder, folder: Str) -> Reading {
  path = names.join(folder, names.sheet)
  {
    before = top.stat(path) else return :absent
    bytes = top.read(path, max_bytes)

    // A writer that was at work during the read either still is, or has left its mark.
    if writers.is_being_written(top, path) or top.stat(path) != before {
      return :unreadable("it's being written")
    }

    :found(parse(bytes))
  } catch e {
    if tasks.is_canceled() { fail e }
    :unreadable(match e.reason {
      :too_large => "it's over 64 KB"
      :link => "it's a link"
      else => "{e.reason}"
    })
  }
}
