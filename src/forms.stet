// A file of a template, and how its blanks are filled.
import codec
import sha256
import ./blanks { Values }
import ./office

// A SHA-256, in hexadecimal.
pub type Digest = Text

pub fn digest(contents: [u8]) -> Digest { codec.hex(sha256.sha256(contents)) }

pub type Form {
  pub readonly original: Digest,  // of the template's file
  pub readonly blank_names: List<Text>,
  body: Body,
}

type Body =
  | plain(Text)
  | markup(Text)
  | csv(Text)
  | document(office.Document)
  | verbatim(List<u8>)
  | unreadable_document(List<u8>)

pub fn Form.new(name: Str, take contents: List<u8>) -> Form {
  original = digest(contents)
  body = read_body(name.cut_last('.').1?.lower_ascii() else "", contents)
  blank_names = match body {
    :plain(text) | :markup(text) | :csv(text) => blanks.names_in(text)
    :document(document) => document.blank_names()
    :verbatim(_) | :unreadable_document(_) => []
  }

  Form { original, blank_names, body }
}

fn read_body(extension: Str, take contents: List<u8>) -> Body {
  if office.is_document(extension) {
    document = office.read(contents) catch _ { return :unreadable_document(contents) }
    return if document.blank_names().is_empty() { :verbatim(contents) } else { :document(document) }
  }

  // A PDF may be all text, but it has a table of offsets that filling would spoil.
  if contents.has(0) or contents.starts_with("%PDF") { return :verbatim(contents) }
  text = contents.utf8() else return :verbatim(contents)
  match extension {
    "html" | "htm" | "xml" | "svg" | "fodt" | "fods" => :markup(text)
    "csv" => :csv(text)
    else => :plain(text)
  }
}

pub fn Form.is_unreadable(self) -> Bool { @body is :unreadable_document(_) }

// Stands for what `fill` would return, and is much quicker. It changes only with the template's
// file, or with the value of a blank that this form has.
pub fn Form.edition(self, values: Values) -> Digest {
  used = @blank_names.map(name => values.get(name).map(it => without_slashes(it)) else "\0")
  digest("{@original}/{used.join("/")}")
}

// No two values come out the same, or as a lone NUL. One that's from a folder's name has to come
// out unchanged, since records have editions that were made that way.
fn without_slashes(value: Str) -> Text { value.replace("\0", "\0n").replace("/", "\0s") }

pub fn Form.fill(self, values: Values) -> List<u8> {
  match @body {
    :plain(text) => blanks.fill(text, values).into_bytes()
    :markup(text) => blanks.fill(text, escaped(values, escape_markup)).into_bytes()
    :csv(text) => fill_csv(text, values).into_bytes()
    :document(document) => document.fill(escaped(values, escape_markup))
    :verbatim(contents) | :unreadable_document(contents) => contents
  }
}

fn escaped(values: Values, escape: fn(Str) -> Text) -> Values {
  Map.of_pairs(values.map((name, value) => (name, escape(value))))
}

fn escape_markup(value: Str) -> Text {
  var markup = ""
  for c in value.chars {
    match c {
      '&' | '<' | '>' | '"' | '\'' => markup.add("&#{Int(c)};")
      '\0'..='\u{1f}' | '\u{fffe}' | '\u{ffff}' => markup.push(' ')  // XML can't hold these.
      else => markup.push_char(c)
    }
  }

  markup
}

// Fills each cell by itself, so that a comma in a name can't shift the columns.
fn fill_csv(text: Str, values: Values) -> Text {
  body = text.trim_prefix("\u{feff}")
  separator = separator_of(body)
  var filled = copy text[..text.size - body.size]
  for (cell, ending) in split_cells(body, separator) {
    filled.add(fill_cell(cell, separator, values))
    filled.add(ending)
  }

  filled
}

// The separator is the one that leaves the fewest rows in one piece, and then makes the most cells.
fn separator_of(csv: Str) -> u8 {
  ",;\t".bytes.min_by(separator => {
    cells = split_cells(csv, separator)
    var whole_rows = 0, is_row_start = true
    for (cell, ending) in cells {
      is_row_end = ending.get(0) != separator
      if is_row_start and is_row_end and not cell.is_empty() { whole_rows += 1 }
      is_row_start = is_row_end
    }

    (whole_rows, -cells.size)
  }) else panic("there are three")
}

// Returns each cell as it's written, and the separator or line break after it. A quote is an
// ordinary character, such as an inch mark, in a cell that doesn't begin with one.
fn split_cells(csv: Str, separator: u8) -> List<(Str, Str)> {
  var cells = List<(Str, Str)>(), start = 0, is_quoted = false
  for at, byte in csv.bytes {
    if byte == '"' and csv[start] == '"' { is_quoted = not is_quoted }
    if not is_quoted and (byte == separator or byte is '\r' | '\n') {
      cells.push((csv[start..at], csv[at..at + 1]))
      start = at + 1
    }
  }

  cells.push((csv[start..], ""))
  cells
}

fn fill_cell(cell: Str, separator: u8, values: Values) -> Text {
  if cell.starts_with(`"`) { return blanks.fill(cell, escaped(values, double_quotes)) }
  filled = blanks.fill(cell, values)
  needs_quotes = filled.bytes.any(byte => byte == separator or byte is '"' | '\r' | '\n')
  if needs_quotes and filled != cell { "\"{double_quotes(filled)}\"" } else { filled }
}

fn double_quotes(value: Str) -> Text { value.replace(`"`, `""`) }
