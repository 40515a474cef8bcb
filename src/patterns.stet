// The patterns that say which folders a template is for, such as
// {{site}}/Inspections/{{number}} {{subject}}. Case is ignored.
import unicode
import ./blanks { Values }

// `before` and `after` are the names on each side of a `**`. With no `**`, `after` is none.
pub type Pattern { before: List<NamePattern>, after: List<NamePattern>? }

// A pattern for one name: some fixed text, and then any number of gaps.
type NamePattern { start: List<Char>, gaps: List<Gap> }

// A `*` or a blank, and the fixed text that follows it.
type Gap { blank: Text?, then: List<Char> }

pub table Mistake | message: Str {
  empty_name      | "there's a slash with no name beside it"
  two_any_depths  | "** can be used only once"
  touching_gaps   | "blanks and stars need some text between them"
  repeated_blank  | "a blank is used twice"
  stray_brace     | `a blank is written as {{name}}`
}

pub fn parse(line: Str) -> Pattern {
  var pattern = Pattern { before: [], after: none }
  for name in unicode.nfc(line).split('/') {
    if name == "**" {
      if pattern.after is not none { fail Mistake.two_any_depths }
      pattern.after = []
    } else if edit pattern.after is some(after) {
      after.push(parse_name(name))
    } else {
      pattern.before.push(parse_name(name))
    }
  }

  used = blanks.names_in(line)
  if Set.of(used).size < used.size { fail Mistake.repeated_blank }
  pattern
}

fn parse_name(text: Str) -> NamePattern {
  if text.is_empty() { fail Mistake.empty_name }
  var name = NamePattern { start: [], gaps: [] }, from = 0
  for blank in blanks.find_all(text) {
    name.add_text(text[from..blank.start])
    name.add_gap(blank.name)
    from = blank.end
  }

  name.add_text(text[from..])
  name
}

fn NamePattern.add_text(edit self, text: Str) {
  for c in text.chars {
    if c is '{' | '}' { fail Mistake.stray_brace }
    if c == '*' {
      @add_gap(none)
    } else if edit @gaps.last() is some(gap) {
      gap.then.push(unicode.fold_char(c))
    } else {
      @start.push(unicode.fold_char(c))
    }
  }
}

fn NamePattern.add_gap(edit self, take blank: Text?) {
  if @gaps.last() is some(gap) and gap.then.is_empty() { fail Mistake.touching_gaps }
  @gaps.push(Gap { blank, then: [] })
}

// How many characters the pattern spells out. Of two patterns that fit, the higher one wins.
pub fn Pattern.precision(self) -> Int {
  (@before + (@after else [])).sum(name => name.start.size + name.gaps.sum(gap => gap.then.size))
}

// Returns the blanks' values, if the folder at `path` fits.
pub fn Pattern.fit(self, path: Str) -> Values? {
  composed = unicode.nfc(path)
  parts = composed.split('/').list()
  after = @after else []
  skipped = parts.size - @before.size - after.size
  if skipped < 0 or (skipped > 0 and @after is none) { return none }

  var values = Values()
  for at, name in @before {
    if not name.fit(parts[at], edit values) { return none }
  }

  for at, name in after {
    if not name.fit(parts[@before.size + skipped + at], edit values) { return none }
  }

  values
}

// Each gap takes as little as it can, and a blank at least one character. That leaves the most for
// the gaps after it, so there's never a need to go back.
fn NamePattern.fit(self, name: Str, edit values: Values) -> Bool {
  chars = name.char_list()
  folded = chars.map(c => unicode.fold_char(c))
  if not has_at(folded, 0, @start) { return false }

  var at = @start.size
  for index, gap in @gaps {
    earliest = if gap.blank is none { at } else { at + 1 }
    latest = folded.size - gap.then.size
    var end = if index == @gaps.size - 1 { max(earliest, latest) } else { earliest }
    while end <= latest and not has_at(folded, end, gap.then) { end += 1 }
    if end > latest { return false }

    if gap.blank is some(blank) { values[blank] = chars[at..end].map(c => "{c}").join("") }
    at = end + gap.then.size
  }

  at == folded.size
}

fn has_at(chars: [Char], at: Size, part: [Char]) -> Bool {
  chars[at..].first_items(part.size) == part
}
