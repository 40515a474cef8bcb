// Blanks, such as {{site}}, which are written the same way in patterns, file names and forms.
import unicode

// What each blank stands for. The keys are in lower case.
pub type Values = Map<Text, Text>

// A blank in a text. `start` and `end` take in its braces.
pub data Blank { start: Size, end: Size, name: Text }

// Returns the blanks in `text`, in order.
pub fn find_all(text: Str) -> List<Blank> {
  var found = List<Blank>(), from = 0
  while text.bytes[from..].find_bytes(`{{`) is some(offset) {
    if blank_at(text, from + offset) is some(blank) {
      from = blank.end
      found.push(blank)
    } else {
      from += offset + 1
    }
  }

  found
}

pub fn names_in(text: Str) -> List<Text> { find_all(text).map(blank => blank.name) }

fn blank_at(text: Str, start: Size) -> Blank? {
  rest = text[start + 2..]
  (inside, after) = unicode.split_prefix_where(rest, is_name_char)
  if not after.starts_with(`}}`) { return none }
  Blank { start, end: start + inside.size + 4, name: try parse_name(inside) }
}

// Returns the name as a key of `Values`, or none if no blank can have it.
pub fn parse_name(text: Str) -> Text? {
  if text.is_blank() or not unicode.split_prefix_where(text, is_name_char).1.is_empty() {
    return none
  }

  unicode.lower(text.trim())
}

fn is_name_char(c: Char) -> Bool { unicode.is_letter(c) or c.is_digit() or c is '_' | '-' | ' ' }

// Replaces each blank that has a value, and leaves the others as they're written. Blanks inside a
// value aren't filled in turn.
pub fn fill(text: Str, values: Values) -> Text {
  var filled = "", from = 0
  for blank in find_all(text) {
    value = values.get(blank.name) else continue
    filled.add(text[from..blank.start])
    filled.add(value)
    from = blank.end
  }

  filled.add(text[from..])
  filled
}
