// Word, Excel, PowerPoint and OpenDocument files, which are ZIP archives of XML.
import unicode
import ./blanks { Values }
import ./zip

pub type Document { parts: List<Part> }

// `markup` is the member's text if that has blanks. The other members are never repacked.
type Part { member: zip.Member, markup: Text? }

pub fn is_document(extension: Str) -> Bool {
  extension is "docx" | "docm" | "dotx" | "xlsx" | "xlsm" | "xltx" | "pptx" | "odt" | "ods" | "odp"
    | "odg"
}

pub fn read(contents: [u8]) -> Document {
  var parts = List<Part>()
  for member in take zip.read(contents) {
    var markup: Text? = none
    if member.name.ends_with(".xml") and member.contents().into_text() is some(xml) {
      joined = join_split_blanks(xml)
      if not blanks.find_all(joined).is_empty() { markup = joined }
    }

    parts.push(Part { member, markup })
  }

  Document { parts }
}

pub fn Document.blank_names(self) -> List<Text> {
  @parts.flat_map(part => blanks.names_in(part.markup else ""))
}

// The values have to be escaped for XML already.
pub fn Document.fill(self, escaped: Values) -> List<u8> {
  zip.write(@parts.map(part => {
    xml = part.markup else return part.member
    part.member.with_contents(blanks.fill(xml, escaped).into_bytes())
  }))
}

// A word processor splits text wherever it likes, as at a spelling mark, so there may be tags in
// the middle of a blank. This moves each blank's characters to where it starts, and keeps the tags.
fn join_split_blanks(xml: Str) -> Text {
  var visible = "", positions = List<Size>(), is_in_tag = false
  for (at, c) in unicode.char_indices(xml) {
    if c == '<' { is_in_tag = true }
    if not is_in_tag {
      visible.push_char(c)
      for offset in 0..c.utf8_size() { positions.push(at + offset) }
    }

    if c == '>' { is_in_tag = false }
  }

  var joined = List<u8>(), from = 0
  for blank in blanks.find_all(visible) {
    joined.extend(xml.bytes[from..positions[blank.start]])
    joined.extend(visible[blank.start..blank.end])
    from = positions[blank.start]
    for at in positions[blank.start..blank.end] {
      joined.extend(xml.bytes[from..at])
      from = at + 1
    }
  }

  joined.extend(xml.bytes[from..])
  text = joined.into_text() else panic("only whole characters were moved")

  // What follows a blank may now begin with a space, which Word and Excel would drop.
  text.replace("<w:t>", `<w:t xml:space="preserve">`).replace("<t>", `<t xml:space="preserve">`)
}
