fn values(pattern: Str, path: Str) -> Text? {
  (try parse(pattern).fit(path)).map((name, value) => "{name}={value}").join(";")
}

expect values(`{{site}}/Inspections/{{number}} {{subject}}`, "Kiln Lane/inspections/12 Roof beams")
  == "site=Kiln Lane;number=12;subject=Roof beams"

expect values(`*/Inspections/*`, "Kiln Lane/Inspections") is none
expect values(`*/Inspections/*`, "Kiln Lane/Inspections/12/Photos") is none
expect values(`Delivery {{from}}`, "Delivery ") is none
expect values(`{{site}}/**/Delivery {{from}}`, "A/Delivery Acme") == "site=A;from=Acme"
expect values(`{{site}}/**/Delivery {{from}}`, "A/2027/May/Delivery Acme") == "site=A;from=Acme"
expect values(`{{site}}/**/Delivery {{from}}`, "Delivery Acme") is none

// A Mac writes an accent as a character of its own.
expect values(`Prüfung {{what}}`, "PRU\u{308}FUNG Tür") == "what=Tür"

expect parse(`**/Delivery *`).precision() == 9

test "mistakes are named" {
  expect parse("a//b") fails Mistake.empty_name
  expect parse("/a") fails Mistake.empty_name
  expect parse("**/a/**") fails Mistake.two_any_depths
  expect parse(`{{a}}*`) fails Mistake.touching_gaps
  expect parse(`{{a}}/{{A}}`) fails Mistake.repeated_blank
  expect parse(`{site}`) fails Mistake.stray_brace
}

// Tries every way to match. In `pattern`, * is any text, and + is any text but the empty one.
fn slowly_fits(pattern: [u8], name: [u8]) -> Bool {
  first = pattern.first() else return name.is_empty()
  if first is '*' | '+' {
    least = if first == '+' { 1 } else { 0 }
    for n in least..=name.size {
      if slowly_fits(pattern[1..], name[n..]) { return true }
    }

    return false
  }

  name.first() == first and slowly_fits(pattern[1..], name[1..])
}

fn all_words(letters: Str, longest: Int) -> List<Text> {
  if longest == 0 { return [] }
  shorter = all_words(letters, longest - 1) + [copy ""]
  letters.char_list().flat_map(c => shorter.map(word => "{c}{word}"))
}

test "every short pattern agrees with trying all the ways" {
  short_names = all_words("ab", 5)
  for short in all_words("ab*+", 4) {
    if ["**", "*+", "+*", "++"].any(pair => short.contains(pair)) { continue }
    var line = ""
    for at, c in short.bytes {
      line.add(if c == '+' { "\{\{b{at}}}" } else { "{Char(c)}" })
    }

    pattern = parse(line)
    for name in short_names {
      expect (pattern.fit(name) is not none) == slowly_fits(short, name)
      if pattern.fit(name) is some(found) and not short.has('*') {
        expect blanks.fill(line, found) == name
      }
    }
  }
}
