import codec

// Made by Python's zipfile, with one stored member, one compressed one and a comment.
const sample_hex: List<Text> = [
  "504b030414000000000000002100cf62201905000000050000000100000061706c61696e504b03041400000008",
  "0000002100135ad4bc070000002800000001000000624b4c4a240a0200504b0102140314000000000000002100",
  "cf622019050000000500000001000000000000000000000080010000000061504b010214031400000008000000",
  "2100135ad4bc070000002800000001000000000000000000000080012400000062504b05060000000002000200",
  "5e0000004a00000002006869",
]

fn sample() -> List<u8> {
  codec.from_hex(sample_hex.join("")) else panic("it's hexadecimal")
}

test "another program's archive is read" {
  [a, b] = read(sample()) else panic("it has two members")
  expect a.name == "a" and a.contents() == "plain" and b.contents() == "ab".repeat(20).bytes
}

test "what's written is read back" (contents: List<u8>) {
  var members = read(sample())
  members[0] = members[0].with_contents(contents)
  expect read(write(members)) == members and members[0].contents() == contents
}

test "a damaged archive is refused, or gives the right contents" (at: u8, byte: u8?) {
  var damaged = sample()
  position = Int(at) % damaged.size
  if byte is some(value) { damaged[position] = value } else { damaged.truncate(position) }
  members = read(damaged) catch _ { return }
  for member in members {
    contents = member.contents() catch _ { continue }
    expect contents == "plain" or contents == "ab".repeat(20).bytes
  }
}
