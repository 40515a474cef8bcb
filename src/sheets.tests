import file_details
import system { FakeDisk }

with Fs, Disk, FileInfo, FileControl = FakeDisk.new()

fn details_in(bytes: [u8]) -> Text {
  parse(bytes).details.value.map((name, value) => "{name}={value}").join(";")
}

expect details_in("client: TBC\nAddress : Head office: Leith")
  == "client=TBC;address=Head office: Leith"

expect details_in("\u{feff}CLIENT: Mill & Co\r\n# note\r\naddress:\r\n") == "client=Mill & Co"
expect details_in("\u{a0}Größe 2\t:\u{a0}x y\u{a0}") == "größe 2=x y"
expect details_in("client:\nclient: A") == "client=A"
expect details_in("client: \u{feff}") == ""
expect parse("\n \r\n# a\n  # b\nclient:\nclient: A\n").skipped.is_empty()

test "a line with a mistake is skipped, and the others count" {
  sheet = concat(["client: A\n\nLeith\nClient: B\nref#: 4\n: x\nsite: ", [0xe9], "\nclient:\nz: 9"])
  expect details_in(sheet) == "client=A;z=9"
  expect parse(sheet).skipped.map(((number, mistake)) => "{number} {mistake}").join(", ")
    == "3 no_colon, 4 repeated, 5 bad_name, 6 bad_name, 7 not_utf8, 8 repeated"
}

test "whatever is in a sheet, each detail has a value and can fill a blank" (
  bytes: List<u8>,
  lines: List<(Text, Text)>,
) {
  text = lines.map(((name, value)) => "{name}:{value}\n").join("")
  for name, value in parse(concat([text, bytes])).details.value {
    expect not value.is_blank() and not value.has('\n') and name == name.trim()
    if name.bytes.is_ascii() { expect blanks.names_in("\{\{{name}}}") == [name] }
  }
}

fn look() -> Reading { look_in(io.Folder.open_to_read("root"), "Quay") }

const quay_sheet = "root/Quay/Form details.txt"

test "a sheet may have 64 KB, and no more" {
  io.make_folders("root/Quay")
  expect look() == :absent
  io.save(quay_sheet, "a: b".pad_end(65_536))
  expect look() == :found(parse("a: b"))
  io.save(quay_sheet, "a: b".pad_end(65_537))
  expect look() == :unreadable("it's over 64 KB")
}

test "a link, a folder or a sheet that's being written can't be read" {
  io.make_folders("root/Quay")
  io.save("root/Quay/Other.txt", "a: b")
  file_details.make_symlink(each("Other.txt", "Nowhere"), quay_sheet)
  expect look() == :unreadable("it's a link")
  io.remove(quay_sheet)
  io.make_folders(quay_sheet)
  expect look() is :unreadable(_)
  io.remove(quay_sheet)
  file = io.open_to_write(quay_sheet)
  expect look() == :unreadable("it's being written")
  file.close()
  expect look() == :found(parse(""))
}
