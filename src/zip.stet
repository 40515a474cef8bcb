// Reads and writes as much of the ZIP format as office documents use, which leaves out ZIP64,
// encryption and every compression but DEFLATE.
import crc
import cursor
import ./inflate

pub data Unreadable {}

pub data Member {
  name: List<u8>,
  flags: u16,
  method: u16,
  timestamp: u32,
  checksum: u32,
  size: u32,
  packed: List<u8>,
}

const local_mark = "PK\u{3}\u{4}"
const central_mark = "PK\u{1}\u{2}"
const end_mark = "PK\u{5}\u{6}"
const end_size = 22

const stored: u16 = 0
const deflated: u16 = 8
const is_encrypted: u16 = 1
const has_utf8_name: u16 = 0x800
const version: u16 = 20

pub fn read(archive: [u8]) -> List<Member> {
  read_members(archive) catch cursor.Error(_) { fail Unreadable {} }
}

fn read_members(archive: [u8]) -> List<Member> {
  var end = cursor.new(archive[find_end(archive)..])
  _ = end.bytes(10)
  count = end.le16()
  _ = end.le32()

  var directory = cursor.new(archive), members = List<Member>(), total = 0
  _ = directory.bytes(end.le32())
  for _ in 0..Int(count) {
    member = read_member(edit directory, archive)
    total += member.packed.size
    if total > archive.size { fail Unreadable {} }  // Its members overlap.
    members.push(member)
  }

  members
}

fn find_end(archive: [u8]) -> Size {
  for at in reverse 0..max(archive.size - end_size + 1, 0) {
    if archive[at..].starts_with(end_mark) { return at }
  }

  fail Unreadable {}
}

fn read_member(edit entry: cursor.Cursor, archive: [u8]) -> Member {
  if not entry.bytes(8).starts_with(central_mark) { fail Unreadable {} }
  (flags, method, timestamp, checksum) = (entry.le16(), entry.le16(), entry.le32(), entry.le32())
  (packed_size, size) = (entry.le32(), entry.le32())
  (name_size, extra_size, comment_size) = (entry.le16(), entry.le16(), entry.le16())
  _ = entry.bytes(8)
  offset = entry.le32()
  name = copy entry.bytes(name_size)
  _ = entry.bytes(Int(extra_size) + comment_size)
  if (flags & is_encrypted) != 0 or size == u32.max_value() { fail Unreadable {} }

  var local = cursor.new(archive)
  _ = local.bytes(offset)
  if not local.bytes(26).starts_with(local_mark) { fail Unreadable {} }
  _ = local.bytes(Int(local.le16()) + local.le16())
  packed = copy local.bytes(packed_size)
  Member { name, flags: flags & has_utf8_name, method, timestamp, checksum, size, packed }
}

pub fn Member.contents(self) -> List<u8> {
  contents = if @method == stored {
    copy @packed
  } else if @method == deflated {
    inflate.inflate(@packed, @size) catch _ { fail Unreadable {} }
  } else {
    fail Unreadable {}
  }

  if crc.crc32(0, contents) != @checksum { fail Unreadable {} }
  contents
}

// The new contents aren't compressed.
pub fn Member.with_contents(self, take contents: List<u8>) -> Member {
  checksum = crc.crc32(0, contents)
  Member { ..self, method: stored, checksum, size: u32(contents.size), packed: contents }
}

// The archive has to be under 4 GiB.
pub fn write(members: [Member]) -> List<u8> {
  var archive = List<u8>(), directory = List<u8>()
  for member in members {
    directory.extend(central_mark)
    directory.put_le16(version)
    member.put_header(edit directory)
    directory.grow_by(10, 0)  // It has no comment and no attributes.
    directory.put_le32(u32(archive.size))
    directory.extend(member.name)

    archive.extend(local_mark)
    member.put_header(edit archive)
    archive.extend(member.name)
    archive.extend(member.packed)
  }

  directory_start = archive.size
  archive.extend(directory)
  archive.extend(end_mark)
  archive.put_le32(0)
  archive.put_le16(u16(members.size))
  archive.put_le16(u16(members.size))
  archive.put_le32(u32(directory.size))
  archive.put_le32(u32(directory_start))
  archive.put_le16(0)
  archive
}

// The fields that a member's two headers share.
fn Member.put_header(self, edit out: List<u8>) {
  for field in [version, @flags, @method] { out.put_le16(field) }
  for field in [@timestamp, @checksum, u32(@packed.size), @size] { out.put_le32(field) }
  out.put_le16(u16(@name.size))
  out.put_le16(0)
}
