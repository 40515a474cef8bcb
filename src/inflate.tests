// The samples were made by zlib.
import codec

fn from_hex(text: Str) -> List<u8> { codec.from_hex(text) else panic("it's hexadecimal") }

expect inflate(from_hex("010600f9ff73746f726564"), 6) == "stored".bytes
expect inflate(from_hex("4b4c5238bc522111410200"), 17) == "ab é ab é ab é".bytes
expect inflate(from_hex("010600f9ff73746f726564"), 5) fails Damaged {}

const with_own_codes: List<Text> = [
  "ed90810dc4200c0357b9119a0402ecbfd81bd6784b156a4becd8f7110c0ed1e4a49a71e8c10e8a1c8cc54a920a",
  "3a399a28d64724b3389a9656067a1fcc8f4d4f72b1377390c9969bac2611eca6a5d854129ae4147bb20e4b67bd",
  "e77deaa7aefa0e695402c9248e67243b99ca5a0bb446cbb472dfe58a7083c40bd537a0622aac222b78bf1279eb",
  "a894aad52da9aa2a5cafbc101cb1083e3331133331133331133331133331133331133331133331133331133331",
  "93ff66f203",
]

test "a block with its own codes and long matches" {
  var expected = ""
  for n in 0..2000 { expected.add("{n * n % 97} ") }
  expect inflate(from_hex(with_own_codes.join("")), expected.size) == expected.bytes
}

test "damage never causes a panic" (changes: List<(u8, u8)>, noise: List<u8>) {
  var damaged = from_hex(with_own_codes.join(""))
  for (at, byte) in changes { damaged[Int(at) % damaged.size] = byte }
  _ = inflate(damaged, 5691) catch _ { [] }
  _ = inflate(noise, 100) catch _ { [] }
}
